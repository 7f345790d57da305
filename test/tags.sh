#!/bin/sh
# No public call may invent a link between two tables, whether or not mixups.sh knows of it. So each
# tag in a call's result has to come from an argument, and a call that's given no tag returns at most
# one. Otherwise the compiler would fill in whichever tag makes a mix-up compile.
set -e
signatures=$(stet doc typedvec.stet --quiet)
echo "$signatures" | awk '
  # Adds the tags in some types to a set, and returns how many of them are new.
  function add_tags(types, tags,    names, count, at, added) {
    while (match(types, /(Id|Range|Survivors|Table|Vector)<[A-Za-z]+|Renumbering<[A-Za-z]+, [A-Za-z]+/)) {
      count = split(substr(types, RSTART, RLENGTH), names, /<|, /)
      types = substr(types, RSTART + RLENGTH)
      for (at = 2; at <= count; at++) if (!(names[at] in tags)) { tags[names[at]] = 1; added++ }
    }
    return added
  }

  /^pub fn / {
    start = index($0, "(")
    depth = 1
    for (end = start + 1; depth > 0 && end <= length($0); end++) {
      depth += (substr($0, end, 1) == "(") - (substr($0, end, 1) == ")")
    }

    arguments = substr($0, start, end - start)
    if (arguments ~ /^\((edit |take )?self/ && $3 !~ /^(Graph|Reference|Removal)\./) {
      arguments = arguments ($3 ~ /^Renumbering\./ ? " Renumbering<From, To>" : " Id<Tag>")
    }

    split("", tags)
    given = add_tags(arguments, tags)
    invented = add_tags(substr($0, end), tags)
    if (invented > (given ? 0 : 1)) { print "invents a tag: " $0; failed = 1 }
    if (given == 2) two_tag_calls++
  }

  END {
    if (!two_tag_calls) { print "found no calls to check"; failed = 1 }
    exit failed
  }
'
