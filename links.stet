// Links between numbered rows, and a search along them. The standard `graph` package would limit
// the rows and links to 2^30, and would store a link for each item of a range.

// The most rows that a graph can have, since a row's number is a Size. A proof's arithmetic has no
// limit, so a claim has to name this one wherever a sum is stored as a Size.
internal const max_rows = Size.largest()

// The rows from `start` up to, but not including, `end`.
internal data Span { start: Size, end: Size }

// A row's id or range. An id's span has one row.
internal data Link { from: Size, to: Span, is_id: Bool }

// Flags each of `size` rows that's a start, or that links lead to from one. It goes through each
// link at most once, and skips what earlier spans have covered.
internal fn flag_reachable(size: Size, links: [Link], starts: [Span]) -> List<Bool> {
  proved require links_fit(links, size) and spans_fit(starts, size)
  claim never panics
  claim terminates
  claim result.size == size and is_closed(links, starts, result)
  claim every row, flag in result { flag == is_reachable(links, starts, row) }

  index = Index.of(size, links)
  var search = Search.new(size)
  for done, span in starts {
    proof a_start_is_reachable(links, starts, done)
    search.visit(span)
  }

  while search.pending.pop() is some(row) {
    decreases search.pending.size + search.is_reached.count(flag => not flag)

    // Only reachable rows are flagged, and once none is pending, no start or link has been missed.
    invariant are_reachable(links, starts, search.is_reached)
    invariant every span in starts { span.is_flagged(search.is_reached) }
    invariant every link in links {
      link.stays_within(search.is_reached) or search.pending.has(link.from)
    }

    spec work_left = search.pending.size + search.is_reached.count(flag => not flag)
    var next = index.last[row]
    while next is some(at) {
      decreases if next is some(position) { position + 1 } else { 0 }
      invariant search.pending.size + search.is_reached.count(flag => not flag) == work_left
      invariant if next is some(position) { position < links.size and links[position].from == row }
      invariant every position, link in links {
        link.stays_within(search.is_reached)
          or search.pending.has(link.from)
          or (link.from == row and next is some(last) and position <= last)
      }

      proof a_link_leads_on(links, starts, at)
      search.visit(links[at].to)
      next = index.previous[at]
    }
  }

  proof closed_flags_miss_nothing(links, starts, search.is_reached)
  take search.is_reached
}

// How far a search along the links has got.
type Search {
  is_reached: List<Bool>,
  // The rows that have been reached, but whose own links haven't been followed yet.
  pending: List<Size>,
  // All the rows from `row` up to `skip_to[row]` have been reached, so a span can jump over them.
  // The Box keeps this record small enough for registers. Without it, a sweep is up to 10% slower.
  skip_to: Box<List<Size>>,
}
  claim are_flagged(@pending, @is_reached) and skips_only_flagged(@skip_to, @is_reached)

fn Search.new(size: Size) -> Search {
  Search {
    is_reached: List.filled(size, false),
    pending: [],
    skip_to: Box.of(List<Size>.filled(size, 0)),
  }
}

// Flags a span's rows, and makes those that are new pending.
//
// Each row that it jumps from then skips to the span's end. That at least doubles the jump, unless
// the jump had covered half of what was left, so n rows and spans take at most about n log n jumps.
fn Search.visit(edit self, span: Span) {
  proved require span.end <= @is_reached.size
  claim @is_reached.size == old @is_reached.size
  claim every row, flag in @is_reached { flag == ((old @is_reached)[row] or span.has(row)) }
  claim every row, flag in @is_reached {
    if flag and not (old @is_reached)[row] { @pending.has(row) }
  }

  claim every row in old @pending { @pending.has(row) }
  claim @pending.size + @is_reached.count(flag => not flag)
    == old @pending.size + (old @is_reached).count(flag => not flag)

  var row = span.start
  while row < span.end {
    // The new skips run ahead of the flags, but only as far as the span's end.
    invariant @skip_to.size == @is_reached.size and every from, end in @skip_to {
      end == (old @skip_to)[from]
        or (span.start <= from < row and end == max((old @skip_to)[from], span.end))
    }

    if not @is_reached[row] {
      @is_reached[row] = true
      @pending.push(row)
    }

    // An id stops here, so chains of ids never touch `skip_to`.
    if row + 1 == span.end { break }
    next = max(row + 1, @skip_to[row])
    @skip_to[row] = max(next, span.end)
    row = next
  }
}

// Chains together the positions of the links from each row, without a list for each.
type Index {
  // For each row, the last link from it.
  last: List<Size?>,
  // For each link, the one before it that's from the same row.
  previous: List<Size?>,
}

fn Index.of(size: Size, links: [Link]) -> Index {
  proved require links_fit(links, size)
  claim result.last.size == size and result.previous.size == links.size
  claim every row, found in result.last { is_last_from(links, links.size, row, found) }
  claim every at, found in result.previous { is_last_from(links, at, links[at].from, found) }

  var last = List<Size?>.filled(size, none), previous = List<Size?>()
  previous.reserve(links.size)
  for at, link in links {
    previous.push(last[link.from])
    last[link.from] = at
  }

  Index { last, previous }
}

// Flags each of `size` rows that's named, or from which a chain of ids leads to one that is.
internal fn flag_dependents(size: Size, links: [Link], named: [Span]) -> List<Bool> {
  proved require links_fit(links, size) and spans_fit(named, size)
  claim never panics
  claim result.size == size
  claim every row, flag in result { flag == is_dependent(links, named, row) }
  claim every link in links {
    if link.is_id and result[link.to.start] { result[link.from] }
  }

  reversed = to_holders(links)
  proof dependents_are_reachable_backward(links, reversed, named, size)
  flag_reachable(size, reversed, named)
}

// Returns a link from each row to each of those that hold its id.
fn to_holders(links: [Link]) -> List<Link> {
  proved require every link in links { link.from < max_rows }
  claim reverses_ids(links, result)

  links.filter(link => link.is_id).map(link => Link {
    from: link.to.start,
    to: Span { start: link.from, end: link.from + 1 },
    is_id: true,
  })
}

// Flags each of `size` rows that's in any of the spans, in one pass however much they overlap.
//
// A search with no links would give the same flags, but more slowly. It has to act on each span as
// it finds it, so it needs its skips and pending rows. Here all the spans are known at the start.
internal fn flag_covered(size: Size, spans: [Span]) -> List<Bool> {
  proved require spans_fit(spans, size)
  claim never panics
  claim result.size == size and every row, flag in result { flag == covers(spans, row) }

  // For each row, the furthest end of a span that starts there.
  var ends = List<Size>.filled(size, 0)
  for done, span in spans {
    invariant every earlier in spans[..done] {
      earlier.end <= earlier.start or earlier.end <= ends[earlier.start]
    }

    invariant every start, end in ends {
      every row in start..end { covers(spans, row) }
    }

    if span.start < span.end { ends[span.start] = max(ends[span.start], span.end) }
  }

  var flags = List.filled(size, false), furthest: Size = 0
  for row, end in ends {
    // The spans that start before this row cover the rows from here up to `furthest`, and no more.
    invariant every earlier in 0..row { ends[earlier] <= furthest }
    invariant every later in row..furthest { covers(spans, later) }

    furthest = max(furthest, end)
    flags[row] = row < furthest
  }

  flags
}

// Returns the lowest row that's flagged in both lists.
internal fn lowest_in_both(first: [Bool], second: [Bool]) -> Size? {
  proved require first.size == second.size
  claim never panics
  claim if result is some(row) { row < first.size and first[row] and second[row] }
  claim every row, flag in first {
    if flag and second[row] { result is some(found) and found <= row }
  }

  for row, flag in first {
    if flag and second[row] { return row }
  }

  none
}

// The claims are written in terms of these definitions, which are never compiled.

// A number of links in a chain. `any steps: Int` would only cover 64 bits, so a proof couldn't
// always take one more step. An Int in a `spec data` has no limit.
internal spec data Steps { count: Int }

// Whether a row is a start, or links lead to it from one.
internal spec fn is_reachable(links: [Link], starts: [Span], row: Int) -> Bool {
  any steps: Steps { is_reachable_in(links, starts, row, steps.count) }
}

spec fn is_reachable_in(links: [Link], starts: [Span], row: Int, steps: Int) -> Bool {
  decreases steps

  if steps <= 0 {
    return any span in starts { span.has(row) }
  }

  any link in links {
    link.to.has(row) and is_reachable_in(links, starts, link.from, steps - 1)
  }
}

// Whether a row is named, or a chain of ids leads from it to one that is.
internal spec fn is_dependent(links: [Link], named: [Span], row: Int) -> Bool {
  any steps: Steps { is_dependent_in(links, named, row, steps.count) }
}

spec fn is_dependent_in(links: [Link], named: [Span], row: Int, steps: Int) -> Bool {
  decreases steps

  if steps <= 0 {
    return any span in named { span.has(row) }
  }

  any link in links {
    link.is_id and link.from == row and is_dependent_in(links, named, link.to.start, steps - 1)
  }
}

// Whether `reversed` has each id's link the other way round, and nothing else.
spec fn reverses_ids(links: [Link], reversed: [Link]) -> Bool {
  (every link in links {
    not link.is_id or any back in reversed { back.reverses(link) }
  })
    and every back in reversed {
      any link in links { link.is_id and back.reverses(link) }
    }
}

spec fn Link.reverses(self, link: Link) -> Bool {
  @from == link.to.start and @to.start == link.from and @to.end == link.from + 1
}

// Whether the starts are flagged, and so is all that a flagged row links to.
internal spec fn is_closed(links: [Link], starts: [Span], flags: [Bool]) -> Bool {
  (every span in starts { span.is_flagged(flags) })
    and every link in links { link.stays_within(flags) }
}

internal spec fn links_fit(links: [Link], size: Int) -> Bool {
  every link in links {
    link.from < size
      and link.to.end <= size
      and (not link.is_id or link.to.end == link.to.start + 1)
  }
}

internal spec fn spans_fit(spans: [Span], size: Int) -> Bool {
  every span in spans { span.end <= size }
}

internal spec fn Span.has(self, row: Int) -> Bool { @start <= row < @end }

internal spec fn covers(spans: [Span], row: Int) -> Bool {
  any span in spans { span.has(row) }
}

internal spec fn Span.is_flagged(self, flags: [Bool]) -> Bool {
  every row in @start..@end { row < flags.size and flags[row] }
}

// Whether all that the link leads to is flagged, if its own row is.
spec fn Link.stays_within(self, flags: [Bool]) -> Bool {
  @from < flags.size and (not flags[@from] or @to.is_flagged(flags))
}

spec fn are_flagged(rows: [Size], flags: [Bool]) -> Bool {
  every row in rows { row < flags.size and flags[row] }
}

spec fn skips_only_flagged(skip_to: [Size], flags: [Bool]) -> Bool {
  skip_to.size == flags.size and every row, end in skip_to {
    every skipped in row..end { skipped < flags.size and flags[skipped] }
  }
}

spec fn are_reachable(links: [Link], starts: [Span], flags: [Bool]) -> Bool {
  every row, flag in flags {
    if flag { is_reachable(links, starts, row) }
  }
}

// Whether `found` is the position of the last link from `row` that comes before `end`.
spec fn is_last_from(links: [Link], end: Int, row: Int, found: Size?) -> Bool {
  (if found is some(last) {
    last < end and last < links.size and links[last].from == row
  } else {
    true
  })
    and every at, link in links {
      if at < end and link.from == row { found is some(last) and at <= last }
    }
}

proof fn a_start_is_reachable(links: [Link], starts: [Span], at: Int) {
  require 0 <= at < starts.size
  claim every row in starts[at].start..starts[at].end { is_reachable(links, starts, row) }
}

proof fn a_link_leads_on(links: [Link], starts: [Span], at: Int) {
  require 0 <= at < links.size, is_reachable(links, starts, links[at].from)
  claim every row in links[at].to.start..links[at].to.end { is_reachable(links, starts, row) } by {
    prove every steps: Steps {
      if is_reachable_in(links, starts, links[at].from, steps.count) {
        is_reachable(links, starts, row)
      }
    } by {
      is_reachable_by(links, starts, row, Steps { count: max(steps.count, 0) + 1 })
    }
  }
}

proof fn is_reachable_by(links: [Link], starts: [Span], row: Int, steps: Steps) {
  require is_reachable_in(links, starts, row, steps.count)
  claim is_reachable(links, starts, row)
}

proof fn closed_flags_miss_nothing(links: [Link], starts: [Span], flags: [Bool]) {
  require is_closed(links, starts, flags)
  claim every row in 0..flags.size {
    if is_reachable(links, starts, row) { flags[row] }
  } by {
    prove every steps: Steps {
      if is_reachable_in(links, starts, row, steps.count) { flags[row] }
    } by {
      each_step_is_flagged(links, starts, flags, row, steps.count)
    }
  }
}

proof fn each_step_is_flagged(links: [Link], starts: [Span], flags: [Bool], row: Int, steps: Int) {
  require is_closed(links, starts, flags), is_reachable_in(links, starts, row, steps)
  decreases steps
  claim 0 <= row < flags.size and flags[row]

  if steps > 0 {
    prove every link in links {
      if is_reachable_in(links, starts, link.from, steps - 1) { flags[link.from] }
    } by {
      each_step_is_flagged(links, starts, flags, link.from, steps - 1)
    }
  }
}

proof fn dependents_are_reachable_backward(
  links: [Link],
  reversed: [Link],
  named: [Span],
  size: Int,
) {
  require reverses_ids(links, reversed)
  claim every row in 0..size {
    is_dependent(links, named, row) == is_reachable(reversed, named, row)
  } by {
    prove every steps: Steps {
      is_dependent_in(links, named, row, steps.count)
        == is_reachable_in(reversed, named, row, steps.count)
    } by {
      each_step_reverses(links, reversed, named, row, steps.count)
    }
  }
}

proof fn each_step_reverses(links: [Link], reversed: [Link], named: [Span], row: Int, steps: Int) {
  require reverses_ids(links, reversed)
  decreases steps
  claim is_dependent_in(links, named, row, steps) == is_reachable_in(reversed, named, row, steps)

  if steps > 0 {
    prove every link in links {
      is_dependent_in(links, named, link.to.start, steps - 1)
        == is_reachable_in(reversed, named, link.to.start, steps - 1)
    } by {
      each_step_reverses(links, reversed, named, link.to.start, steps - 1)
    }
  }
}
