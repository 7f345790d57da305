#!/bin/sh
# Callers copy README.md's programs, so each has to build, and print the text that's shown below it.
set -e
folder=tmp/readme
rm -rf $folder
mkdir -p $folder
trap 'rm -rf $folder' EXIT

awk -v folder=$folder '
  /^```stet$/ { file = folder "/example_" ++count ".stet"; next }
  /^```text$/ { file = folder "/example_" count ".txt"; next }
  /^```/ { file = "" }
  file { sub(/^import local\/typedvec/, "import typedvec"); print > file }
' README.md

for program in $folder/*.stet; do
  example=${program%.stet}
  stet build $program --dev -o $example > $example.log 2>&1 || { cat $example.log; exit 1; }
  $example > $example.printed
  diff $example.txt $example.printed
done

# These jobs give a wrong answer with no warning if they're done the obvious way. So README.md has
# to show each of them, with this answer.
shows() { grep -qxF "$1" $folder/*.printed || { echo "no example prints: $1"; exit 1; }; }

shows 'In y x c b, our ids are - 3 2, and theirs are 1 0.'
shows 'That leaves root b b1 c.'
shows 'The parents are 0 0 1 0.'
shows 'The old ids went to 0 - - - 1 2 3.'
shows 'Adding 1 to each item once gives [11, 21].'
shows 'The colors are red and green, and the ids that were removed are [].'
