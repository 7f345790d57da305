#!/bin/sh
# Each mix-up of two tables has to be a type error, while the same line with the right table compiles.
set -e
mkdir -p tmp
program=tmp/mixup.stet
trap 'rm -f $program $program.log $program.out' EXIT

compiles() {
  cat > $program <<END
import typedvec { Vector }

data Vertex {}
data Face {}

fn main() {
  var vertices = Vector<Vertex, Int>.of([1]), faces = Vector<Face, Int>.of([2])
  vertex = vertices.push(3)
  face = faces.push(4)
  _ = (vertex, face)
  $1
}
END
  stet build $program --dev -o $program.out > $program.log 2>&1
}

# The third argument is the error to expect, if it isn't a type mismatch.
only_first_compiles() {
  compiles "$1" || { echo "refused: $1"; cat $program.log; exit 1; }
  if compiles "$2"; then echo "accepted: $2"; exit 1; fi
  grep -q "error: ${3:-type-mismatch}" $program.log || { cat $program.log; exit 1; }
}

only_first_compiles '_ = vertices.at(vertex)' '_ = vertices.at(face)'
only_first_compiles '_ = vertices.get(vertex)' '_ = vertices.get(0)'
only_first_compiles '_ = vertex == vertex' '_ = vertex == face' not-comparable
only_first_compiles '_ = faces.slice(faces.ids())' '_ = faces.slice(vertices.ids())'
only_first_compiles '_ = faces.remove([face]).apply(face)' '_ = faces.remove([face]).apply(vertex)'
only_first_compiles 'r = faces.sort(); faces.renumber(r)' 'r = vertices.sort(); faces.renumber(r)'
only_first_compiles '_ = faces.sort().then(faces.sort())' '_ = faces.sort().then(vertices.sort())'
only_first_compiles '_ = faces.append(vertices).apply(vertex)' '_ = faces.append(vertices).apply(face)'
only_first_compiles '_ = faces.sort().find_dangling([face])' '_ = faces.sort().find_dangling([vertex])'
only_first_compiles '_ = faces.sort().apply_to_range(faces.ids())' \
  '_ = faces.sort().apply_to_range(vertices.ids())'
