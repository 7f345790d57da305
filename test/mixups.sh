#!/bin/sh
# Each mix-up of two tables has to be a type error, while the same line with the right table compiles.
set -e
mkdir -p tmp
program=tmp/mixup.stet
trap 'rm -f $program $program.log $program.out' EXIT

# Builds the line $1 with $2 in place of its %.
compiles() {
  line="${1%%\%*}$2${1#*\%}"
  cat > $program <<END
import typedvec { Graph, Range, Renumbering, Vector }

data Vertex {}
data Face {}

fn main() {
  var vertices = Vector<Vertex, Int>.of([1]), faces = Vector<Face, Int>.of([2])
  vertex = vertices.push(3)
  face = faces.push(4)
  var more_vertices = copy vertices, more_faces = copy faces
  var vertex_ids = [vertex].list(), face_ids = [face].list()
  var vertex_links = [some(vertex)], face_links = [some(face)]
  vertex_to_vertex = vertices.sort()
  face_to_face = faces.sort()
  vertex_to_face = faces.append(vertices)
  face_to_vertex = vertices.append(faces)
  var graph = Graph.new()
  vertex_table = graph.add(vertices)
  face_table = graph.add(faces)
  $line
}
END
  stet build $program --dev -o $program.out > $program.log 2>&1
}

# Takes a line, what's right for its %, what's wrong, and the error if that isn't a type mismatch.
mixup() {
  compiles "$1" "$2" || { echo "refused: $line"; cat $program.log; exit 1; }
  if compiles "$1" "$3"; then echo "accepted: $line"; exit 1; fi
  grep -q "error: ${4:-type-mismatch}" $program.log || { echo "$line"; cat $program.log; exit 1; }
}

# Ids and ranges.
mixup '_ = vertex == %' vertex face not-comparable
mixup '_ = vertex < %' vertex face not-comparable
mixup '_ = Range(vertex, %)' vertex face types-differ
mixup '_ = vertices.ids().has(%)' vertex face
mixup '_ = %.ids().get(0).map(id => faces.at(id))' faces vertices
mixup '_ = %.ids().last().map(id => faces.at(id))' faces vertices
mixup 'for id in %.ids() { _ = faces.at(id) }' faces vertices

# What a table takes.
mixup '_ = vertices.at(%)' vertex face
mixup '_ = vertices.get(%)' vertex face
mixup '_ = vertices.get(%)' vertex 0
mixup '_ = vertices.has(%)' vertex face
mixup '_ = faces.slice(%.ids())' faces vertices
mixup '_ = faces.remove(%)' face_ids vertex_ids
mixup '_ = faces.reorder(%)' face_ids vertex_ids
mixup '_ = faces.merge_duplicates((_, _) => %)' face vertex
mixup 'faces.renumber(%)' face_to_face vertex_to_vertex
mixup 'faces.renumber(%)' face_to_face vertex_to_face
mixup 'faces.renumber(%)' face_to_face face_to_vertex
mixup '_ = %.renumbered(vertex_to_face, 0)' vertices faces
mixup 'faces.append_parallel(edit %, vertex_to_face)' more_vertices more_faces
mixup '%.append_parallel(edit more_vertices, vertex_to_face)' faces vertices

# What a table hands out.
mixup '_ = %.id(0).map(id => faces.at(id))' faces vertices
mixup '_ = %.push_all([5]).has(face)' faces vertices
mixup '_ = faces.map(item => item).at(%)' face vertex
mixup '_ = vertices.renumbered(vertex_to_face, 0).at(%)' face vertex
mixup '_ = faces.retain((id, _) => %.has(id))' more_faces vertices
mixup '_ = faces.merge_duplicates((id, _) => if %.has(id) { id } else { face })' more_faces vertices
mixup '_ = faces.append(vertices).apply(%)' vertex face
for change in 'remove([face])' 'retain((_, _) => true)' 'rewrite(item => some(item))' \
  'deduplicate()' 'deduplicate_by(item => item)' 'merge_duplicates((id, _) => id)' \
  'sort()' 'sort_by(item => item)' 'sort_with((a, b) => a < b)' 'reorder(face_ids)'
do
  mixup "_ = faces.$change.apply(%)" face vertex
done

# What a renumbering takes, which has its old tag.
mixup '_ = vertex_to_face.apply_to_ids(%)' vertex_ids face_ids
mixup '_ = vertex_to_face.find_dangling(%)' vertex_ids face_ids
mixup '_ = face_to_face.find_dangling([%])' face vertex
mixup '_ = vertex_to_face.apply_to_range(%.ids())' vertices faces
mixup '_ = face_to_face.apply_to_range(%.ids())' faces vertices
mixup '_ = vertex_to_face.apply_to_pieces([%.ids()])' vertices faces
mixup '_ = face_to_face.then(%)' face_to_face vertex_to_vertex
mixup '_ = vertex_to_face.then(%)' face_to_face vertex_to_face

# What a renumbering hands out.
mixup '_ = vertex_to_face.apply(vertex).map(id => %.at(id))' faces vertices
mixup '_ = vertex_to_face.apply_to_ids(vertex_ids)[0].map(id => %.at(id))' faces vertices
mixup '_ = vertex_to_face.apply_to_range(vertices.ids()).ranges()[0].has(%)' face vertex
mixup '_ = vertex_to_face.apply_to_pieces([vertices.ids()]).ranges()[0].has(%)' face vertex
mixup '_ = %.at(vertex_to_face.removed()[0])' vertices faces
mixup '_ = vertex_to_face.inverse().apply(%)' face vertex
mixup '_ = vertex_to_face.inverse().then(%)' vertex_to_vertex face_to_face
mixup '_ = vertex_to_face.grown_to(9).apply(%)' vertex face
mixup '_ = vertex_to_face.grown_to(9).then(%)' face_to_face vertex_to_vertex
mixup '%.renumber(vertex_to_face.then(face_to_vertex))' vertices faces

# The identity stays within one table, whichever tags the code around it expects.
mixup 'start: Renumbering<Vertex, %> = Renumbering.identity(2)' Vertex Face
mixup 'same: Vector<%, Int> = vertices.renumbered(Renumbering.identity(2), 0)' Vertex Face
mixup 'faces.append_parallel(edit %, Renumbering.identity(2))' more_faces more_vertices

# A list that's renumbered in place keeps its tag, so both of the renumbering's have to match it.
for wrong in vertex_to_vertex vertex_to_face face_to_vertex; do
  mixup 'typedvec.renumber_ids(edit face_ids, %)' face_to_face $wrong
  mixup '_ = typedvec.renumber_or_drop(edit face_ids, %)' face_to_face $wrong
  mixup '_ = typedvec.renumber_or_clear(edit face_links, %)' face_to_face $wrong
done

# A graph has no tag, so each of its tables checks what goes in and tags what comes out.
mixup '_ = face_table.id(%)' face vertex
mixup '_ = face_table.id(%)' face 0
mixup '_ = face_table.ids(%)' face_ids vertex_ids
mixup '_ = face_table.range(%.ids())' faces vertices
mixup 'graph.follow(face_table, %, (_, _) => [])' faces vertices types-differ
mixup 'graph.follow(face_table, faces, (id, _) => [%.id(id)])' face_table vertex_table
mixup '%.renumber(graph.sweep([]).renumbering(face_table))' faces vertices
mixup '%.renumber(graph.cascade([]).renumbering(face_table))' faces vertices
mixup 'graph.pin([vertex_table.id(%)])' vertex face
mixup 'graph.pin([vertex_table.range(%.ids())])' vertices faces
