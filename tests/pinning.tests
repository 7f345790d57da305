import typedvec { Graph, Id, Refusal, Table, Vector }
import ./helpers { Word, ids_of, range_of, shown, words_of }
import ./linked { Program, graph_of, lists_of }

data Face {}

fn mesh() -> (Graph, Table<Word>, Table<Face>) {
  corners =
    Vector<Face, List<Id<Word>>>.of([ids_of([0, 2, 3]), ids_of([2, 3, 5]), ids_of([1, 2, 4])])
  var graph = Graph.new()
  vertices = graph.add(words_of("p q r s t u"))
  faces = graph.add(corners)
  graph.follow(faces, corners, (_, face) => vertices.ids(face))
  (graph, vertices, faces)
}

test "a sweep keeps a pinned item, even if no root leads to it" {
  var (graph, vertices, faces) = mesh()
  graph.pin([vertices.id(Id(4))])

  swept = graph.sweep([faces.range(range_of(0, 2))])
  expect shown(swept.renumbering(faces)) == "0 1 -"
  expect shown(swept.renumbering(vertices)) == "0 - 1 2 3 4"

  rootless = graph.sweep([])
  expect shown(rootless.renumbering(faces)) == "- - -"
  expect shown(rootless.renumbering(vertices)) == "- - - - 0 -"
}

test "a sweep keeps all that a pinned row leads to, by ids and by ranges" {
  var linked = Program.sample().linked()
  linked.graph.pin([linked.functions.id(Id(0))])
  expect linked.show(linked.graph.sweep([])) == ["0 - 1", "0 - 1 2", "0 1 - - 2"]
}

test "pins add up, and don't change an earlier answer" {
  var graph = Graph.new()
  words = graph.add(words_of("ash elm oak yew fir"))
  first = graph.sweep([words.id(Id(0))])
  expect shown(first.renumbering(words)) == "0 - - - -"

  graph.pin(words.ids(ids_of([3, 3])))
  graph.pin([words.range(range_of(2, 4))])
  graph.pin([words.range(range_of(5, 5))])
  expect shown(graph.sweep([words.id(Id(0))]).renumbering(words)) == "0 - 1 2 -"
  expect shown(first.renumbering(words)) == "0 - - - -"
}

test "a pin holds as tables and references are added" {
  rows = lists_of([[], [2], []])
  var graph = Graph.new()
  early = graph.add(rows)
  graph.pin([early.id(Id(1)), early.range(range_of(3, 3))])
  late = graph.add(words_of("ash elm"))
  graph.follow(early, rows, (_, row) => early.ids(row))

  swept = graph.sweep([])
  expect shown(swept.renumbering(early)) == "- 0 1" and shown(swept.renumbering(late)) == "- -"
}

test "a pin past the end is refused, and that call pins nothing" {
  var graph = Graph.new()
  words = graph.add(words_of("ash elm oak"))
  expect graph.pin(words.ids(ids_of([1, 3]))) fails Refusal.unknown_id(3, 3)
  expect graph.pin([words.range(range_of(each(1, 5), 5))]) fails Refusal.unknown_id(4, 3)
  expect shown(graph.sweep([]).renumbering(words)) == "- - -"
}

test "a pinned item can still be removed from its table directly" {
  var rows = words_of("ash elm oak"), graph = Graph.new()
  words = graph.add(rows)
  graph.pin([words.id(Id(1))])
  expect shown(rows.remove(ids_of([1]))) == "0 - 1"
}
