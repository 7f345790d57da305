import typedvec { Graph, Id, Refusal }
import ./helpers/common { ids_of, range_of, shown, words_of }
import ./helpers/sample_graphs { Program, graph_of, lists_of, mesh, triangles }

test "a sweep keeps a pinned item, even if no root leads to it" {
  var (graph, vertices, faces) = mesh(triangles())
  graph.pin([vertices.id(Id(4))])

  swept = graph.sweep([faces.range(range_of(0, 2))])
  expect shown(swept.renumbering(faces)) == "0 1 -"
  expect shown(swept.renumbering(vertices)) == "0 - 1 2 3 4"

  rootless = graph.sweep([])
  expect shown(rootless.renumbering(faces)) == "- - -"
  expect shown(rootless.renumbering(vertices)) == "- - - - 0 -"
}

test "a sweep keeps all that a pinned row leads to, by ids and by ranges" {
  var linked = Program.sample().linked()
  linked.graph.pin([linked.functions.id(Id(0))])
  expect linked.show(linked.graph.sweep([])) == ["0 - 1", "0 - 1 2", "0 1 - - 2"]
}

test "pins add up, and don't change an earlier answer" {
  var graph = Graph.new()
  words = graph.add(words_of("ash elm oak yew fir"))
  first = graph.sweep([words.id(Id(0))])
  expect shown(first.renumbering(words)) == "0 - - - -"

  graph.pin(words.ids(ids_of([3, 3])))
  graph.pin([words.range(range_of(2, 4))])
  graph.pin([words.range(range_of(5, 5))])
  expect shown(graph.sweep([words.id(Id(0))]).renumbering(words)) == "0 - 1 2 -"
  expect shown(first.renumbering(words)) == "0 - - - -"
}

test "a pin holds as tables and references are added" {
  rows = lists_of([[], [2], []])
  var graph = Graph.new()
  early = graph.add(rows)
  graph.pin([early.id(Id(1)), early.range(range_of(3, 3))])
  late = graph.add(words_of("ash elm"))
  graph.follow(early, rows, (_, row) => early.ids(row))

  swept = graph.sweep([])
  expect shown(swept.renumbering(early)) == "- 0 1" and shown(swept.renumbering(late)) == "- -"
}

test "a cascade that names a pinned item is refused, and a later one still works" {
  var (graph, vertices, faces) = mesh(triangles())
  graph.pin([vertices.id(Id(4))])
  expect graph.cascade([vertices.range(range_of(3, 6))]) fails Refusal.pinned(4, 0)

  cascaded = graph.cascade([vertices.id(Id(1))])
  expect shown(cascaded.renumbering(vertices)) == "0 - 1 2 3 4"
  expect shown(cascaded.renumbering(faces)) == "0 1 -"
}

test "of several pinned items, the lowest id in the earliest table is named, in any order" {
  rows = words_of("ash elm oak yew")
  var graph = Graph.new()
  early = graph.add(rows)
  late = graph.add(rows)
  graph.pin([late.id(Id(0))])
  graph.pin(early.ids(ids_of([3, 2])))

  var named = [late.id(Id(0)), early.id(Id(3)), early.id(Id(2))]
  for at in 0..2 { named.swap(at, each(at..3)) }
  expect graph.cascade(named) fails Refusal.pinned(2, 0)
  expect graph.cascade([late.id(Id(0))]) fails Refusal.pinned(0, 1)
  expect graph.cascade([early.id(Id(2)), late.id(Id(9))]) fails Refusal.unknown_id(9, 4)
}

test "a cascade that reaches a pinned row by a chain of ids is refused" {
  var (graph, words) = graph_of(lists_of([[3], [2], [1], [0, 5], [4, 5], []]))
  graph.pin(words.ids(ids_of([4, 0])))
  expect graph.cascade([words.id(Id(5))]) fails Refusal.pinned(0, 0)
  expect shown(graph.cascade([words.id(Id(1))]).renumbering(words)) == "0 - - 1 2 3"
}

test "a pinned item that's named is refused ahead of one that's only reached" {
  var (graph, vertices, faces) = mesh(triangles())
  graph.pin([faces.range(range_of(0, 3))])
  expect graph.cascade([vertices.id(Id(3))]) fails Refusal.pinned(0, 1)
  expect graph.cascade([vertices.id(Id(3)), faces.id(Id(2))]) fails Refusal.pinned(2, 1)
}

test "a cascade may shrink a pinned row's range, even to nothing" {
  var linked = Program.sample().linked()
  linked.graph.pin([linked.functions.id(Id(2))])
  cascaded = linked.graph.cascade([linked.blocks.range(range_of(2, 4))])
  expect linked.show(cascaded) == ["0 1 2", "0 1 - -", "0 1 2 3 4"]
}

test "an empty range neither pins nor names an item, but an empty table is counted" {
  var graph = Graph.new()
  empty = graph.add(words_of(""))
  words = graph.add(words_of("ash elm oak"))
  graph.pin([words.range(range_of(0, 2)), words.range(range_of(2, 2))])
  expect graph.cascade([words.id(Id(0))]) fails Refusal.pinned(0, 1)

  named = [empty.range(range_of(0, 0)), words.range(range_of(1, 1)), words.id(Id(2))]
  expect shown(graph.cascade(named).renumbering(words)) == "0 1 -"
}

test "a pin past the end is refused, and that call pins nothing" {
  var graph = Graph.new()
  words = graph.add(words_of("ash elm oak"))
  expect graph.pin(words.ids(ids_of([1, 3]))) fails Refusal.unknown_id(3, 3)
  expect graph.pin([words.range(range_of(each(1, 5), 5))]) fails Refusal.unknown_id(4, 3)
  expect shown(graph.sweep([]).renumbering(words)) == "- - -"
}

test "a pinned item can still be removed from its table directly" {
  var rows = words_of("ash elm oak"), graph = Graph.new()
  words = graph.add(rows)
  graph.pin([words.id(Id(1))])
  expect shown(rows.remove(ids_of([1]))) == "0 - 1"
}

test "a copy of a graph has the pins from before it, and then its own" {
  var graph = Graph.new()
  words = graph.add(words_of("a b c d"))
  graph.pin([words.id(Id(0))])
  var copied = copy graph
  graph.pin([words.id(Id(1))])
  copied.pin([words.id(Id(2))])
  expect shown(graph.sweep([]).renumbering(words)) == "0 1 - -"
  expect shown(copied.sweep([]).renumbering(words)) == "0 - 1 -"
}

test "a table that's added twice is two tables, and a pin holds in only one" {
  rows = words_of("a b c")
  var graph = Graph.new()
  first = graph.add(rows)
  second = graph.add(rows)
  graph.pin([first.id(Id(1))])

  swept = graph.sweep([])
  expect shown(swept.renumbering(first)) == "- 0 -" and shown(swept.renumbering(second)) == "- - -"

  cascaded = graph.cascade([second.id(Id(1))])
  expect shown(cascaded.renumbering(first)) == "0 1 2"
  expect shown(cascaded.renumbering(second)) == "0 - 1"
}
