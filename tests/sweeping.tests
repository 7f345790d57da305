import typedvec { Graph, Id, Renumbering, Vector }
import ./helpers/common { Ticket, Word, ids_of, range_of, shown, words_of }
import ./helpers/sample_graphs { Face, Program, graph_of, lists_of, mesh, triangles }

test "a sweep drops loose vertices, but only once it's applied" {
  var colors = words_of("c0 c1 c2 c3 c4 c5"), corners = triangles()
  (graph, vertices, faces) = mesh(corners)

  swept = graph.sweep([faces.range(range_of(0, 2))])
  moved = swept.renumbering(vertices)
  expect shown(swept.renumbering(faces)) == "0 1 -" and shown(moved) == "0 - 1 2 - 3"
  expect corners.size() == 3 and colors.size() == 6

  corners.renumber(swept.renumbering(faces))
  colors.renumber(moved)
  for face in corners.ids() { typedvec.renumber_ids(edit corners.at(face), moved) }
  expect corners.items == [ids_of([0, 1, 2]), ids_of([1, 2, 3])]
  expect colors.items == ["c0", "c2", "c3", "c5"]
  expect moved.find_dangling(ids_of([4, 5, 1])) == [0, 2]
}

test "a sweep removes the cycles that no root reaches, and everything if there are no roots" {
  (graph, words) = graph_of(lists_of([[3], [2], [1], [0, 5], [4, 5], []]))
  expect shown(graph.sweep(words.ids(ids_of([3, 3]))).renumbering(words)) == "0 - - 1 - 2"
  expect shown(graph.sweep([]).renumbering(words)) == "- - - - - -"
}

test "a kept row's range keeps all of its items, and comes back whole" {
  program = Program.sample()
  linked = program.linked()
  swept = linked.graph.sweep([linked.functions.id(Id(0))])
  expect linked.show(swept) == ["0 - 1", "0 - 1 2", "0 1 - - 2"]
  expect swept.renumbering(linked.blocks).apply_to_range(program.functions.at(Id(2)))
    == :whole(range_of(1, 3))
}

test "a sweep composes with a deduplication" {
  var points = words_of("p q p r s"), colors = words_of("c0 c1 c2 c3 c4")
  var corners = Vector<Face, List<Id<Word>>>.new()
  face = corners.push(ids_of([2, 3, 4]))
  welded = points.deduplicate()
  typedvec.renumber_ids(edit corners.at(face), welded)

  var graph = Graph.new()
  vertices = graph.add(points)
  faces = graph.add(corners)
  graph.follow(faces, corners, (_, row) => vertices.ids(row))
  swept = graph.sweep([faces.id(face)])
  expect swept.renumbering(faces) == Renumbering.identity<Face>(1)

  both = welded.then(swept.renumbering(vertices))
  typedvec.renumber_ids(edit corners.at(face), swept.renumbering(vertices))
  colors.renumber(both)
  expect shown(both) == "0 - 0 1 2" and corners.at(face) == ids_of([0, 1, 2])
  expect colors.items == ["c0", "c3", "c4"]
}

test "a row's references may come from any of its parallel tables" {
  first = lists_of([[2], [], [], []])
  second = lists_of([[], [], [3], []])
  var graph = Graph.new()
  words = graph.add(first)
  graph.follow(words, first, (_, row) => words.ids(row))
  expect shown(graph.sweep([words.id(Id(0))]).renumbering(words)) == "0 - 1 -"

  graph.follow(words, second, (_, row) => words.ids(row))
  expect shown(graph.sweep([words.id(Id(0))]).renumbering(words)) == "0 - 1 2"
}

test "rows that can't be copied can be followed and removed" {
  var tickets = Vector<Word, Ticket>.new()
  for seat in 10..13 { tickets.push(Ticket { seat, partner: Id(2) }) }
  var graph = Graph.new()
  table = graph.add(tickets)
  graph.follow(table, tickets, (_, ticket) => [table.id(ticket.partner)])
  expect shown(graph.cascade([table.id(Id(2))]).renumbering(table)) == "- - -"

  moved = graph.sweep([table.id(Id(1))]).renumbering(table)
  tickets.renumber(moved)
  expect tickets.items.map(ticket => ticket.seat) == [11, 12]
}
