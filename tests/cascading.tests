import typedvec { Graph, Id, Range, Vector }
import ./helpers/common { Word, ids_of, range_of, shown }
import ./helpers/sample_graphs { Program, graph_of, lists_of }

test "a cascade removes all that leads to a named item, and nothing if none is named" {
  (graph, words) = graph_of(lists_of([[3], [2], [1], [0, 5], [4, 5], []]))
  expect shown(graph.cascade([words.id(Id(5))]).renumbering(words)) == "- 0 1 - - -"
  expect shown(graph.cascade([]).renumbering(words)) == "0 1 2 3 4 5"
}

test "a cascade can start from a range" {
  (graph, words) = graph_of(lists_of([[2], [], [], [], [1]]))
  expect shown(graph.cascade([words.range(range_of(1, 3))]).renumbering(words)) == "- - - 0 -"
}

test "a range of one item isn't an id, so its row stays" {
  rows = Vector<Word, Range<Word>>.of([range_of(1, 2), range_of(0, 0)])
  var graph = Graph.new()
  words = graph.add(rows)
  graph.follow(words, rows, (_, range) => [words.range(range)])
  expect shown(graph.cascade([words.id(Id(1))]).renumbering(words)) == "0 -"
}

fn shrunk<Tag>(range: Range<Tag>, removal: typedvec.Renumbering<Tag, Tag>) -> Range<Tag> {
  match removal.apply_to_range(range) {
    :empty => Range.empty()
    :whole(left) => left
    :pieces(_) => panic("a removal never splits a range")
  }
}

test "a cascade only shrinks ranges, and composes with a sweep" {
  var program = Program.sample()
  first = program.linked()
  cascaded = first.graph.cascade([first.functions.id(Id(0))])
  expect first.show(cascaded) == ["- 0 1", "0 1 2 3", "0 1 2 - -"]

  functions = cascaded.renumbering(first.functions)
  blocks = cascaded.renumbering(first.blocks)
  instructions = cascaded.renumbering(first.instructions)
  expect instructions.apply_to_range(program.blocks.at(Id(1))) == :whole(range_of(2, 3))
  expect instructions.apply_to_range(program.blocks.at(Id(3))) == :empty

  program.functions.renumber(functions)
  program.blocks.renumber(blocks)
  program.instructions.renumber(instructions)
  program.functions = program.functions.map(body => shrunk(body, blocks))
  program.blocks = program.blocks.map(body => shrunk(body, instructions))
  for id in program.instructions.ids() {
    typedvec.renumber_ids(edit program.instructions.at(id), functions)
  }

  second = program.linked()
  swept = second.graph.sweep([second.functions.id(Id(1))])
  expect shown(functions.then(swept.renumbering(second.functions))) == "- - 0"
  expect shown(blocks.then(swept.renumbering(second.blocks))) == "- - 0 1"
  expect shown(instructions.then(swept.renumbering(second.instructions))) == "- - - - -"
}

test "a cascade follows the ids of each parallel table" {
  first = lists_of([[2], [], [], []])
  var graph = Graph.new()
  words = graph.add(first)
  graph.follow(words, first, (_, row) => words.ids(row))
  graph.follow(words, lists_of([[], [], [3], []]), (_, row) => words.ids(row))
  expect shown(graph.cascade(words.ids(ids_of([3]))).renumbering(words)) == "- 0 - -"
}
