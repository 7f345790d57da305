// Tables whose rows refer to each other, for the tests of sweeps and cascades.
import typedvec { Graph, Id, Range, Removal, Table, Vector }
import ./helpers { Word, ids_of, range_of, shown }

// Makes a table in which each row lists some of the table's own ids.
pub fn lists_of(rows: [List<Size>]) -> Vector<Word, List<Id<Word>>> {
  Vector.of(rows.map(row => ids_of(row)))
}

pub fn graph_of(rows: Vector<Word, List<Id<Word>>>) -> (Graph, Table<Word>) {
  var graph = Graph.new()
  words = graph.add(rows)
  graph.follow(words, rows, (_, row) => words.ids(row))
  (graph, words)
}

pub data Function {}
pub data Block {}
pub data Instruction {}

pub data Program {
  functions: Vector<Function, Range<Block>>,
  blocks: Vector<Block, Range<Instruction>>,
  instructions: Vector<Instruction, List<Id<Function>>>,
}

pub fn Program.sample() -> Program {
  Program {
    functions: Vector.of([range_of(0, 1), range_of(1, 2), range_of(2, 4)]),
    blocks: Vector.of([range_of(0, 2), range_of(2, 4), range_of(4, 4), range_of(4, 5)]),
    instructions: Vector.of([[], [Id(2)], [Id(1)], [Id(0)], [Id(0)]]),
  }
}

pub data Linked {
  graph: Graph,
  functions: Table<Function>,
  blocks: Table<Block>,
  instructions: Table<Instruction>,
}

pub fn Program.linked(self) -> Linked {
  var graph = Graph.new()
  functions = graph.add(@functions)
  blocks = graph.add(@blocks)
  instructions = graph.add(@instructions)
  graph.follow(functions, @functions, (_, body) => [blocks.range(body)])
  graph.follow(blocks, @blocks, (_, body) => [instructions.range(body)])
  graph.follow(instructions, @instructions, (_, callees) => functions.ids(callees))
  Linked { graph, functions, blocks, instructions }
}

// Shows the renumberings of the functions, the blocks and the instructions.
pub fn Linked.show(self, removal: Removal) -> List<Text> {
  [
    shown(removal.renumbering(@functions)),
    shown(removal.renumbering(@blocks)),
    shown(removal.renumbering(@instructions)),
  ]
}
