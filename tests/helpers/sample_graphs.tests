// Tables whose rows refer to each other, for the tests of sweeps and cascades.
import typedvec { Graph, Id, Range, Removal, Table, Vector }
import ./common { Word, ids_of, range_of, shown, words_of }

// Makes a table in which each row lists some of the table's own ids.
pub fn lists_of(rows: [List<Size>]) -> Vector<Word, List<Id<Word>>> {
  Vector.of(rows.map(row => ids_of(row)))
}

pub fn graph_of(rows: Vector<Word, List<Id<Word>>>) -> (Graph, Table<Word>) {
  var graph = Graph.new()
  words = graph.add(rows)
  graph.follow(words, rows, (_, row) => words.ids(row))
  (graph, words)
}

pub data Face {}

// The corners of three triangles, among six vertices.
pub fn triangles() -> Vector<Face, List<Id<Word>>> {
  Vector.of([ids_of([0, 2, 3]), ids_of([2, 3, 5]), ids_of([1, 2, 4])])
}

// Makes a graph of six vertices and these faces, in which each face refers to its corners.
pub fn mesh(corners: Vector<Face, List<Id<Word>>>) -> (Graph, Table<Word>, Table<Face>) {
  var graph = Graph.new()
  vertices = graph.add(words_of("p q r s t u"))
  faces = graph.add(corners)
  graph.follow(faces, corners, (_, face) => vertices.ids(face))
  (graph, vertices, faces)
}

pub data Function {}
pub data Block {}
pub data Instruction {}

pub data Program {
  functions: Vector<Function, Range<Block>>,
  blocks: Vector<Block, Range<Instruction>>,
  instructions: Vector<Instruction, List<Id<Function>>>,
}

pub fn Program.sample() -> Program {
  Program {
    functions: Vector.of([range_of(0, 1), range_of(1, 2), range_of(2, 4)]),
    blocks: Vector.of([range_of(0, 2), range_of(2, 4), range_of(4, 4), range_of(4, 5)]),
    instructions: Vector.of([[], [Id(2)], [Id(1)], [Id(0)], [Id(0)]]),
  }
}

pub data Linked {
  graph: Graph,
  functions: Table<Function>,
  blocks: Table<Block>,
  instructions: Table<Instruction>,
}

pub fn Program.linked(self) -> Linked {
  var graph = Graph.new()
  functions = graph.add(@functions)
  blocks = graph.add(@blocks)
  instructions = graph.add(@instructions)
  graph.follow(functions, @functions, (_, body) => [blocks.range(body)])
  graph.follow(blocks, @blocks, (_, body) => [instructions.range(body)])
  graph.follow(instructions, @instructions, (_, callees) => functions.ids(callees))
  Linked { graph, functions, blocks, instructions }
}

// Shows the renumberings of the functions, the blocks and the instructions.
pub fn Linked.show(self, removal: Removal) -> List<Text> {
  [
    shown(removal.renumbering(@functions)),
    shown(removal.renumbering(@blocks)),
    shown(removal.renumbering(@instructions)),
  ]
}
