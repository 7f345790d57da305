// Joins two meshes along a shared edge, cuts a vertex out, sorts the faces, and removes a part
// along with the vertices that only it used. The colors, the faces' corners and the named parts
// keep pointing at the right things.
import typedvec { Graph, Id, Range, Renumbering, Vector }

// The tags. A table with the tag Vertex takes only an Id<Vertex>.
data Vertex {}
data Face {}

data Triangle { a: Id<Vertex>, b: Id<Vertex>, c: Id<Vertex>, material: Text }

// A part is a run of faces, which may have been split into pieces.
data Part { name: Text, pieces: List<Range<Face>> }

data Mesh {
  points: Vector<Vertex, (Int, Int)>,
  colors: Vector<Vertex, Text>,  // This is parallel to `points`.
  faces: Vector<Face, Triangle>,
  parts: List<Part>,
}

// Makes a square of two triangles, whose left edge is at x.
fn square(name: Str, x: Int, color: Str) -> Mesh {
  var points = Vector<Vertex, (Int, Int)>.new()
  a = points.push((x, 0))
  b = points.push((x + 1, 0))
  c = points.push((x + 1, 1))
  d = points.push((x, 1))
  faces = Vector<Face, Triangle>.of([
    Triangle { a, b, c, material: "wood" },
    Triangle { a, b: c, c: d, material: "glass" },
  ])
  Mesh {
    points,
    colors: points.map(_ => Text(color)),
    faces,
    parts: [Part { name, pieces: [faces.ids()] }],
  }
}

// Updates the faces after the vertices have moved. A face that lost a corner is removed, which
// renumbers the faces in turn.
fn Mesh.follow_vertices(edit self, moved: Renumbering<Vertex, Vertex>) -> Renumbering<Face, Face> {
  @faces.rewrite(face => Triangle {
    ..face,
    a: try moved.apply(face.a),
    b: try moved.apply(face.b),
    c: try moved.apply(face.c),
  })
}

fn Mesh.follow_faces(edit self, moved: Renumbering<Face, Face>) {
  for edit part in @parts { part.pieces = moved.apply_to_pieces(part.pieces).ranges() }
}

fn Mesh.append(edit self, take other: Mesh) {
  vertices = @points.append(other.points)
  @colors.append_parallel(edit other.colors, vertices)
  followed = other.follow_vertices(vertices)
  appended = @faces.append(other.faces)
  other.follow_faces(followed.then(appended))
  @parts.append(other.parts)
}

// Drops the vertices that no face uses, and returns the ids that they had.
fn Mesh.drop_unused_vertices(edit self) -> List<Id<Vertex>> {
  var graph = Graph.new()
  vertices = graph.add(@points)
  faces = graph.add(@faces)
  graph.follow(faces, @faces, (_, face) => vertices.ids([face.a, face.b, face.c]))

  moved = graph.sweep([faces.range(@faces.ids())]).renumbering(vertices)
  @points.renumber(moved)
  @colors.renumber(moved)
  @follow_faces(@follow_vertices(moved))
  moved.removed()
}

fn Mesh.print(self, title: Str) {
  Console.print(title)
  for id in @points.ids() {
    Console.print("  vertex {id}: {@points.at(id)} {@colors.at(id)}")
  }

  for id in @faces.ids() {
    face = @faces.at(id)
    Console.print("  face {id}: {face.a} {face.b} {face.c} {face.material}")
  }

  for part in @parts { Console.print("  part {part.name}: {part.pieces}") }
}

fn main() {
  var mesh = square("door", 0, "red")
  mesh.append(square("window", 1, "blue"))

  // Two changes to the points reach everything else as one renumbering.
  welded = mesh.points.deduplicate()
  vertices = welded.then(mesh.points.retain((_, point) => point != (2, 0)))
  mesh.colors.renumber(vertices)
  faces = mesh.follow_vertices(vertices)
  Console.print("Cutting out vertex {vertices.removed()} left face {faces.removed()} dangling.")

  mesh.follow_faces(faces.then(mesh.faces.sort_by(face => face.material)))
  mesh.print("With the faces sorted by material:")

  door = mesh.parts.remove(0)
  mesh.follow_faces(mesh.faces.remove(door.pieces.flat_map(piece => piece.list())))
  unused = mesh.drop_unused_vertices()
  mesh.print("Without the door, or the vertices {unused} that only it used:")
}
