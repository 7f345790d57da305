// Sweeps and cascades among long ranges that overlap, checks the answers, and prints how long each
// took. If a range cost its length, each would take from 20 seconds to minutes.
import typedvec { Graph, Id, Range, Refusal, Renumbering, Vector }

data Row {}
data Face {}
data Wrong { what: Text }

// This is for everything from making the tables to checking the renumbering.
const time_limit = 2s

const million = 1_000_000
const half = 500_000
const repeats = 100_000

fn verify_in_time<E>(what: Str, is_right: fn() -> Bool fails E) fails Wrong | E {
  start = Clock.monotonic()
  if not is_right() { fail Wrong { what } }
  elapsed = Clock.monotonic() - start
  Console.print("{what.pad_end(40)} {elapsed.ms()} ms")
  if elapsed > time_limit { fail Wrong { what: "the time for {what}" } }
}

fn range_of<Tag>(start: Size, end: Size) -> Range<Tag> { Range(Id(start), Id(end)) }

fn keeps_just<Tag>(moved: Renumbering<Tag, Tag>, kept: Range<Tag>) -> Bool {
  moved.new_size() == kept.size() and moved.apply_to_range(kept) == :whole(range_of(0, kept.size()))
}

fn instances_keep_their_faces() -> Bool {
  used = range_of<Face>(0, 200_000)
  meshes = Vector<Row, Range<Face>>.of(List.filled(repeats, used))
  var graph = Graph.new()
  faces = graph.add(Vector<Face, u8>.of(List.filled(200_001, u8(0))))
  instances = graph.add(meshes)
  graph.follow(instances, meshes, (_, mesh) => [faces.range(mesh)])

  swept = graph.sweep(instances.ids(meshes.ids().list()))
  keeps_just(swept.renumbering(faces), used)
    and keeps_just(swept.renumbering(instances), meshes.ids())
}

fn swept_from(root: Size, held_by: fn(Size) -> Range<Row>) -> Renumbering<Row, Row> {
  rows = Vector<Row, Range<Row>>.of(List.filled_by(million, number => held_by(number)))
  var graph = Graph.new()
  table = graph.add(rows)
  graph.follow(table, rows, (_, held) => [table.range(held)])
  graph.sweep([table.id(Id(root))]).renumbering(table)
}

// Pins the first half of a table many times over. Then it cascades from a range that's named as
// many times, or if there's none, sweeps from no roots.
fn with_first_half_pinned(named: Range<Row>?) -> Renumbering<Row, Row> {
  var graph = Graph.new()
  table = graph.add(Vector<Row, u8>.of(List.filled(million, u8(0))))
  for _ in 0..repeats { graph.pin([table.range(range_of(0, half))]) }

  range = named else return graph.sweep([]).renumbering(table)
  graph.cascade(List.filled(repeats, table.range(range))).renumbering(table)
}

fn main() {
  first_half = range_of<Row>(0, half)
  second_half = range_of<Row>(half, million)
  verify_in_time("instances of one mesh", instances_keep_their_faces)
  verify_in_time("rows that hold all before them", () => {
    keeps_just(swept_from(half - 1, number => range_of(0, number)), first_half)
  })

  verify_in_time("rows that hold all after them", () => {
    keeps_just(swept_from(half, number => range_of(number, million)), second_half)
  })

  verify_in_time("sweep among pins", () => keeps_just(with_first_half_pinned(none), first_half))
  verify_in_time("cascade beside pins", () => {
    keeps_just(with_first_half_pinned(second_half), first_half)
  })

  verify_in_time("cascade into pins", () => {
    _ = with_first_half_pinned(range_of<Row>(half - 1, million)) catch refusal {
      return "{refusal}" == "#499999 is pinned in table 0"
    }

    false
  })
}
