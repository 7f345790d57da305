// Sweeps and cascades among long ranges that overlap, checks the answers, and prints how long each
// took. If a range cost its length, each would take from 20 seconds to minutes.
import random
import typedvec { Graph, Id, Range, Refusal, Renumbering, Vector }
import ./harness { verify_in_time }

data Row {}
data Face {}

// This is for everything from making the tables to checking the renumbering.
const time_limit = 2s

const million = 1_000_000
const half = 500_000
const repeats = 100_000

fn range_of<Tag>(start: Size, end: Size) -> Range<Tag> { Range(Id(start), Id(end)) }

fn keeps_just<Tag>(moved: Renumbering<Tag, Tag>, kept: Range<Tag>) -> Bool {
  moved.new_size() == kept.size() and moved.apply_to_range(kept) == :whole(range_of(0, kept.size()))
}

fn instances_keep_their_faces() -> Bool {
  used = range_of<Face>(0, 200_000)
  meshes = Vector<Row, Range<Face>>.of(List.filled(repeats, used))
  var graph = Graph.new()
  faces = graph.add(Vector<Face, u8>.of(List.filled(200_001, u8(0))))
  instances = graph.add(meshes)
  graph.follow(instances, meshes, (_, mesh) => [faces.range(mesh)])

  swept = graph.sweep(instances.ids(meshes.ids().list()))
  keeps_just(swept.renumbering(faces), used)
    and keeps_just(swept.renumbering(instances), meshes.ids())
}

fn swept_from(root: Size, held_by: fn(Size) -> Range<Row>) -> Renumbering<Row, Row> {
  rows = Vector<Row, Range<Row>>.of(List.filled_by(million, number => held_by(number)))
  var graph = Graph.new()
  table = graph.add(rows)
  graph.follow(table, rows, (_, held) => [table.range(held)])
  graph.sweep([table.id(Id(root))]).renumbering(table)
}

// Pins the first half of a table many times over. Then it cascades from a range that's named as
// many times, or if there's none, sweeps from no roots.
fn with_first_half_pinned(named: Range<Row>?) -> Renumbering<Row, Row> {
  var graph = Graph.new()
  table = graph.add(Vector<Row, u8>.of(List.filled(million, u8(0))))
  for _ in 0..repeats { graph.pin([table.range(range_of(0, half))]) }

  range = named else return graph.sweep([]).renumbering(table)
  graph.cascade(List.filled(repeats, table.range(range))).renumbering(table)
}

// The ways in which many ranges can lie over one table, and the orders in which they can come.
type Shape = scattered | same_start | same_end | nested | sliding | long_among_short
type Order = shortest_first | longest_first | by_start | by_start_backward | as_drawn

const drawn_size = 200_000

fn Shape.draw(self, edit rng: random.Rng) -> Range<Face> {
  start = rng.below(drawn_size / 2)
  end = drawn_size - 1 - rng.below(drawn_size / 2)
  match self {
    :scattered => range_of(start, end)
    :same_start => range_of(1, end)
    :same_end => range_of(start, drawn_size - 1)
    :nested => range_of(start, drawn_size - 1 - start)
    :sliding => range_of(start, start + drawn_size / 2)
    :long_among_short => if end % 2 == 0 {
      range_of(start, end)
    } else {
      range_of(start, start + end % 3)
    }
  }
}

fn Order.key(self, range: Range<Face>) -> Int {
  match self {
    :shortest_first => range.size()
    :longest_first => -range.size()
    :by_start => range.start.number
    :by_start_backward => -range.start.number
    :as_drawn => 0
  }
}

// Lists the faces that are in none of the ranges, by counting how many are open at each face.
fn outside(ranges: [Range<Face>]) -> List<Id<Face>> {
  var changes = List.filled(drawn_size + 1, 0), open = 0, faces = List<Id<Face>>()
  for range in ranges {
    changes[range.start.number] += 1
    changes[range.end.number] -= 1
  }

  for number in 0..drawn_size {
    open += changes[number]
    if open == 0 { faces.push(Id(number)) }
  }

  faces
}

// Gives a graph the ranges in each way that it takes one: in rows, as roots, by name and as pins.
fn is_right_in_each_role(ranges: [Range<Face>]) -> Bool {
  rows = Vector<Row, Range<Face>>.of(ranges.list())
  var graph = Graph.new()
  faces = graph.add(Vector<Face, u8>.of(List.filled(drawn_size, u8(0))))
  holders = graph.add(rows)
  graph.follow(holders, rows, (_, range) => [faces.range(range)])
  references = ranges.map(range => faces.range(range))

  held = graph.sweep([holders.range(rows.ids())])
  rooted = graph.sweep(references)
  named = graph.cascade(references)
  graph.pin(references)
  pinned = graph.sweep([])
  unused = outside(ranges)
  beside_pins = graph.cascade(faces.ids(unused))

  lowest = ranges.filter(range => not range.is_empty()).map(range => range.start.number).min()
  _ = graph.cascade(references) catch refusal {
    return refusal == Refusal.pinned(lowest else panic("most ranges have faces"), 0)
      and [held, rooted, pinned, beside_pins].all(
        removal => removal.renumbering(faces).removed() == unused
      )
      and named.renumbering(faces).find_dangling(unused).is_empty()
      and named.renumbering(faces).new_size() == unused.size
  }

  false
}

fn check_drawn_ranges() {
  var rng = random.new(1)
  for shape in Shape.all {
    for order in Order.all {
      ranges =
        List.filled_by(drawn_size, _ => shape.draw(edit rng)).sorted_by(range => order.key(range))
      verify_in_time("{shape.name}, {order.name}", time_limit, () => is_right_in_each_role(ranges))
    }
  }
}

fn check_known_answers() {
  first_half = range_of<Row>(0, half)
  second_half = range_of<Row>(half, million)
  verify_in_time("instances of one mesh", time_limit, instances_keep_their_faces)
  verify_in_time("rows that hold all before them", time_limit, () => {
    keeps_just(swept_from(half - 1, number => range_of(0, number)), first_half)
  })

  verify_in_time("rows that hold all after them", time_limit, () => {
    keeps_just(swept_from(half, number => range_of(number, million)), second_half)
  })

  verify_in_time(
    "sweep among pins",
    time_limit,
    () => keeps_just(with_first_half_pinned(none), first_half),
  )
  verify_in_time("cascade beside pins", time_limit, () => {
    keeps_just(with_first_half_pinned(second_half), first_half)
  })

  verify_in_time("cascade into pins", time_limit, () => {
    _ = with_first_half_pinned(range_of<Row>(half - 1, million)) catch refusal {
      return "{refusal}" == "#499999 is pinned in table 0"
    }

    false
  })
}

fn main() {
  check_drawn_ranges()
  check_known_answers()
}
