// Sweeps and cascades along very long chains and among very many pins, checks the answers, and
// prints how long each took. An argument sets the number of rows.
import typedvec { Graph, Id, Refusal, Renumbering, Table, Vector }
import ./harness { read_size, verify_in_time }

data Row {}

// Ten seconds for five million rows, from the first `add` to the last renumbering.
const time_limit_per_row = 2us

// Each row refers to the one that's `step` away from it, so the chain leads from `head` to `tail`.
fn check_chain(size: Size, step: Int, head: Id<Row>, tail: Id<Row>) {
  rows = Vector<Row, Id<Row>?>.of(List.filled_by(size, number => {
    if number == tail.number { none } else { some(Id<Row>(number + step)) }
  }))

  verify_in_time("sweep, with steps of {step}", time_limit_per_row * size, () => {
    (graph, table) = graph_of(rows)
    graph.sweep([table.id(head)]).renumbering(table).new_size() == size
  })

  verify_in_time("cascade, with steps of {step}", time_limit_per_row * size, () => {
    (graph, table) = graph_of(rows)
    graph.cascade([table.id(tail)]).renumbering(table).new_size() == 0
  })
}

fn graph_of(rows: Vector<Row, Id<Row>?>) -> (Graph, Table<Row>) {
  var graph = Graph.new()
  table = graph.add(rows)
  graph.follow(table, rows, (_, link) => if link is some(id) { [table.id(id)] } else { [] })
  (graph, table)
}

// Each table has one row, which refers to the table before it. If any call went through all of the
// tables or all of the references, this would take hours.
fn is_right_across_tables(count: Size) -> Bool {
  rows = Vector<Row, Id<Row>>.of([Id(0)])
  var graph = Graph.new()
  tables = List.filled_by(count, _ => graph.add(rows))
  for at in 1..count {
    graph.follow(tables[at], rows, (_, id) => [tables[at - 1].id(id)])
  }

  swept = graph.sweep([tables[count - 1].range(rows.ids())])
  cascaded = graph.cascade([tables[0].range(rows.ids())])
  tables.all(table => swept.renumbering(table).new_size() == 1)
    and tables.all(table => cascaded.renumbering(table).new_size() == 0)
}

// Pins each even row, one call at a time, and then cleans up all the others both ways.
fn is_right_with_many_pins(size: Size) -> Bool {
  rows = Vector<Row, u8>.of(List.filled(size, u8(0)))
  var graph = Graph.new()
  table = graph.add(rows)
  for number in 0..size by 2 { graph.pin([table.id(Id(number))]) }

  odd_rows = List.filled_by(size / 2, half => table.id(Id(2 * half + 1)))
  keeps_just_even_rows(graph.sweep([]).renumbering(table), size)
    and keeps_just_even_rows(graph.cascade(odd_rows).renumbering(table), size)
}

fn keeps_just_even_rows(moved: Renumbering<Row, Row>, size: Size) -> Bool {
  for number in 0..size by 2 {
    if moved.apply(Id(number))?.number != number / 2 { return false }
  }

  moved.new_size() == size.ceil_div(2)
}

// Each table has one row, which is pinned. They're all named, with the one to refuse last.
fn is_refused_across_tables(count: Size) -> Bool {
  rows = Vector<Row, u8>.of([0])
  var graph = Graph.new()
  items = List.filled_by(count, _ => graph.add(rows).id(Id(0))).reversed()
  for item in items { graph.pin([item]) }

  _ = graph.cascade(items) catch refusal { return refusal == Refusal.pinned(0, 0) }
  false
}

fn main() {
  size = read_size(5_000_000)
  check_chain(size, -1, Id(size - 1), Id(0))
  check_chain(size, 1, Id(0), Id(size - 1))

  limit = time_limit_per_row * size
  tables = size / 10
  verify_in_time("both, across {tables} tables", limit, () => is_right_across_tables(tables))
  verify_in_time("both, with each even row pinned", limit, () => is_right_with_many_pins(size))
  verify_in_time("refusal, across {tables} tables", limit, () => is_refused_across_tables(tables))
}
