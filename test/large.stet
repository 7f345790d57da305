// Runs each bulk call on a large table, checks the answers, and prints how long each call took. An
// argument sets the table's size.
import random
import typedvec { Id, Renumbering, Vector }
import ./harness { read_size, timed, verify }

data Row {}

// Appending has to cost what's added, and not what's there, or this would take hours.
fn append_in_pairs(size: Size) {
  var table = Vector<Row, Int>.new()
  for n in 0..size by 2 {
    renumbering = table.append(Vector<Row, Int>.of([n, n + 1]))
    verify("an appended id", renumbering.apply(Id(1))?.number == n + 1)
  }
}

fn check_references(first: Vector<Row, Int>, last: Vector<Row, Int>, all: Renumbering<Row, Row>) {
  var rng = random.new(2)
  ids = List.filled_by(first.size(), _ => Id<Row>(rng.below(first.size())))
  var left = copy ids
  dangling = timed("renumber_or_drop", () => typedvec.renumber_or_drop(edit left, all))
  values = ids.map(id => first.at(id))
  verify("what dangles", dangling.map(at => values[at]) == values.filter(value => value % 3 == 0))
  verify("what's left", left.map(id => last.at(id)) == values.filter(value => value % 3 != 0))

  pieces = timed("apply_to_range", () => all.apply_to_range(first.ids())).ranges()
  through_pieces = pieces.flat_map(piece => last.slice(piece).list())
  verify("the pieces", through_pieces == first.items.filter(value => value % 3 != 0))
}

// With only three values, each row ties with about a third of the others.
fn check_ties(first: Vector<Row, Int>) {
  ranks = first.map(value => value % 3)
  var expected = copy ranks, plain = copy ranks, by_key = copy first, by_comparison = copy first
  stable =
    expected.reorder([0, 1, 2].flat_map(rank => ranks.ids().filter(id => ranks.at(id) == rank)))
  verify("sort's ties", stable == timed("sort, with ties", () => plain.sort()))
  verify(
    "sort_by's ties",
    stable == timed("sort_by, with ties", () => by_key.sort_by(value => value % 3)),
  )
  verify(
    "sort_with's ties",
    stable == timed("sort_with, with ties", () => by_comparison.sort_with((a, b) => a % 3 < b % 3)),
  )
}

fn main() {
  size = read_size(1_000_000)
  var rng = random.new(1)
  first = Vector<Row, Int>.of(List.filled_by(size, _ => rng.below(size)))
  var table = copy first, parallel = first.map(value => [value; 3])

  removal = timed("retain", () => table.retain((_, value) => value % 3 != 0))
  merge = timed("deduplicate", () => table.deduplicate())
  sort = timed("sort", () => table.sort())
  all = timed("then, twice", () => removal.then(merge).then(sort))

  var compacted = copy parallel
  timed("renumber, in order", () => compacted.renumber(removal))
  timed("renumber, out of order", () => parallel.renumber(all))
  verify("the order", table.items.is_sorted())
  verify(
    "the compacted table",
    compacted.items.map(row => row[0]) == first.items.filter(value => value % 3 != 0),
  )
  verify("the parallel table", parallel.items.map(row => row[2]) == table.items)
  check_references(first, table, all)
  check_ties(first)

  back = timed("inverse", () => sort.inverse())
  order = sort.apply_to_ids(back.apply_to_ids(table.ids().list()).filter_map(id => id))
    .filter_map(id => id)
  verify("the inverse", order == table.ids().list())
  timed("append, two at a time", () => append_in_pairs(size))
}
