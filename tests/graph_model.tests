// Compares sweeps and cascades of generated tables with a slow model, which goes over every
// reference again until nothing changes.
import typedvec { Graph, Id, Reference, Refusal, Renumbering, Table, Vector }
import ./helpers/common { Word, range_of }

type TableSize = Int where 0 <= it <= 5
type Sizes = List<TableSize> where 1 <= it.size <= 3

// The generated numbers are brought within the tables by taking remainders.
data Pick { table: u8, start: u8, length: u8? }
data HeldPick { holder: u8, target: Pick, is_in_parallel: Bool }
type Picks = List<Pick> where it.size <= 3
type HeldPicks = List<HeldPick> where it.size <= 20

data Item { table: Size, number: Size }
data Target { table: Size, start: Size, end: Size, is_id: Bool }
data Held { holder: Item, target: Target, is_in_parallel: Bool }

fn target_of(pick: Pick, sizes: [TableSize]) -> Target {
  table = Int(pick.table) % sizes.size
  size = sizes[table]
  if pick.length is none and size > 0 {
    number = Int(pick.start) % size
    return Target { table, start: number, end: number + 1, is_id: true }
  }

  start = Int(pick.start) % (size + 1)
  Target { table, start, end: start + Int(pick.length else 0) % (size - start + 1), is_id: false }
}

fn Target.items(self) -> List<Item> {
  List.filled_by(@end - @start, offset => Item { table: @table, number: @start + offset })
}

fn Target.reference(self, tables: [Table<Word>]) -> Reference {
  if @is_id { tables[@table].id(Id(@start)) } else { tables[@table].range(range_of(@start, @end)) }
}

fn kept_by_sweep(all_held: [Held], roots: [Target]) -> Set<Item> {
  var kept = Set.of(roots.flat_map(root => root.items()))
  loop {
    size_before = kept.size
    for held in all_held {
      if kept.has(held.holder) { kept.extend(held.target.items()) }
    }

    if kept.size == size_before { return kept }
  }
}

fn removed_by_cascade(all_held: [Held], named: [Target]) -> Set<Item> {
  var removed = Set.of(named.flat_map(start => start.items()))
  loop {
    size_before = removed.size
    for held in all_held {
      if held.target.is_id and removed.has(held.target.items()[0]) { removed.add(held.holder) }
    }

    if removed.size == size_before { return removed }
  }
}

// A pinned item that's named comes first, then the earliest table, and then the lowest id.
fn refusal_of_cascade(all_held: [Held], named: [Target], pins: [Target]) -> Refusal? {
  named_items = named.flat_map(start => start.items())
  removed = removed_by_cascade(all_held, named)
  at_risk = pins.flat_map(pin => pin.items()).filter(item => removed.has(item))
  first = try at_risk.min_by(item => (not named_items.has(item), item.table, item.number))
  Refusal.pinned(first.number, first.table)
}

// Follows the references of each table, and then those of a table that's parallel to it.
fn graph_of(all_rows: [Vector<Word, Item>], all_held: [Held]) -> (Graph, List<Table<Word>>) {
  var graph = Graph.new()
  tables = all_rows.map(rows => graph.add(rows))
  for is_in_parallel in [false, true] {
    for at, rows in all_rows {
      graph.follow(tables[at], rows, (id, item) => {
        expect id.number == item.number
        all_held
          .filter(held => held.holder == item and held.is_in_parallel == is_in_parallel)
          .map(held => held.target.reference(tables))
      })
    }
  }

  (graph, tables)
}

fn removal_of(take rows: Vector<Word, Item>, keep: fn(Item) -> Bool) -> Renumbering<Word, Word> {
  rows.retain((_, item) => keep(item))
}

fn surviving_targets(all_held: [Held], moved: [Renumbering<Word, Word>]) -> List<Target> {
  all_held
    .filter(held => moved[held.holder.table].apply(Id(held.holder.number)) is not none)
    .map(held => held.target)
}

test "sweeps and cascades match the model, and break no reference that survives" (
  sizes: Sizes,
  held_picks: HeldPicks,
  start_picks: Picks,
  pin_picks: Picks,
) {
  all_rows = List.filled_by(sizes.size, table => {
    Vector<Word, Item>.of(List.filled_by(sizes[table], number => Item { table, number }))
  })

  items = all_rows.flat_map(rows => rows.items)
  all_held = held_picks.filter(_ => not items.is_empty()).map(pick => Held {
    holder: items[Int(pick.holder) % items.size],
    target: target_of(pick.target, sizes),
    is_in_parallel: pick.is_in_parallel,
  })

  starts = start_picks.map(pick => target_of(pick, sizes))
  pins = pin_picks.map(pick => target_of(pick, sizes))
  for count in 0..=pins.size { check_clean_ups(all_rows, all_held, starts, pins[..count]) }
}

fn check_clean_ups(
  all_rows: [Vector<Word, Item>],
  all_held: [Held],
  starts: [Target],
  pins: [Target],
) {
  var (graph, tables) = graph_of(all_rows, all_held)
  for pin in pins { graph.pin([pin.reference(tables)]) }
  references = starts.map(start => start.reference(tables))

  sweep = graph.sweep(references)
  swept = tables.map(table => sweep.renumbering(table))
  kept = kept_by_sweep(all_held, starts + pins)
  expect swept == all_rows.map(rows => removal_of(rows, item => kept.has(item)))
  for target in surviving_targets(all_held, swept) {
    range = range_of<Word>(target.start, target.end)
    if range.is_empty() { continue }
    expect swept[target.table].apply_to_range(range) is :whole(left)
      and left.size() == range.size()
      and left.start == swept[target.table].apply(range.start)
  }

  if refusal_of_cascade(all_held, starts, pins) is some(refusal) {
    expect graph.cascade(references) fails refusal
    return
  }

  cascade = graph.cascade(references)
  cascaded = tables.map(table => cascade.renumbering(table))
  removed = removed_by_cascade(all_held, starts)
  expect cascaded == all_rows.map(rows => removal_of(rows, item => not removed.has(item)))
  for target in surviving_targets(all_held, cascaded) {
    if target.is_id {
      expect cascaded[target.table].apply(Id(target.start)) is not none
    }
  }
}
