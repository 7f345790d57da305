// The package's laws, each stated on a function that makes the real calls. This file is only here
// for its proofs, and the package's users can't import it.
import ./graphs { Graph, Reference, Removal, Table, rows_in }
import ./ids { Id, Range }
import ./links { Link, is_dependent, is_reachable }
import ./refusals { Refusal, is_first_unknown }
import ./renumberings { Renumbering }
import ./survivors { Survivors, are_maximal, numbers_in }
import ./typedvec
import ./vectors { Vector }

pub data A {}
pub data B {}
pub data C {}

// The claims on the bulk calls are about positions in `items`. These tie those to what a caller
// reads through an id or a range.

pub proof fn an_id_reads_its_position(table: Vector<A, Int>, id: Id<A>) {
  claim table.has(id) == (id.number < table.items.size)
  claim if id.number < table.items.size {
    table.at(id) == table.items[id.number] and table.get(id) == some(table.items[id.number])
  } else {
    table.get(id) is none
  }
}

pub proof fn a_range_reads_its_positions(table: Vector<A, Int>, range: Range<A>, id: Id<A>) {
  require range.end.number <= table.items.size
  claim table.slice(range).size == range.size()
  claim range.has(id) == (0 <= id.number - range.start.number < range.size())
  claim table.slice(range) == table.items[range.start.number..range.end.number]
}

// A range gives the id at each position, its last id and its count, whatever its length.
pub fn a_range_knows_its_ids(range: Range<A>, position: Int, id: Id<A>) -> RangeAnswers {
  spec start = range.start.number
  spec end = range.end.number
  claim never panics
  claim result.count == end - start and result.has == (start <= id.number < end)
  claim if result.picked is some(picked) {
    picked.number == start + position and range.has(picked)
  } else {
    position < 0 or start + position >= end
  }

  claim if result.last is some(last) {
    last.number == end - 1 and start < end
  } else {
    start == end
  }

  RangeAnswers {
    picked: range.get(position),
    last: range.last(),
    count: range.count(),
    has: range.has(id),
  }
}

pub data RangeAnswers { picked: Id<A>?, last: Id<A>?, count: Int, has: Bool }

// An id reaches the same item as before, or its chosen duplicate, or is reported removed. The
// callers' closures here look their answers up in a list, so they stand for any closure that only
// reads, and each fails on a short list.

pub data NoAnswer {}

fn answer<T: Copy>(answers: [T], id: Id<A>) -> T { answers.get(id.number) else fail NoAnswer {} }

// This also fails if a call hands its closure an item that isn't the id's own.
fn answer_for_item<T: Copy>(answers: [T], items: [Int], id: Id<A>, item: Int) -> T {
  if answer(items, id) != item { fail NoAnswer {} }
  answer(answers, id)
}

pub fn retain_keeps_items(edit table: Vector<A, Int>, flags: [Bool], id: Id<A>) -> Id<A>? {
  require table.has(id)
  claim never panics
  claim fails == (flags.size < old table.items.size)
  claim if fails {
    table.items == old table.items
  } else {
    if result is some(new_id) {
      flags[id.number] and table.get(new_id) == some((old table).at(id))
    } else {
      not flags[id.number]
    }
  }

  items = copy table.items
  table.retain((each_id, item) => answer_for_item(flags, items, each_id, item)).apply(id)
}

pub fn merge_reaches_the_choice(edit table: Vector<A, Int>, choices: [Id<A>], id: Id<A>) -> Id<A>? {
  require table.has(id), choices.size <= table.size()
  claim never panics
  claim succeeds == (choices.size == old table.items.size and renumberings.are_final(choices))
  claim if fails {
    table.items == old table.items
  } else {
    result is some(new_id) and table.get(new_id) == some((old table).at(choices[id.number]))
  }

  claim if choices.size < old table.items.size {
    fails NoAnswer {}
  } else if fails Refusal.unknown_id(number, size) {
    size == old table.items.size and is_first_unknown(number, choices, size)
  } else if fails {
    fails Refusal.chosen_not_kept(number)
      and number < choices.size
      and choices[number].number != number
      and any choice in choices { choice.number == number }
  }

  items = copy table.items
  table
    .merge_duplicates((each_id, item) => answer_for_item(choices, items, each_id, item))
    .apply(id)
}

pub fn deduplicate_keeps_keys(edit table: Vector<A, (Int, Int)>, id: Id<A>) -> Id<A>? {
  require table.has(id)
  claim never panics
  claim succeeds
    and result is some(new_id)
    and table.get(new_id) == (old table.items).first_where(item => item.0 == (old table).at(id).0)

  table.deduplicate_by(item => item.0).apply(id)
}

pub fn sorts_keep_items(edit table: Vector<A, (Int, Int)>, id: Id<A>) -> Id<A>? {
  require table.has(id)
  claim never panics
  claim succeeds and result is some(new_id) and table.get(new_id) == some((old table).at(id))

  by_key = table.sort_by(item => item.0)
  by_key.then(table.sort_with((a, b) => a.1 > b.1)).apply(id)
}

pub fn failing_keys_change_nothing(edit table: Vector<A, Id<A>>, keys: [Int], way: Int) {
  claim never panics
  claim if fails { table.items == old table.items }

  _ = match way {
    0 => table.deduplicate_by(item => answer(keys, item))
    1 => table.sort_by(item => answer(keys, item))
    else => table.sort_with((a, b) => answer(keys, a) < answer(keys, b))
  }
}

// Each row here is a reference to another table, which has been renumbered.
pub fn rewrite_drops_what_dangles(
  edit rows: Vector<A, Id<B>>,
  other: Renumbering<B, B>,
  id: Id<A>,
) -> Id<A>? {
  require rows.has(id)
  claim never panics
  claim succeeds == other.knows(old rows.items)
  claim if fails {
    rows.items == old rows.items
  } else {
    other.targets[(old rows).at(id).number]
      == if result is some(new_id) { some(rows.at(new_id)) } else { none }
  }

  rows.rewrite(row => other.apply(row)).apply(id)
}

pub fn append_keeps_items(edit table: Vector<A, Int>, other: Vector<B, Int>, id: Id<B>) -> Id<A>? {
  require other.has(id)
  claim succeeds and result is some(new_id) and table.get(new_id) == some(other.at(id))
  claim (old table.items).is_prefix_of(table.items)

  table.append(other).apply(id)
}

// Both sides of an append keep their items through a removal before it and a sort after it, though
// they share a tag. These are the calls that README.md shows.
pub fn both_sides_of_an_append_keep_items(
  edit table: Vector<A, Int>,
  gone: [Id<A>],
  other: Vector<A, Int>,
  ours: Id<A>,
  theirs: Id<A>,
) -> (Id<A>?, Id<A>?) {
  require table.has(ours), other.has(theirs), gone.all(id => table.has(id))
  claim succeeds and (result.0 is none) == gone.has(ours)
  claim if succeeds and result.0 is some(new_id) { table.get(new_id) == some((old table).at(ours)) }
  claim succeeds and result.1 is some(new_id) and table.get(new_id) == some(other.at(theirs))

  removed = table.remove(gone)
  appended = table.append(other)
  sorted = table.sort_with((a, b) => a > b)
  for_ours = removed.grown_to(appended.new_size()).then(sorted)
  for_theirs = appended.then(sorted)
  (for_ours.apply(ours), for_theirs.apply(theirs))
}

// Each sort puts the items in order, and keeps ties as they were. A row here is its rank and
// something else, since ranks can stand for any valid order.

pub fn sort_is_stable(edit table: Vector<A, Int>) -> Renumbering<A, A> {
  claim never panics
  claim result.is_reordering(old table.items, table.items)
  claim result.sorts_stably(old table.items)

  table.sort()
}

pub fn sort_by_is_stable(edit table: Vector<A, (Int, Int)>) -> Renumbering<A, A> {
  claim result.is_reordering(old table.items, table.items)
  claim result.sorts_stably((old table.items).map(row => row.0))

  table.sort_by(row => row.0)
}

pub fn sort_with_is_stable(edit table: Vector<A, (Int, Int)>) -> Renumbering<A, A> {
  claim result.is_reordering(old table.items, table.items)
  claim result.sorts_stably((old table.items).map(row => row.0))

  table.sort_with((a, b) => a.0 < b.0)
}

// A point with a NaN goes last, whatever its other coordinate is, and the rest are in order.
pub fn sort_orders_points(edit table: Vector<A, (F64, F64)>) -> Renumbering<A, A> {
  claim result.is_reordering(old table.items, table.items)
  claim every later, point in table.items {
    every earlier in table.items[..later] {
      has_nan(point) or (not has_nan(earlier) and earlier <= point)
    }
  }

  table.sort()
}

spec fn has_nan(point: (F64, F64)) -> Bool { point.0.is_nan() or point.1.is_nan() }

// Parallel tables line up: a renumbering that one of them gave is never refused by the other, and
// each id then reaches the same pair of rows.

pub fn parallel_tables_follow_a_removal_and_a_sort(
  edit table: Vector<A, Int>,
  edit parallel: Vector<A, Int>,
  gone: [Id<A>],
  id: Id<A>,
) -> Id<A>? {
  require table.size() == parallel.size(), table.has(id), gone.all(other => table.has(other))
  claim succeeds and table.items.size == parallel.items.size and (result is none) == gone.has(id)
  claim if succeeds and result is some(new_id) {
    table.get(new_id) == some((old table).at(id))
      and parallel.get(new_id) == some((old parallel).at(id))
  }

  removal = table.remove(gone)
  parallel.renumber(removal)
  sort = table.sort()
  parallel.renumber(sort)
  removal.then(sort).apply(id)
}

pub fn parallel_tables_follow_an_append(
  edit table: Vector<A, Int>,
  edit parallel: Vector<A, Int>,
  other: Vector<B, Int>,
  edit other_parallel: Vector<B, Int>,
  id: Id<B>,
) -> Id<A>? {
  require table.size() == parallel.size(), other.size() == other_parallel.size(), other.has(id)
  claim succeeds
    and result is some(new_id)
    and table.get(new_id) == some(other.at(id))
    and parallel.get(new_id) == some((old other_parallel).at(id))

  renumbering = table.append(other)
  parallel.append_parallel(edit other_parallel, renumbering)
  renumbering.apply(id)
}

// Applying two renumberings in turn equals applying their composition.

pub fn ids_compose(first: Renumbering<A, B>, second: Renumbering<B, C>, id: Id<A>) -> Bool {
  require first.new_size() == second.old_size(), id.number < first.old_size()
  claim succeeds and result

  in_turn = if first.apply(id) is some(between) { second.apply(between) } else { none }
  in_turn == first.then(second).apply(id)
}

pub fn tables_compose(
  first: Renumbering<A, B>,
  second: Renumbering<B, C>,
  table: Vector<A, Int>,
  filler: Int,
) -> Bool {
  require first.new_size() == second.old_size(), table.size() == first.old_size()
  claim succeeds and result

  in_turn = table.renumbered(first, filler).renumbered(second, filler)
  in_turn.items == table.renumbered(first.then(second), filler).items
}

pub fn tables_compose_in_place(
  first: Renumbering<A, A>,
  second: Renumbering<A, A>,
  table: Vector<A, Int>,
) -> Bool {
  require first.new_size() == second.old_size(), table.size() == first.old_size()
  claim if first.has_no_gaps() and second.has_no_gaps() { succeeds and result }

  var in_turn = copy table, at_once = copy table
  in_turn.renumber(first)
  in_turn.renumber(second)
  both = first.then(second)

  // The inverses name the row that each place is filled from.
  first_back = first.inverse()
  second_back = second.inverse()
  both_back = both.inverse()
  prove every number in 0..both.new_size() {
    second_back.targets[number] is some(between)
      and first_back.targets[between.number] is some(source)
      and both.moves(source.number, number)
      and both_back.targets[number] == some(source)
      and in_turn.items[number] == table.at(source)
  }

  at_once.renumber(both)
  in_turn.items == at_once.items
}

pub fn ranges_compose(
  first: Renumbering<A, B>,
  second: Renumbering<B, C>,
  range: Range<A>,
) -> Bool {
  require first.new_size() == second.old_size(), range.end.number <= first.old_size()
  claim succeeds and result

  both = first.then(second)
  pieces = first.apply_to_range(range).ranges()
  spec numbers = range_list(range.start.number, range.end.number)
  proof pieces_end_in_bounds(pieces, second.old_size())
  in_turn = second.apply_to_pieces(pieces)
  at_once = both.apply_to_range(range)
  proof survivors_compose(first, second, both, numbers)
  proof survivors_are_unique(in_turn, at_once, both.surviving(numbers))
  in_turn == at_once
}

proof fn pieces_end_in_bounds<Tag>(pieces: [Range<Tag>], size: Int) {
  require are_maximal(pieces), every number in numbers_in(pieces) { number < size }
  claim every piece in pieces { piece.end.number <= size }

  if pieces.last() is some(last) {
    earlier = pieces[..pieces.size - 1]
    pieces_end_in_bounds(earlier, size)
  }
}

proof fn survivors_compose(
  first: Renumbering<A, B>,
  second: Renumbering<B, C>,
  both: Renumbering<A, C>,
  numbers: [Int],
) {
  require first.new_size() == second.old_size(), both.old_size() == first.old_size()
  require every number, target in first.targets {
    both.targets[number] == if target is some(id) { second.targets[id.number] } else { none }
  }

  claim second.surviving(first.surviving(numbers)) == both.surviving(numbers)

  if numbers.size > 0 {
    survivors_compose(first, second, both, numbers[..numbers.size - 1])
  }
}

proof fn survivors_are_unique(a: Survivors<C>, b: Survivors<C>, numbers: [Int]) {
  require a.are(numbers), b.are(numbers)
  claim a == b

  if a is :pieces(ours) and b is :pieces(theirs) { pieces_are_unique(ours, theirs) }
}

// There's only one way to cut a list of ids into the fewest ranges.
proof fn pieces_are_unique<Tag>(a: [Range<Tag>], b: [Range<Tag>]) {
  require are_maximal(a), are_maximal(b), numbers_in(a) == numbers_in(b)
  claim a == b

  if a.size > 0 and b.size > 0 {
    // Each last piece is at least as long as the other, so they're the same.
    last_piece_is_longest(a, b)
    last_piece_is_longest(b, a)
    pieces_are_unique(a[..a.size - 1], b[..b.size - 1])
  }
}

proof fn last_piece_is_longest<Tag>(a: [Range<Tag>], b: [Range<Tag>]) {
  require a.size > 0, b.size > 0, are_maximal(a), are_maximal(b), numbers_in(a) == numbers_in(b)
  claim a[a.size - 1].end == b[b.size - 1].end
  claim a[a.size - 1].start.number <= b[b.size - 1].start.number
}

// The claims on `sweep` and `cascade` are about a graph's rows and links. These tie those to the
// ids and ranges that a caller gives it.

pub proof fn a_reference_names_its_items(
  table: Table<A>,
  id: Id<A>,
  range: Range<A>,
  ids: [Id<A>],
) {
  spec one = table.id(id)
  spec run = table.range(range)
  claim one.place == table.place and one.is_id and one.start == id.number
  claim run.place == table.place and not run.is_id
  claim run.start == range.start.number and run.end == range.end.number
  claim table.ids(ids).size == ids.size
  claim every at, each_id in ids { table.ids(ids)[at] == table.id(each_id) }
}

pub fn follow_links_just_what_rows_hold(
  edit graph: Graph,
  table: Table<A>,
  rows: Vector<A, Int>,
  held: [List<Reference>],
) {
  require table.place.is_among(graph.places), held.size <= rows.size()
  require held.all(row => row.all(reference => reference.place.is_among(graph.places)))
  claim never panics
  claim succeeds
    == (rows.items.size == table.place.size and held.size == rows.items.size and every row in held {
      every reference in row { reference.end <= reference.place.size }
    })

  claim if succeeds {
    graph.links == old graph.links + links_of(table.place.first_row, held)
  }

  claim if fails { identical(graph, old graph) }
  claim if rows.items.size != table.place.size {
    fails Refusal.wrong_size(expected, actual)
      and expected == table.place.size
      and actual == rows.items.size
  } else if held.first_where(row => row.any(reference => reference.end > reference.place.size))
      is some(row) {
    fails Refusal.unknown_id(number, size)
      and row.first_where(reference => reference.end > reference.place.size) is some(first)
      and number == first.end - 1
      and size == first.place.size
  } else if fails {
    fails NoAnswer {}
  }

  graph.follow(table, rows, (id, item) => answer_for_item(held, rows.items, id, item))
}

// A link for each reference of each row in turn.
spec fn links_of(first_row: Int, held: [List<Reference>]) -> [Link] {
  last = held.last() else return []
  links_of(first_row, held[..held.size - 1]) + graphs.links_from(first_row + held.size - 1, last)
}

// Whether one of the links is for this reference, in the row with this number in the graph.
spec fn is_followed(links: [Link], row: Int, reference: Reference) -> Bool {
  any link in links {
    link.from == row and link.to == reference.rows() and link.is_id == reference.is_id
  }
}

pub proof fn each_reference_is_followed(
  table: Table<A>,
  held: [List<Reference>],
  row: Size,
  at: Size,
) {
  require table.place.first_row + held.size <= 1 << 56, row < held.size, at < held[row].size
  decreases held.size
  claim is_followed(
    links_of(table.place.first_row, held),
    table.place.first_row + row,
    held[row][at],
  )

  earlier = held[..held.size - 1]
  if row < earlier.size { each_reference_is_followed(table, earlier, row, at) }
}

// A followed reference in a row that survives isn't broken, whatever else the graph holds.

pub fn no_followed_id_dangles(
  graph: Graph,
  starts: [Reference],
  is_sweep: Bool,
  holders: Table<A>,
  holder: Id<A>,
  targets: Table<B>,
  target: Id<B>,
) -> Bool {
  require holder.number < holders.place.size, target.number < targets.place.size
  require starts.all(start => start.end <= start.place.size)
  claim if is_followed(graph.links, holders.place.first_row + holder.number, targets.id(target)) {
    if is_sweep or not graph.is_blocked(rows_in(starts)) {
      succeeds and result
    } else {
      fails Refusal.pinned(_, _)
    }
  }

  removal = if is_sweep { graph.sweep(starts) } else { graph.cascade(starts) }
  removal.renumbering(holders).apply(holder) is none
    or removal.renumbering(targets).apply(target) is not none
}

pub fn a_sweep_keeps_ranges_whole(
  graph: Graph,
  roots: [Reference],
  holders: Table<A>,
  holder: Id<A>,
  targets: Table<B>,
  range: Range<B>,
) -> Bool {
  require holder.number < holders.place.size, range.end.number <= targets.place.size
  require roots.all(root => root.end <= root.place.size), not range.is_empty()
  claim if is_followed(graph.links, holders.place.first_row + holder.number, targets.range(range)) {
    succeeds and result
  }

  removal = graph.sweep(roots)
  if removal.renumbering(holders).apply(holder) is none { return true }
  moved = removal.renumbering(targets)
  proof a_kept_run_stays_a_run(moved, range.start.number, range.end.number)
  moved.apply_to_range(range) is :whole(left) and left.size() == range.size()
}

proof fn a_kept_run_stays_a_run(moved: Renumbering<B, B>, start: Int, end: Int) {
  require moved.compacts(), 0 <= start <= end <= moved.old_size()
  decreases end - start
  claim if every number in start..end { moved.is_kept[number] } {
    moved.kept_before(end) == moved.kept_before(start) + end - start
      and moved.surviving(range_list(start, end))
        == range_list(moved.kept_before(start), moved.kept_before(end))
  }

  if start < end { a_kept_run_stays_a_run(moved, start, end - 1) }
}

// A pinned item outlasts every clean-up, whatever else is pinned before or after it.

spec fn names(references: [Reference], table: Table<A>, id: Id<A>) -> Bool {
  any reference in references {
    reference.place == table.place and reference.start <= id.number < reference.end
  }
}

pub fn no_pinned_item_is_removed(
  edit graph: Graph,
  pins: [Reference],
  later_pins: [Reference],
  starts: [Reference],
  is_sweep: Bool,
  table: Table<A>,
  id: Id<A>,
) -> Id<A>? {
  require pins.all(pin => pin.place.is_among(graph.places))
  require later_pins.all(pin => pin.place.is_among(graph.places))
  claim if succeeds and names(pins, table, id) { result is not none }

  graph.pin(pins)
  graph.pin(later_pins) catch _ {}
  removal = if is_sweep { graph.sweep(starts) } else { graph.cascade(starts) }
  removal.renumbering(table).apply(id)
}

pub fn naming_a_pinned_item_is_refused(edit graph: Graph, table: Table<A>, id: Id<A>) {
  require table.place.is_among(graph.places), id.number < table.place.size
  claim fails Refusal.pinned(number, position)
    and number == id.number
    and position == table.place.position

  graph.pin([table.id(id)])

  // Just this row is named, and no other table has it.
  spec row = table.place.first_row + id.number
  spec named = rows_in([table.id(id)])
  prove links.covers(graph.pins, row)
  prove every other: Int { links.covers(named, other) == (other == row) }
  prove every at, place in graph.places {
    if place.first_row <= row < place.first_row + place.size { at == table.place.position }
  }

  _ = graph.cascade([table.id(id)])
}

// With nothing pinned, the starts and the links alone decide.
pub fn without_pins_only_starts_count(
  graph: Graph,
  starts: [Reference],
  is_sweep: Bool,
) -> Removal {
  require graph.pins.is_empty()
  claim fails == any start in starts { start.end > start.place.size }
  claim if succeeds {
    every row, kept in result.is_kept {
      if is_sweep {
        kept == is_reachable(graph.links, rows_in(starts), row)
      } else {
        kept != is_dependent(graph.links, rows_in(starts), row)
      }
    }
  }

  if is_sweep { graph.sweep(starts) } else { graph.cascade(starts) }
}

// Removing a subtree leaves each other row with the parent that it had. These are the calls that
// README.md shows.
pub fn removing_a_subtree_keeps_parents(
  edit parents: Vector<A, Id<A>>,
  top: Id<A>,
) -> Renumbering<A, A> {
  require parents.has(top), parents.items.all(parent => parents.has(parent))
  claim succeeds and result.is_removed(top) and result.new_size() == parents.items.size
  claim if succeeds {
    every number, parent in old parents.items {
      if result.targets[number] is some(id) {
        some(parents.items[id.number]) == result.targets[parent.number]
      }
    }
  }

  var graph = Graph.new()
  nodes = graph.add(parents)
  graph.follow(nodes, parents, (_, parent) => [nodes.id(parent)])
  prove graph.links.size == parents.items.size
  prove every number, link in graph.links {
    link.is_id and link.from == number and link.to.start == parents.items[number].number
  }

  moved = graph.cascade([nodes.id(top)]).renumbering(nodes)

  prove every number, parent in parents.items {
    if moved.is_kept[number] { moved.is_kept[parent.number] }
  }

  back = moved.inverse()
  parents.renumber(moved)
  prove every number, parent in parents.items {
    back.targets[number] is some(source)
      and moved.moves(source.number, number)
      and parent == (old parents.items)[source.number]
      and parent.number < moved.old_size()
      and not moved.is_removed(parent)
  }

  typedvec.renumber_ids(edit parents.slice(parents.ids()), moved)
  moved
}
