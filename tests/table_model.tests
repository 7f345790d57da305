// Runs generated changes on a Vector and on a plain list whose rows remember who they are, and so
// needs no renumbering to say where an item went.
import typedvec { Id, Range, Refusal, Renumbering, Survivors, Vector }
import ./helpers/common { Word, ids_of }
import ./helpers/bad_calls { Excess, Mistake, expect_refusal }

// With so few values, most tables have duplicates and ties.
type Value = Int where 0 <= it < 6
type Values = List<Value> where it.size <= 10
type Picks = List<u8> where it.size <= 4

type Change =
  | remove(Picks)
  | remove_value(Value)
  | retain_by_id_and_value
  | keep_first_duplicates
  | keep_last_duplicates
  | deduplicate_by_remainder
  | sort
  | sort_by_parity
  | sort_by_falling_remainder
  | swap_two(u8, u8)
  | append(Values)
  | refused(Mistake, Excess)

type Changes = List<Change> where it.size <= 6

// Where a row started. Source 0 is the first table, and the appended ones count up from there.
data Name { source: Int, position: Int }

// A row's aliases are the names that lead to it, which include those of the rows merged into it.
data Row { value: Int, name: Name, aliases: List<Name> }

fn names_in(source: Int, size: Size) -> List<Name> {
  List.filled_by(size, position => Name { source, position })
}

fn rows_of(source: Int, values: [Value]) -> List<Row> {
  names_in(source, values.size)
    .map(name => Row { value: values[name.position], name, aliases: [name] })
}

fn change_model(rows: [Row], change: Change, next_source: Int) -> List<Row> {
  match change {
    :remove(picks) => {
      gone = picked(picks, rows.size)
      List.filled_by(rows.size, at => at).filter(at => not gone.has(at)).map(at => rows[at])
    }
    :remove_value(value) => rows.filter(row => row.value != value)
    :retain_by_id_and_value => List
      .filled_by(rows.size, at => at)
      .filter(at => (at + rows[at].value) % 3 != 0)
      .map(at => rows[at])
    :keep_first_duplicates => without_duplicates(rows, value => value)
    :keep_last_duplicates => without_duplicates(rows.reversed(), value => value).reversed()
    :deduplicate_by_remainder => without_duplicates(rows, value => value % 3)
    :sort => rows.sorted_by(row => row.value)
    :sort_by_parity =>
      rows.filter(row => row.value % 2 == 0) + rows.filter(row => row.value % 2 == 1)
    :sort_by_falling_remainder =>
      [2, 1, 0].flat_map(key => rows.filter(row => row.value % 3 == key))
    :swap_two(a, b) => swapped(rows, a, b)
    :append(values) => rows.list() + rows_of(next_source, values)
    :refused(_, _) => rows.list()
  }
}

fn without_duplicates(rows: [Row], key: fn(Int) -> Int) -> List<Row> {
  var kept = List<Row>()
  for row in rows {
    if kept.find_where(other => key(other.value) == key(row.value)) is some(at) {
      kept[at].aliases.extend(row.aliases)
    } else {
      kept.push(row)
    }
  }

  kept
}

fn picked(picks: [u8], size: Size) -> List<Size> {
  if size == 0 { [] } else { picks.map(pick => Size(Int(pick) % size)) }
}

fn swapped<T: Copy>(items: [T], a: u8, b: u8) -> List<T> {
  var changed = items.list()
  if picked([a, b], items.size) is [first, second] { changed.swap(first, second) }
  changed
}

fn change_table(edit table: Vector<Word, Int>, change: Change) -> Renumbering<Word, Word> {
  match change {
    :remove(picks) => table.remove(ids_of(picked(picks, table.size())))
    :remove_value(value) => table.rewrite(item => if item == value { none } else { item })
    :retain_by_id_and_value => table.retain((id, item) => (id.number + item) % 3 != 0)
    :keep_first_duplicates => table.deduplicate()
    :keep_last_duplicates => {
      items = table.items
      table.merge_duplicates((_, item) => Id(items.find_last(item) else panic("it's there")))
    }
    :deduplicate_by_remainder => table.deduplicate_by(item => item % 3)
    :sort => table.sort()
    :sort_by_parity => table.sort_with((a, b) => a % 2 < b % 2)
    :sort_by_falling_remainder => table.sort_by(item => -(item % 3))
    :swap_two(a, b) => table.reorder(swapped(table.ids().list(), a, b))
    :append(values) => table.append(Vector<Word, Int>.of(values.map(Int)))
    :refused(mistake, excess) => {
      expect_refusal(edit table, mistake, excess)
      Renumbering.identity(table.size())
    }
  }
}

// Cuts a list of positions wherever one doesn't follow the one before it.
fn model_survivors(positions: [Int]) -> Survivors<Word> {
  starts = List
    .filled_by(positions.size, at => at)
    .filter(at => at == 0 or positions[at] != positions[at - 1] + 1)
  ends = starts.filter(at => at > 0) + [positions.size]
  pieces = List.filled_by(
    starts.size,
    n => Range<Word>(Id(positions[starts[n]]), Id(positions[ends[n] - 1] + 1)),
  )
  match pieces {
    [] => :empty
    [only] => :whole(only)
    else => :pieces(pieces)
  }
}

// All that refers to the rows of one source. The `first` fields are as they were at the start, the
// next four get each renumbering in turn, and `composed` gathers them all.
data References {
  first_ids: List<Id<Word>>,
  first_ranges: List<Range<Word>>,
  first_names: Vector<Word, Name>,
  links: List<Id<Word>?>,
  live_ids: List<Id<Word>>,
  survivors: List<Survivors<Word>>,
  names: Vector<Word, Name?>,
  composed: Renumbering<Word, Word>,
}

fn References.new(source: Int, size: Size) -> References {
  first_names = Vector<Word, Name>.of(names_in(source, size))
  first_ids = List.filled_by(size, number => Id<Word>(number))
  first_ranges = List
    .filled_by(size + 1, end => end)
    .flat_map(end => List.filled_by(end + 1, start => Range<Word>(Id(start), Id(end))))
  References {
    first_ids,
    first_ranges,
    first_names,
    links: first_ids.map(id => some(id)),
    live_ids: first_ids,
    survivors: first_ranges.map(range => model_survivors(range.map(id => Int(id.number)))),
    names: first_names.map(name => some(name)),
    composed: Renumbering.identity(size),
  }
}

// Applies the renumbering that led to these rows, and checks every reference against them.
fn References.follow(edit self, renumbering: Renumbering<Word, Word>, rows: [Row]) {
  places = @first_names.items.map(name => rows.find_where(row => row.aliases.has(name)))
  @composed = @composed.then(renumbering)
  @follow_ids(renumbering, places.map(place => place.map(at => Id<Word>(at))))

  @survivors = @survivors.map(left => renumbering.apply_to_pieces(left.ranges()))
  expect @survivors
    == @first_ranges.map(range => model_survivors(range.filter_map(id => places[id.number])))
  expect @first_ranges.map(range => @composed.apply_to_range(range)) == @survivors

  @names = @names.renumbered(renumbering, none)
  expect @names.items
    == rows.map(row => if @first_names.items.has(row.name) { some(row.name) } else { none })
  expect @first_names.map(name => some(name)).renumbered(@composed, none).items == @names.items
}

// `expected` has the id that each of the first ids should now lead to.
fn References.follow_ids(edit self, renumbering: Renumbering<Word, Word>, expected: [Id<Word>?]) {
  were_live = @first_ids.map(id => Int(id.number)).filter(at => @links[at] is not none)
  dangling = List.filled_by(were_live.size, at => at).filter(at => expected[were_live[at]] is none)
  still_live = expected.filter_map(link => link)

  var all_or_none = copy @live_ids
  if dangling.is_empty() {
    typedvec.renumber_ids(edit all_or_none, renumbering)
    expect all_or_none == still_live
  } else {
    refusal = Refusal.dangling(dangling)
    expect typedvec.renumber_ids(edit all_or_none, renumbering) fails refusal
    expect all_or_none == @live_ids
  }

  expect typedvec.renumber_or_drop(edit @live_ids, renumbering) == dangling
  expect typedvec.renumber_or_clear(edit @links, renumbering) == dangling.map(at => were_live[at])
  expect @live_ids == still_live and @links == expected

  expect @composed.apply_to_ids(@first_ids) == expected
  expect @composed.removed() == @first_ids.filter(id => expected[id.number] is none)
  expect @composed.find_dangling(@first_ids) == @composed.removed().map(id => Int(id.number))
}

fn check_changes(values: [Value], changes: [Change]) {
  var rows = rows_of(0, values)
  var table = Vector<Word, Int>.of(values.map(Int))
  var parallel = Vector<Word, Name>.of(names_in(0, values.size))
  var sources = [References(0, values.size)].list()
  for change in changes {
    size_before = rows.size
    rows = change_model(rows, change, sources.size)
    renumbering = change_table(edit table, change)
    if change is :append(added) {
      // The renumbering is for the appended table's ids, and the others stay as they are.
      grown = Renumbering.identity<Word>(size_before).grown_to(renumbering.new_size())
      for edit references in sources { references.follow(grown, rows) }
      var appended = References(sources.size, added.size), names = copy appended.first_names
      parallel.append_parallel(edit names, renumbering)
      appended.follow(renumbering, rows)
      sources.push(appended)
    } else {
      for edit references in sources { references.follow(renumbering, rows) }
      parallel.renumber(renumbering)
    }

    expect table.items == rows.map(row => row.value)
    expect parallel.items == rows.map(row => row.name)
  }
}

test "ids, ranges and parallel tables follow their items, in turn or composed" (
  values: Values,
  changes: Changes,
) {
  check_changes(values, changes)
}

test "the same holds for every three changes of one small table" {
  changes: List<Change> = [
    :remove([1]),
    :remove_value(0),
    :retain_by_id_and_value,
    :keep_first_duplicates,
    :keep_last_duplicates,
    :deduplicate_by_remainder,
    :sort,
    :sort_by_parity,
    :sort_by_falling_remainder,
    :swap_two(0, 3),
    :append([1, 4]),
  ]
  check_changes([2, 0, 0, 1, 2], [each(changes), each(changes), each(changes)])
}

test "the same holds after each kind of refusal, in a table that's empty or not" {
  refused = Change.refused(each(Mistake.all), each(0, 3))
  check_changes([2, 0, 0, 1, 2], [:remove([1]), :append([1, 4]), refused, :sort])
  check_changes([], [refused, :append([1]), refused])
}
