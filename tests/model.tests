// Runs generated changes on a Vector and on a plain list whose rows remember who they are, and so
// needs no renumbering to say where an item went.
import typedvec { Id, Range, Renumbering, Survivors, Vector }
import ./helpers { Word, ids_of }

// With so few values, most tables have duplicates and ties.
type Value = Int where 0 <= it < 6
type Values = List<Value> where it.size <= 10
type Picks = List<u8> where it.size <= 4

type Change =
  | remove(Picks)
  | remove_value(Value)
  | retain_by_id_and_value
  | keep_first_duplicates
  | keep_last_duplicates
  | deduplicate_by_remainder
  | sort
  | sort_by_parity
  | sort_by_falling_remainder
  | swap_two(u8, u8)
  | append(Values)

type Changes = List<Change> where it.size <= 6

// A row's name is the position that it started at. One that was appended later has no name. Its
// aliases are the names that lead to it, which include those of the rows merged into it.
data Row { value: Int, name: Int?, aliases: List<Int> }

fn change_model(rows: [Row], change: Change) -> List<Row> {
  match change {
    :remove(picks) => {
      gone = picked(picks, rows.size)
      List.filled_by(rows.size, at => at).filter(at => not gone.has(at)).map(at => rows[at])
    }
    :remove_value(value) => rows.filter(row => row.value != value)
    :retain_by_id_and_value => List
      .filled_by(rows.size, at => at)
      .filter(at => (at + rows[at].value) % 3 != 0)
      .map(at => rows[at])
    :keep_first_duplicates => without_duplicates(rows, value => value)
    :keep_last_duplicates => without_duplicates(rows.reversed(), value => value).reversed()
    :deduplicate_by_remainder => without_duplicates(rows, value => value % 3)
    :sort => rows.sorted_by(row => row.value)
    :sort_by_parity =>
      rows.filter(row => row.value % 2 == 0) + rows.filter(row => row.value % 2 == 1)
    :sort_by_falling_remainder =>
      [2, 1, 0].flat_map(key => rows.filter(row => row.value % 3 == key))
    :swap_two(a, b) => swapped(rows, a, b)
    :append(values) => rows.list() + values.map(value => Row { value, name: none, aliases: [] })
  }
}

fn without_duplicates(rows: [Row], key: fn(Int) -> Int) -> List<Row> {
  var kept = List<Row>()
  for row in rows {
    if kept.find_where(other => key(other.value) == key(row.value)) is some(at) {
      kept[at].aliases.extend(row.aliases)
    } else {
      kept.push(row)
    }
  }

  kept
}

fn picked(picks: [u8], size: Size) -> List<Size> {
  if size == 0 { [] } else { picks.map(pick => Size(Int(pick) % size)) }
}

fn swapped<T: Copy>(items: [T], a: u8, b: u8) -> List<T> {
  var changed = items.list()
  if picked([a, b], items.size) is [first, second] { changed.swap(first, second) }
  changed
}

fn change_table(edit table: Vector<Word, Int>, change: Change) -> Renumbering<Word, Word> {
  match change {
    :remove(picks) => table.remove(ids_of(picked(picks, table.size())))
    :remove_value(value) => table.rewrite(item => if item == value { none } else { item })
    :retain_by_id_and_value => table.retain((id, item) => (id.number + item) % 3 != 0)
    :keep_first_duplicates => table.deduplicate()
    :keep_last_duplicates => {
      items = table.items
      table.merge_duplicates((_, item) => Id(items.find_last(item) else panic("it's there")))
    }
    :deduplicate_by_remainder => table.deduplicate_by(item => item % 3)
    :sort => table.sort()
    :sort_by_parity => table.sort_with((a, b) => a % 2 < b % 2)
    :sort_by_falling_remainder => table.sort_by(item => -(item % 3))
    :swap_two(a, b) => table.reorder(swapped(table.ids().list(), a, b))
    :append(values) => {
      unchanged = Renumbering<Word, Word>.identity(table.size())
      unchanged.grown_to(table.append(Vector<Word, Int>.of(values.map(Int))).new_size())
    }
  }
}

// Cuts a list of positions wherever one doesn't follow the one before it.
fn model_survivors(positions: [Int]) -> Survivors<Word> {
  starts = List
    .filled_by(positions.size, at => at)
    .filter(at => at == 0 or positions[at] != positions[at - 1] + 1)
  ends = starts.filter(at => at > 0) + [positions.size]
  pieces = List.filled_by(
    starts.size,
    n => Range<Word>(Id(positions[starts[n]]), Id(positions[ends[n] - 1] + 1)),
  )
  match pieces {
    [] => :empty
    [only] => :whole(only)
    else => :pieces(pieces)
  }
}

fn check_changes(values: [Value], changes: [Change]) {
  var rows = List.filled_by(values.size, at => Row { value: values[at], name: at, aliases: [at] })
  var table = Vector<Word, Int>.of(values.map(Int))
  first_ids = table.ids().list()
  first_names = Vector<Word, Int?>.of(rows.map(row => row.name))
  first_ranges = List
    .filled_by(values.size + 1, end => end)
    .flat_map(end => List.filled_by(end + 1, start => Range<Word>(Id(start), Id(end))))

  // These get each renumbering in turn, while `composed` gathers them all.
  var links = first_ids.map(id => some(id)), names = copy first_names
  var survivors = first_ranges.map(range => model_survivors(range.map(id => Int(id.number))))
  var composed = Renumbering<Word, Word>.identity(values.size)
  for change in changes {
    rows = change_model(rows, change)
    renumbering = change_table(edit table, change)
    composed = composed.then(renumbering)
    _ = typedvec.renumber_or_clear(edit links, renumbering)
    survivors = survivors.map(left => renumbering.apply_to_pieces(left.ranges()))
    if change is :append(_) {
      names = names.renumbered(renumbering, none)
    } else {
      names.renumber(renumbering)
    }

    expect table.items == rows.map(row => row.value)
    expect names.items == rows.map(row => row.name)
    expect first_names.renumbered(composed, none).items == names.items

    places = first_ids.map(id => rows.find_where(row => row.aliases.has(id.number)))
    expect links == places.map(place => place.map(at => Id<Word>(at)))
    expect composed.apply_to_ids(first_ids) == links
    expect composed.removed() == first_ids.filter(id => places[id.number] is none)
    expect composed.find_dangling(first_ids) == composed.removed().map(id => Int(id.number))

    expect survivors
      == first_ranges.map(range => model_survivors(range.filter_map(id => places[id.number])))
    expect first_ranges.map(range => composed.apply_to_range(range)) == survivors
  }
}

test "ids, ranges and parallel tables follow their items, in turn or composed" (
  values: Values,
  changes: Changes,
) {
  check_changes(values, changes)
}

test "the same holds for every three changes of one small table" {
  changes: List<Change> = [
    :remove([1]),
    :remove_value(0),
    :retain_by_id_and_value,
    :keep_first_duplicates,
    :keep_last_duplicates,
    :deduplicate_by_remainder,
    :sort,
    :sort_by_parity,
    :sort_by_falling_remainder,
    :swap_two(0, 3),
    :append([1, 4]),
  ]
  check_changes([2, 0, 0, 1, 2], [each(changes), each(changes), each(changes)])
}
