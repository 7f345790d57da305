// After a change to a table, an id reaches the same item as before, or its chosen duplicate, or is
// reported removed. For the sorts, that's in sorting.stet.
part of proved

pub fn retain_keeps_items(edit table: Vector<A, Int>, flags: [Bool], id: Id<A>) -> Id<A>? {
  require table.has(id)
  claim never panics
  claim fails == (flags.size < old table.items.size)
  claim if fails {
    table.items == old table.items
  } else {
    if result is some(new_id) {
      flags[id.number] and table.get(new_id) == some((old table).at(id))
    } else {
      not flags[id.number]
    }
  }

  items = copy table.items
  table.retain((each_id, item) => answer_for_item(flags, items, each_id, item)).apply(id)
}

pub fn merge_reaches_the_choice(edit table: Vector<A, Int>, choices: [Id<A>], id: Id<A>) -> Id<A>? {
  require table.has(id), choices.size <= table.size()
  claim never panics
  claim succeeds == (choices.size == old table.items.size and renumberings.are_final(choices))
  claim if fails {
    table.items == old table.items
  } else {
    result is some(new_id) and table.get(new_id) == some((old table).at(choices[id.number]))
  }

  claim if choices.size < old table.items.size {
    fails NoAnswer {}
  } else if fails Refusal(refusal) and refusal is :unknown_id(_, _) {
    names_first_unknown(refusal, choices, old table.items.size)
  } else if fails {
    fails Refusal.chosen_not_kept(number)
      and number < choices.size
      and choices[number].number != number
      and any choice in choices { choice.number == number }
  }

  items = copy table.items
  table
    .merge_duplicates((each_id, item) => answer_for_item(choices, items, each_id, item))
    .apply(id)
}

pub fn deduplicate_keeps_keys(edit table: Vector<A, (Int, Int)>, id: Id<A>) -> Id<A>? {
  require table.has(id)
  claim never panics
  claim succeeds
    and result is some(new_id)
    and table.get(new_id) == (old table.items).first_where(item => item.0 == (old table).at(id).0)

  table.deduplicate_by(item => item.0).apply(id)
}

pub fn failing_keys_change_nothing(edit table: Vector<A, Id<A>>, keys: [Int], way: Int) {
  claim never panics
  claim if fails { table.items == old table.items }

  _ = match way {
    0 => table.deduplicate_by(item => answer(keys, item))
    1 => table.sort_by(item => answer(keys, item))
    else => table.sort_with((a, b) => answer(keys, a) < answer(keys, b))
  }
}

// Each row here is a reference to another table, which has been renumbered.
pub fn rewrite_drops_what_dangles(
  edit rows: Vector<A, Id<B>>,
  other: Renumbering<B, B>,
  id: Id<A>,
) -> Id<A>? {
  require rows.has(id)
  claim never panics
  claim succeeds == other.knows(old rows.items)
  claim if fails {
    rows.items == old rows.items
  } else {
    other.targets[(old rows).at(id).number]
      == if result is some(new_id) { some(rows.at(new_id)) } else { none }
  }

  rows.rewrite(row => other.apply(row)).apply(id)
}

pub fn append_keeps_items(edit table: Vector<A, Int>, other: Vector<B, Int>, id: Id<B>) -> Id<A>? {
  require other.has(id)
  claim succeeds and result is some(new_id) and table.get(new_id) == some(other.at(id))
  claim (old table.items).is_prefix_of(table.items)

  table.append(other).apply(id)
}

// Both sides of an append keep their items through a removal before it and a sort after it, though
// they share a tag. These are the calls that README.md shows.
pub fn both_sides_of_an_append_keep_items(
  edit table: Vector<A, Int>,
  gone: [Id<A>],
  other: Vector<A, Int>,
  ours: Id<A>,
  theirs: Id<A>,
) -> (Id<A>?, Id<A>?) {
  require table.has(ours), other.has(theirs), gone.all(id => table.has(id))
  claim succeeds and (result.0 is none) == gone.has(ours)
  claim if succeeds and result.0 is some(new_id) { table.get(new_id) == some((old table).at(ours)) }
  claim succeeds and result.1 is some(new_id) and table.get(new_id) == some(other.at(theirs))

  removed = table.remove(gone)
  appended = table.append(other)
  sorted = table.sort_with((a, b) => a > b)
  for_ours = removed.grown_to(appended.new_size()).then(sorted)
  for_theirs = appended.then(sorted)
  (for_ours.apply(ours), for_theirs.apply(theirs))
}
