// A table whose items are reached by tagged ids. This file has its public calls, and moves.stet has
// the private steps behind them.
import ./ids { Id, Range }
import ./refusals { Refusal, names_first_unknown }
import ./renumberings { Renumbering }

part moves

// Tables that share a Tag share their ids, so give one Tag to a table and to those parallel to it.
// A call that moves or drops rows doesn't update the ids inside them, even if they're its own.
pub type Vector<Tag, T: Owned> { pub readonly items: List<T> }

// Making a table, and reading and adding items. None of these calls changes an id.

pub fn Vector.new() -> Vector<Tag, T> { Vector { items: [] } }

pub fn Vector.of(take items: List<T>) -> Vector<Tag, T> { Vector { items } }

pub fn Vector.size(self) -> Size { @items.size }

pub fn Vector.is_empty(self) -> Bool { @items.is_empty() }

// Returns the range of all of the table's ids.
pub fn Vector.ids(self) -> Range<Tag> { Range(Id(0), Id(@items.size)) }

// Turns a number from outside into an id, if the table has an item there.
pub fn Vector.id(self, number: Int) -> Id<Tag>? {
  if 0 <= number < @items.size { Id<Tag>(number) } else { none }
}

pub fn Vector.has(self, id: Id<Tag>) -> Bool { id.number < @items.size }

// Returns the item itself and not a copy, so it can be changed in place.
pub fn Vector.at(self, id: Id<Tag>) -> edit T {
  require id.number < @items.size

  @items[id.number]
}

// Like `at`, but returns none if the id is past the end of the table.
pub fn Vector.get(self, id: Id<Tag>) -> edit T? { @items.get(id.number) }

// Returns the items of a range, which can be changed in place.
pub fn Vector.slice(self, range: Range<Tag>) -> edit [T] {
  require range.end.number <= @items.size

  @items[range.start.number..range.end.number]
}

pub fn Vector.push(edit self, take item: T) -> ignorable Id<Tag> {
  claim result.number == old @items.size
  claim identical(@items, old @items + [old item])

  @items.push(item)
  Id(@items.size - 1)
}

// Adds the items at the end, and returns the range that they now have.
pub fn Vector.push_all(edit self, take items: List<T>) -> ignorable Range<Tag> {
  claim result.start.number == old @items.size and result.end.number == @items.size
  claim identical(@items, old @items + old items)

  start = Id<Tag>(@items.size)
  @items.append(items)
  Range(start, Id(@items.size))
}

// Makes a parallel table, with one item for each of this one's.
pub fn Vector.map<Tag, T: Owned, U: Owned, E>(self, make: fn(T) -> U fails E) -> Vector<Tag, U>
    fails E {
  Vector { items: @items.map(make) }
}

pub fn Vector.into_list(take self) -> List<T> { take @items }

// Removing items.

// Removes the items for which `keep` returns false. The rest stay in order.
pub fn Vector.retain<Tag, T: Owned, E>(
  edit self,
  keep: fn(Id<Tag>, T) -> Bool fails E,
) -> Renumbering<Tag, Tag> fails E {
  claim if fails { identical(@items, old @items) }
  claim if succeeds { result.is_removal(old @items, @items) }

  @keep_flagged(List.filled_by(@items.size, number => keep(Id(number), @items[number])))
}

// Removes the items with these ids, which may repeat and be in any order. The rest stay in order.
pub fn Vector.remove(edit self, ids: [Id<Tag>]) -> Renumbering<Tag, Tag> fails Refusal {
  claim never panics
  claim fails == any id in ids { id.number >= old @items.size }
  claim if fails refusal { names_first_unknown(refusal, ids, old @items.size) }

  claim if fails { identical(@items, old @items) }
  claim if succeeds { result.is_removal(old @items, @items) }
  claim if succeeds {
    every number, target in result.targets {
      (target is none) == any id in ids { id.number == number }
    }
  }

  var is_kept = List.filled(@items.size, true)
  for done, id in ids {
    invariant every number, flag in is_kept {
      flag == every gone in ids[..done] { gone.number != number }
    }

    if not @has(id) { fail :unknown_id(id.number, @size()) }
    is_kept[id.number] = false
  }

  @keep_flagged(is_kept)
}

// Replaces each item with what `change` returns, and removes those for which it returns none. Use
// it for rows that refer to another table, with `try renumbering.apply(id)` to drop a row if one
// dangles.
//
// Dropping rows renumbers this table again, and leaves its own ids inside it out of date, even
// those that `change` returned. So to remove a subtree from a table that refers to itself, use
// `Graph.cascade`, and apply its renumbering to the rows and then to the ids in them.
pub fn Vector.rewrite<Tag, T: Owned, E>(
  edit self,
  change: fn(T) -> T? fails E,
) -> Renumbering<Tag, Tag> fails E {
  claim if fails { identical(@items, old @items) }
  claim if succeeds {
    result.old_size() == old @items.size and result.new_size() == @items.size
  }

  claim if succeeds {
    result.has_no_gaps() and result.merges_nothing() and result.keeps_order()
  }

  @replace_or_remove(@items.map(change))
}

// Merging duplicates.

// Keeps the first of each set of equal items, wherever in the table the others are.
//
// A range's pieces then list a chosen duplicate once for each old item that went to it, so they can
// overlap. A parallel table keeps only the chosen row, and the others aren't reported as removed.
pub fn Vector.deduplicate<Tag, T: Owned + Key + Copy>(edit self) -> Renumbering<Tag, Tag> {
  claim never panics
  claim result.carries(old @items, @items) and result.has_no_gaps() and result.keeps_order()
  claim every number, item in old @items {
    result.targets[number] is some(id) and @items[id.number] == item
  }

  claim every number, item in old @items {
    result.is_kept[number] == not (old @items)[..number].has(item)
  }

  @deduplicate_by(item => item)
}

// Keeps the first of each set of items that have equal keys, and sends the others' ids to it.
//
// A range's pieces then list a chosen duplicate once for each old item that went to it, so they can
// overlap. A parallel table keeps only the chosen row, and the others aren't reported as removed.
pub fn Vector.deduplicate_by<Tag, T: Owned, K: Key + Copy, E>(
  edit self,
  key: fn(T) -> K fails E,
) -> Renumbering<Tag, Tag> fails E {
  claim if fails { identical(@items, old @items) }
  claim if succeeds {
    result.carries(old @items, @items) and result.has_no_gaps() and result.keeps_order()
  }

  @merge_chosen(first_occurrences<Tag, K>(@items.map(key)))
}

// Merges each item into the duplicate that `choose` returns for it, which may come earlier or
// later. An item is kept if it's its own choice. A chain of choices is refused, since it may be a
// cycle.
//
// A range's pieces then list a chosen duplicate once for each old item that went to it, so they can
// overlap. A parallel table keeps only the chosen row, and the others aren't reported as removed.
pub fn Vector.merge_duplicates<Tag, T: Owned, E>(
  edit self,
  choose: fn(Id<Tag>, T) -> Id<Tag> fails E,
) -> Renumbering<Tag, Tag> fails Refusal | E {
  claim if fails { identical(@items, old @items) }
  claim if succeeds {
    result.carries(old @items, @items) and result.has_no_gaps() and result.keeps_order()
  }

  choices = List.filled_by(@items.size, number => choose(Id(number), @items[number]))
  for choice in choices {
    if not @has(choice) { fail Refusal.unknown_id(choice.number, @size()) }
    if choices[choice.number] != choice { fail Refusal.chosen_not_kept(choice.number) }
  }

  @merge_chosen(choices)
}

// Sorting and reordering.

// Sorts the items, and keeps equal ones in their order. One that has a NaN goes last, as in a List.
pub fn Vector.sort<Tag, T: Owned + Ordered>(edit self) -> Renumbering<Tag, Tag> {
  claim result.is_reordering(old @items, @items)
  claim every later in 0..@items.size {
    every earlier in 0..later { not must_precede(@items[later], @items[earlier]) }
  }

  @sort_by(item => borrowed(item))
}

// Sorts the items by a key, and keeps those with equal keys in their order.
pub fn Vector.sort_by<Tag, T: Owned, K: Ordered, E>(
  edit self,
  key: fn(T) -> K fails E,
) -> Renumbering<Tag, Tag> fails E {
  claim if fails { identical(@items, old @items) } else { result.is_reordering(old @items, @items) }

  // `sorted_indexes`, which `sort_with` uses, only takes a comparison. Comparing keys in that way
  // would take over twice as long for Ints, and wouldn't put a NaN last.
  var order = List.filled_by(@items.size, number => Id<Tag>(number))
  order.sort_by(id => key(@items[id.number]))
  @put_in_order(order)
}

// Sorts the items by a test of whether one comes strictly before another. Ties keep their order.
pub fn Vector.sort_with<Tag, T: Owned, E>(
  edit self,
  before: fn(T, T) -> Bool fails E,
) -> Renumbering<Tag, Tag> fails E {
  claim if fails { identical(@items, old @items) } else { result.is_reordering(old @items, @items) }

  @put_in_order(@items.sorted_indexes(before).map(number => Id<Tag>(number)))
}

// Puts the items in the order in which their ids are listed. Each id has to be there once.
pub fn Vector.reorder(edit self, order: [Id<Tag>]) -> Renumbering<Tag, Tag> fails Refusal {
  claim never panics
  claim succeeds == (order.size == old @items.size and renumberings.is_order(order))
  claim if fails { identical(@items, old @items) } else { result.is_reordering(old @items, @items) }
  claim if succeeds {
    every number, id in order { result.moves(id.number, number) }
  }

  claim if order.size != old @items.size {
    fails Refusal.wrong_size(expected, actual)
      and expected == old @items.size
      and actual == order.size
  } else if fails refusal and refusal is :unknown_id(_, _) {
    names_first_unknown(refusal, order, old @items.size)
  } else if fails {
    fails Refusal.repeated_id(number) and order.count(id => id.number == number) > 1
  }

  if order.size != @size() { fail :wrong_size(@size(), order.size) }
  var is_listed = List.filled(order.size, false)
  for done, id in order {
    invariant every number, flag in is_listed {
      flag == any earlier in 0..done { order[earlier].number == number }
    }

    invariant every later in 0..done {
      order[later].number < order.size
        and every earlier in 0..later { order[earlier] != order[later] }
    }

    if not @has(id) { fail :unknown_id(id.number, @size()) }
    if is_listed[id.number] { fail :repeated_id(id.number) }
    is_listed[id.number] = true
  }

  @put_in_order(order)
}

// Appending one table to another.

// Moves another table's items to the end of this one, and returns where that table's ids went. The
// other table may have a different tag.
//
// The renumbering is only for the appended table's ids, and this table's own stay as they are. That
// isn't checked if the tags are the same, and it would send them to the appended items. To take an
// earlier renumbering of this table past the append, use `grown_to` and not `then`.
pub fn Vector.append<Tag, T: Owned, Other>(
  edit self,
  take other: Vector<Other, T>,
) -> Renumbering<Other, Tag> {
  claim never panics
  claim identical(@items, old @items + old other.items)
  claim result.shifts(old other.items.size, old @items.size)

  renumbering = renumberings.shifting<Other, Tag>(other.size(), @size())
  @items.append(other.into_list())
  renumbering
}

// Repeats an `append` on two parallel tables. It's refused unless their rows would go just where
// the renumbering says. It leaves `other` empty, or on a refusal leaves both tables as they were.
pub fn Vector.append_parallel<Tag, T: Owned, Other>(
  edit self,
  edit other: Vector<Other, T>,
  renumbering: Renumbering<Other, Tag>,
) fails Refusal {
  claim never panics
  claim succeeds == renumbering.shifts(old other.items.size, old @items.size)
  claim identical(@items, if succeeds { old @items + old other.items } else { old @items })
  claim if succeeds { other.items.size == 0 } else { identical(other.items, old other.items) }
  claim if old other.items.size != renumbering.old_size() {
    fails Refusal.wrong_size(expected, actual)
      and expected == renumbering.old_size()
      and actual == old other.items.size
  } else if old @items.size + old other.items.size != renumbering.new_size() {
    fails Refusal.wrong_size(expected, actual)
      and expected == renumbering.new_size()
      and actual == old @items.size + old other.items.size
  } else if fails {
    fails Refusal.not_an_append
  }

  if other.size() != renumbering.old_size() {
    fail :wrong_size(renumbering.old_size(), other.size())
  }

  if @size() + other.size() != renumbering.new_size() {
    fail :wrong_size(renumbering.new_size(), @size() + other.size())
  }

  if renumbering != renumberings.shifting<Other, Tag>(other.size(), @size()) { fail :not_an_append }
  @items.append(other.items.take())
}

// Applying a renumbering to a parallel table.

// Makes the same change to this table that produced the renumbering in a parallel one. After a
// merge it keeps only the chosen duplicate's row, and the others aren't reported as removed.
pub fn Vector.renumber(edit self, renumbering: Renumbering<Tag, Tag>) fails Refusal {
  claim never panics
  claim succeeds == (old @items.size == renumbering.old_size() and renumbering.has_no_gaps())
  claim if fails { identical(@items, old @items) } else { renumbering.carries(old @items, @items) }
  claim if old @items.size != renumbering.old_size() {
    fails Refusal.wrong_size(expected, actual)
      and expected == renumbering.old_size()
      and actual == old @items.size
  } else if fails {
    fails Refusal.unfilled(count)
      and count == renumbering.inverse().targets.count(source => source is none)
  }

  if @size() != renumbering.old_size() { fail :wrong_size(renumbering.old_size(), @size()) }
  gaps = renumbering.new_size() - renumbering.is_kept.count(kept => kept)
  if gaps != 0 { fail :unfilled(gaps) }
  @move_items(renumbering)
}

// Returns a renumbered copy, with `filler` at each new id that none of this table's items goes to.
// It suits a parallel table that only one side of an append has. After a merge it keeps only the
// chosen duplicate's row, as `renumber` does.
pub fn Vector.renumbered<Tag, T: Owned + Copy, To>(
  self,
  renumbering: Renumbering<Tag, To>,
  filler: T,
) -> Vector<To, T> fails Refusal {
  claim never panics
  claim fails == (@items.size != renumbering.old_size())
  claim if fails {
    fails Refusal.wrong_size(expected, actual)
      and expected == renumbering.old_size()
      and actual == @items.size
  }

  claim if succeeds { renumbering.carries(@items, result.items) }

  if @size() != renumbering.old_size() { fail :wrong_size(renumbering.old_size(), @size()) }
  Vector {
    items: renumbering.inverse().targets
      .map(source => if source is some(id) { @at(id) } else { filler }),
  }
}

// The claims are written in terms of this definition, which is never compiled.

// The order that `sort` gives. Only an item that has a NaN differs from itself.
spec fn must_precede<T: Ordered>(a: T, b: T) -> Bool { a == a and (b != b or a < b) }
