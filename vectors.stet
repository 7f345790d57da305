// A table whose items are reached by tagged ids.
import ./ids { Id, Range }
import ./refusals { Refusal, is_first_unknown }
import ./renumberings { Renumbering }

// Tables that share a Tag share their ids, so give one Tag to a table and to those parallel to it.
// A call that moves or drops rows doesn't update the ids inside them, even if they're its own.
pub type Vector<Tag, T: Owned> { pub readonly items: List<T> }

pub fn Vector.new() -> Vector<Tag, T> { Vector { items: [] } }

pub fn Vector.of(take items: List<T>) -> Vector<Tag, T> { Vector { items } }

pub fn Vector.size(self) -> Size { @items.size }

pub fn Vector.is_empty(self) -> Bool { @items.is_empty() }

// Returns the range of all of the table's ids.
pub fn Vector.ids(self) -> Range<Tag> { Range(Id(0), Id(@items.size)) }

// Turns a number from outside into an id, if the table has an item there.
pub fn Vector.id(self, number: Int) -> Id<Tag>? {
  if 0 <= number < @items.size { Id<Tag>(number) } else { none }
}

pub fn Vector.has(self, id: Id<Tag>) -> Bool { id.number < @items.size }

// Returns the item itself and not a copy, so it can be changed in place.
pub fn Vector.at(self, id: Id<Tag>) -> edit T {
  require id.number < @items.size

  @items[id.number]
}

// Like `at`, but returns none if the id is past the end of the table.
pub fn Vector.get(self, id: Id<Tag>) -> edit T? { @items.get(id.number) }

// Returns the items of a range, which can be changed in place.
pub fn Vector.slice(self, range: Range<Tag>) -> edit [T] {
  require range.end.number <= @items.size

  @items[range.start.number..range.end.number]
}

pub fn Vector.push(edit self, take item: T) -> ignorable Id<Tag> {
  claim result.number == old @items.size
  claim identical(@items, old @items + [old item])

  @items.push(item)
  Id(@items.size - 1)
}

// Adds the items at the end, and returns the range that they now have.
pub fn Vector.push_all(edit self, take items: List<T>) -> ignorable Range<Tag> {
  claim result.start.number == old @items.size and result.end.number == @items.size
  claim identical(@items, old @items + old items)

  start = Id<Tag>(@items.size)
  @items.append(items)
  Range(start, Id(@items.size))
}

// Makes a parallel table, with one item for each of this one's.
pub fn Vector.map<Tag, T: Owned, U: Owned, E>(self, make: fn(T) -> U fails E) -> Vector<Tag, U>
    fails E {
  Vector { items: @items.map(make) }
}

pub fn Vector.into_list(take self) -> List<T> { take @items }

// Removes the items for which `keep` returns false. The rest stay in order.
pub fn Vector.retain<Tag, T: Owned, E>(
  edit self,
  keep: fn(Id<Tag>, T) -> Bool fails E,
) -> Renumbering<Tag, Tag> fails E {
  claim if fails { identical(@items, old @items) }
  claim if succeeds { result.is_removal(old @items, @items) }

  @keep_flagged(List.filled_by(@items.size, number => keep(Id(number), @items[number])))
}

// Removes the items with these ids, which may repeat and be in any order. The rest stay in order.
pub fn Vector.remove(edit self, ids: [Id<Tag>]) -> Renumbering<Tag, Tag> fails Refusal {
  claim never panics
  claim fails == any id in ids { id.number >= old @items.size }
  claim if fails {
    fails Refusal.unknown_id(number, size)
      and size == old @items.size
      and is_first_unknown(number, ids, size)
  }

  claim if fails { identical(@items, old @items) }
  claim if succeeds { result.is_removal(old @items, @items) }
  claim if succeeds {
    every number, target in result.targets {
      (target is none) == any id in ids { id.number == number }
    }
  }

  var is_kept = List.filled(@items.size, true)
  for done, id in ids {
    invariant every number, flag in is_kept {
      flag == every gone in ids[..done] { gone.number != number }
    }

    if not @has(id) { fail :unknown_id(id.number, @size()) }
    is_kept[id.number] = false
  }

  @keep_flagged(is_kept)
}

// Replaces each item with what `change` returns, and removes those for which it returns none. Use
// it for rows that refer to another table, with `try renumbering.apply(id)` to drop a row if one
// dangles.
//
// Dropping rows renumbers this table again, and leaves its own ids inside it out of date, even
// those that `change` returned. So to remove a subtree from a table that refers to itself, use
// `Graph.cascade`, and apply its renumbering to the rows and then to the ids in them.
pub fn Vector.rewrite<Tag, T: Owned, E>(
  edit self,
  change: fn(T) -> T? fails E,
) -> Renumbering<Tag, Tag> fails E {
  claim if fails { identical(@items, old @items) }
  claim if succeeds {
    result.old_size() == old @items.size and result.new_size() == @items.size
  }

  claim if succeeds {
    result.has_no_gaps() and result.merges_nothing() and result.keeps_order()
  }

  @replace_or_remove(@items.map(change))
}

fn Vector.replace_or_remove(edit self, take changes: List<T?>) -> Renumbering<Tag, Tag> {
  proved require changes.size == @items.size
  claim result.old_size() == old @items.size and result.new_size() == @items.size
  claim result.has_no_gaps() and result.merges_nothing() and result.keeps_order()
  claim every number, change in old changes {
    if result.targets[number] is some(id) {
      identical(some(@items[id.number]), change)
    } else {
      change is none
    }
  }

  is_kept = changes.map(change => change is not none)
  for done, change in take changes {
    if take change is some(item) { @items[done] = item }
  }

  @keep_flagged(is_kept)
}

fn Vector.keep_flagged(edit self, take is_kept: List<Bool>) -> Renumbering<Tag, Tag> {
  proved require is_kept.size == @items.size
  claim result.is_removal(old @items, @items) and result.is_kept == old is_kept

  renumbering = renumberings.keeping<Tag>(is_kept)
  @move_items(renumbering)
  renumbering
}

// Keeps the first of each set of equal items, wherever in the table the others are.
//
// A range's pieces then list a chosen duplicate once for each old item that went to it, so they can
// overlap. A parallel table keeps only the chosen row, and the others aren't reported as removed.
pub fn Vector.deduplicate<Tag, T: Owned + Key + Copy>(edit self) -> Renumbering<Tag, Tag> {
  claim never panics
  claim result.carries(old @items, @items) and result.has_no_gaps() and result.keeps_order()
  claim every number, item in old @items {
    result.targets[number] is some(id) and @items[id.number] == item
  }

  claim every number, item in old @items {
    result.is_kept[number] == not (old @items)[..number].has(item)
  }

  @deduplicate_by(item => item)
}

// Keeps the first of each set of items that have equal keys, and sends the others' ids to it.
//
// A range's pieces then list a chosen duplicate once for each old item that went to it, so they can
// overlap. A parallel table keeps only the chosen row, and the others aren't reported as removed.
pub fn Vector.deduplicate_by<Tag, T: Owned, K: Key + Copy, E>(
  edit self,
  key: fn(T) -> K fails E,
) -> Renumbering<Tag, Tag> fails E {
  claim if fails { identical(@items, old @items) }
  claim if succeeds {
    result.carries(old @items, @items) and result.has_no_gaps() and result.keeps_order()
  }

  @merge_chosen(first_occurrences<Tag, K>(@items.map(key)))
}

// For each key, finds the first one that's equal to it.
fn first_occurrences<Tag, K: Key + Copy>(keys: [K]) -> List<Id<Tag>> {
  claim result.size == keys.size and renumberings.are_final(result)
  claim every number, first in result {
    first.number <= number
      and keys[first.number] == keys[number]
      and every earlier in 0..first.number { keys[earlier] != keys[number] }
  }

  var firsts = Map<K, Id<Tag>>(), choices = List<Id<Tag>>()
  choices.reserve(keys.size)
  for number, key in keys {
    invariant choices.size == number
    invariant every seen, first in firsts { first.number < number and keys[first.number] == seen }
    invariant every earlier in 0..number {
      firsts.get(keys[earlier]) is some(first)
        and first == choices[earlier]
        and first.number <= earlier
    }

    choices.push(firsts.get_or_insert(key, Id(number)))
  }

  choices
}

// Merges each item into the duplicate that `choose` returns for it, which may come earlier or
// later. An item is kept if it's its own choice. A chain of choices is refused, since it may be a
// cycle.
//
// A range's pieces then list a chosen duplicate once for each old item that went to it, so they can
// overlap. A parallel table keeps only the chosen row, and the others aren't reported as removed.
pub fn Vector.merge_duplicates<Tag, T: Owned, E>(
  edit self,
  choose: fn(Id<Tag>, T) -> Id<Tag> fails E,
) -> Renumbering<Tag, Tag> fails Refusal | E {
  claim if fails { identical(@items, old @items) }
  claim if succeeds {
    result.carries(old @items, @items) and result.has_no_gaps() and result.keeps_order()
  }

  choices = List.filled_by(@items.size, number => choose(Id(number), @items[number]))
  for choice in choices {
    if not @has(choice) { fail Refusal.unknown_id(choice.number, @size()) }
    if choices[choice.number] != choice { fail Refusal.chosen_not_kept(choice.number) }
  }

  @merge_chosen(choices)
}

fn Vector.merge_chosen(edit self, choices: [Id<Tag>]) -> Renumbering<Tag, Tag> {
  proved require choices.size == @items.size and renumberings.are_final(choices)
  claim result.carries(old @items, @items) and result.has_no_gaps() and result.keeps_order()
  claim result.follows(choices)

  renumbering = renumberings.merging(choices)
  @move_items(renumbering)
  renumbering
}

// Sorts the items, and keeps equal ones in their order. One that has a NaN goes last, as in a List.
pub fn Vector.sort<Tag, T: Owned + Ordered>(edit self) -> Renumbering<Tag, Tag> {
  claim result.is_reordering(old @items, @items)
  claim every later in 0..@items.size {
    every earlier in 0..later { not must_precede(@items[later], @items[earlier]) }
  }

  @sort_by(item => borrowed(item))
}

// The order that `sort` gives. Only an item that has a NaN differs from itself.
spec fn must_precede<T: Ordered>(a: T, b: T) -> Bool { a == a and (b != b or a < b) }

// Lets an item be its own key without being copied.
fn borrowed<T>(item: T) -> read T { item }

// Sorts the items by a key, and keeps those with equal keys in their order.
pub fn Vector.sort_by<Tag, T: Owned, K: Ordered, E>(
  edit self,
  key: fn(T) -> K fails E,
) -> Renumbering<Tag, Tag> fails E {
  claim if fails { identical(@items, old @items) } else { result.is_reordering(old @items, @items) }

  var order = List.filled_by(@items.size, number => Id<Tag>(number))
  order.sort_by(id => key(@items[id.number]))
  @put_in_order(order)
}

// Sorts the items by a test of whether one comes strictly before another. Ties keep their order.
pub fn Vector.sort_with<Tag, T: Owned, E>(
  edit self,
  before: fn(T, T) -> Bool fails E,
) -> Renumbering<Tag, Tag> fails E {
  claim if fails { identical(@items, old @items) } else { result.is_reordering(old @items, @items) }

  @put_in_order(@items.sorted_indexes(before).map(number => Id<Tag>(number)))
}

// Puts the items in the order in which their ids are listed. Each id has to be there once.
pub fn Vector.reorder(edit self, order: [Id<Tag>]) -> Renumbering<Tag, Tag> fails Refusal {
  claim never panics
  claim succeeds == (order.size == old @items.size and renumberings.is_order(order))
  claim if fails { identical(@items, old @items) } else { result.is_reordering(old @items, @items) }
  claim if succeeds {
    every number, id in order { result.moves(id.number, number) }
  }

  claim if order.size != old @items.size {
    fails Refusal.wrong_size(expected, actual)
      and expected == old @items.size
      and actual == order.size
  } else if fails Refusal.unknown_id(number, size) {
    size == old @items.size and is_first_unknown(number, order, size)
  } else if fails {
    fails Refusal.repeated_id(number) and order.count(id => id.number == number) > 1
  }

  if order.size != @size() { fail :wrong_size(@size(), order.size) }
  var is_listed = List.filled(order.size, false)
  for done, id in order {
    invariant every number, flag in is_listed {
      flag == any earlier in 0..done { order[earlier].number == number }
    }

    invariant every later in 0..done {
      order[later].number < order.size
        and every earlier in 0..later { order[earlier] != order[later] }
    }

    if not @has(id) { fail :unknown_id(id.number, @size()) }
    if is_listed[id.number] { fail :repeated_id(id.number) }
    is_listed[id.number] = true
  }

  @put_in_order(order)
}

fn Vector.put_in_order(edit self, order: [Id<Tag>]) -> Renumbering<Tag, Tag> {
  proved require order.size == @items.size and renumberings.is_order(order)
  claim result.is_reordering(old @items, @items)
  claim every number, id in order { result.moves(id.number, number) }

  renumbering = renumberings.ordering(order)
  @move_items(renumbering)
  renumbering
}

// Moves another table's items to the end of this one, and returns where that table's ids went. The
// other table may have a different tag.
//
// The renumbering is only for the appended table's ids, and this table's own stay as they are. That
// isn't checked if the tags are the same, and it would send them to the appended items. To take an
// earlier renumbering of this table past the append, use `grown_to` and not `then`.
pub fn Vector.append<Tag, T: Owned, Other>(
  edit self,
  take other: Vector<Other, T>,
) -> Renumbering<Other, Tag> {
  claim never panics
  claim identical(@items, old @items + old other.items)
  claim result.shifts(old other.items.size, old @items.size)

  renumbering = renumberings.shifting<Other, Tag>(other.size(), @size())
  @items.append(other.into_list())
  renumbering
}

// Repeats an `append` on two parallel tables. It's refused unless their rows would go just where
// the renumbering says. It leaves `other` empty, or on a refusal leaves both tables as they were.
pub fn Vector.append_parallel<Tag, T: Owned, Other>(
  edit self,
  edit other: Vector<Other, T>,
  renumbering: Renumbering<Other, Tag>,
) fails Refusal {
  claim never panics
  claim succeeds == renumbering.shifts(old other.items.size, old @items.size)
  claim identical(@items, if succeeds { old @items + old other.items } else { old @items })
  claim if succeeds { other.items.size == 0 } else { identical(other.items, old other.items) }
  claim if old other.items.size != renumbering.old_size() {
    fails Refusal.wrong_size(expected, actual)
      and expected == renumbering.old_size()
      and actual == old other.items.size
  } else if old @items.size + old other.items.size != renumbering.new_size() {
    fails Refusal.wrong_size(expected, actual)
      and expected == renumbering.new_size()
      and actual == old @items.size + old other.items.size
  } else if fails {
    fails Refusal.not_an_append
  }

  if other.size() != renumbering.old_size() {
    fail :wrong_size(renumbering.old_size(), other.size())
  }

  if @size() + other.size() != renumbering.new_size() {
    fail :wrong_size(renumbering.new_size(), @size() + other.size())
  }

  if renumbering != renumberings.shifting<Other, Tag>(other.size(), @size()) { fail :not_an_append }
  @items.append(other.items.take())
}

// Makes the same change to this table that produced the renumbering in a parallel one. After a
// merge it keeps only the chosen duplicate's row, and the others aren't reported as removed.
pub fn Vector.renumber(edit self, renumbering: Renumbering<Tag, Tag>) fails Refusal {
  claim never panics
  claim succeeds == (old @items.size == renumbering.old_size() and renumbering.has_no_gaps())
  claim if fails { identical(@items, old @items) } else { renumbering.carries(old @items, @items) }
  claim if old @items.size != renumbering.old_size() {
    fails Refusal.wrong_size(expected, actual)
      and expected == renumbering.old_size()
      and actual == old @items.size
  } else if fails {
    fails Refusal.unfilled(count)
      and count == renumbering.inverse().targets.count(source => source is none)
  }

  if @size() != renumbering.old_size() { fail :wrong_size(renumbering.old_size(), @size()) }
  gaps = renumbering.new_size() - renumbering.is_kept.count(kept => kept)
  if gaps != 0 { fail :unfilled(gaps) }
  @move_items(renumbering)
}

// Returns a renumbered copy, with `filler` at each new id that none of this table's items goes to.
// It suits a parallel table that only one side of an append has. After a merge it keeps only the
// chosen duplicate's row, as `renumber` does.
pub fn Vector.renumbered<Tag, T: Owned + Copy, To>(
  self,
  renumbering: Renumbering<Tag, To>,
  filler: T,
) -> Vector<To, T> fails Refusal {
  claim never panics
  claim fails == (@items.size != renumbering.old_size())
  claim if fails {
    fails Refusal.wrong_size(expected, actual)
      and expected == renumbering.old_size()
      and actual == @items.size
  }

  claim if succeeds { renumbering.carries(@items, result.items) }

  if @size() != renumbering.old_size() { fail :wrong_size(renumbering.old_size(), @size()) }
  Vector {
    items: renumbering.inverse().targets
      .map(source => if source is some(id) { @at(id) } else { filler }),
  }
}

// Every change of numbers comes through here, so a table can't disagree with its renumbering.
fn Vector.move_items(edit self, renumbering: Renumbering<Tag, Tag>) {
  proved require @items.size == renumbering.old_size() and renumbering.has_no_gaps()
  claim renumbering.carries(old @items, @items)

  if renumbering.is_compaction() {
    compact(edit @items, renumbering)
  } else {
    @items = unwrapped(scattered(@items.take(), renumbering))
  }
}

// Closes up the items that are kept, in place, which takes no more memory.
fn compact<Tag, T: Owned>(edit items: List<T>, renumbering: Renumbering<Tag, Tag>) {
  proved require items.size == renumbering.old_size()
  proved require renumbering.has_no_gaps() and renumbering.compacts()
  claim renumbering.carries(old items, items)

  var count = 0
  for done, kept in renumbering.is_kept {
    invariant items.size == old items.size and count == renumbering.kept_before(done)
    invariant every number in done..items.size { identical(items[number], (old items)[number]) }
    invariant every number in 0..done {
      if renumbering.is_kept[number] and renumbering.targets[number] is some(id) {
        id.number < count and identical(items[id.number], (old items)[number])
      }
    }

    // Swapping every time, and only counting what's kept, saves a branch that's hard to predict.
    items.swap(count, done)
    count += Int(kept)
  }

  items.truncate(count)
}

// Puts each item that's kept at its new position. The positions are optional only because they're
// filled out of order.
fn scattered<Tag, T: Owned>(take items: List<T>, renumbering: Renumbering<Tag, Tag>) -> List<T?> {
  proved require items.size == renumbering.old_size() and renumbering.has_no_gaps()
  claim result.size == renumbering.new_size() and every slot in result { slot is not none }
  claim every number, target in renumbering.targets {
    if renumbering.is_kept[number] and target is some(id) {
      identical(result[id.number], some((old items)[number]))
    }
  }

  var slots = List<T?>.filled_by(renumbering.new_size(), _ => none)
  for done, item in take items {
    invariant slots.count(slot => slot is none)
      == slots.size - renumbering.is_kept[..done].count(kept => kept)
    invariant every number, target in renumbering.targets {
      if renumbering.is_kept[number] and target is some(id) {
        identical(slots[id.number], if number < done { some((old items)[number]) } else { none })
      }
    }

    if renumbering.is_kept[done] and renumbering.targets[done] is some(id) {
      slots[id.number] = item
    }
  }

  slots
}

fn unwrapped<T: Owned>(take slots: List<T?>) -> List<T> {
  proved require every slot in slots { slot is not none }
  claim result.size == old slots.size
  claim every number, slot in old slots { identical(some(result[number]), slot) }

  var items = List<T>()
  items.reserve(slots.size)
  for slot in take slots { items.push(slot else panic("every slot was filled")) }
  items
}
