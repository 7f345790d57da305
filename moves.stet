// The private steps behind a Vector's calls. A removal, a merge or a sort makes its renumbering
// first, and then has `move_items` carry it out.
part of vectors

// Removing items.

// Puts each change in its item's place, and removes the items whose change is none.
fn Vector.replace_or_remove(edit self, take changes: List<T?>) -> Renumbering<Tag, Tag> {
  proved require changes.size == @items.size
  claim result.old_size() == old @items.size and result.new_size() == @items.size
  claim result.has_no_gaps() and result.merges_nothing() and result.keeps_order()
  claim every number, change in old changes {
    if result.targets[number] is some(id) {
      identical(some(@items[id.number]), change)
    } else {
      change is none
    }
  }

  is_kept = changes.map(change => change is not none)
  for done, change in take changes {
    if take change is some(item) { @items[done] = item }
  }

  @keep_flagged(is_kept)
}

fn Vector.keep_flagged(edit self, take is_kept: List<Bool>) -> Renumbering<Tag, Tag> {
  proved require is_kept.size == @items.size
  claim result.is_removal(old @items, @items) and result.is_kept == old is_kept

  renumbering = renumberings.keeping<Tag>(is_kept)
  @move_items(renumbering)
  renumbering
}

// Merging duplicates.

// For each key, finds the first one that's equal to it.
fn first_occurrences<Tag, K: Key + Copy>(keys: [K]) -> List<Id<Tag>> {
  claim result.size == keys.size and renumberings.are_final(result)
  claim every number, first in result {
    first.number <= number
      and keys[first.number] == keys[number]
      and every earlier in 0..first.number { keys[earlier] != keys[number] }
  }

  var firsts = Map<K, Id<Tag>>(), choices = List<Id<Tag>>()
  choices.reserve(keys.size)
  for number, key in keys {
    invariant choices.size == number
    invariant every seen, first in firsts { first.number < number and keys[first.number] == seen }
    invariant every earlier in 0..number {
      firsts.get(keys[earlier]) is some(first)
        and first == choices[earlier]
        and first.number <= earlier
    }

    choices.push(firsts.get_or_insert(key, Id(number)))
  }

  choices
}

fn Vector.merge_chosen(edit self, choices: [Id<Tag>]) -> Renumbering<Tag, Tag> {
  proved require choices.size == @items.size and renumberings.are_final(choices)
  claim result.carries(old @items, @items) and result.has_no_gaps() and result.keeps_order()
  claim result.follows(choices)

  renumbering = renumberings.merging(choices)
  @move_items(renumbering)
  renumbering
}

// Sorting and reordering.

// Lets an item be its own key without being copied.
fn borrowed<T>(item: T) -> read T { item }

fn Vector.put_in_order(edit self, order: [Id<Tag>]) -> Renumbering<Tag, Tag> {
  proved require order.size == @items.size and renumberings.is_order(order)
  claim result.is_reordering(old @items, @items)
  claim every number, id in order { result.moves(id.number, number) }

  renumbering = renumberings.ordering(order)
  @move_items(renumbering)
  renumbering
}

// Carrying out a renumbering.

// Every change of numbers comes through here, so a table can't disagree with its renumbering.
fn Vector.move_items(edit self, renumbering: Renumbering<Tag, Tag>) {
  proved require @items.size == renumbering.old_size() and renumbering.has_no_gaps()
  claim renumbering.carries(old @items, @items)

  if renumbering.is_compaction() {
    compact(edit @items, renumbering)
  } else {
    @items = unwrapped(scattered(@items.take(), renumbering))
  }
}

// Closes up the items that are kept, in place, which takes no more memory.
fn compact<Tag, T: Owned>(edit items: List<T>, renumbering: Renumbering<Tag, Tag>) {
  proved require items.size == renumbering.old_size()
  proved require renumbering.has_no_gaps() and renumbering.compacts()
  claim renumbering.carries(old items, items)

  var count = 0
  for done, kept in renumbering.is_kept {
    invariant items.size == old items.size and count == renumbering.kept_before(done)
    invariant every number in done..items.size { identical(items[number], (old items)[number]) }
    invariant every number in 0..done {
      if renumbering.is_kept[number] and renumbering.targets[number] is some(id) {
        id.number < count and identical(items[id.number], (old items)[number])
      }
    }

    // Swapping every time, and only counting what's kept, saves a branch that's hard to predict.
    items.swap(count, done)
    count += Int(kept)
  }

  items.truncate(count)
}

// Puts each item that's kept at its new position. The positions are optional only because they're
// filled out of order.
fn scattered<Tag, T: Owned>(take items: List<T>, renumbering: Renumbering<Tag, Tag>) -> List<T?> {
  proved require items.size == renumbering.old_size() and renumbering.has_no_gaps()
  claim result.size == renumbering.new_size() and every slot in result { slot is not none }
  claim every number, target in renumbering.targets {
    if renumbering.is_kept[number] and target is some(id) {
      identical(result[id.number], some((old items)[number]))
    }
  }

  var slots = List<T?>.filled_by(renumbering.new_size(), _ => none)
  for done, item in take items {
    invariant slots.count(slot => slot is none)
      == slots.size - renumbering.is_kept[..done].count(kept => kept)
    invariant every number, target in renumbering.targets {
      if renumbering.is_kept[number] and target is some(id) {
        identical(slots[id.number], if number < done { some((old items)[number]) } else { none })
      }
    }

    if renumbering.is_kept[done] and renumbering.targets[done] is some(id) {
      slots[id.number] = item
    }
  }

  slots
}

fn unwrapped<T: Owned>(take slots: List<T?>) -> List<T> {
  proved require every slot in slots { slot is not none }
  claim result.size == old slots.size
  claim every number, slot in old slots { identical(some(result[number]), slot) }

  var items = List<T>()
  items.reserve(slots.size)
  for slot in take slots { items.push(slot else panic("every slot was filled")) }
  items
}
