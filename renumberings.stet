// A value that says where each of a table's items went.
import ./ids { Id }
import ./refusals { Refusal }

// Maps the ids of a table before a change, which are tagged From, to its ids afterward.
pub type Renumbering<From, To> {
  // For each old id, its new one, or none if it was removed.
  internal readonly targets: List<Id<To>?>,
  // For each new id, the old one whose item is there.
  internal readonly sources: List<Id<From>?>,
}
  claim every target in @targets {
    if target is some(new_id) { new_id.number < @sources.size }
  }
  claim every number, source in @sources {
    if source is some(old_id) {
      old_id.number < @targets.size
        and @targets[old_id.number] is some(back)
        and back.number == number
    }
  }

Renumbering is Equal

// Leaves each id of a table of this size as it is. It's the start for a chain of `then` calls.
pub fn Renumbering.identity(size: Size) -> Renumbering<From, To> {
  claim result.targets.size == size and result.sources.size == size
  claim every number in 0..size { result.targets[number] is some(id) and id.number == number }
  claim result.has_no_gaps() and result.merges_nothing()

  Renumbering {
    targets: List.filled_by(size, number => some(Id<To>(number))),
    sources: List.filled_by(size, number => some(Id<From>(number))),
  }
}

// Keeps the flagged items, in their order, and removes the rest.
internal fn keeping<Tag>(is_kept: [Bool]) -> Renumbering<Tag, Tag> {
  claim result.targets.size == is_kept.size
  claim every number, flag in is_kept { (result.targets[number] is not none) == flag }
  claim result.has_no_gaps() and result.merges_nothing() and result.keeps_order()

  var targets = List<Id<Tag>?>(), sources = List<Id<Tag>?>()
  targets.reserve(is_kept.size)
  for number, flag in is_kept {
    if flag {
      targets.push(Id<Tag>(sources.size))
      sources.push(Id<Tag>(number))
    } else {
      targets.push(none)
    }
  }

  Renumbering { targets, sources }
}

// Keeps the items that chose themselves, in their order, and sends each other id to its choice.
internal fn merging<Tag>(choices: [Id<Tag>]) -> Renumbering<Tag, Tag> {
  proved require are_final(choices)
  claim result.targets.size == choices.size and result.has_no_gaps() and result.keeps_order()
  claim every number, choice in choices { result.leads_to(number, choice.number) }

  is_kept = List.filled_by(choices.size, number => choices[number].number == number)
  kept = keeping<Tag>(is_kept)
  Renumbering { targets: choices.map(choice => kept.targets[choice.number]), sources: kept.sources }
}

// Moves the item with the old id `order[n]` to position n.
internal fn ordering<Tag>(order: [Id<Tag>]) -> Renumbering<Tag, Tag> {
  proved require is_order(order)
  claim result.targets.size == order.size and result.sources.size == order.size
  claim every number, id in order { result.sources[number] == some(id) }
  claim result.has_no_gaps() and result.merges_nothing() and result.removes_nothing()

  var targets = List<Id<Tag>?>.filled(order.size, none)
  for done, id in order {
    invariant targets.size == order.size
    invariant every number in 0..done {
      targets[order[number].number] is some(target) and target.number == number
    }

    invariant every number, target in targets {
      if target is some(new_id) {
        new_id.number < done and order[new_id.number].number == number
      }
    }

    invariant targets.count(target => target is none) == order.size - done

    targets[id.number] = Id<Tag>(done)
  }

  Renumbering { targets, sources: order.map(id => some(id)) }
}

// The size of the table before the change.
pub fn Renumbering.old_size(self) -> Size { @targets.size }

// The size of the table after the change.
pub fn Renumbering.new_size(self) -> Size { @sources.size }

// Returns the new id for an old one, or none if its item was removed.
pub fn Renumbering.apply(self, id: Id<From>) -> Id<To>? fails Refusal {
  claim fails == (id.number >= @old_size())
  claim if succeeds { result == @targets[id.number] }

  if id.number >= @old_size() { fail :unknown_id(id.number, @old_size()) }
  @targets[id.number]
}

// Returns the old id of the item that now has this one.
pub fn Renumbering.source(self, id: Id<To>) -> Id<From>? fails Refusal {
  claim fails == (id.number >= @new_size())
  claim if succeeds { result == @sources[id.number] }

  if id.number >= @new_size() { fail :unknown_id(id.number, @new_size()) }
  @sources[id.number]
}

// Lists the old ids whose items were removed, in order.
pub fn Renumbering.removed(self) -> List<Id<From>> {
  var removed = List<Id<From>>()
  for number, target in @targets {
    if target is none { removed.push(Id(number)) }
  }

  removed
}

// Composes two renumberings into one that does this one's work and then the next one's.
pub fn Renumbering.then<From, To, Last>(
  self,
  next: Renumbering<To, Last>,
) -> Renumbering<From, Last> fails Refusal {
  claim fails == (next.old_size() != @new_size())
  claim if succeeds {
    result.targets.size == @targets.size and result.sources.size == next.sources.size
  }

  claim if succeeds {
    every number, target in @targets {
      result.targets[number] == if target is some(id) { next.targets[id.number] } else { none }
    }
  }

  claim if succeeds {
    every number, source in next.sources {
      result.sources[number] == if source is some(id) { @sources[id.number] } else { none }
    }
  }

  if next.old_size() != @new_size() { fail :wrong_size(@new_size(), next.old_size()) }
  Renumbering {
    targets: @targets.map(target => next.targets[(try target).number]),
    sources: next.sources.map(source => @sources[(try source).number]),
  }
}

// The claims are written in terms of these definitions, which are never compiled.

// Whether `after` has the item from `before` at each new id that has a source.
pub spec fn Renumbering.carries<From, To, T: Exact>(self, before: [T], after: [T]) -> Bool {
  before.size == @targets.size
    and after.size == @sources.size
    and every number, source in @sources {
      if source is some(old_id) { identical(after[number], before[old_id.number]) }
    }
}

// Whether every new id comes from an old one.
pub spec fn Renumbering.has_no_gaps(self) -> Bool {
  every source in @sources { source is not none }
}

// Whether every old id that wasn't removed still has its own item, and not a duplicate's.
pub spec fn Renumbering.merges_nothing(self) -> Bool {
  every number, target in @targets {
    if target is some(new_id) {
      @sources[new_id.number] is some(back) and back.number == number
    }
  }
}

// Whether the items that are left are in their old order.
pub spec fn Renumbering.keeps_order(self) -> Bool {
  every later in 0..@sources.size {
    every earlier in 0..later {
      if @sources[earlier] is some(a) and @sources[later] is some(b) { a.number < b.number }
    }
  }
}

// Whether this is how `before` became `after`, by nothing but dropping some items.
pub spec fn Renumbering.is_removal<From, To, T: Exact>(self, before: [T], after: [T]) -> Bool {
  @carries(before, after) and @has_no_gaps() and @merges_nothing() and @keeps_order()
}

// Whether the old id `number` now reaches the item that had the old id `reached`.
pub spec fn Renumbering.leads_to(self, number: Int, reached: Int) -> Bool {
  0 <= number < @targets.size
    and @targets[number] is some(new_id)
    and @sources[new_id.number] is some(old_id)
    and old_id.number == reached
}

// Whether each choice is an item that chose itself.
internal spec fn are_final<Tag>(choices: [Id<Tag>]) -> Bool {
  every choice in choices {
    choice.number < choices.size and choices[choice.number] == choice
  }
}

pub spec fn Renumbering.removes_nothing(self) -> Bool {
  every target in @targets { target is not none }
}

// Whether this is how `before` became `after`, by nothing but moving items around.
pub spec fn Renumbering.is_reordering<From, To, T: Exact>(self, before: [T], after: [T]) -> Bool {
  @carries(before, after) and @has_no_gaps() and @merges_nothing() and @removes_nothing()
}

// Whether these are all the ids of a table of their number, each of them once.
internal spec fn is_order<Tag>(ids: [Id<Tag>]) -> Bool {
  every later, id in ids {
    id.number < ids.size and every earlier in 0..later { ids[earlier] != id }
  }
}
