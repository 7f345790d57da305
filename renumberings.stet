// A value that says where each of a table's items went.
import ./ids { Id, Range }
import ./refusals { Refusal, names_first_unknown }
import ./survivors { Survivors, are_maximal, numbers_in }

// Maps the ids of a table before a change, which are tagged From, to its ids afterward. It stores
// nothing for each new id, so appending a small table to a large one is cheap.
//
// It's only for ids that existed before its change, and an append's is only for the appended
// table's. That isn't checked, so any other id that's in range reaches the wrong item.
pub type Renumbering<From, To> {
  // For each old id, its new one, or none if it was removed.
  internal readonly targets: List<Id<To>?>,
  // For each old id, whether its own item is at the target. A merged id has only a duplicate there.
  internal readonly is_kept: List<Bool>,
  internal readonly target_count: Size,
} where is_kept.size == targets.size
  claim every number, target in @targets {
    if target is some(id) { id.number < @target_count } else { not @is_kept[number] }
  }
  // No two items are sent to one place.
  claim every later in 0..@targets.size {
    every earlier in 0..later {
      if @is_kept[earlier] and @is_kept[later] { @targets[earlier] != @targets[later] }
    }
  }

Renumbering is Equal

// Leaves each id of a table of this size as it is. It's the start for a chain of `then` calls.
pub fn Renumbering.identity<Tag>(size: Size) -> Renumbering<Tag, Tag> {
  claim never panics
  claim result.shifts(size, 0)

  shifting(size, 0)
}

// Sends `size` ids, in order, to just after the `offset` items that a table already has.
internal fn shifting<From, To>(size: Size, offset: Size) -> Renumbering<From, To> {
  claim result.shifts(size, offset)

  Renumbering {
    targets: List.filled_by(size, number => some(Id<To>(offset + number))),
    is_kept: List.filled(size, true),
    target_count: offset + size,
  }
}

// Keeps the flagged items, in their order, and removes the rest.
internal fn keeping<Tag>(take is_kept: List<Bool>) -> Renumbering<Tag, Tag> {
  claim result.is_kept == old is_kept and result.compacts()
  claim result.has_no_gaps() and result.merges_nothing() and result.keeps_order()

  var targets = List<Id<Tag>?>(), count: Size = 0
  targets.reserve(is_kept.size)
  for flag in is_kept {
    targets.push(if flag { Id<Tag>(count) } else { none })
    count += Int(flag)
  }

  Renumbering { targets, is_kept, target_count: count }
}

// Keeps the items that chose themselves, in their order, and sends each other id to its choice.
internal fn merging<Tag>(choices: [Id<Tag>]) -> Renumbering<Tag, Tag> {
  proved require are_final(choices)
  claim result.old_size() == choices.size and result.has_no_gaps() and result.keeps_order()
  claim result.follows(choices)

  kept = keeping<Tag>(List.filled_by(choices.size, number => choices[number].number == number))
  Renumbering { ..kept, targets: choices.map(choice => kept.targets[choice.number]) }
}

// Moves the item with the old id `order[n]` to position n.
internal fn ordering<Tag>(order: [Id<Tag>]) -> Renumbering<Tag, Tag> {
  proved require is_order(order)
  claim result.old_size() == order.size and result.new_size() == order.size
  claim every number, id in order { result.moves(id.number, number) }
  claim result.has_no_gaps() and result.keeps_everything()

  var targets = List<Id<Tag>?>.filled(order.size, none)
  for done, id in order {
    invariant every number, target in targets {
      if target is some(new_id) {
        new_id.number < done and order[new_id.number].number == number
      }
    }

    invariant targets.count(target => target is none) == order.size - done

    targets[id.number] = Id<Tag>(done)
  }

  Renumbering { targets, is_kept: List.filled(order.size, true), target_count: order.size }
}

// The size of the table before the change.
pub fn Renumbering.old_size(self) -> Size { @targets.size }

// The size of the table after the change.
pub fn Renumbering.new_size(self) -> Size { @target_count }

// Returns the new id for an old one, or none if its item was removed. The id has to be from before
// the change, and for an append, from the appended table. Only its tag and range are checked.
pub fn Renumbering.apply(self, id: Id<From>) -> Id<To>? fails Refusal {
  claim never panics
  claim fails == (id.number >= @old_size())
  claim if fails {
    fails Refusal.unknown_id(number, size) and number == id.number and size == @old_size()
  }

  claim if succeeds { result == @targets[id.number] }

  if id.number >= @old_size() { fail :unknown_id(id.number, @old_size()) }
  @targets[id.number]
}

// Returns the new id for each reference, with none in the place of one that dangles.
pub fn Renumbering.apply_to_ids(self, ids: [Id<From>]) -> List<Id<To>?> fails Refusal {
  claim never panics
  claim succeeds == @knows(ids)
  claim if fails refusal { names_first_unknown(refusal, ids, @old_size()) }

  claim if succeeds { result == ids.map(id => @targets[id.number]) }

  ids.map(id => @apply(id))
}

// Returns the positions in the list of the references whose items were removed, in order.
pub fn Renumbering.find_dangling(self, ids: [Id<From>]) -> List<Int> fails Refusal {
  claim never panics
  claim succeeds == @knows(ids)
  claim if fails refusal { names_first_unknown(refusal, ids, @old_size()) }

  claim if succeeds { result == @dangling(ids) }

  var positions = List<Int>()
  for position, id in ids {
    invariant positions == range_list(0, position).filter(at => @is_removed(ids[at]))

    if @apply(id) is none { positions.push(position) }
  }

  positions
}

// Returns what's left of a range. It's whole only if that's still contiguous and in order.
//
// The pieces list a chosen duplicate once for each of the range's old items that went to it, so
// after a merge they can overlap. To edit each item once, gather their ids in a Set.
pub fn Renumbering.apply_to_range(self, range: Range<From>) -> Survivors<To> fails Refusal {
  claim never panics
  claim fails == (range.end.number > @old_size())
  claim if fails {
    fails Refusal.unknown_id(number, size)
      and number == range.end.number - 1
      and size == @old_size()
  }

  claim if succeeds {
    result.are(@surviving(range_list(range.start.number, range.end.number)))
  }

  @apply_to_pieces([range])
}

// Does the same for a range that's already in pieces, and joins any that have come together again.
// These too list a chosen duplicate once for each old item that went to it, so they can overlap.
pub fn Renumbering.apply_to_pieces(self, pieces: [Range<From>]) -> Survivors<To> fails Refusal {
  claim never panics
  claim fails == any piece in pieces { piece.end.number > @old_size() }
  claim if fails {
    fails Refusal.unknown_id(number, size)
      and size == @old_size()
      and pieces.first_where(piece => piece.end.number > size) is some(first)
      and number == first.end.number - 1
  }

  claim if succeeds { result.are(@surviving(numbers_in(pieces))) }

  var moved = List<Range<To>>()
  for done, piece in pieces {
    if piece.end.number > @old_size() { fail :unknown_id(piece.end.number - 1, @old_size()) }
    for number in piece.start.number..piece.end.number {
      invariant numbers_in(moved)
        == @surviving(numbers_in(pieces[..done]) + range_list(piece.start.number, number))

      if @targets[number] is some(id) { survivors.add_id(edit moved, id) }
    }
  }

  survivors.of_pieces(moved)
}

// Lists the old ids whose items were removed, in order. One that was merged into a duplicate isn't
// listed, though a parallel table loses its row.
pub fn Renumbering.removed(self) -> List<Id<From>> {
  claim never panics
  claim every id: Id<From> { result.has(id) == @is_removed(id) }
  claim every at in 1..result.size { result[at - 1].number < result[at].number }

  var removed = List<Id<From>>()
  for number, target in @targets {
    if target is none { removed.push(Id(number)) }
  }

  removed
}

// Composes two renumberings into one that does this one's work and then the next one's. An append's
// is only for the appended table's ids, so it can't be `next` for the table that was appended to.
// Use `grown_to` for that one, since the mistake isn't caught if the tags and sizes match.
pub fn Renumbering.then<From, To, Last>(
  self,
  next: Renumbering<To, Last>,
) -> Renumbering<From, Last> fails Refusal {
  claim never panics
  claim fails == (next.old_size() != @new_size())
  claim if fails {
    fails Refusal.wrong_size(expected, actual)
      and expected == @new_size()
      and actual == next.old_size()
  }

  claim if succeeds {
    result.old_size() == @old_size() and result.new_size() == next.new_size()
  }

  claim if succeeds {
    every number, target in @targets {
      if target is some(id) {
        result.targets[number] == next.targets[id.number]
          and result.is_kept[number] == (@is_kept[number] and next.is_kept[id.number])
      } else {
        result.targets[number] is none
      }
    }
  }

  if next.old_size() != @new_size() { fail :wrong_size(@new_size(), next.old_size()) }
  Renumbering {
    targets: @targets.map(target => next.targets[(try target).number]),
    is_kept: List.filled_by(@old_size(), number => {
      @is_kept[number] and @targets[number] is some(id) and next.is_kept[id.number]
    }),
    target_count: next.target_count,
  }
}

// Accounts for items that were pushed or appended after this change, and took the table to `size`.
// The result can be composed with the table's next renumbering. It's still only for the ids that
// existed before this change, and not for those of the added items.
pub fn Renumbering.grown_to(take self, size: Size) -> Renumbering<From, To> fails Refusal {
  claim never panics
  claim fails == (size < (old self).new_size())
  claim if fails {
    fails Refusal.wrong_size(expected, actual)
      and expected == (old self).new_size()
      and actual == size
  }

  claim if succeeds {
    result.targets == old @targets and result.is_kept == old @is_kept and result.new_size() == size
  }

  if size < @new_size() { fail :wrong_size(@new_size(), size) }
  Renumbering { ..self, target_count: size }
}

// Maps each new id back to the old id of the item that's there, which is the chosen one of any
// duplicates. The inverse of a sort puts a table back as it was.
pub fn Renumbering.inverse(self) -> Renumbering<To, From> {
  claim never panics
  claim result.old_size() == @new_size() and result.new_size() == @old_size()
  claim @has_no_gaps() == every source in result.targets { source is not none }
  claim result.targets.count(source => source is none) == @new_size() - @is_kept.count(kept => kept)
  claim every number, target in @targets {
    if @is_kept[number] and target is some(id) { result.moves(id.number, number) }
  }

  claim every number, source in result.targets {
    if source is some(id) { @moves(id.number, number) }
  }

  var sources = List<Id<From>?>.filled(@target_count, none)
  for done, target in @targets {
    invariant sources.count(source => source is none) == @target_count - @kept_before(done)
    invariant every number, source in sources {
      if source is some(id) { id.number < done and @moves(id.number, number) }
    }

    invariant every number in 0..done {
      if @is_kept[number] and @targets[number] is some(id) {
        sources[id.number] is some(back) and back.number == number
      }
    }

    if @is_kept[done] and target is some(id) { sources[id.number] = Id<From>(done) }
  }

  is_kept = sources.map(source => source is not none)
  Renumbering { targets: sources, is_kept, target_count: @old_size() }
}

// Whether the items that are kept only close up, as they do after a removal or a deduplication.
internal fn Renumbering.is_compaction(self) -> Bool {
  claim if result { @compacts() }

  var count = 0
  for done, kept in @is_kept {
    // `and` would branch on `kept`, which is hard to predict, and can double a `renumber`'s time.
    if kept & (@targets[done]?.number != count) { return false }
    count += Int(kept)
  }

  true
}

// The claims are written in terms of these definitions, which are never compiled.

// Whether the item with this old number is the one that has this new number.
pub spec fn Renumbering.moves(self, old_number: Int, new_number: Int) -> Bool {
  0 <= old_number < @targets.size
    and @is_kept[old_number]
    and @targets[old_number] is some(id)
    and id.number == new_number
}

// Whether each of these ids was in the table before the change.
pub spec fn Renumbering.knows(self, ids: [Id<From>]) -> Bool {
  every id in ids { id.number < @targets.size }
}

pub spec fn Renumbering.is_removed(self, id: Id<From>) -> Bool {
  id.number < @targets.size and @targets[id.number] is none
}

// The positions of the references to items that were removed.
pub spec fn Renumbering.dangling(self, ids: [Id<From>]) -> List<Int> {
  range_list(0, ids.size).filter(at => 0 <= at < ids.size and @is_removed(ids[at]))
}

// The new numbers for these old ones, in the same order, without those that were removed.
pub spec fn Renumbering.surviving(self, numbers: [Int]) -> [Int] {
  claim every number in result { 0 <= number < @target_count }

  last = numbers.last() else return []
  earlier = @surviving(numbers[..numbers.size - 1])
  if 0 <= last < @targets.size and @targets[last] is some(id) {
    earlier + [id.number]
  } else {
    earlier
  }
}

// Whether this keeps `size` items in order, and puts them last, after `offset` others.
pub spec fn Renumbering.shifts(self, size: Int, offset: Int) -> Bool {
  @targets.size == size
    and @target_count == offset + size
    and every number in 0..size { @moves(number, offset + number) }
}

// Whether each item of `before` that's kept is at its new id in `after`.
pub spec fn Renumbering.carries<From, To, T: Exact>(self, before: [T], after: [T]) -> Bool {
  before.size == @targets.size
    and after.size == @target_count
    and every number, target in @targets {
      if @is_kept[number] and target is some(id) { identical(after[id.number], before[number]) }
    }
}

// Whether the items that are kept fill the new table, given that no two share a place.
pub spec fn Renumbering.has_no_gaps(self) -> Bool { @is_kept.count(kept => kept) == @target_count }

pub spec fn Renumbering.keeps_everything(self) -> Bool {
  every kept in @is_kept { kept }
}

// Whether every old id that wasn't removed still has its own item, and not a duplicate's.
pub spec fn Renumbering.merges_nothing(self) -> Bool {
  every number, target in @targets { @is_kept[number] == (target is not none) }
}

// Whether the items that are kept are in their old order.
pub spec fn Renumbering.keeps_order(self) -> Bool {
  every later in 0..@targets.size {
    every earlier in 0..later {
      if @is_kept[earlier] and @is_kept[later] {
        @targets[earlier] is some(a) and @targets[later] is some(b) and a.number < b.number
      }
    }
  }
}

internal spec fn Renumbering.kept_before(self, end: Int) -> Int {
  require 0 <= end <= @is_kept.size

  @is_kept[..end].count(kept => kept)
}

internal spec fn Renumbering.compacts(self) -> Bool {
  every number, kept in @is_kept {
    if kept { @moves(number, @kept_before(number)) }
  }
}

// Whether each old id goes where its choice does, and just the items that were chosen are kept.
pub spec fn Renumbering.follows(self, choices: [Id<From>]) -> Bool {
  choices.size == @targets.size and every number, choice in choices {
    choice.number < choices.size
      and @is_kept[choice.number]
      and @targets[number] == @targets[choice.number]
      and @is_kept[number] == (choice.number == number)
  }
}

// Whether this is how `before` became `after`, by nothing but dropping some items.
pub spec fn Renumbering.is_removal<From, To, T: Exact>(self, before: [T], after: [T]) -> Bool {
  @carries(before, after) and @has_no_gaps() and @merges_nothing() and @keeps_order()
}

// Whether this is how `before` became `after`, by nothing but moving items around.
pub spec fn Renumbering.is_reordering<From, To, T: Exact>(self, before: [T], after: [T]) -> Bool {
  @carries(before, after) and @has_no_gaps() and @keeps_everything()
}

// Whether both of these old numbers have a new id, and the first one's is the lower.
pub spec fn Renumbering.puts_before(self, first: Int, second: Int) -> Bool {
  0 <= first < @targets.size
    and 0 <= second < @targets.size
    and @targets[first] is some(a)
    and @targets[second] is some(b)
    and a.number < b.number
}

// Whether an item gets ahead of an earlier one just if its key is less, so that ties keep their
// order. The keys are listed by old id.
pub spec fn Renumbering.sorts_stably(self, keys: [Int]) -> Bool {
  every later in 0..keys.size {
    every earlier in 0..later {
      @puts_before(later, earlier) == (keys[later] < keys[earlier])
    }
  }
}

// Whether each choice is an item that chose itself.
internal spec fn are_final<Tag>(choices: [Id<Tag>]) -> Bool {
  every choice in choices {
    choice.number < choices.size and choices[choice.number] == choice
  }
}

// Whether these are all the ids of a table of their number, each of them once.
internal spec fn is_order<Tag>(ids: [Id<Tag>]) -> Bool {
  every later, id in ids {
    id.number < ids.size and every earlier in 0..later { ids[earlier] != id }
  }
}
