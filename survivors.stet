// What's left of a range after a renumbering.
import ./ids { Id, Range }

// The new ids of a range's items, in the items' old order. A merged item is there as its duplicate.
pub type Survivors<Tag> =
  // The range was empty, or all of its items were removed.
  | empty
  // The items that are left are contiguous and in order.
  | whole(Range<Tag>)
  // Two or more ranges, none of which is empty or could be joined to the next. They list a chosen
  // duplicate once for each old item that went to it, so after a merge they can overlap.
  | pieces(List<Range<Tag>>)

// Returns no ranges, one or several, for code that treats the three cases alike. After a merge they
// can overlap, so to edit each item once, gather their ids in a Set.
pub fn Survivors.ranges(self) -> List<Range<Tag>> {
  match self {
    :empty => []
    :whole(range) => [range]
    :pieces(pieces) => pieces
  }
}

// Adds an id after the last piece, and starts a new piece only if it has to.
internal fn add_id<Tag>(edit pieces: List<Range<Tag>>, id: Id<Tag>) {
  proved require are_maximal(pieces)
  claim are_maximal(pieces) and numbers_in(pieces) == numbers_in(old pieces) + [id.number]

  end = Id<Tag>(id.number + 1)
  if pieces.last() is some(last) and last.end == id {
    pieces[pieces.size - 1] = Range(last.start, end)
  } else {
    pieces.push(Range(id, end))
  }
}

internal fn of_pieces<Tag>(take pieces: List<Range<Tag>>) -> Survivors<Tag> {
  proved require are_maximal(pieces)
  claim result.are(numbers_in(old pieces))

  if pieces.is_empty() { return :empty }
  if pieces.size == 1 { return :whole(pieces[0]) }
  proof two_pieces_have_a_break(pieces)
  :pieces(pieces)
}

// The claims are written in terms of these definitions, which are never compiled.

// Whether these are exactly the given ids in order, and are one range just if they can be.
pub spec fn Survivors.are(self, numbers: [Int]) -> Bool {
  match self {
    :empty => numbers.size == 0
    :whole(range) =>
      numbers.size > 0 and numbers == range_list(range.start.number, range.end.number)
    :pieces(pieces) =>
      numbers == numbers_in(pieces) and are_maximal(pieces) and not are_consecutive(numbers)
  }
}

// The numbers of the ids in each range in turn.
pub spec fn numbers_in<Tag>(ranges: [Range<Tag>]) -> [Int] {
  last = ranges.last() else return []
  numbers_in(ranges[..ranges.size - 1]) + range_list(last.start.number, last.end.number)
}

spec fn are_consecutive(numbers: [Int]) -> Bool {
  every at in 1..numbers.size { numbers[at] == numbers[at - 1] + 1 }
}

// Whether no piece is empty, and none continues the one before it.
internal spec fn are_maximal<Tag>(pieces: [Range<Tag>]) -> Bool {
  every at, piece in pieces {
    piece.start.number < piece.end.number and (at == 0 or pieces[at - 1].end != piece.start)
  }
}

proof fn two_pieces_have_a_break<Tag>(pieces: [Range<Tag>]) {
  require pieces.size >= 2, are_maximal(pieces)
  claim not are_consecutive(numbers_in(pieces))

  at = numbers_in(pieces[..pieces.size - 1]).size

  // The break is where the last piece starts.
  prove at > 0 and numbers_in(pieces)[at] != numbers_in(pieces)[at - 1] + 1
}
