import typedvec { Id, Range, Refusal, Renumbering }
import ./helpers/common { Word, ids_of, range_of, words_of }

// A range's own calls.

test "an empty range has no ids" {
  nothing = Range<Word>.empty()
  expect nothing.is_empty() and nothing.list() == [] and not nothing.has(Id(0))
}

test "a range gives the id at a position, its last id and its count" {
  range = Range<Word>(Id(5), Id(9))
  expect range.get(0) == Id<Word>(5) and range.get(3) == Id<Word>(8)
  expect range.get(each(4, -1, Int.max_value(), Int.min_value())) is none
  expect range.last() == Id<Word>(8) and range.count() == 4

  empty = Range<Word>(Id(5), Id(5))
  expect empty.get(0) is none and empty.last() is none and empty.count() == 0
}

test "get, last and count don't walk a range of a trillion ids" {
  range = Range<Word>(Id(7), Id(1_000_000_000_007))
  expect range.get(999_999_999_999) == Id<Word>(1_000_000_000_006)
  expect range.last() == Id<Word>(1_000_000_000_006)
  expect range.count() == 1_000_000_000_000
}

// A call that walked the range would run out of time.
test "get, last and count don't walk any long range, at any position" (start: u32, position: u32) {
  end = (1 << 56) - Int(start)
  range = Range<Word>(Id(start), Id(end))
  expect range.count() == end - start and range.last() == Id<Word>(end - 1)
  expect range.get(position) == Id<Word>(Int(start) + position)
  expect range.get(range.count() - 1 - position) == Id<Word>(end - 1 - position)
  expect range.get(each(range.count() + position, -1 - Int(position))) is none
}

test "a range that's partly used up answers for the ids that are left" {
  var range = Range<Word>(Id(5), Id(9))
  expect range.next() == Id<Word>(5) and range.next() == Id<Word>(6)
  expect range.get(0) == Id<Word>(7) and range.get(2) is none
  expect range.last() == Id<Word>(8) and range.count() == 2 and not range.has(Id(6))
}

// What a renumbering makes of a range.

test "a range closes up around removed items" {
  var words = words_of("ash elm oak yew fir")
  removal = words.remove(ids_of([0, 2]))
  expect removal.apply_to_range(range_of(1, 4)) == :whole(range_of(0, 2))
  expect removal.apply_to_range(range_of(0, 3)) == :whole(range_of(0, 1))
}

test "a range with no survivors is empty, as is one that had no items" {
  var words = words_of("ash elm oak")
  removal = words.remove(ids_of([1]))
  expect removal.apply_to_range(each(range_of(1, 2), range_of(0, 0), range_of(3, 3))) == :empty
}

test "a range that another item lands in is split" {
  var words = words_of("ash elm yew fir")
  expect words.sort().apply_to_range(range_of(0, 3)) == :pieces([range_of(0, 2), range_of(3, 4)])
}

test "a range that's contiguous but out of order is split" {
  var words = words_of("oak yew ash")
  expect words.sort().apply_to_range(range_of(0, 3)) == :pieces([range_of(1, 3), range_of(0, 1)])
}

test "a range with merged items still reads as the same items" {
  var words = words_of("ash ash elm")
  survivors = words.deduplicate().apply_to_range(range_of(0, 3))
  expect survivors == :pieces([range_of(0, 1), range_of(0, 2)])
  expect survivors.ranges().flat_map(piece => words.slice(piece).list()) == ["ash", "ash", "elm"]
}

test "an appended table's ranges move along whole" {
  var words = words_of("ash elm")
  expect words.append(words_of("oak yew fir")).apply_to_range(range_of(1, 3))
    == :whole(range_of(3, 5))
}

test "pieces that come together again are one range, as they are under the composition" {
  var words = words_of("ash yew fir")
  sort = words.sort()
  removal = words.remove(ids_of([1]))
  pieces = sort.apply_to_range(range_of(0, 2)).ranges()
  expect pieces.size == 2 and removal.apply_to_pieces(pieces) == :whole(range_of(0, 2))
  expect sort.then(removal).apply_to_range(range_of(0, 2)) == :whole(range_of(0, 2))
}

test "a range that runs past the end is refused" {
  var words = words_of("ash elm")
  expect words.sort().apply_to_range(range_of(1, 3)) fails Refusal.unknown_id(2, 2)
}

test "pieces are joined across an empty one, but not where they overlap" {
  same = Renumbering.identity<Word>(5)
  expect same.apply_to_pieces([range_of(0, 2), range_of(4, 4), range_of(2, 3)])
    == :whole(range_of(0, 3))
  expect same.apply_to_pieces([range_of(0, 2), range_of(1, 3)])
    == :pieces([range_of(0, 2), range_of(1, 3)])
  expect same.apply_to_pieces([]) == :empty
}
