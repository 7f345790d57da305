import typedvec { Refusal, Renumbering }
import ./helpers { Word, ids_of, range_of, words_of }

test "a range closes up around removed items" {
  var words = words_of("ash elm oak yew fir")
  removal = words.remove(ids_of([0, 2]))
  expect removal.apply_to_range(range_of(1, 4)) == :whole(range_of(0, 2))
  expect removal.apply_to_range(range_of(0, 3)) == :whole(range_of(0, 1))
}

test "a range with no survivors is empty, as is one that had no items" {
  var words = words_of("ash elm oak")
  removal = words.remove(ids_of([1]))
  expect removal.apply_to_range(each(range_of(1, 2), range_of(0, 0), range_of(3, 3))) == :empty
}

test "a range that another item lands in is split" {
  var words = words_of("ash elm yew fir")
  expect words.sort().apply_to_range(range_of(0, 3)) == :pieces([range_of(0, 2), range_of(3, 4)])
}

test "a range that's contiguous but out of order is split" {
  var words = words_of("oak yew ash")
  expect words.sort().apply_to_range(range_of(0, 3)) == :pieces([range_of(1, 3), range_of(0, 1)])
}

test "a range with merged items still reads as the same items" {
  var words = words_of("ash ash elm")
  survivors = words.deduplicate().apply_to_range(range_of(0, 3))
  expect survivors == :pieces([range_of(0, 1), range_of(0, 2)])
  expect survivors.ranges().flat_map(piece => words.slice(piece).list()) == ["ash", "ash", "elm"]
}

test "an appended table's ranges move along whole" {
  var words = words_of("ash elm")
  expect words.append(words_of("oak yew fir")).apply_to_range(range_of(1, 3))
    == :whole(range_of(3, 5))
}

test "pieces that come together again are one range, as they are under the composition" {
  var words = words_of("ash yew fir")
  sort = words.sort()
  removal = words.remove(ids_of([1]))
  pieces = sort.apply_to_range(range_of(0, 2)).ranges()
  expect pieces.size == 2 and removal.apply_to_pieces(pieces) == :whole(range_of(0, 2))
  expect sort.then(removal).apply_to_range(range_of(0, 2)) == :whole(range_of(0, 2))
}

test "a range that runs past the end is refused" {
  var words = words_of("ash elm")
  expect words.sort().apply_to_range(range_of(1, 3)) fails Refusal.unknown_id(2, 2)
}

test "pieces are joined across an empty one, but not where they overlap" {
  same = Renumbering.identity<Word>(5)
  expect same.apply_to_pieces([range_of(0, 2), range_of(4, 4), range_of(2, 3)])
    == :whole(range_of(0, 3))
  expect same.apply_to_pieces([range_of(0, 2), range_of(1, 3)])
    == :pieces([range_of(0, 2), range_of(1, 3)])
  expect same.apply_to_pieces([]) == :empty
}
