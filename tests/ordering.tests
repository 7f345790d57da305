import typedvec { Refusal, Vector }
import ./helpers { Word, ids_of, shown, words_of }

test "sorting says where each id went, and a parallel table follows" {
  var words = words_of("oak ash yew elm"), heights = Vector<Word, Int>.of([40, 35, 20, 30])
  renumbering = words.sort()
  heights.renumber(renumbering)
  expect words.items == ["ash", "elm", "oak", "yew"] and heights.items == [35, 30, 40, 20]
  expect shown(renumbering) == "2 0 3 1"
}

test "the inverse of a sort undoes it" {
  var words = words_of("oak ash yew elm")
  renumbering = words.sort()
  words.renumber(renumbering.inverse())
  expect words.items == ["oak", "ash", "yew", "elm"]
}

test "ties keep their order" {
  var words = words_of("cedar oak birch ash")
  expect shown(words.sort_by(word => word.size)) == "2 0 3 1"
  expect shown(words.sort_with((a, b) => a.size > b.size)) == "2 3 0 1"
  expect words.items == ["cedar", "birch", "oak", "ash"]
}

test "a key can be a borrowed part of the item" {
  var words = words_of("oak elm")
  expect shown(words.sort_by(word => word.last_bytes(1))) == "0 1"
}

test "a comparison that makes no sense still loses nothing" {
  var numbers = Vector<Word, Int>.of(List.filled_by(100, number => number))
  renumbering = numbers.sort_with((a, b) => (a + b) % 3 == 0)
  back = renumbering.inverse()
  for id in numbers.ids() { expect back.apply(id)?.number == numbers.at(id) }
  expect Set.of(numbers.items).size == 100
}

test "a NaN is sorted last" {
  var weights = Vector<Word, F64>.of([2.0, 0.0 / 0.0, 1.0])
  expect shown(weights.sort()) == "1 2 0"
  weights = Vector.of([2.0, 0.0 / 0.0, 1.0])
  expect shown(weights.sort_by(weight => weight)) == "1 2 0"
}

test "reorder takes the old ids in their new order" {
  var words = words_of("ash elm oak")
  expect shown(words.reorder(ids_of([2, 0, 1]))) == "1 2 0"
  expect words.items == ["oak", "ash", "elm"]
}

test "an order that would lose or repeat an item is refused" {
  var words = words_of("ash elm oak")
  expect words.reorder(ids_of([2, 0])) fails Refusal.wrong_size(3, 2)
  expect words.reorder(ids_of([2, 0, 2])) fails Refusal.repeated_id(2)
  expect words.reorder(ids_of([2, 0, 3])) fails Refusal.unknown_id(3, 3)
  expect words.items == ["ash", "elm", "oak"]
}
