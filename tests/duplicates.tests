import typedvec { Id, Refusal, Vector }
import ./helpers/common { Word, ids_of, range_of, shown, words_of }

test "equal items are merged into the first, even if they aren't neighbors" {
  var words = words_of("ash elm ash oak elm")
  renumbering = words.deduplicate()
  expect words.items == ["ash", "elm", "oak"] and shown(renumbering) == "0 1 0 2 1"
  expect renumbering.removed() == []
}

test "a key for duplicates can be a borrowed part of the item" {
  var words = words_of("ash elm alder")
  expect shown(words.deduplicate_by(word => word.first_bytes(1))) == "0 1 0"
  expect words.items == ["ash", "elm"]
}

test "an empty table has no duplicates" {
  var words = words_of("")
  expect shown(words.deduplicate()) == ""
}

test "a parallel table keeps the row of the duplicate that was chosen" {
  var words = words_of("ash elm Ash"), heights = Vector<Word, Int>.of([1, 2, 3])
  renumbering = words.merge_duplicates((id, word) => if word == "ash" { Id(2) } else { id })
  heights.renumber(renumbering)
  expect shown(renumbering) == "1 0 1"
  expect words.items == ["elm", "Ash"] and heights.items == [2, 3]
}

test "a choice that's unknown, or isn't kept, is refused" {
  (numbers, refusal) = each(
    ([0, 3, 2], Refusal.unknown_id(3, 3)),
    ([1, 2, 2], Refusal.chosen_not_kept(1)),
    ([1, 0, 2], Refusal.chosen_not_kept(1)),
  )

  var words = words_of("ash elm oak")
  expect words.merge_duplicates((id, _) => Id(numbers[id.number])) fails refusal
  expect words.items == ["ash", "elm", "oak"]
}

type Value = Int where 0 <= it < 4
type Values = List<Value> where it.size <= 8

test "pieces list a duplicate once for each old item, and a Set of their ids lists it once" (
  values: Values,
) {
  var table = Vector<Word, Int>.of(values.map(Int))
  var positions = Vector<Word, Int>.of(List.filled_by(values.size, position => position))
  merged = table.deduplicate()
  positions.renumber(merged)
  expect positions.items == table.items.map(item => values.map(Int).find(item) else -1)
  expect merged.removed() == []

  for end in 0..=values.size {
    for start in 0..=end {
      old_items = values[start..end].map(Int)
      ids = merged.apply_to_range(range_of(start, end)).ranges().flat_map(piece => piece.list())
      expect ids.map(id => table.at(id)) == old_items

      var edited = copy table
      for id in Set.of(ids) { edited.at(id) += 10 }
      expect edited.items
        == table.items.map(item => if old_items.has(item) { item + 10 } else { item })
    }
  }
}

test "after a merge the pieces overlap, and a parallel row goes without being reported" {
  var sizes = Vector<Word, Int>.of([10, 10, 20]), colors = words_of("red blue green")
  merged = sizes.deduplicate()
  colors.renumber(merged)
  expect shown(merged) == "0 0 1" and merged.removed() == [] and colors.items == ["red", "green"]
  expect merged.apply_to_range(range_of(0, 3)) == :pieces([range_of(0, 1), range_of(0, 2)])
}
