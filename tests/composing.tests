import typedvec { Refusal, Renumbering, Vector }
import ./helpers/common { Word, ids_of, shown, words_of }

test "three changes reach a parallel table in one step" {
  var words = words_of("yew ash oak yew elm"), heights = Vector<Word, Int>.of([1, 2, 3, 4, 5])
  removal = words.remove(ids_of([2]))
  merge = words.deduplicate()
  all = removal.then(merge).then(words.sort())
  heights.renumber(all)
  expect shown(all) == "2 0 - 2 1"
  expect words.items == ["ash", "elm", "yew"] and heights.items == [2, 5, 1]
}

test "a composition remembers which duplicate was chosen, though it wasn't the first" {
  var words = words_of("ash ash")
  turn = words.reorder(ids_of([1, 0]))
  expect shown(turn.then(words.deduplicate()).inverse()) == "1"
}

test "removing a chosen duplicate removes the ids that were merged into it" {
  var words = words_of("ash elm ash")
  merge = words.deduplicate()
  expect merge.then(words.remove(ids_of([0]))).removed() == ids_of([0, 2])
}

test "the identity changes nothing on either side" {
  var words = words_of("ash elm ash")
  merge = words.deduplicate()
  expect Renumbering.identity<Word>(3).then(merge) == merge
  expect merge.then(Renumbering.identity<Word>(2)) == merge
}

test "renumberings whose sizes don't meet are refused" {
  var words = words_of("ash elm oak")
  first = words.remove(ids_of([0]))
  second = words.remove(ids_of([0]))
  expect second.then(first) fails Refusal.wrong_size(1, 3)
}

test "a gap that the second renumbering removes is refused in turn, but not when composed" {
  var words = words_of("ash elm oak"), heights = Vector<Word, Int>.of([1, 2, 3])
  first = words.remove(ids_of([0])).grown_to(3)
  yew = words.push("yew")
  second = words.remove([yew])
  expect heights.renumber(first) fails Refusal.unfilled(1)
  expect heights.renumbered(first, 0).renumbered(second, 0).items == [2, 3]
  heights.renumber(first.then(second))
  expect heights.items == [2, 3]
}
