// Which of several faults a table or a renumbering names, and with which numbers.
import typedvec { Id, Range, Refusal, Renumbering }
import ./helpers/common { Word, ids_of, words_of }

// Takes a table of 3 to one of 2. In these tests, each number that a refusal could report by
// mistake is different: the id, its position, the old size and the new one.
fn removal() -> Renumbering<Word, Word> {
  var words = words_of("ash elm oak")
  words.remove(ids_of([0]))
}

test "a table names the first id that it doesn't have, and then its size" {
  var words = words_of("ash elm oak")
  ids = ids_of([0, 7, 9])
  expect words.remove(ids) fails Refusal.unknown_id(7, 3)
  expect words.reorder(ids) fails Refusal.unknown_id(7, 3)
  expect words.merge_duplicates((id, _) => ids[id.number]) fails Refusal.unknown_id(7, 3)
}

test "a renumbering names the first id that it doesn't know, and then the old size" {
  var ids = ids_of([0, 7, 9]), links = ids.map(id => some(id))
  expect removal().apply(Id(7)) fails Refusal.unknown_id(7, 3)
  expect removal().apply_to_ids(ids) fails Refusal.unknown_id(7, 3)
  expect removal().find_dangling(ids) fails Refusal.unknown_id(7, 3)
  expect typedvec.renumber_ids(edit ids, removal()) fails Refusal.unknown_id(7, 3)
  expect typedvec.renumber_or_drop(edit ids, removal()) fails Refusal.unknown_id(7, 3)
  expect typedvec.renumber_or_clear(edit links, removal()) fails Refusal.unknown_id(7, 3)
}

test "a range that ends too late is named by the id before its end, even if it's empty" {
  late = Range<Word>(Id(each(1, 5, 8)), Id(8))
  pieces = [Range<Word>(Id(0), Id(1)), late, Range<Word>(Id(0), Id(10))]
  expect removal().apply_to_range(late) fails Refusal.unknown_id(7, 3)
  expect removal().apply_to_pieces(pieces) fails Refusal.unknown_id(7, 3)
}

test "a repeat or a bad choice is named by its id, and not by its position" {
  var words = words_of("ash elm oak yew")
  expect words.reorder(ids_of([3, 3, 0, 0])) fails Refusal.repeated_id(3)
  choices = ids_of([0, 2, 3, 3])
  expect words.merge_duplicates((id, _) => choices[id.number]) fails Refusal.chosen_not_kept(2)
}
