import typedvec { Id, Refusal, Vector }
import ./helpers/common { Ticket, Unsure, Word, ids_of, shown, words_of }

test "removal says where each id went, and where each item came from" {
  var words = words_of("ash elm oak yew")
  renumbering = words.remove(ids_of([2, 0, 2]))
  expect words.items == ["elm", "yew"] and shown(renumbering) == "- 0 - 1"
  expect renumbering.removed() == ids_of([0, 2])
  expect shown(renumbering.inverse()) == "1 3"
  expect renumbering.old_size() == 4 and renumbering.new_size() == 2
}

test "retain can go by the id or by the item" {
  var words = words_of("ash birch oak cedar")
  expect shown(words.retain((id, word) => id.number == 0 or word.size > 3)) == "0 1 - 2"
  expect words.items == ["ash", "birch", "cedar"]
}

test "nothing or everything can be removed, even from an empty table" {
  var words = words_of("ash elm")
  expect shown(words.remove([])) == "0 1"
  expect shown(words.retain((_, _) => false)) == "- -" and words.is_empty()
  expect shown(words.remove([])) == ""
}

test "an id that the table never had is refused, and isn't reported removed" {
  var words = words_of("ash elm")
  expect words.remove(ids_of([0, 2])) fails Refusal.unknown_id(2, 2)
  expect words.items == ["ash", "elm"]
  renumbering = words.remove(ids_of([0]))
  expect renumbering.apply(Id(2)) fails Refusal.unknown_id(2, 2)
  expect renumbering.inverse().apply(Id(1)) fails Refusal.unknown_id(1, 1)
}

test "a test that fails partway removes nothing" {
  var words = words_of("ash elm")
  expect words.retain((_, word) => if word == "elm" {
    fail Unsure {}
  } else {
    false
  }) fails Unsure {}

  expect words.items == ["ash", "elm"]
}

test "a parallel table follows, and can't follow twice" {
  var words = words_of("ash birch oak"), heights = Vector<Word, Int>.of([35, 20, 40])
  renumbering = words.remove(ids_of([1]))
  heights.renumber(renumbering)
  expect heights.items == [35, 40]
  expect heights.renumber(renumbering) fails Refusal.wrong_size(3, 2)
  expect heights.items == [35, 40]
}

test "removed items can't be brought back from nothing" {
  var words = words_of("ash elm oak")
  renumbering = words.remove(ids_of([0, 1]))
  expect words.renumber(renumbering.inverse()) fails Refusal.unfilled(2)
  expect words.items == ["oak"]
}

test "items are moved, so they needn't be copyable" {
  var tickets = Vector<Word, Ticket>.of([Ticket { seat: 1 }, Ticket { seat: 2 }])
  _ = tickets.remove(ids_of([0]))
  expect tickets.at(Id(0)).seat == 2
}
