import typedvec { Id, Refusal, Vector }
import ./helpers/common { Ticket, Word, ids_of, range_of, shown, words_of }

data Loan {}

test "appending turns the other table's ids into this one's" {
  var words = words_of("ash elm"), loans = Vector<Loan, Text>.of(["teak"])
  ebony = loans.push("ebony")
  renumbering = words.append(loans)
  expect words.items == ["ash", "elm", "teak", "ebony"] and shown(renumbering) == "2 3"
  expect words.at(try renumbering.apply(ebony)) == "ebony"
}

test "either table can be empty" {
  var words = words_of("")
  expect shown(words.append(words_of("ash"))) == "0"
  renumbering = words.append(words_of(""))
  expect renumbering.old_size() == 0 and renumbering.new_size() == 1
}

test "parallel tables are appended only if their rows would line up" {
  var words = words_of("ash elm")
  var heights = Vector<Word, Int>.of([1, 2])
  var short = Vector<Word, Int>.of([1])
  var more = Vector<Word, Int>.of([3, 4]), too_few = Vector<Word, Int>.of([3])
  renumbering = words.append(words_of("yew oak"))
  expect heights.append_parallel(edit too_few, renumbering) fails Refusal.wrong_size(2, 1)
  expect short.append_parallel(edit more, renumbering) fails Refusal.wrong_size(4, 3)
  sorted = renumbering.then(words.sort())
  expect heights.append_parallel(edit more, sorted) fails Refusal.not_an_append
  expect too_few.items == [3] and more.items == [3, 4]
  heights.append_parallel(edit more, renumbering)
  expect heights.items == [1, 2, 3, 4] and short.items == [1] and more.is_empty()
}

test "rows that can't be copied outlive a refusal, so the call can be tried again" {
  var words = words_of("ash")
  var tickets = Vector<Word, Ticket>.new(), more = Vector<Word, Ticket>.of([Ticket { seat: 2 }])
  renumbering = words.append(words_of("elm"))
  expect tickets.append_parallel(edit more, renumbering) fails Refusal.wrong_size(2, 1)
  tickets.push(Ticket { seat: 1 })
  tickets.append_parallel(edit more, renumbering)
  expect tickets.items.map(ticket => ticket.seat) == [1, 2] and more.is_empty()
}

test "a table that only one side has needs a filler" {
  var words = words_of("ash elm"), heights = Vector<Word, Int>.of([3, 4])
  renumbering = words.append(words_of("elm oak")).then(words.deduplicate())
  expect heights.renumber(renumbering) fails Refusal.unfilled(2)
  expect heights.renumbered(renumbering, 0).items == [0, 0, 4]
  expect words.renumbered(renumbering, "") fails Refusal.wrong_size(2, 3)
}

test "a renumbering from before the table grew can be composed with one from after" {
  var words = words_of("oak elm yew")
  removal = words.remove(ids_of([1]))
  words.push("ash")
  _ = words.append(words_of("fir"))
  sort = words.sort()
  expect removal.then(sort) fails Refusal.wrong_size(2, 4)
  expect shown(removal.grown_to(4).then(sort)) == "2 - 3"
  expect removal.grown_to(1) fails Refusal.wrong_size(2, 1)
  expect shown(removal) == "0 - 1" and removal.new_size() == 2
}

test "the inverse of an append removes the table's own items, and leaves the appended ones" {
  var words = words_of("a b c")
  appended = words.append(words_of("x y"))
  back = appended.inverse()
  expect shown(appended) == "3 4" and shown(back) == "- - - 0 1"
  expect back.removed() == ids_of([0, 1, 2])
  words.renumber(back)
  expect words.items == ["x", "y"]
}

test "an appended copy that's merged away keeps its ids and ranges, but none of its rows" {
  var words = words_of("a b"), heights = Vector<Word, Int>.of([1, 2])
  both = words.append(copy words).then(words.deduplicate())
  expect shown(both) == "0 1" and both.removed() == []
  expect both.apply_to_range(range_of(0, 2)) == :whole(range_of(0, 2))
  expect heights.renumbered(both, 0).items == [0, 0]
  expect heights.renumber(both) fails refusal
    and "{refusal}" == "the renumbering leaves 2 places with no item"
}
