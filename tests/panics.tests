// A caller's mistakes that stop the program, where carrying on would reach the wrong item.
import sim
import tasks
import typedvec { Graph, Id, Range, Renumbering }
import ./helpers/common { Word, words_of }

fn does_panic(work: concurrent fn()) -> Bool {
  sim.allow_panics(1)
  tasks.isolated(() => work()) catch stop { return stop.reason == :panic }
  false
}

test "at panics just if the id is past the end" {
  words = words_of(each("", "ash elm"))
  number: Size = each(0, 1, 2, 3, 1 << 32, 1 << 56)
  expect does_panic(() => { _ = words.at(Id(number)) }) == (number >= words.items.size)
}

test "slice panics just if the range ends past the end, even if it's empty" {
  words = words_of(each("", "ash elm"))
  end = each(0..5)
  range = Range<Word>(Id(each(0..=end)), Id(end))
  expect does_panic(() => { _ = words.slice(range) }) == (end > words.items.size)
}

test "making an id panics just if its number is negative, or more than any table's size" {
  (number, is_wrong) =
    each((Int.min_value(), true), (-1, true), (0, false), (1 << 56, false), ((1 << 56) + 1, true))

  expect does_panic(() => { _ = Id<Word>(number) }) == is_wrong
}

test "making a range panics just if it ends before it starts" {
  start = each(0..3)
  end = each(0..3)
  expect does_panic(() => { _ = Range<Word>(Id(start), Id(end)) }) == (end < start)
}

test "making or growing a renumbering panics just if the size is negative" {
  size = each(Int.min_value(), -1, 0, 1)
  nothing = Renumbering.identity<Word>(0)
  expect does_panic(() => { _ = Renumbering.identity<Word>(size) }) == (size < 0)
  expect does_panic(() => {
    _ = nothing.grown_to(size) catch _ { nothing }
  }) == (size < 0)
}

test "a graph panics on another graph's table, if it differs in place or size" {
  rows = words_of("ash elm")
  var graph = Graph.new(), other = Graph.new()
  own = graph.add(rows)
  smaller = other.add(words_of("oak"))
  later = other.add(rows)
  (table, is_wrong) = each((own, false), (smaller, true), (later, true))

  expect does_panic(() => {
    _ = graph.sweep([table.id(Id(0))]) catch _ {}
  }) == is_wrong

  expect does_panic(() => {
    _ = graph.cascade([table.id(Id(0))]) catch _ {}
  }) == is_wrong

  expect does_panic(() => {
    var changed = copy graph
    changed.pin([table.id(Id(0))]) catch _ {}
  }) == is_wrong

  swept = graph.sweep([])
  expect does_panic(() => { _ = swept.renumbering(table) }) == is_wrong

  (from, to) = each((own, table), (table, own))
  expect does_panic(() => {
    var changed = copy graph
    changed.follow(from, rows, (_, _) => [to.id(Id(0))]) catch _ {}
  }) == is_wrong
}

test "a removal panics just on a table that was added after it was made" {
  var graph = Graph.new()
  early = graph.add(words_of("ash"))
  swept = graph.sweep([])
  late = graph.add(words_of("elm"))
  (table, is_wrong) = each((early, false), (late, true))
  expect does_panic(() => { _ = swept.renumbering(table) }) == is_wrong
}
