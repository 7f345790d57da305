// What a graph refuses, and which of several faults it names.
import typedvec { Graph, Id, Refusal, Removal, Vector }
import ./helpers/common { Word, ids_of, range_of, shown, words_of }
import ./helpers/sample_graphs { graph_of, lists_of }

type Held = nothing | id(Size) | range(Size, Size)

// Sweeps or cascades a table of three rows, of which only the last holds anything.
fn clean_up(held: Held, start: Size) -> Removal {
  rows = Vector<Word, Held>.of([:nothing, :nothing, held])
  var graph = Graph.new()
  words = graph.add(rows)
  graph.follow(words, rows, (_, row) => match row {
    :nothing => []
    :id(number) => [words.id(Id(number))]
    :range(first, end) => [words.range(range_of(first, end))]
  })

  starts = [words.id(Id(start))]
  if each(true, false) { graph.sweep(starts) } else { graph.cascade(starts) }
}

test "a reference past the end is refused, even in a row that would go" {
  start: Size = each(0, 2)
  expect clean_up(:id(7), start) fails Refusal.unknown_id(7, 3)
  expect clean_up(:range(1, 5), start) fails Refusal.unknown_id(4, 3)
  expect clean_up(:range(8, 8), start) fails Refusal.unknown_id(7, 3)
  _ = clean_up(:range(3, 3), start)
}

test "an id past the end is refused, however far past, in a row or as a start" {
  number: Size = each(3, 1 << 32, 1 << 56)
  refusal = Refusal.unknown_id(number, 3)
  expect clean_up(:nothing, number) fails refusal
  expect clean_up(:id(number), 0) fails refusal
}

test "of several faults in rows, the first row's first is named" {
  expect graph_of(lists_of([[0], [1, 8, 5], [4]])) fails Refusal.unknown_id(8, 3)
}

test "of several bad starts or pins, the lowest id in the earliest table is named, in any order" {
  var graph = Graph.new()
  early = graph.add(words_of("ash elm"))
  late = graph.add(words_of("oak"))
  var starts = [late.id(Id(1)), early.id(Id(6)), early.range(range_of(0, 9)), early.id(Id(5))]
  for at in 0..3 { starts.swap(at, each(at..4)) }
  expect graph.sweep(starts) fails Refusal.unknown_id(5, 2)
  expect graph.cascade(starts) fails Refusal.unknown_id(5, 2)
  expect graph.pin(starts) fails Refusal.unknown_id(5, 2)
}

test "a parallel table of another size is refused, ahead of its references" {
  var graph = Graph.new()
  words = graph.add(words_of("ash elm"))
  rows = lists_of(List.filled(each(1, 3), [9]))
  refusal = Refusal.wrong_size(2, rows.size())
  expect graph.follow(words, rows, (_, row) => words.ids(row)) fails refusal
}

data Unreadable { word: Text }

test "a reader's own failure is passed on, and a follow that fails adds no references" {
  var graph = Graph.new()
  words = graph.add(words_of("ash elm oak"))
  graph.follow(words, lists_of([[2], [], []]), (_, row) => words.ids(row))

  expect graph.follow(words, words_of("1 x 9"), (_, word) => [
    words.id(parse_id(word)),
  ]) fails Unreadable { word: "x" }
  expect graph.follow(words, words_of("1 9 x"), (_, word) => [
    words.id(parse_id(word)),
  ]) fails Refusal.unknown_id(9, 3)
  expect shown(graph.sweep([words.id(Id(0))]).renumbering(words)) == "0 - 1"
}

fn parse_id(word: Str) -> Id<Word> { Id(word.to_int() else fail Unreadable { word }) }
