import typedvec { Id, Range, Vector }
import ./helpers { Word }

test "an id reaches the item that was pushed, and can change it" {
  var words = Vector<Word, Text>.new()
  ash = words.push("ash")
  elm = words.push("elm")
  words.at(elm).add("s")
  expect words.at(ash) == "ash" and words.get(elm) == "elms"
  expect words.size() == 2 and not words.is_empty()
  expect words.into_list() == ["ash", "elms"]
}

test "only a number inside the table becomes an id" {
  words = Vector<Word, Text>.of(["ash", "elm"])
  expect words.id(1) == Id<Word>(1) and words.has(Id(1))
  expect words.id(each(-1, 2, Int.max_value())) is none
  expect words.get(Id(2)) is none and not words.has(Id(2))
}

test "items that are pushed together get one range" {
  var words = Vector<Word, Text>.of(["ash"])
  added = words.push_all(["oak", "elm"])
  words.push("yew")
  expect added.size() == 2 and added.map(id => id.number) == [1, 2]
  expect words.ids().map(id => added.has(id)) == [false, true, true, false]
  words.slice(added).reverse()
  expect words.items == ["ash", "elm", "oak", "yew"]
}

test "an empty range has no ids" {
  nothing = Range<Word>.empty()
  expect nothing.is_empty() and nothing.list() == [] and not nothing.has(Id(0))
}

test "a mapped table is reached by the same ids" {
  var words = Vector<Word, Text>.of(["ash"])
  birch = words.push("birch")
  expect words.map(word => word.size).at(birch) == 5
}

test "ids can be sorted, printed and used as keys" {
  ids: List<Id<Word>> = [Id(3), Id(1), Id(3)]
  expect "{ids.sorted()}" == "[#1, #3, #3]" and Set.of(ids).size == 2
  expect "{Range(ids[1], ids[0])}" == "#1..#3"
}

test "a range gives the id at a position, its last id and its count" {
  range = Range<Word>(Id(5), Id(9))
  expect range.get(0) == Id<Word>(5) and range.get(3) == Id<Word>(8)
  expect range.get(each(4, -1, Int.max_value(), Int.min_value())) is none
  expect range.last() == Id<Word>(8) and range.count() == 4

  empty = Range<Word>(Id(5), Id(5))
  expect empty.get(0) is none and empty.last() is none and empty.count() == 0
}

test "get, last and count don't walk a range of a trillion ids" {
  range = Range<Word>(Id(7), Id(1_000_000_000_007))
  expect range.get(999_999_999_999) == Id<Word>(1_000_000_000_006)
  expect range.last() == Id<Word>(1_000_000_000_006)
  expect range.count() == 1_000_000_000_000
}

// A call that walked the range would run out of time.
test "get, last and count don't walk any long range, at any position" (start: u32, position: u32) {
  end = (1 << 56) - Int(start)
  range = Range<Word>(Id(start), Id(end))
  expect range.count() == end - start and range.last() == Id<Word>(end - 1)
  expect range.get(position) == Id<Word>(Int(start) + position)
  expect range.get(range.count() - 1 - position) == Id<Word>(end - 1 - position)
  expect range.get(each(range.count() + position, -1 - Int(position))) is none
}

test "a range that's partly used up answers for the ids that are left" {
  var range = Range<Word>(Id(5), Id(9))
  expect range.next() == Id<Word>(5) and range.next() == Id<Word>(6)
  expect range.get(0) == Id<Word>(7) and range.get(2) is none
  expect range.last() == Id<Word>(8) and range.count() == 2 and not range.has(Id(6))
}

type Vertex = Int
type Face = Int

test "two aliases of one type are one tag, so a vertex's id reads a face" {
  var vertices = Vector<Vertex, Text>.new()
  vertex = vertices.push("v")
  expect Vector<Face, Text>.of(["f"]).at(vertex) == "f"
}
