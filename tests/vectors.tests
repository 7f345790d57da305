import typedvec { Id, Range, Vector }
import ./helpers/common { Word }

test "an id reaches the item that was pushed, and can change it" {
  var words = Vector<Word, Text>.new()
  ash = words.push("ash")
  elm = words.push("elm")
  words.at(elm).add("s")
  expect words.at(ash) == "ash" and words.get(elm) == "elms"
  expect words.size() == 2 and not words.is_empty()
  expect words.into_list() == ["ash", "elms"]
}

test "only a number inside the table becomes an id" {
  words = Vector<Word, Text>.of(["ash", "elm"])
  expect words.id(1) == Id<Word>(1) and words.has(Id(1))
  expect words.id(each(-1, 2, Int.max_value())) is none
  expect words.get(Id(2)) is none and not words.has(Id(2))
}

test "items that are pushed together get one range" {
  var words = Vector<Word, Text>.of(["ash"])
  added = words.push_all(["oak", "elm"])
  words.push("yew")
  expect added.size() == 2 and added.map(id => id.number) == [1, 2]
  expect words.ids().map(id => added.has(id)) == [false, true, true, false]
  words.slice(added).reverse()
  expect words.items == ["ash", "elm", "oak", "yew"]
}

test "a mapped table is reached by the same ids" {
  var words = Vector<Word, Text>.of(["ash"])
  birch = words.push("birch")
  expect words.map(word => word.size).at(birch) == 5
}

test "ids can be sorted, printed and used as keys" {
  ids: List<Id<Word>> = [Id(3), Id(1), Id(3)]
  expect "{ids.sorted()}" == "[#1, #3, #3]" and Set.of(ids).size == 2
  expect "{Range(ids[1], ids[0])}" == "#1..#3"
}

type Vertex = Int
type Face = Int

test "two aliases of one type are one tag, so a vertex's id reads a face" {
  var vertices = Vector<Vertex, Text>.new()
  vertex = vertices.push("v")
  expect Vector<Face, Text>.of(["f"]).at(vertex) == "f"
}
