// Removes subtrees from tables that refer to themselves, by the calls that README.md shows.
import typedvec { Graph, Id, Renumbering, Vector }
import ./helpers/common { Word, ids_of, shown, words_of }

fn remove_subtree(edit parents: Vector<Word, Id<Word>>, top: Id<Word>) -> Renumbering<Word, Word> {
  var graph = Graph.new()
  nodes = graph.add(parents)
  graph.follow(nodes, parents, (_, parent) => [nodes.id(parent)])
  moved = graph.cascade([nodes.id(top)]).renumbering(nodes)

  parents.renumber(moved)
  typedvec.renumber_ids(edit parents.slice(parents.ids()), moved)
  moved
}

// A path that's as long as the table has passed every ancestor, even if the parents form a cycle.
fn is_under(parents: [Size], number: Size, top: Size) -> Bool {
  var ancestor = number
  for _ in parents {
    if ancestor == top { return true }
    ancestor = parents[ancestor]
  }

  false
}

// Each row is labeled with the number that it started with.
fn check_removal(old_parents: [Size], top: Size) {
  numbers = List.filled_by(old_parents.size, number => Size(number))
  var labels = Vector<Word, Size>.of(numbers)
  var parents = Vector<Word, Id<Word>>.of(ids_of(old_parents))
  labels.renumber(remove_subtree(edit parents, Id(top)))

  expect labels.items == numbers.filter(number => not is_under(old_parents, number, top))
  expect parents.items.map(parent => labels.at(parent))
    == labels.items.map(label => old_parents[label])
}

type Picks = List<u8> where 1 <= it.size <= 30

// A parent may come before or after its child, and there may be several roots, or cycles.
test "just the subtree goes, and each row that's left has the parent that it had" (picks: Picks) {
  parents = picks.map(pick => Size(Int(pick) % picks.size))
  for top in 0..parents.size { check_removal(parents, top) }
}

test "the same holds at any depth" {
  check_removal(List.filled_by(200, number => Size(max(number - 2, 0))), each(0, 1, 2, 101, 199))
}

data Row { name: Text, parent: Id<Word> }

test "after a cascade, a rewrite of the parents drops no row" {
  names = words_of("root a a1 a11 b b1 c").items
  parents = ids_of([0, 0, 1, 2, 0, 4, 0])
  var rows =
    Vector<Word, Row>.of(List.filled_by(7, n => Row { name: names[n], parent: parents[n] }))
  var graph = Graph.new()
  nodes = graph.add(rows)
  graph.follow(nodes, rows, (_, row) => [nodes.id(row.parent)])
  moved = graph.cascade([nodes.id(Id(1))]).renumbering(nodes)
  expect shown(moved) == "0 - - - 1 2 3"

  rows.renumber(moved)
  expect shown(rows.rewrite(row => Row { ..row, parent: try moved.apply(row.parent) })) == "0 1 2 3"
  expect rows.items.map(row => row.name) == ["root", "b", "b1", "c"]
  expect rows.items.map(row => row.parent) == ids_of([0, 0, 1, 0])
}

test "a rewrite that drops a row leaves the table's own ids one renumbering behind" {
  var names = words_of("root a a1 b b1 c")
  var parents = Vector<Word, Id<Word>>.of(ids_of([0, 0, 1, 0, 3, 0]))
  removed = names.remove(ids_of([1]))
  parents.renumber(removed)
  dropped = parents.rewrite(parent => removed.apply(parent))
  expect shown(dropped) == "0 - 1 2 3" and parents.items == ids_of([0, 0, 2, 0])

  typedvec.renumber_ids(edit parents.slice(parents.ids()), dropped)
  expect parents.items == ids_of([0, 0, 1, 0])
}
