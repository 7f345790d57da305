import typedvec { Id, Refusal, Renumbering, Vector }
import ./helpers/common { Word, ids_of, words_of }

// Removes #1, and merges #3 into #0, so that the ids go to "0 - 1 0".
fn tidying() -> Renumbering<Word, Word> {
  var words = words_of("ash elm oak ash")
  words.remove(ids_of([1])).then(words.deduplicate())
}

test "a reference dangles if its item was removed, but not if it was merged" {
  ids = ids_of([1, 3, 2, 1])
  expect tidying().apply_to_ids(ids).map(id => id?.number) == [none, 0, 1, none]
  expect tidying().find_dangling(ids) == [0, 3]
  expect tidying().find_dangling([]) == []
}

test "renumber_ids changes all of the references or none of them" {
  var ids = ids_of([3, 2, 1])
  expect typedvec.renumber_ids(edit ids, tidying()) fails Refusal.dangling([2])
  expect ids == ids_of([3, 2, 1])
  typedvec.renumber_ids(edit ids[..2], tidying())
  expect ids == ids_of([0, 1, 1])
}

test "renumber_ids says how many references would dangle" {
  var words = words_of("a b c"), ids = ids_of([0, 1])
  expect typedvec.renumber_ids(edit ids, words.remove(ids_of([1]))) fails refusal
    and "{refusal}" == "1 reference would dangle"
  expect ids == ids_of([0, 1])
}

test "references that dangle can be dropped" {
  var ids = ids_of([1, 3, 2, 1])
  expect typedvec.renumber_or_drop(edit ids, tidying()) == [0, 3]
  expect ids == ids_of([0, 1])
}

test "optional references that dangle can be cleared" {
  var links: List<Id<Word>?> = [Id<Word>(2), none, Id<Word>(1)]
  expect typedvec.renumber_or_clear(edit links, tidying()) == [2]
  expect links.map(link => link?.number) == [1, none, none]
}

test "a reference past the end is refused, and leaves the others as they were" {
  var ids = ids_of([2, 1, 4]), links = ids.map(id => some(id))
  expect tidying().apply_to_ids(ids) fails Refusal.unknown_id(4, 4)
  expect typedvec.renumber_ids(edit ids, tidying()) fails Refusal.unknown_id(4, 4)
  expect typedvec.renumber_or_drop(edit ids, tidying()) fails Refusal.unknown_id(4, 4)
  expect typedvec.renumber_or_clear(edit links, tidying()) fails Refusal.unknown_id(4, 4)
  expect ids == ids_of([2, 1, 4]) and links == ids.map(id => some(id))
}

data Pair { first: Id<Word>, second: Id<Word> }

fn pair(first: Size, second: Size) -> Pair { Pair { first: Id(first), second: Id(second) } }

fn follow(
  edit pairs: Vector<Pair, Pair>,
  words: Renumbering<Word, Word>,
) -> Renumbering<Pair, Pair> {
  pairs.rewrite(row => Pair {
    first: try words.apply(row.first),
    second: try words.apply(row.second),
  })
}

test "rows with a dangling reference are removed, which renumbers their own table" {
  var pairs = Vector<Pair, Pair>.of([pair(0, 1), pair(2, 3)])
  expect follow(edit pairs, tidying()).removed() == [Id<Pair>(0)]
  expect pairs.items == [pair(1, 0)]
}

test "a rewrite that fails partway changes no row" {
  var pairs = Vector<Pair, Pair>.of([pair(2, 3), pair(0, 9)])
  expect follow(edit pairs, tidying()) fails Refusal.unknown_id(9, 4)
  expect pairs.items == [pair(2, 3), pair(0, 9)]
}
