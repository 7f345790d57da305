import random
import typedvec { Refusal, Renumbering, Vector }
import ./helpers/common { Word, ids_of, shown, words_of }

test "sorting says where each id went, and a parallel table follows" {
  var words = words_of("oak ash yew elm"), heights = Vector<Word, Int>.of([40, 35, 20, 30])
  renumbering = words.sort()
  heights.renumber(renumbering)
  expect words.items == ["ash", "elm", "oak", "yew"] and heights.items == [35, 30, 40, 20]
  expect shown(renumbering) == "2 0 3 1"
}

test "the inverse of a sort undoes it" {
  var words = words_of("oak ash yew elm")
  renumbering = words.sort()
  words.renumber(renumbering.inverse())
  expect words.items == ["oak", "ash", "yew", "elm"]
}

test "ties keep their order" {
  var words = words_of("cedar oak birch ash")
  expect shown(words.sort_by(word => word.size)) == "2 0 3 1"
  expect shown(words.sort_with((a, b) => a.size > b.size)) == "2 3 0 1"
  expect words.items == ["cedar", "birch", "oak", "ash"]
}

// std picks its way of sorting by the type of the key, its cost and whether it can fail.
type Sort = ints | texts | floats | by_int | by_text | by_pair | by_failing_key | by_comparison

const rank_count = 5

data NoRank {}

// The two zeros tie although they differ, and the last rank is a NaN.
fn float_for(rank: Int, is_negative: Bool) -> F64 {
  [-1.0, if is_negative { -0.0 } else { 0.0 }, 1.0, F64.infinity(), 0.0 / 0.0][rank]
}

fn sorting(take ranks: Vector<Word, Int>, sort: Sort) -> Renumbering<Word, Word> {
  match sort {
    :ints => ranks.sort()
    :texts => {
      var texts = ranks.map(rank => "rank {rank}")
      texts.sort()
    }
    :floats => {
      var floats = Vector<Word, F64>.new()
      for at, rank in ranks.items { floats.push(float_for(rank, at % 2 == 1)) }
      floats.sort()
    }
    :by_int => ranks.sort_by(rank => rank)
    :by_text => ranks.sort_by(rank => "rank {rank}")
    :by_pair => ranks.sort_by(rank => (rank / 2, rank % 2))
    :by_failing_key => ranks.sort_by(rank => u8.of(rank) else fail NoRank {})
    :by_comparison => ranks.sort_with((a, b) => a < b)
  }
}

test "ties keep their order in every sort, of small and large tables" {
  var rng = random.new(1)
  size = each(0, 1, 2, 20, 21, 101, 1000, 5000)
  ranks = Vector<Word, Int>.of(List.filled_by(size, _ => rng.below(rank_count)))
  rank_by_rank = List
    .filled_by(rank_count, rank => rank)
    .flat_map(rank => ranks.ids().filter(id => ranks.at(id) == rank))
  expect sorting(ranks, each(Sort.all)).apply_to_ids(rank_by_rank)
    == ranks.ids().map(id => some(id))
}

test "ties keep their order in a table that's already sorted, or sorted backward" {
  is_backward = each(false, true)
  ranks = Vector<Word, Int>.of(List.filled_by(500, at => if is_backward {
    4 - at / 100
  } else {
    at / 100
  }))

  renumbering = sorting(ranks, each(Sort.all))
  for id in ranks.ids() {
    expect renumbering.apply(id)?.number == ranks.at(id) * 100 + id.number % 100
  }
}

test "a key to sort by can be a borrowed part of the item" {
  var words = words_of("oak elm")
  expect shown(words.sort_by(word => word.last_bytes(1))) == "0 1"
}

test "a comparison that makes no sense still loses nothing" {
  var numbers = Vector<Word, Int>.of(List.filled_by(100, number => number))
  renumbering = numbers.sort_with((a, b) => (a + b) % 3 == 0)
  back = renumbering.inverse()
  for id in numbers.ids() { expect back.apply(id)?.number == numbers.at(id) }
  expect Set.of(numbers.items).size == 100
}

test "a NaN is sorted last" {
  var weights = Vector<Word, F64>.of([2.0, 0.0 / 0.0, 1.0])
  expect shown(weights.sort()) == "1 2 0"
  weights = Vector.of([2.0, 0.0 / 0.0, 1.0])
  expect shown(weights.sort_by(weight => weight)) == "1 2 0"
}

test "a point with a NaN is sorted last, even though it's less than the others" {
  var points = Vector<Word, (F64, F64)>.of([(1.0, 0.0 / 0.0), (3.0, 0.0), (2.0, 0.0)])
  expect shown(points.sort()) == "2 1 0"
  expect points.items[2] < points.items[0]
}

test "reorder takes the old ids in their new order" {
  var words = words_of("ash elm oak")
  expect shown(words.reorder(ids_of([2, 0, 1]))) == "1 2 0"
  expect words.items == ["oak", "ash", "elm"]
}

test "an order that would lose or repeat an item is refused" {
  var words = words_of("ash elm oak")
  expect words.reorder(ids_of([2, 0])) fails Refusal.wrong_size(3, 2)
  expect words.reorder(ids_of([2, 0, 2])) fails Refusal.repeated_id(2)
  expect words.reorder(ids_of([2, 0, 3])) fails Refusal.unknown_id(3, 3)
  expect words.items == ["ash", "elm", "oak"]
}
