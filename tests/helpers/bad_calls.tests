// Calls that have to be refused, for the chains in table_model.tests, which then check that the
// table is as it was. The fault comes last where it can, to catch a call that edits as it goes.
import typedvec { Id, Range, Refusal, Renumbering, Vector }
import ./common { Unsure, Word }

pub type Mistake =
  | unknown_id
  | unknown_reference
  | repeated_id
  | choice_not_kept
  | wrong_size
  | gaps
  | not_an_append
  | failing_closure

// How much further off an id or a size is than the nearest one that's refused.
pub type Excess = Int where 0 <= it <= 3

type Table = Vector<Word, Int>

pub fn expect_refusal(edit table: Vector<Word, Int>, mistake: Mistake, excess: Excess) {
  size = table.size()
  match mistake {
    :unknown_id => give_unknown_id(edit table, Id(size + excess))
    :unknown_reference => give_unknown_reference(reversal(size), Id(size + excess))
    :repeated_id => if size >= 2 {
      refusal = Refusal.repeated_id(1)
      expect table.reorder(backward_ending_in(Id(1), size)) fails refusal
    }
    :choice_not_kept => if size >= 2 {
      refusal = Refusal.chosen_not_kept(size - 1)
      expect table.merge_duplicates((id, _) => Id(size - 1 - id.number)) fails refusal
    }
    :wrong_size => give_wrong_size(edit table, size + excess + 1)
    :gaps => {
      refusal = Refusal.unfilled(excess + 1)
      expect table.renumber(reversal(size).grown_to(size + excess + 1)) fails refusal
    }
    :not_an_append => {
      var other = Table.of([7, 8])
      refusal = Refusal.not_an_append
      expect table.append_parallel(edit other, reversal(2).grown_to(size + 2)) fails refusal
      expect other.items == [7, 8]
    }
    :failing_closure => if size >= 2 { give_failing_closure(edit table, table.items[size - 1]) }
  }
}

fn backward(size: Size) -> List<Id<Word>> { List.filled_by(size, at => Id<Word>(size - 1 - at)) }

fn backward_ending_in(last: Id<Word>, size: Size) -> List<Id<Word>> {
  backward(size).map(id => if id.number == 0 { last } else { id })
}

fn reversal(size: Size) -> Renumbering<Word, Word> {
  var table = Table.of(List.filled(size, 0))
  table.reorder(backward(size))
}

fn give_unknown_id(edit table: Table, unknown: Id<Word>) {
  refusal = Refusal.unknown_id(unknown.number, table.size())
  expect table.remove(backward(table.size()) + [unknown]) fails refusal
  if table.is_empty() { return }

  expect table.reorder(backward_ending_in(unknown, table.size())) fails refusal
  last = Id<Word>(table.size() - 1)
  expect table.merge_duplicates((id, _) => if id == last { unknown } else { Id(0) }) fails refusal
}

fn give_unknown_reference(renumbering: Renumbering<Word, Word>, unknown: Id<Word>) {
  refusal = Refusal.unknown_id(unknown.number, renumbering.old_size())
  given = backward(renumbering.old_size()) + [unknown]
  var ids = copy given, links = given.map(id => some(id))
  expect typedvec.renumber_ids(edit ids, renumbering) fails refusal
  expect typedvec.renumber_or_drop(edit ids, renumbering) fails refusal
  expect typedvec.renumber_or_clear(edit links, renumbering) fails refusal
  expect ids == given and links == given.map(id => some(id))
  expect renumbering.apply_to_range(Range(Id(0), Id(unknown.number + 1))) fails refusal
}

fn give_wrong_size(edit table: Table, larger: Size) {
  order_is_long = Refusal.wrong_size(table.size(), larger)
  expect table.reorder(backward(larger)) fails order_is_long

  table_is_short = Refusal.wrong_size(larger, table.size())
  expect table.renumber(reversal(larger)) fails table_is_short
  expect table.renumbered(reversal(larger), 0) fails table_is_short

  // The table is on each side of an append in turn.
  var other = Table.of([7, 8])
  expect other.append_parallel(edit table, reversal(larger)) fails table_is_short
  both_are_short = Refusal.wrong_size(larger + 2, table.size() + 2)
  expect table.append_parallel(edit other, reversal(2).grown_to(larger + 2)) fails both_are_short
  expect other.items == [7, 8]
}

fn negated(item: Int, unsure_of: Int) -> Int {
  if item == unsure_of { fail Unsure {} }
  -item
}

fn give_failing_closure(edit table: Table, unsure_of: Int) {
  expect table.retain((_, item) => negated(item, unsure_of) > 0) fails Unsure {}
  expect table.rewrite(item => some(negated(item, unsure_of))) fails Unsure {}
  expect table.deduplicate_by(item => negated(item, unsure_of)) fails Unsure {}
  expect table.merge_duplicates((_, item) => if item == unsure_of {
    fail Unsure {}
  } else {
    Id(0)
  }) fails Unsure {}

  expect table.sort_by(item => negated(item, unsure_of)) fails Unsure {}
  expect table.sort_with((a, b) => negated(a, unsure_of) < negated(b, unsure_of)) fails Unsure {}
}
