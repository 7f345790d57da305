// The reasons for which a call can be refused. A refused call changes nothing.
import ./ids { Id }

pub type Refusal =
  // An id is past the end of the table, so it's out of date or belongs to another table.
  | unknown_id(number: Size, table_size: Size)
  // A table isn't the size that a renumbering is for, or a new order isn't the size of its table.
  | wrong_size(expected: Size, actual: Size)
  // An item was chosen to stand for its duplicates, but was itself merged into another.
  | chosen_not_kept(number: Size)
  // A new order names an item twice.
  | repeated_id(number: Size)
  // A renumbering has new ids that no old item goes to, so the table would have gaps.
  | unfilled(count: Int)
  // A renumbering that should only have appended a table also changes it in some other way.
  | not_an_append
  // The references at these positions in a list are to items that were removed.
  | dangling(positions: List<Int>)
  // A cascade would remove a pinned item. A graph's tables count from 0, as they were added.
  | pinned(number: Size, table: Size)

Refusal is Shown {
  fn text(self) -> Text {
    match self {
      :unknown_id(number, table_size) => "there's no #{number} in a table of size {table_size}"
      :wrong_size(expected, actual) => "expected a size of {expected}, but got {actual}"
      :chosen_not_kept(number) => "#{number} was chosen as a duplicate, but isn't kept itself"
      :repeated_id(number) => "#{number} comes twice in the new order"
      :unfilled(count) => "the renumbering leaves {count.with_noun("place", "places")} with no item"
      :not_an_append => "the renumbering does more than append a table"
      :dangling(positions) => "{positions.size.with_noun("reference", "references")} would dangle"
      :pinned(number, table) => "#{number} is pinned in table {table}"
    }
  }
}

// The one rule for a list with an id past the end: the refusal names the first id that a table of
// this size doesn't have, and the size.
pub spec fn names_first_unknown<Tag>(refusal: Refusal, ids: [Id<Tag>], size: Int) -> Bool {
  refusal is :unknown_id(number, table_size)
    and table_size == size
    and ids.first_where(id => id.number >= size) is some(first)
    and first.number == number
}
