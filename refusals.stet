// The reasons for which a call can be refused. A refused call changes nothing.

pub type Refusal =
  // An id is past the end of the table, so it's out of date or belongs to another table.
  | unknown_id(number: Size, table_size: Size)
  // A table or a renumbering doesn't have the size that the renumbering was made for.
  | wrong_size(expected: Size, actual: Size)
  // An item was chosen to stand for its duplicates, but was itself merged into another.
  | chosen_not_kept(number: Size)

Refusal is Shown {
  fn text(self) -> Text {
    match self {
      :unknown_id(number, table_size) => "there's no #{number} in a table of size {table_size}"
      :wrong_size(expected, actual) => "expected a table of size {expected}, but got {actual}"
      :chosen_not_kept(number) => "#{number} was chosen as a duplicate, but isn't kept itself"
    }
  }
}
