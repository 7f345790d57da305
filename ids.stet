// Indexes, and ranges of them, that say in their type which table they're for.

// The position of an item in a table. The Tag can be any type, and is usually an empty record that
// names the table, such as `data Vertex {}`. Two aliases of one type are one tag, so after
// `type Vertex = Int` and `type Face = Int`, a vertex's id would read a face.
pub type Id<Tag> { pub readonly number: Size }

Id is Ordered

Id<Tag> is Shown {
  fn text(self) -> Text { "#{@number}" }
}

// Makes an id from a number, without asking whether any table has such an item. For a number that
// came from outside, `Vector.id` makes that check.
pub fn Id.new(number: Size) -> Id<Tag> { Id { number } }

// The ids from `start` up to, but not including, `end`. A `for` loop goes through them in order.
pub type Range<Tag> { pub readonly start: Id<Tag>, pub readonly end: Id<Tag> }
  where start.number <= end.number

Range is Equal

Range<Tag> is Shown {
  fn text(self) -> Text { "{@start}..{@end}" }
}

pub Range<Tag> is Iterator {
  fn next(edit self) -> Id<Tag>? {
    if @is_empty() { return none }
    id = @start
    @start = Id(id.number + 1)
    id
  }
}

pub fn Range.new(start: Id<Tag>, end: Id<Tag>) -> Range<Tag> {
  require start.number <= end.number

  Range { start, end }
}

pub fn Range.empty() -> Range<Tag> { Range(Id(0), Id(0)) }

pub fn Range.size(self) -> Size { @end.number - @start.number }

pub fn Range.is_empty(self) -> Bool { @start == @end }

pub fn Range.has(self, id: Id<Tag>) -> Bool { @start <= id < @end }

// The next three calls take the place of an iterator's own, which would walk the range.

// Returns the id at a position, counting from 0, or none if that's outside the range. Its time
// doesn't depend on the range's length.
pub fn Range.get(self, position: Int) -> Id<Tag>? {
  if 0 <= position < @size() { Id<Tag>(@start.number + position) } else { none }
}

// Returns the last id, or none if the range is empty. Its time doesn't depend on the length.
pub fn Range.last(self) -> Id<Tag>? { @get(@size() - 1) }

// The same as `size`, so its time doesn't depend on the length.
pub fn Range.count(self) -> Int { @size() }
