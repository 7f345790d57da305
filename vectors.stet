// A table whose items are reached by tagged ids.
import ./ids { Id, Range }

// Tables that share a Tag share their ids, so give one Tag to a table and to those parallel to it.
pub type Vector<Tag, T: Owned> { pub readonly items: List<T> }

pub fn Vector.new() -> Vector<Tag, T> { Vector { items: [] } }

pub fn Vector.of(take items: List<T>) -> Vector<Tag, T> { Vector { items } }

pub fn Vector.size(self) -> Size { @items.size }

pub fn Vector.is_empty(self) -> Bool { @items.is_empty() }

// Returns the range of all of the table's ids.
pub fn Vector.ids(self) -> Range<Tag> { Range(Id(0), Id(@items.size)) }

// Turns a number from outside into an id, if the table has an item there.
pub fn Vector.id(self, number: Int) -> Id<Tag>? {
  if 0 <= number < @items.size { Id<Tag>(number) } else { none }
}

pub fn Vector.has(self, id: Id<Tag>) -> Bool { id.number < @items.size }

// Returns the item itself and not a copy, so it can be changed in place.
pub fn Vector.at(self, id: Id<Tag>) -> edit T {
  require id.number < @items.size

  @items[id.number]
}

// Like `at`, but returns none if the id is past the end of the table.
pub fn Vector.get(self, id: Id<Tag>) -> edit T? { @items.get(id.number) }

// Returns the items of a range, which can be changed in place.
pub fn Vector.slice(self, range: Range<Tag>) -> edit [T] {
  require range.end.number <= @items.size

  @items[range.start.number..range.end.number]
}

pub fn Vector.push(edit self, take item: T) -> ignorable Id<Tag> {
  claim result.number == old @items.size
  claim identical(@items, old @items + [old item])

  @items.push(item)
  Id(@items.size - 1)
}

// Adds the items at the end, and returns the range that they now have.
pub fn Vector.push_all(edit self, take items: List<T>) -> ignorable Range<Tag> {
  claim result.start.number == old @items.size and result.end.number == @items.size
  claim identical(@items, old @items + old items)

  start = Id<Tag>(@items.size)
  @items.append(items)
  Range(start, Id(@items.size))
}

// Makes a parallel table, with one item for each of this one's.
pub fn Vector.map<Tag, T: Owned, U: Owned, E>(self, make: fn(T) -> U fails E) -> Vector<Tag, U>
    fails E {
  Vector { items: @items.map(make) }
}

pub fn Vector.into_list(take self) -> List<T> { take @items }
