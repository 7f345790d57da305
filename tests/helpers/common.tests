// Small tables, ids and ranges, and the types that several tests need.
import typedvec { Id, Range, Renumbering, Vector }

// The tag of most tables in the tests.
pub data Word {}

// An item that can't be copied.
pub unique type Ticket { pub seat: Int, pub partner: Id<Word> = Id(0) }

// The failure of a caller's own closure.
pub data Unsure {}

pub fn words_of(text: Str) -> Vector<Word, Text> { Vector.of(text.words().map(word => Text(word))) }

pub fn ids_of(numbers: [Size]) -> List<Id<Word>> { numbers.map(number => Id<Word>(number)) }

pub fn range_of<Tag>(start: Size, end: Size) -> Range<Tag> { Range(Id(start), Id(end)) }

// Shows where each old id went, as in "0 - 1" if the second of three was removed.
pub fn shown<From, To>(renumbering: Renumbering<From, To>) -> Text {
  List
    .filled_by(renumbering.old_size(), number => {
      if renumbering.apply(Id(number)) is some(id) { "{id.number}" } else { Text("-") }
    })
    .join(" ")
}
