// What a caller reads through an id or a range. The claims on the bulk calls are about positions
// in `items`, and these laws tie those to ids and ranges.
part of proved

pub proof fn an_id_reads_its_position(table: Vector<A, Int>, id: Id<A>) {
  claim table.has(id) == (id.number < table.items.size)
  claim if id.number < table.items.size {
    table.at(id) == table.items[id.number] and table.get(id) == some(table.items[id.number])
  } else {
    table.get(id) is none
  }
}

pub proof fn a_range_reads_its_positions(table: Vector<A, Int>, range: Range<A>) {
  require range.end.number <= table.items.size
  claim table.slice(range).size == range.size()
  claim table.slice(range) == table.items[range.start.number..range.end.number]
}

// A range's own calls give the right answers, whatever its length. These laws aren't `proof fn`s,
// since one of those says nothing about a call that panics.

pub fn a_range_has_just_its_ids(range: Range<A>, id: Id<A>) -> Bool {
  claim never panics
  claim result == (range.start.number <= id.number < range.end.number)

  range.has(id)
}

pub fn a_range_counts_its_ids(range: Range<A>) -> Int {
  claim never panics
  claim result == range.end.number - range.start.number

  range.count()
}

pub fn a_range_gives_the_id_at_a_position(range: Range<A>, position: Int) -> Id<A>? {
  claim never panics
  claim if result is some(id) {
    id.number == range.start.number + position and range.has(id)
  } else {
    position < 0 or range.start.number + position >= range.end.number
  }

  range.get(position)
}

pub fn a_range_gives_its_last_id(range: Range<A>) -> Id<A>? {
  claim never panics
  claim if result is some(id) {
    id.number == range.end.number - 1 and range.start.number < range.end.number
  } else {
    range.start.number == range.end.number
  }

  range.last()
}
