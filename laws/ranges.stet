// What a caller reads through an id or a range. The claims on the bulk calls are about positions
// in `items`, and these laws tie those to ids and ranges.
part of proved

pub proof fn an_id_reads_its_position(table: Vector<A, Int>, id: Id<A>) {
  claim table.has(id) == (id.number < table.items.size)
  claim if id.number < table.items.size {
    table.at(id) == table.items[id.number] and table.get(id) == some(table.items[id.number])
  } else {
    table.get(id) is none
  }
}

pub proof fn a_range_reads_its_positions(table: Vector<A, Int>, range: Range<A>, id: Id<A>) {
  require range.end.number <= table.items.size
  claim table.slice(range).size == range.size()
  claim range.has(id) == (0 <= id.number - range.start.number < range.size())
  claim table.slice(range) == table.items[range.start.number..range.end.number]
}

// A range gives the id at each position, its last id and its count, whatever its length.
pub fn a_range_knows_its_ids(range: Range<A>, position: Int, id: Id<A>) -> RangeAnswers {
  spec start = range.start.number
  spec end = range.end.number
  claim never panics
  claim result.count == end - start and result.has == (start <= id.number < end)
  claim if result.picked is some(picked) {
    picked.number == start + position and range.has(picked)
  } else {
    position < 0 or start + position >= end
  }

  claim if result.last is some(last) {
    last.number == end - 1 and start < end
  } else {
    start == end
  }

  RangeAnswers {
    picked: range.get(position),
    last: range.last(),
    count: range.count(),
    has: range.has(id),
  }
}

pub data RangeAnswers { picked: Id<A>?, last: Id<A>?, count: Int, has: Bool }
