// Works out which rows of several tables to remove, by following the references between them.
import ./ids { Id, Range }
import ./links {
  Link, Span, covers, is_closed, is_dependent, is_reachable, links_fit, max_rows, spans_fit,
}
import ./refusals { Refusal }
import ./renumberings { Renumbering }
import ./vectors { Vector }

// The tables that take part in a clean-up, the references to follow and the pins. It holds none of
// the tables' items, and doesn't see later changes to them, so make a new one once they've changed.
//
// A clean-up's time is in proportion to the rows, references, starts and pins, or at worst to
// sorting them. A range counts as one, however long it is.
pub type Graph {
  internal readonly places: List<Place>,
  internal readonly row_count: Size,
  internal readonly links: List<Link>,
  internal readonly pins: List<Span>,
}
  claim links_fit(@links, @row_count) and every place in @places { place.end_row() <= @row_count }
  // No two tables share a row.
  claim every later, place in @places {
    every earlier in 0..later { @places[earlier].end_row() <= place.first_row }
  }
  // Each pinned row is in a table, since the tables leave no rows between them.
  claim spans_fit(@pins, @row_count) and @row_count == rows_before(@places, @places.size)
  claim every at, place in @places {
    place.position == at and place.first_row == rows_before(@places, at)
  }

// Where a table is in its graph, which numbers the rows of one table after those of another.
internal data Place { position: Size, first_row: Size, size: Size }

// Stands for a table, and those parallel to it, in the graph that it was added to.
pub type Table<Tag> { internal readonly place: Place }

// An id or a range, along with its table, so that one list can hold those of different tables.
pub type Reference {
  internal readonly place: Place,
  internal readonly start: Size,
  // An id may be the largest Size, and then ends one past it. That has to be refused like any other
  // unknown id, and would panic if this were a Size.
  internal readonly end: Int,
  internal readonly is_id: Bool,
}
  claim if @is_id { @end == @start + 1 } else { @start <= @end <= max_rows }

// Says which rows of a graph's tables are to go. No table has changed yet.
pub type Removal { internal readonly places: List<Place>, internal readonly is_kept: List<Bool> }
  claim every place in @places { place.end_row() <= @is_kept.size }

pub fn Table.id(self, id: Id<Tag>) -> Reference {
  Reference { place: @place, start: id.number, end: id.number + 1, is_id: true }
}

pub fn Table.ids(self, ids: [Id<Tag>]) -> List<Reference> { ids.map(id => @id(id)) }

pub fn Table.range(self, range: Range<Tag>) -> Reference {
  Reference { place: @place, start: range.start.number, end: range.end.number, is_id: false }
}

pub fn Graph.new() -> Graph {
  claim result.places.is_empty() and result.links.is_empty() and result.pins.is_empty()

  Graph { places: [], row_count: 0, links: [], pins: [] }
}

// Has a table take part. Of parallel tables, add just one, and use the result for them all.
pub fn Graph.add<Tag, T: Owned>(edit self, rows: Vector<Tag, T>) -> Table<Tag> {
  claim result.place.size == rows.items.size and result.place.is_among(@places)
  claim result.place.position == old @places.size
  claim @places == old @places + [result.place] and @links == old @links and @pins == old @pins

  place = Place { position: @places.size, first_row: @row_count, size: rows.size() }
  @places.push(place)
  @row_count += rows.size()
  Table { place }
}

// Reads the references to follow from each row of a table, or of one that's parallel to it. They
// add to those of earlier calls. It stops at the first fault, and then adds none of them.
pub fn Graph.follow<Tag, T: Owned, E>(
  edit self,
  table: Table<Tag>,
  rows: Vector<Tag, T>,
  references: fn(Id<Tag>, T) -> List<Reference> fails E,
) fails Refusal | E {
  require table.place.is_among(@places)
  claim @places == old @places and @row_count == old @row_count and @pins == old @pins
  claim if fails { @links == old @links }

  if rows.size() != table.place.size { fail Refusal.wrong_size(table.place.size, rows.size()) }
  var added = List<Link>()
  for number, row in rows.items {
    @add_links(edit added, table.place.first_row + number, references(Id(number), row))
  }

  @links.append(added)
}

fn Graph.add_links(self, edit added: List<Link>, from: Size, held: [Reference]) fails Refusal {
  require held.all(reference => reference.place.is_among(@places))
  claim if held.first_where(reference => reference.end > reference.place.size) is some(first) {
    fails Refusal.unknown_id(number, size) and number == first.end - 1 and size == first.place.size
  } else {
    succeeds and added == old added + links_from(from, held)
  }

  for reference in held {
    if reference.is_unknown() { fail reference.refusal() }
    added.push(Link { from, to: reference.span(), is_id: reference.is_id })
  }
}

// Has every later sweep and cascade leave these items alone, as well as those of earlier calls. If
// any is past the end of its table, it pins none of them.
pub fn Graph.pin(edit self, items: [Reference]) fails Refusal {
  require items.all(item => item.place.is_among(@places))
  claim never panics
  claim fails == any item in items { item.end > item.place.size }
  claim if fails {
    fails Refusal.unknown_id(number, size) and is_lowest_unknown(number, size, items)
  }

  claim @pins == if succeeds { old @pins + rows_in(items) } else { old @pins }
  claim @places == old @places and @row_count == old @row_count and @links == old @links

  @pins.append(spans_of(items))
}

// Keeps the roots, the pinned items and all that a kept row refers to, by an id or a range, and
// removes the rest.
pub fn Graph.sweep(self, roots: [Reference]) -> Removal fails Refusal {
  require roots.all(root => root.place.is_among(@places))
  claim never panics
  claim fails == any root in roots { root.end > root.place.size }
  claim if fails {
    fails Refusal.unknown_id(number, size) and is_lowest_unknown(number, size, roots)
  }

  claim if succeeds {
    result.places == @places
      and result.is_kept.size == @row_count
      and is_closed(@links, rows_in(roots) + @pins, result.is_kept)
      and every row, kept in result.is_kept {
        kept == is_reachable(@links, rows_in(roots) + @pins, row)
      }
  }

  claim if succeeds {
    every pin in @pins { pin.is_flagged(result.is_kept) }
  }

  is_kept = links.flag_reachable(@row_count, @links, spans_of(roots) + @pins)
  Removal { places: @places, is_kept }
}

// Removes the named items, and each row that holds the id of a removed one. A range only shrinks.
// It's refused if any of those is pinned, since sparing a row would leave its id dangling.
pub fn Graph.cascade(self, named: [Reference]) -> Removal fails Refusal {
  require named.all(start => start.place.is_among(@places))
  claim never panics
  claim if any start in named { start.end > start.place.size } {
    fails Refusal.unknown_id(number, size) and is_lowest_unknown(number, size, named)
  } else if @is_blocked(rows_in(named)) {
    fails Refusal.pinned(number, table)
      and table < @places.size
      and number < @places[table].size
      and @is_first_to_block(rows_in(named), @places[table].first_row + number)
  } else {
    succeeds
  }

  claim if succeeds {
    result.places == @places
      and result.is_kept.size == @row_count
      and every row, kept in result.is_kept { kept != is_dependent(@links, rows_in(named), row) }
  }

  claim if succeeds {
    every link in @links {
      if link.is_id and result.is_kept[link.from] { result.is_kept[link.to.start] }
    }
  }

  claim if succeeds {
    every pin in @pins { pin.is_flagged(result.is_kept) }
  }

  named_rows = spans_of(named)
  is_removed = links.flag_dependents(@row_count, @links, named_rows)
  is_pinned = links.flag_covered(@row_count, @pins)
  if links.lowest_in_both(is_pinned, is_removed) is some(lowest) {
    // The refusal is for a pinned item that was named, if there is one.
    is_named = links.flag_covered(@row_count, named_rows)
    fail @pin_refusal(links.lowest_in_both(is_pinned, is_named) else lowest)
  }

  Removal { places: @places, is_kept: is_removed.map(removed => not removed) }
}

fn Graph.pin_refusal(self, row: Size) -> Refusal {
  proved require row < @row_count
  claim never panics
  claim result is :pinned(number, table)
    and table < @places.size
    and number < @places[table].size
    and @places[table].first_row + number == row

  place = @places.first_where(each_place => row < each_place.first_row + each_place.size)
    else panic("each pinned row is in a table")
  :pinned(row - place.first_row, place.position)
}

// Returns the renumbering to apply to a table, to those parallel to it and to what refers to it.
pub fn Removal.renumbering<Tag>(self, table: Table<Tag>) -> Renumbering<Tag, Tag> {
  require table.place.is_among(@places)
  claim never panics
  claim result.has_no_gaps() and result.merges_nothing() and result.keeps_order()
  claim result.old_size() == table.place.size and result.compacts()
  claim every number, kept in result.is_kept { kept == @is_kept[table.place.first_row + number] }

  start = table.place.first_row
  renumberings.keeping(copy @is_kept[start..start + table.place.size])
}

// The order of the starts makes no difference, even to which of several faults is named.
fn spans_of(starts: [Reference]) -> List<Span> fails Refusal {
  unknown = starts.filter(start => start.is_unknown())
  if unknown.min_by(start => (start.place.position, start.end)) is some(first) {
    fail first.refusal()
  }

  starts.map(start => start.span())
}

internal fn Place.is_among(self, places: [Place]) -> Bool { places.get(@position) == some(self) }

fn Reference.is_unknown(self) -> Bool { @end > @place.size }

fn Reference.refusal(self) -> Refusal { :unknown_id(@end - 1, @place.size) }

fn Reference.span(self) -> Span {
  Span { start: @place.first_row + @start, end: @place.first_row + @end }
}

// The claims are written in terms of these definitions, which are never compiled.

spec fn Place.end_row(self) -> Int { @first_row + @size }

spec fn rows_before(places: [Place], position: Int) -> Int {
  if 0 < position <= places.size { places[position - 1].end_row() } else { 0 }
}

// Whether a row is pinned, and a cascade from the named rows would have to remove it.
spec fn Graph.blocks(self, named: [Span], row: Int) -> Bool {
  covers(@pins, row) and is_dependent(@links, named, row)
}

internal spec fn Graph.is_blocked(self, named: [Span]) -> Bool {
  any row in 0..@row_count { @blocks(named, row) }
}

// Whether this is the lowest pinned row that's named, or if none is, the lowest that blocks.
spec fn Graph.is_first_to_block(self, named: [Span], row: Int) -> Bool {
  @blocks(named, row) and every other in 0..@row_count {
    if covers(@pins, other) and covers(named, other) {
      covers(named, row) and row <= other
    } else if @blocks(named, other) {
      covers(named, row) or row <= other
    }
  }
}

// The graph's rows that a reference stands for. One that's past any graph's end has none.
internal spec fn Reference.rows(self) -> Span {
  start = @place.first_row + @start
  end = @place.first_row + @end
  if start <= end <= max_rows { Span { start, end } } else { Span { start: 0, end: 0 } }
}

internal spec fn rows_in(references: [Reference]) -> List<Span> {
  references.map(reference => reference.rows())
}

// The links for the references that one row holds.
internal spec fn links_from(from: Int, references: [Reference]) -> List<Link> {
  if not 0 <= from <= max_rows { return [] }
  references.map(reference => Link { from, to: reference.rows(), is_id: reference.is_id })
}

// Whether this is the lowest id to refuse in the earliest table that has one, and that table's
// size.
internal spec fn is_lowest_unknown(number: Int, size: Int, starts: [Reference]) -> Bool {
  any first in starts {
    first.end - 1 == number
      and first.place.size == size
      and number >= size
      and every other in starts {
        other.end <= other.place.size
          or first.place.position < other.place.position
          or (first.place.position == other.place.position and first.end <= other.end)
      }
  }
}
