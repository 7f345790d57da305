// A pinned item outlasts every clean-up, whatever else is pinned before or after it.
part of proved

spec fn names(references: [Reference], table: Table<A>, id: Id<A>) -> Bool {
  any reference in references {
    reference.place == table.place and reference.start <= id.number < reference.end
  }
}

pub fn no_pinned_item_is_removed(
  edit graph: Graph,
  pins: [Reference],
  later_pins: [Reference],
  starts: [Reference],
  is_sweep: Bool,
  table: Table<A>,
  id: Id<A>,
) -> Id<A>? {
  require pins.all(pin => pin.place.is_among(graph.places))
  require later_pins.all(pin => pin.place.is_among(graph.places))
  claim if succeeds and names(pins, table, id) { result is not none }

  graph.pin(pins)
  graph.pin(later_pins) catch _ {}
  removal = if is_sweep { graph.sweep(starts) } else { graph.cascade(starts) }
  removal.renumbering(table).apply(id)
}

pub fn naming_a_pinned_item_is_refused(edit graph: Graph, table: Table<A>, id: Id<A>) {
  require table.place.is_among(graph.places), id.number < table.place.size
  claim fails Refusal.pinned(number, position)
    and number == id.number
    and position == table.place.position

  graph.pin([table.id(id)])

  // Just this row is named, and no other table has it.
  spec row = table.place.first_row + id.number
  spec named = rows_in([table.id(id)])
  prove links.covers(graph.pins, row)
  prove every other: Int { links.covers(named, other) == (other == row) }
  prove every at, place in graph.places {
    if place.first_row <= row < place.first_row + place.size { at == table.place.position }
  }

  _ = graph.cascade([table.id(id)])
}

// With nothing pinned, the starts and the links alone decide.
pub fn without_pins_only_starts_count(
  graph: Graph,
  starts: [Reference],
  is_sweep: Bool,
) -> Removal {
  require graph.pins.is_empty()
  claim fails == any start in starts { start.end > start.place.size }
  claim if succeeds {
    every row, kept in result.is_kept {
      if is_sweep {
        kept == is_reachable(graph.links, rows_in(starts), row)
      } else {
        kept != is_dependent(graph.links, rows_in(starts), row)
      }
    }
  }

  if is_sweep { graph.sweep(starts) } else { graph.cascade(starts) }
}
