// Applying two renumberings in turn equals applying their composition.
part of proved

pub fn ids_compose(first: Renumbering<A, B>, second: Renumbering<B, C>, id: Id<A>) -> Bool {
  require first.new_size() == second.old_size(), id.number < first.old_size()
  claim succeeds and result

  in_turn = if first.apply(id) is some(between) { second.apply(between) } else { none }
  in_turn == first.then(second).apply(id)
}

pub fn tables_compose(
  first: Renumbering<A, B>,
  second: Renumbering<B, C>,
  table: Vector<A, Int>,
  filler: Int,
) -> Bool {
  require first.new_size() == second.old_size(), table.size() == first.old_size()
  claim succeeds and result

  in_turn = table.renumbered(first, filler).renumbered(second, filler)
  in_turn.items == table.renumbered(first.then(second), filler).items
}

pub fn tables_compose_in_place(
  first: Renumbering<A, A>,
  second: Renumbering<A, A>,
  table: Vector<A, Int>,
) -> Bool {
  require first.new_size() == second.old_size(), table.size() == first.old_size()
  claim if first.has_no_gaps() and second.has_no_gaps() { succeeds and result }

  var in_turn = copy table, at_once = copy table
  in_turn.renumber(first)
  in_turn.renumber(second)
  both = first.then(second)

  // The inverses name the row that each place is filled from.
  first_back = first.inverse()
  second_back = second.inverse()
  both_back = both.inverse()
  prove every number in 0..both.new_size() {
    second_back.targets[number] is some(between)
      and first_back.targets[between.number] is some(source)
      and both.moves(source.number, number)
      and both_back.targets[number] == some(source)
      and in_turn.items[number] == table.at(source)
  }

  at_once.renumber(both)
  in_turn.items == at_once.items
}

pub fn ranges_compose(
  first: Renumbering<A, B>,
  second: Renumbering<B, C>,
  range: Range<A>,
) -> Bool {
  require first.new_size() == second.old_size(), range.end.number <= first.old_size()
  claim succeeds and result

  both = first.then(second)
  pieces = first.apply_to_range(range).ranges()
  spec numbers = range_list(range.start.number, range.end.number)
  proof pieces_end_in_bounds(pieces, second.old_size())
  in_turn = second.apply_to_pieces(pieces)
  at_once = both.apply_to_range(range)
  proof survivors_compose(first, second, both, numbers)
  proof survivors_are_unique(in_turn, at_once, both.surviving(numbers))
  in_turn == at_once
}
