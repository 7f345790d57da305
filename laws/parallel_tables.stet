// Parallel tables line up: a renumbering that one of them gave is never refused by the other, and
// each id then reaches the same pair of rows.
part of proved

pub fn parallel_tables_follow_a_removal_and_a_sort(
  edit table: Vector<A, Int>,
  edit parallel: Vector<A, Int>,
  gone: [Id<A>],
  id: Id<A>,
) -> Id<A>? {
  require table.size() == parallel.size(), table.has(id), gone.all(other => table.has(other))
  claim succeeds and table.items.size == parallel.items.size and (result is none) == gone.has(id)
  claim if succeeds and result is some(new_id) {
    table.get(new_id) == some((old table).at(id))
      and parallel.get(new_id) == some((old parallel).at(id))
  }

  removal = table.remove(gone)
  parallel.renumber(removal)
  sort = table.sort()
  parallel.renumber(sort)
  removal.then(sort).apply(id)
}

pub fn parallel_tables_follow_an_append(
  edit table: Vector<A, Int>,
  edit parallel: Vector<A, Int>,
  other: Vector<B, Int>,
  edit other_parallel: Vector<B, Int>,
  id: Id<B>,
) -> Id<A>? {
  require table.size() == parallel.size(), other.size() == other_parallel.size(), other.has(id)
  claim succeeds
    and result is some(new_id)
    and table.get(new_id) == some(other.at(id))
    and parallel.get(new_id) == some((old other_parallel).at(id))

  renumbering = table.append(other)
  parallel.append_parallel(edit other_parallel, renumbering)
  renumbering.apply(id)
}
