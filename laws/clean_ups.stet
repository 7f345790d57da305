// Sweeps and cascades. The claims on `sweep` and `cascade` are about a graph's rows and links, and
// these laws tie those to the ids and ranges that a caller gives it.
part of proved

pub proof fn a_reference_names_its_items(
  table: Table<A>,
  id: Id<A>,
  range: Range<A>,
  ids: [Id<A>],
) {
  spec one = table.id(id)
  spec run = table.range(range)
  claim one.place == table.place and one.is_id and one.start == id.number
  claim run.place == table.place and not run.is_id
  claim run.start == range.start.number and run.end == range.end.number
  claim table.ids(ids).size == ids.size
  claim every at, each_id in ids { table.ids(ids)[at] == table.id(each_id) }
}

pub fn follow_links_just_what_rows_hold(
  edit graph: Graph,
  table: Table<A>,
  rows: Vector<A, Int>,
  held: [List<Reference>],
) {
  require table.place.is_among(graph.places), held.size <= rows.size()
  require held.all(row => row.all(reference => reference.place.is_among(graph.places)))
  claim never panics
  claim succeeds
    == (rows.items.size == table.place.size and held.size == rows.items.size and every row in held {
      every reference in row { reference.end <= reference.place.size }
    })

  claim if succeeds {
    graph.links == old graph.links + links_of(table.place.first_row, held)
  }

  claim if fails { identical(graph, old graph) }
  claim if rows.items.size != table.place.size {
    fails Refusal.wrong_size(expected, actual)
      and expected == table.place.size
      and actual == rows.items.size
  } else if held.first_where(row => row.any(reference => reference.end > reference.place.size))
      is some(row) {
    fails Refusal.unknown_id(number, size)
      and row.first_where(reference => reference.end > reference.place.size) is some(first)
      and number == first.end - 1
      and size == first.place.size
  } else if fails {
    fails NoAnswer {}
  }

  graph.follow(table, rows, (id, item) => answer_for_item(held, rows.items, id, item))
}

// A link for each reference of each row in turn.
spec fn links_of(first_row: Int, held: [List<Reference>]) -> [Link] {
  last = held.last() else return []
  links_of(first_row, held[..held.size - 1]) + graphs.links_from(first_row + held.size - 1, last)
}

// Whether one of the links is for this reference, in the row with this number in the graph.
spec fn is_followed(links: [Link], row: Int, reference: Reference) -> Bool {
  any link in links {
    link.from == row and link.to == reference.rows() and link.is_id == reference.is_id
  }
}

pub proof fn each_reference_is_followed(
  table: Table<A>,
  held: [List<Reference>],
  row: Size,
  at: Size,
) {
  require table.place.first_row + held.size <= max_rows, row < held.size, at < held[row].size
  decreases held.size
  claim is_followed(
    links_of(table.place.first_row, held),
    table.place.first_row + row,
    held[row][at],
  )

  earlier = held[..held.size - 1]
  if row < earlier.size { each_reference_is_followed(table, earlier, row, at) }
}

// A followed reference in a row that survives isn't broken, whatever else the graph holds.

pub fn no_followed_id_dangles(
  graph: Graph,
  starts: [Reference],
  is_sweep: Bool,
  holders: Table<A>,
  holder: Id<A>,
  targets: Table<B>,
  target: Id<B>,
) -> Bool {
  require holder.number < holders.place.size, target.number < targets.place.size
  require starts.all(start => start.end <= start.place.size)
  claim if is_followed(graph.links, holders.place.first_row + holder.number, targets.id(target)) {
    if is_sweep or not graph.is_blocked(rows_in(starts)) {
      succeeds and result
    } else {
      fails Refusal.pinned(_, _)
    }
  }

  removal = if is_sweep { graph.sweep(starts) } else { graph.cascade(starts) }
  removal.renumbering(holders).apply(holder) is none
    or removal.renumbering(targets).apply(target) is not none
}

pub fn a_sweep_keeps_ranges_whole(
  graph: Graph,
  roots: [Reference],
  holders: Table<A>,
  holder: Id<A>,
  targets: Table<B>,
  range: Range<B>,
) -> Bool {
  require holder.number < holders.place.size, range.end.number <= targets.place.size
  require roots.all(root => root.end <= root.place.size), not range.is_empty()
  claim if is_followed(graph.links, holders.place.first_row + holder.number, targets.range(range)) {
    succeeds and result
  }

  removal = graph.sweep(roots)
  if removal.renumbering(holders).apply(holder) is none { return true }
  moved = removal.renumbering(targets)
  proof a_kept_run_stays_a_run(moved, range.start.number, range.end.number)
  moved.apply_to_range(range) is :whole(left) and left.size() == range.size()
}

// Removing a subtree leaves each other row with the parent that it had. These are the calls that
// README.md shows.
pub fn removing_a_subtree_keeps_parents(
  edit parents: Vector<A, Id<A>>,
  top: Id<A>,
) -> Renumbering<A, A> {
  require parents.has(top), parents.items.all(parent => parents.has(parent))
  claim succeeds and result.is_removed(top) and result.new_size() == parents.items.size
  claim if succeeds {
    every number, parent in old parents.items {
      if result.targets[number] is some(id) {
        some(parents.items[id.number]) == result.targets[parent.number]
      }
    }
  }

  var graph = Graph.new()
  nodes = graph.add(parents)
  graph.follow(nodes, parents, (_, parent) => [nodes.id(parent)])

  // The cascade's claims are about links, and each row has just one, which leads to its parent.
  prove graph.links.size == parents.items.size
  prove every number, link in graph.links {
    link.is_id and link.from == number and link.to.start == parents.items[number].number
  }

  moved = graph.cascade([nodes.id(top)]).renumbering(nodes)

  // A cascade leaves no followed id dangling, so a row that's kept has a parent that's kept.
  prove every number, parent in parents.items {
    if moved.is_kept[number] { moved.is_kept[parent.number] }
  }

  back = moved.inverse()
  parents.renumber(moved)

  // The inverse names the kept row that each one came from. So each still holds the old id of a
  // kept parent, and `renumber_ids` can't be refused.
  prove every number, parent in parents.items {
    back.targets[number] is some(source)
      and moved.moves(source.number, number)
      and parent == (old parents.items)[source.number]
      and parent.number < moved.old_size()
      and not moved.is_removed(parent)
  }

  typedvec.renumber_ids(edit parents.slice(parents.ids()), moved)
  moved
}
