// Renumbers lists of references in place. These aren't methods, since they only suit a renumbering
// whose old and new ids have the same tag.
part of typedvec

// Renumbers references in place. If any would dangle, it fails with their positions instead.
pub fn renumber_ids<Tag>(edit ids: [Id<Tag>], renumbering: Renumbering<Tag, Tag>) fails Refusal {
  claim never panics
  claim succeeds
    == (renumbering.knows(old ids) and every id in old ids { not renumbering.is_removed(id) })
  claim if fails Refusal.dangling(positions) { positions == renumbering.dangling(old ids) }
  claim if renumbering.knows(old ids) and fails { fails Refusal.dangling(_) }
  claim if not renumbering.knows(old ids) {
    fails refusal and names_first_unknown(refusal, old ids, renumbering.old_size())
  }

  claim if fails {
    ids == old ids
  } else {
    every position, id in old ids { some(ids[position]) == renumbering.targets[id.number] }
  }

  dangling = renumbering.find_dangling(ids)
  if not dangling.is_empty() { fail :dangling(dangling) }

  // This is why the panic below can't happen, which the prover is slow to find by itself.
  prove every position in 0..ids.size { not renumbering.is_removed(ids[position]) }
  for edit id in ids {
    id = renumbering.targets[id.number] else panic("no reference dangles")
  }
}

// Renumbers references in place, drops those that dangle, and returns the positions that they had.
pub fn renumber_or_drop<Tag>(
  edit ids: List<Id<Tag>>,
  renumbering: Renumbering<Tag, Tag>,
) -> List<Int> fails Refusal {
  claim never panics
  claim succeeds == renumbering.knows(old ids)
  claim if fails refusal {
    names_first_unknown(refusal, old ids, renumbering.old_size())
  }

  claim if fails {
    ids == old ids
  } else {
    result == renumbering.dangling(old ids)
      and ids == (old ids).filter_map(id => renumbering.targets[id.number])
  }

  positions = renumbering.find_dangling(ids)
  ids = ids.filter_map(id => renumbering.targets[id.number])
  positions
}

// Renumbers optional references in place, sets those that dangle to none, and returns their
// positions. One that was none already isn't reported.
pub fn renumber_or_clear<Tag>(
  edit links: [Id<Tag>?],
  renumbering: Renumbering<Tag, Tag>,
) -> List<Int> fails Refusal {
  claim never panics
  claim succeeds == every link in old links {
    if link is some(id) { id.number < renumbering.old_size() }
  }

  claim if fails refusal {
    names_first_unknown(refusal, (old links).filter_map(link => link), renumbering.old_size())
  } by {
    first_unknown_ignores_nones(old links, renumbering.old_size())
  }

  claim if fails {
    links == old links
  } else {
    every position, link in old links {
      links[position] == if link is some(id) { renumbering.targets[id.number] } else { none }
    }
  }

  claim if succeeds {
    result == range_list(0, links.size)
      .filter(at => (old links)[at] is some(id) and renumbering.is_removed(id))
  }

  var positions = List<Int>()
  for position, link in links {
    if link is some(id) and renumbering.apply(id) is none { positions.push(position) }
  }

  for edit link in links {
    if link is some(id) { link = renumbering.targets[id.number] }
  }

  positions
}

// Leaving out the links that are none doesn't change which id is the first unknown one.
proof fn first_unknown_ignores_nones<Tag>(links: [Id<Tag>?], size: Int) {
  claim links.filter_map(link => link).first_where(id => id.number >= size)
    == (links.first_where(link => link is some(id) and id.number >= size) else none)

  if links.size > 0 { first_unknown_ignores_nones(links[..links.size - 1], size) }
}
