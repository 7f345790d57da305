// Facts about ranges that the laws' proofs need. None of them is a promise to a user.
part of proved

// These are for `ranges_compose`.

proof fn pieces_end_in_bounds<Tag>(pieces: [Range<Tag>], size: Int) {
  require are_maximal(pieces), every number in numbers_in(pieces) { number < size }
  claim every piece in pieces { piece.end.number <= size }

  if pieces.last() is some(last) {
    earlier = pieces[..pieces.size - 1]
    pieces_end_in_bounds(earlier, size)
  }
}

proof fn survivors_compose(
  first: Renumbering<A, B>,
  second: Renumbering<B, C>,
  both: Renumbering<A, C>,
  numbers: [Int],
) {
  require first.new_size() == second.old_size(), both.old_size() == first.old_size()
  require every number, target in first.targets {
    both.targets[number] == if target is some(id) { second.targets[id.number] } else { none }
  }

  claim second.surviving(first.surviving(numbers)) == both.surviving(numbers)

  if numbers.size > 0 {
    survivors_compose(first, second, both, numbers[..numbers.size - 1])
  }
}

proof fn survivors_are_unique(a: Survivors<C>, b: Survivors<C>, numbers: [Int]) {
  require a.are(numbers), b.are(numbers)
  claim a == b

  if a is :pieces(ours) and b is :pieces(theirs) { pieces_are_unique(ours, theirs) }
}

// There's only one way to cut a list of ids into the fewest ranges.
proof fn pieces_are_unique<Tag>(a: [Range<Tag>], b: [Range<Tag>]) {
  require are_maximal(a), are_maximal(b), numbers_in(a) == numbers_in(b)
  claim a == b

  if a.size > 0 and b.size > 0 {
    // Each last piece is at least as long as the other, so they're the same.
    last_piece_is_longest(a, b)
    last_piece_is_longest(b, a)
    pieces_are_unique(a[..a.size - 1], b[..b.size - 1])
  }
}

proof fn last_piece_is_longest<Tag>(a: [Range<Tag>], b: [Range<Tag>]) {
  require a.size > 0, b.size > 0, are_maximal(a), are_maximal(b), numbers_in(a) == numbers_in(b)
  claim a[a.size - 1].end == b[b.size - 1].end
  claim a[a.size - 1].start.number <= b[b.size - 1].start.number
}

// This is for `a_sweep_keeps_ranges_whole`.

proof fn a_kept_run_stays_a_run(moved: Renumbering<B, B>, start: Int, end: Int) {
  require moved.compacts(), 0 <= start <= end <= moved.old_size()
  decreases end - start
  claim if every number in start..end { moved.is_kept[number] } {
    moved.kept_before(end) == moved.kept_before(start) + end - start
      and moved.surviving(range_list(start, end))
        == range_list(moved.kept_before(start), moved.kept_before(end))
  }

  if start < end { a_kept_run_stays_a_run(moved, start, end - 1) }
}
