# Notes

## Open questions about the spec
- **Should a renumbering that's applied twice, or skipped, be caught?** Here it's only caught if a
  size or an id no longer fits. Applying a sort twice to a parallel table silently misaligns its
  rows. Catching that would take a version in every id, range and table, and so larger ids.
- **Should an id be made from a bare number?** Here `Id(n)` takes whichever tag is expected, so
  `faces.at(Id(vertex.number))` compiles. Code that loads references before their table needs it.
  Without it, `table.id(n)` would at least name the table.
- **Does an item that was merged into a duplicate count as a survivor of its range?** Here it does,
  since its index still reaches something. So a range over `a a b` comes back from deduplication as
  two pieces, `a` and `a b`, which read as the same three items. Counting each survivor once would
  give one range, and would silently shorten whatever the range describes.
- **Should an index be 32 bits?** The spec sets no limit on a table's size, so an index takes 64
  bits, and adding an item never fails. A mesh tool may prefer smaller references and a limit.
- **May a refused `append_parallel` use up the other table?** Here it may not, since rows that can't
  be copied would be lost. So it's called with `edit other`, unlike `append`, which is never
  refused.
- **Should an empty range have a position?** Here a range with no survivors comes back as `:empty`,
  with none, so code that keeps offsets has to choose one. But an empty range past the end, such as
  8..8 in a table of 3, is refused as out of date, where it could be `:empty` too.

## Rules that must always hold
1. An index, a range or a renumbering for one table can't be used with a table of another tag.
2. A renumbered index reaches the same item as before, or its chosen duplicate, or is reported
   removed. It's reported removed only if I removed it.
3. Applying two renumberings in turn equals applying their composition.
4. Parallel tables that are given the same renumbering still line up, row for row.
5. A range stays a range only if its survivors remain contiguous and in order. Otherwise I get it in
   pieces, which hold all of its survivors, in their old order, and nothing else.
6. I'm told of every reference that now dangles, and of no other.
7. A call that's refused changes nothing. I still have every table and list that I gave it, as it
   was.

## Other rules
- An id past the end of the old table is refused. It's never reported as removed.
- A refusal names the first fault in a list, but `renumber_ids` names an unknown id ahead of any
  reference that dangles.
- For a range that ends past the table, a refusal names the id just before the range's end, even if
  the range is empty.
- A reference to a merged item doesn't dangle, unless the chosen duplicate is removed later.
- After a merge, a parallel table keeps the row of the chosen duplicate, and drops the others.
- `merge_duplicates` refuses a chain of choices, where a chosen item chose another.
- A range that was empty and one that lost all of its items are both `:empty`.
- `sort` and `sort_by` put an item last if what they compare has a NaN in it, as (1, NaN) does.
