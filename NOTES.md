# Notes

## Open questions about the spec
- **Should `apply_to_range` also count a range as one?** I took that rule to be for sweeps and
  cascades, so this call still goes through each id. For 100,000 ranges of 200,000 faces, that's
  about 37 s. README.md has a shortcut for after a sweep. To make the call itself fast, each
  renumbering would have to store more.

## Rules that must always hold
1. An index, a range or a renumbering for one table can't be used with a table of another tag.
2. A renumbered index reaches the same item as before, or its chosen duplicate, or is reported
   removed. It's reported removed only if I removed it.
3. Applying two renumberings in turn equals applying their composition.
4. Parallel tables that are given the same renumbering still line up, row for row.
5. A range stays a range only if its survivors remain contiguous and in order. Otherwise I get it in
   pieces, which hold all of its survivors, in their old order, and nothing else.
6. I'm told of every reference that now dangles, and of no other.
7. A call that's refused changes nothing. I still have every table and list that I gave it, as it
   was.
8. A sweep keeps an item exactly if it's a root or is pinned, or followed references lead to it from
   such an item.
9. A cascade removes an item exactly if I named it, or a chain of followed ids leads from it to one
   that I named.
10. After either, no followed id in a surviving row dangles. After a sweep, each followed range in a
    surviving row that wasn't empty comes back whole, with all of its items.
11. No sweep or cascade removes a pinned item. A cascade that would have to is refused.
12. With nothing pinned, a sweep or a cascade goes by its starts and the references alone, and is
    refused only for a start that's past the end.
13. If I do as README.md says, each reference reaches its own item or its chosen duplicate, or is
    reported removed.

## Other rules
- A renumbering that's skipped is caught only if a size or an id no longer fits.
- An id can be made from a bare number, and then takes whichever tag is expected.
- An id takes 64 bits, so adding an item never fails.
- A refused `append_parallel` leaves both tables as they were.
- An empty range comes back with no position, and one that's past the end of its table is refused.
- An id past the end of the old table is refused. It's never reported as removed.
- A refusal names the first fault in a list, but `renumber_ids` names an unknown id ahead of any
  reference that dangles.
- For a range that ends past the table, a refusal names the id just before the range's end, even if
  the range is empty.
- A reference to a merged item doesn't dangle, unless the chosen duplicate is removed later.
- `merge_duplicates` refuses a chain of choices, where a chosen item chose another.
- A range that was empty and one that lost all of its items are both `:empty`.
- `sort` and `sort_by` put an item last if what they compare has a NaN in it, as (1, NaN) does.
- A graph holds the sizes and references that it read. It doesn't see later changes to the tables.
- Each `graph.add` adds a separate table, even if its tag is already there.
- A `Table` from another graph is caught only by its place and size. If both match, it's taken for
  this graph's own, whatever its tag. The owner accepts that limit on rule 1.
- Pins belong to one graph. A new graph has none, and a copy has those that were made before it.
