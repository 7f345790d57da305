# Notes

## Rules that must always hold
1. An index, a range or a renumbering for one table can't be used with a table of another tag. The
   owner accepts one limit on this, which README.md describes: a `Table` from another graph.
2. If I do as README.md says, a renumbered index reaches the same item as before, or its chosen
   duplicate, or is reported removed. It's reported removed only if I removed it.
3. Applying two renumberings in turn equals applying their composition.
4. Parallel tables that are given the same renumbering still line up, row for row.
5. A range stays a range only if its survivors remain contiguous and in order. Otherwise I get it in
   pieces, which hold all of its survivors, in their old order, and nothing else.
6. I'm told of every reference that now dangles, and of no other.
7. A call that's refused changes nothing. I still have every table and list that I gave it, as it
   was. For `append_parallel`, that's both tables.
8. A sweep keeps an item exactly if it's a root or is pinned, or followed references lead to it from
   such an item.
9. A cascade removes an item exactly if I named it, or a chain of followed ids leads from it to one
   that I named.
10. After either, no followed id in a surviving row dangles. After a sweep, each followed range in a
    surviving row that wasn't empty comes back whole, with all of its items.
11. No sweep or cascade removes a pinned item. A cascade that would have to is refused. Otherwise
    either is refused only for a start that's past the end.

## Other rules
- A renumbering that's skipped is caught only if a size or an id no longer fits.
- An id takes 64 bits, so adding an item never fails.
- A range that was empty and one that lost all of its items both come back as `:empty`, which has no
  position.
- A range that ends past its table is refused even if it's empty, and the refusal names the id just
  before the range's end.
- Except in `pin`, `sweep` and `cascade`, which name the lowest id in the earliest table, a refusal
  names the first fault in a list. But `renumber_ids` names an unknown id ahead of any reference
  that dangles.
- A reference to a merged item doesn't dangle, unless the chosen duplicate is removed later.
- `merge_duplicates` refuses a chain of choices, where a chosen item chose another.
- `sort` and `sort_by` put an item last if what they compare has a NaN in it, as (1, NaN) does.
- A copy of a graph has the pins that were made before it. After that, each has its own.
