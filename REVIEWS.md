# Reviews

## 2027-01-07, after pins

**No bug found.** I called the package from a separate project, and tried:

- 30,000 generated graphs, with `add`, `follow`, `pin`, `sweep` and `cascade` in any order, cycles,
  empty tables, and empty or bad ranges. Every answer and refusal matched a model written in Python.
- 20,000 chains of removals, merges, sorts and reorderings, with many ties. Ids, a range and a
  parallel table matched that model, both step by step and by the composition.
- NaNs inside lists, arrays and records, both zeros, the extreme Ints, odd texts, optional items,
  items that can't be copied, a table appended to itself, and nested loops over one range.
- Times at one and four million rows, with patterned keys, sorted or tied input, and millions of
  small appends, ranges and pins. None was out of proportion, apart from the last point below.
- README.md's three examples, the demo, and `claim never panics` on a caller's own functions.

### For the owner to decide

These are known limits or a caller's mistakes, but most give a wrong answer with no warning. Those
about a table start from one that holds `a b c d`.

1. **A graph that's out of date can lose a pinned item.** Pin `a`, sort the table backward, and then
   apply a sweep of the same graph from no roots. That leaves `d`, and nothing is refused, since the
   size still fits. A new graph has no pins, so if you make one and forget to pin again, `a` goes
   too. The ticket wanted to pin once, but pins last only until the tables next change.
2. **Adding a table twice splits its pins.** Pin `a` through the first `Table`, and apply the
   sweep's renumbering for the second. That removes all four.
3. **Another graph's `Table` is accepted if its place and size match.** Pinning face 2 of another
   graph pinned `c` in this one. You've already accepted this limit.
4. **A renumbering that's applied twice isn't caught.** Remove `a`, and give `renumber_ids` the id
   of `c` twice over. It then reaches `b`.
5. **`sort_with` needs a strict comparison.** With `<=` on the first of each pair,
   `(1,0) (1,1) (0,2) (1,3)` became `(0,2) (1,3) (1,1) (1,0)`, so the ties were reversed. With `<`,
   `3 NaN 1 2` was left as it was.
6. **A `Removal` panics if you ask it about a table that was added after it was made,** even to the
   same graph. The message only says that a `require` wasn't met.
7. **Overlapping ranges make a sweep slow.** With 200,000 rows that each hold the range of the whole
   table, it took 30 s, and with 50,000 it took 2 s. The ticket allows that, since it counts a range
   as its length.

NOTES.md says that a refusal names the first fault in a list. That's too broad: for ids 9 and 5,
`remove` names 9, but `pin`, `sweep` and `cascade` name 5, as README.md's order of faults says.
