# Reviews

## 2027-01-07, after pins

**No bug found.** I called the package from a separate project, and tried:

- 30,000 generated graphs, with `add`, `follow`, `pin`, `sweep` and `cascade` in any order, cycles,
  empty tables, and empty or bad ranges. Every answer and refusal matched a model written in Python.
- 20,000 chains of removals, merges, sorts and reorderings, with many ties. Ids, a range and a
  parallel table matched that model, both step by step and by the composition.
- NaNs inside lists, arrays and records, both zeros, the extreme Ints, odd texts, optional items,
  items that can't be copied, a table appended to itself, and nested loops over one range.
- Times at one and four million rows, with patterned keys, sorted or tied input, and millions of
  small appends, ranges and pins. None was out of proportion, apart from the last point below.
- README.md's three examples, the demo, and `claim never panics` on a caller's own functions.

### For the owner to decide

These are known limits or a caller's mistakes, but most give a wrong answer with no warning. Those
about a table start from one that holds `a b c d`.

1. **A graph that's out of date can lose a pinned item.** Pin `a`, sort the table backward, and then
   apply a sweep of the same graph from no roots. That leaves `d`, and nothing is refused, since the
   size still fits. A new graph has no pins, so if you make one and forget to pin again, `a` goes
   too. The ticket wanted to pin once, but pins last only until the tables next change.
2. **Adding a table twice splits its pins.** Pin `a` through the first `Table`, and apply the
   sweep's renumbering for the second. That removes all four.
3. **Another graph's `Table` is accepted if its place and size match.** Pinning face 2 of another
   graph pinned `c` in this one. You've already accepted this limit.
4. **A renumbering that's applied twice isn't caught.** Remove `a`, and give `renumber_ids` the id
   of `c` twice over. It then reaches `b`.
5. **`sort_with` needs a strict comparison.** With `<=` on the first of each pair,
   `(1,0) (1,1) (0,2) (1,3)` became `(0,2) (1,3) (1,1) (1,0)`, so the ties were reversed. With `<`,
   `3 NaN 1 2` was left as it was.
6. **A `Removal` panics if you ask it about a table that was added after it was made,** even to the
   same graph. The message only says that a `require` wasn't met.
7. **Overlapping ranges make a sweep slow.** With 200,000 rows that each hold the range of the whole
   table, it took 30 s, and with 50,000 it took 2 s. The ticket allows that, since it counts a range
   as its length.

NOTES.md says that a refusal names the first fault in a list. That's too broad: for ids 9 and 5,
`remove` names 9, but `pin`, `sweep` and `cascade` name 5, as README.md's order of faults says.

## 2027-01-07, a second look

**No bug found.** I looked where the review above didn't, again from a separate project:

- 100,000 chains on a table that refers to itself, each of 12 appends, sorts, merges, sweeps and
  cascades, with pins carried from graph to graph. Every row had a label, and its ids, pieces and
  parallel row always reached the right ones, as did `grown_to`, `inverse` and `renumbered`. The
  first 3,000 also passed in a JavaScript build.
- Tags that look alike, and ways around the private fields. Only item 11 below got through.
- Items with a cleanup (each ran once, even after a failed `rewrite`), empty items, 160 KB items,
  borrowed keys, a comparison that answers at random, and ids and sizes of 2^56.
- Four tasks sweeping one graph, pins on a copy of a graph, and loops over stored ranges.
- `stet release` of the package and of a program that uses it, and README.md's times.

### For the owner to decide

These go on from the seven above. The first five give a surprising answer with no warning.

8. **An append's renumbering is accepted for the table's own ids, if both tables have one tag.**
   Append `x y z` to `a b`, and give `renumber_ids` the ids of `a` and `b`. They then reach `x` and
   `y`. Yet README.md says to apply each renumbering to each reference. Composing goes wrong too:
   remove `a` from `a b c` and append `x y`, and `removed.then(appended)` sends `b` to `x`. An id
   that was pushed after a change is taken for an old one in the same way, even with `grown_to`.
9. **`rewrite` on a table that refers to itself leaves its own references out of date.** Take
   `root a a1 b b1 c`, where `a1`'s parent is `a`, `b1`'s is `b` and the others' is `root`. Remove
   `a`, and rewrite each parent with `try moved.apply(…)`, as the call's comment suggests. That drops
   `a1`, and `b1` becomes its own parent. The caller has to repeat until nothing is dropped, or use
   a cascade, and nothing says so.
10. **After a merge, a range's pieces can overlap.** Deduplicate `10 10 20`, and the range of the
    whole table comes back as `#0..#1` and `#0..#2`. Adding 1 to each item of those gives `12 21`. A
    parallel `red blue green` loses `blue`, though `removed()` is empty. NOTES.md has both rules.
11. **Two aliases of one type are one tag.** With `type Vertex = Int` and `type Face = Int`, a
    vertex's id reads a face. ids.stet says that a tag can be any type.
12. **A cascade can empty a pinned row's range.** Pin a part that holds the faces `0..2`, and
    cascade from those faces. The part stays, with none. README.md warns of this.
13. **A large sort is slower than README.md suggests.** Its "1 to 2 s" fits only what's left after
    test/large.stet's removal and deduplication, under half of the 20 million, which took 3.9 s
    here. On all 20 million, `sort()` took 11.7 s, `sort_by(x => x)` 4.9 s and a List's sort 0.9 s.
14. **`range.get(n)` walks from the start.** It's an iterator's call, which README.md doesn't list.
    100,000 of them, spread over a range of a million, took 10 s.
