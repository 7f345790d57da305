# typedvec

This is a Stet package for programs whose tables point into each other by number, as a mesh's faces
point to its vertices. Such programs tend to go wrong in two ways. A number is used with the wrong
table, or a table changes and the numbers that point into it go out of date.

To stop the first, each table has a *tag*, which is a type that names it. A row's number is an *id*
that carries the tag, so using it with another table doesn't compile. To stop the second, each call
that removes, merges, sorts or appends rows returns a *renumbering*, which says where every old id
went. The package can also [clean up several tables at once](#sweeps-and-cascades), by following the
references between them.

Add it to your project with `stet add PATH/TO/THIS/FOLDER local/typedvec`.

## Changing a table

The main job has three steps. Change a table, join the renumberings with `then`, and apply the
result to everything that depends on the table. That's usually of two kinds:

- A *parallel* table has the same tag and the same number of rows, and holds more about the same
  items, so that one id reaches a row in each. Below, the heights are parallel to the names.
- A *reference* is an id, or a range of ids, that you've stored somewhere. An id *dangles* if its
  item has been removed. Below, the route is a list of references, and its stop at Troy dangles.

```stet
import local/typedvec { Vector }

data City {}  // This is the tag. A table that has it takes only an Id<City>.

fn main() {
  var names = Vector<City, Text>.new()
  oslo = names.push("Oslo")
  troy = names.push("Troy")
  lima = names.push("Lima")
  oslo_again = names.push("Oslo")
  var heights = Vector<City, Int>.of([23, 30, 154, 25])
  var route = [oslo, troy, lima, oslo_again].list()

  removed = names.remove([troy])
  merged = names.deduplicate()
  sorted = names.sort()
  renumbering = removed.then(merged).then(sorted)

  heights.renumber(renumbering)
  dropped = typedvec.renumber_or_drop(edit route, renumbering)

  Console.print(route.map(city => "{names.at(city)} at {heights.at(city)} m").join(", "))
  Console.print("The stops at {dropped} were dangling.")
}
```
```text
Oslo at 23 m, Lima at 154 m, Oslo at 23 m
The stops at [1] were dangling.
```

Troy was removed, so its stop was dropped and reported by its position in the route. The second Oslo
was *merged* into the first, which is called its *chosen duplicate*, so that stop still works.

[demo/main.stet](demo/main.stet) is a larger example, which joins, cuts and sorts a mesh, and drops
its unused vertices. Build it with `stet build demo/main.stet -o tmp/demo`.

## The calls

### Tables, ids and ranges

A table is a `Vector<Tag, T>`, and you reach its items by an `Id<Tag>` or a `Range<Tag>`. It has the
calls `new`, `of`, `push`, `push_all`, `at`, `get`, `slice`, `has`, `size`, `ids` and `map`, and the
field `items`. `table.id(n)` checks a number from outside, and returns its id if there is one.

Give each kind of table a tag of its own, such as `data Vertex {}`. Any type can be a tag, but **two
aliases of one type are one tag.** After `type Vertex = Int` and `type Face = Int`, a vertex's id
reads a face with no error. A plain number has no tag at all. `Id(n)` takes whichever tag is
expected, so it and `table.id(n)` accept a number that you took from another table's id.

A range holds the ids from `range.start` up to, but not including, `range.end`. You can go through
them with `for id in range`. If the range is in a field or a `var`, write
`for id in copy part.range`.

| To ask a range for | Call |
|-|-|
| The id at a position, counting from 0 | `range.get(position)`, which is none outside the range |
| Its last id | `range.last()`, which is none if it's empty |
| Its count | `range.count()` or `range.size()` |
| Whether it has an id | `range.has(id)` |

### Changes

| To change a table | What the renumbering says |
|-|-|
| `remove(ids)`, `retain(keep)` | Some ids are removed, and the rest close up. |
| `rewrite(change)` | The same, for rows that are replaced or removed, as rows of references to another table are. |
| `deduplicate()`, `deduplicate_by(key)` | Each id goes to the first equal item in the whole table. |
| `merge_duplicates(choose)` | Each id goes to the duplicate that you choose for it. |
| `sort()`, `sort_by(key)`, `sort_with(before)` | The ids follow a stable sort. |
| `reorder(ids)` | The ids follow the order that you list. |
| `append(other)` | The other table's ids, of any tag, become ids of this one. It isn't for this one's own ids. |

Give `sort_with` a strict comparison, such as `a < b`, since `a <= b` can reverse ties. If there may
be a NaN, use `sort` or `sort_by`, since with `a < b` it can leave the other items out of order.

### Renumberings

| To apply a renumbering `r` to | Call |
|-|-|
| An id | `r.apply(id)`, which is none if its item was removed |
| A list of ids | `r.apply_to_ids(ids)`, or `r.find_dangling(ids)` for the positions that dangle |
| A list of ids, in place | `typedvec.renumber_ids(edit ids, r)`, which fails if any would dangle. `renumber_or_drop` drops those, `renumber_or_clear` sets optional ones to none, and both return their positions. |
| A range | `r.apply_to_range(range)`, which is `:whole(range)`, `:pieces(ranges)` or `:empty`. [After a merge](#after-a-merge), the pieces can overlap. |
| A range that's in pieces | `r.apply_to_pieces(ranges)`, which joins those that meet again |
| A parallel table | `table.renumber(r)`, or after an append `table.append_parallel(edit other, r)`, which leaves `other` empty |
| A parallel table that would have gaps | `table.renumbered(r, filler)`, which returns a copy |
| Another renumbering | `r.then(next)`, or `r.grown_to(size).then(next)` if the table grew in between, by a push or an append |

`r.removed()` lists the ids that were removed, `r.inverse()` maps new ids back to old ones, and
`Renumbering.identity<Tag>(size)` changes nothing.

### Refusals and panics

A call is *refused*, and fails with a `Refusal`, if an id is past the end of its table or sizes
don't match. So an id that the old table never had isn't reported as removed. A tag tells tables
apart, but not one table before and after a change, so see
[Reaching the right item](#reaching-the-right-item) for the mistakes that aren't refused.

A few mistakes panic instead. `at` and `slice` panic past the end of the table, as a List's index
does. So does making an id from a negative number, making a range that ends before it starts, or
giving `identity` or `grown_to` a negative size.

To prove that your own function can't panic, write `claim never panics` on it. `must not panic`
rejects most of the package's calls, since it doesn't accept their proofs.

## Reaching the right item

### Which ids a renumbering is for

**A renumbering is only for ids that existed before its change, and an append's is only for the
appended table's.** Apply it exactly once to each of those, and to no others. This isn't checked.
Any id with the right tag is accepted if it's in range, even one that has been renumbered already,
and then reaches some other item.

So an append leaves the table's own ids as they are, and an id from `push` needs only the
renumberings that come after it. The same goes for ranges, and for `then`. Keep one renumbering for
each side of an append, and take the table's own past it with `grown_to`, never with `then`.

```stet
import local/typedvec { Id, Vector }

data Word {}

fn main() {
  var words = Vector<Word, Text>.of(["a", "b", "c"])
  more_words = Vector<Word, Text>.of(["x", "y"])
  our_ids = words.ids().list()
  their_ids = more_words.ids().list()

  removed = words.remove([our_ids[0]])
  appended = words.append(more_words)
  sorted = words.sort_with((a, b) => a > b)

  // Our ids skip the append, and theirs skip the removal.
  for_ours = removed.grown_to(appended.new_size()).then(sorted)
  for_theirs = appended.then(sorted)

  ours = shown(for_ours.apply_to_ids(our_ids))
  theirs = shown(for_theirs.apply_to_ids(their_ids))
  Console.print("In {words.items.join(" ")}, our ids are {ours}, and theirs are {theirs}.")
}

fn shown(ids: [Id<Word>?]) -> Text {
  ids.map(id => if id is some(kept) { "{kept.number}" } else { Text("-") }).join(" ")
}
```
```text
In y x c b, our ids are - 3 2, and theirs are 1 0.
```

Without the removal, our ids would need only `sorted`.

### A table that refers to itself

**Dropping rows renumbers the table again, and leaves the ids inside it out of date.** That goes for
the ids that `rewrite` has just written, too. So if it drops the rows whose parent dangles, a row
that's left can end up with the wrong parent, or as its own.

To remove a subtree of any depth, first find all of its rows with a [cascade](#sweeps-and-cascades).
Then apply that one renumbering to the rows, and to the ids inside them, none of which can dangle.

```stet
import local/typedvec { Graph, Id, Vector }

data Node {}

fn main() {
  var names = Vector<Node, Text>.of(["root", "a", "a1", "a11", "b", "b1", "c"])
  var parents = Vector<Node, Id<Node>>.of([Id(0), Id(0), Id(1), Id(2), Id(0), Id(4), Id(0)])
  old_ids = names.ids().list()
  a = old_ids[1]

  var graph = Graph.new()
  nodes = graph.add(parents)
  graph.follow(nodes, parents, (_, parent) => [nodes.id(parent)])
  moved = graph.cascade([nodes.id(a)]).renumbering(nodes)

  names.renumber(moved)
  parents.renumber(moved)  // This moves the rows, and the next line updates the ids in them.
  typedvec.renumber_ids(edit parents.slice(parents.ids()), moved)

  Console.print("That leaves {names.items.join(" ")}.")
  Console.print("The parents are {parents.items.map(id => "{id.number}").join(" ")}.")
  Console.print("The old ids went to {shown(moved.apply_to_ids(old_ids))}.")
}

fn shown(ids: [Id<Node>?]) -> Text {
  ids.map(id => if id is some(kept) { "{kept.number}" } else { Text("-") }).join(" ")
}
```
```text
That leaves root b b1 c.
The parents are 0 0 1 0.
The old ids went to 0 - - - 1 2 3.
```

If the parent is a field of a larger row, update it after `renumber`, with
`rewrite(row => Row { ..row, parent: try moved.apply(row.parent) })`. That now drops no row.

### After a merge

**A range's pieces list a chosen duplicate once for each of the range's old items that went to it,
so they can overlap.** That lets you read them as the items that the range had. To edit each item
just once, gather the ids in a Set first.

**A parallel table keeps only the chosen duplicate's row.** The other rows are dropped, but they
aren't reported as removed, since their ids still reach the duplicate. Both rules hold for
`deduplicate`, `deduplicate_by` and `merge_duplicates`, and for any composition that includes one.

```stet
import local/typedvec { Vector }

data Item {}

fn main() {
  var sizes = Vector<Item, Int>.of([10, 10, 20])
  var colors = Vector<Item, Text>.of(["red", "blue", "green"])
  everything = sizes.ids()

  merged = sizes.deduplicate()
  colors.renumber(merged)
  pieces = merged.apply_to_range(everything).ranges()
  for id in Set.of(pieces.flat_map(piece => piece.list())) { sizes.at(id) += 1 }

  Console.print("The range {everything} is now in the pieces {pieces}.")
  Console.print("Adding 1 to each item once gives {sizes.items}.")
  kept = colors.items.join(" and ")
  Console.print("The colors are {kept}, and the ids that were removed are {merged.removed()}.")
}
```
```text
The range #0..#3 is now in the pieces [#0..#1, #0..#2].
Adding 1 to each item once gives [11, 21].
The colors are red and green, and the ids that were removed are [].
```

## Sweeps and cascades

A *sweep* keeps the items that you give it as *roots*, and all that a kept row refers to, and
removes the rest. A *cascade* removes the items that you name, and every row that holds the id of a
removed one. A sweep's roots and a cascade's named items are both called its *starts*. Neither
ever removes an item that you've [*pinned*](#pins).

For either one, you first tell a `Graph` which tables take part, and which references to *follow*.
You get back an ordinary renumbering for each table, and no table changes until you apply those.

```stet
import local/typedvec { Graph, Id, Vector }

data City {}
data Road {}

fn main() {
  var names = Vector<City, Text>.new()
  troy = names.push("Troy")
  oslo = names.push("Oslo")
  bern = names.push("Bern")
  var ends = Vector<Road, List<Id<City>>>.new()
  ends.push([troy, bern])
  highway = ends.push([oslo, bern])

  // Say which tables take part, and which references to follow.
  var graph = Graph.new()
  cities = graph.add(names)
  roads = graph.add(ends)
  graph.follow(roads, ends, (_, road) => cities.ids(road))

  cascaded = graph.cascade([cities.id(troy)])
  Console.print("Removing Troy would close the roads {cascaded.renumbering(roads).removed()}.")

  swept = graph.sweep([roads.id(highway)])
  moved = swept.renumbering(cities)
  names.renumber(moved)
  ends.renumber(swept.renumbering(roads))
  for road in ends.ids() { typedvec.renumber_ids(edit ends.at(road), moved) }
  Console.print("The sweep left {names.items.join(" and ")}, and the roads {ends.items}.")
}
```
```text
Removing Troy would close the roads [#0].
The sweep left Oslo and Bern, and the roads [[#0, #1]].
```

| Call | What it does |
|-|-|
| `graph.add(rows)` | Has a table take part, and returns a `Table<Tag>` that stands for it in this graph. |
| `table.id(id)`, `table.ids(ids)`, `table.range(range)` | Makes a `Reference` to that table, or for `ids` a list of them. One list can mix tables. |
| `graph.follow(table, rows, (id, row) => references)` | Reads the references to follow from each row. Others keep nothing and remove nothing. |
| `graph.pin(items)` | Has this graph's later sweeps and cascades leave those items alone. See [Pins](#pins). |
| `graph.sweep(roots)` | Returns a `Removal` of all that the roots and pins don't lead to. A kept row's range keeps every item in it. |
| `graph.cascade(named)` | Returns a `Removal` of the named items, and all that leads to them by ids. A row's range only shrinks. It's refused if any of them is pinned. |
| `removal.renumbering(table)` | Makes that table's renumbering, even if it lost nothing. Survivors keep their order. |

### What a graph can't check

**Use a `Table` only with the `Graph` that returned it.** One from another graph compiles, and is
caught only by its place and size. It panics if those differ. If they match, it's silently taken for
this graph's own, even with another tag, so you could pin or remove the wrong table's items. A
`Removal` also panics on a `Table` that was added after it was made.

**Once the tables have changed, make a new graph.** A graph can answer many sweeps and cascades, but
it only knows the sizes and references that it read. If you sort a table and then apply a sweep of
the old graph, you can lose the wrong items, even one that you pinned. A new graph has no pins, so
pin the items again, by their new ids.

**Add each table once.** Parallel tables count as one, so `add` just one of them, and call `follow`
with that `Table` for each one that holds references. A second `add` makes a separate table, with
its own references and pins, so its renumbering can remove an item that you pinned in the first.

### What a graph refuses

An id or a range past the end of its table is refused, even in a row that would go. Of several
faults, you get the first in this order:

1. Those in rows, from the `follow` that reads them. It refuses a parallel table of the wrong size,
   and then goes through the rows in order. For each, it passes on your closure's failure, or
   refuses the first bad reference in its list. A `follow` that fails adds no references.
2. Those in the starts, from `sweep` or `cascade`. It takes the table that was added first, and
   names the lowest id, so the order of the starts doesn't matter. A range counts as the id just
   before its end. `pin` refuses its items in the same way, and then pins none of them.
3. A pinned item that a `cascade` would remove.

### Pins

*Pin* an item that has to outlast every sweep and cascade, such as a default material or a
program's entry point.

```stet
import local/typedvec { Graph, Vector }

data Material {}

fn main() {
  var names = Vector<Material, Text>.new()
  names.push("brass")
  plain = names.push("plain")

  var graph = Graph.new()
  materials = graph.add(names)
  graph.pin([materials.id(plain)])

  _ = graph.cascade([materials.range(names.ids())]) catch refusal { Console.print("{refusal}") }
  names.renumber(graph.sweep([]).renumbering(materials))
  Console.print("The sweep left {names.items.join(" and ")}.")
}
```
```text
#1 is pinned in table 0
The sweep left plain.
```

- You can pin ids and ranges in any of a graph's tables, before or after `follow`. A range pins each
  item in it. Pins add up, their order and repeats make no difference, and there's no way to unpin.
- A sweep treats a pinned item as a root, so it also keeps all that the item refers to.
- A cascade is refused with `:pinned(number, table)` if you name a pinned item, by its id or within
  a range. Tables count from 0, in the order that you added them. Of several, it names the lowest id
  in the earliest table.
- If you name none, but a chain of followed ids leads from a pinned row to an item that you did
  name, the cascade is refused in the same way. That row could neither go, nor stay without
  dangling. A pinned row's range can still shrink, even to nothing, so pin its items too if they
  have to stay.
- Pins don't change a `Removal` that you already have, or affect what you do to a table directly.

## Speed

Apart from the sorts, a call takes time in proportion to the table, list or range that it goes
through, and `append` only goes through what it adds. These times are for a table of random Ints.
Each runs from the best to the worst that has been measured, on more than one machine.

| Call | Rows | Time |
|-|-|-|
| `retain`, removing a third of the rows | 20 million | 0.13 to 0.2 s |
| `deduplicate`, of what that leaves | 13.3 million | 1.2 to 2.6 s |
| `sort`, of what that leaves | 8.4 million | 1.5 to 4 s |
| `sort`, of the whole table | 20 million | 5 to 12 s |

A range's `get`, `last`, `count`, `size` and `has` take a time that doesn't depend on its length.
That's for a `Range`, since generic code that only knows it as an `Iterator` still walks it.

A sweep or a cascade takes time in proportion to the rows, references, starts and pins, or at worst
to sorting them. A range counts as one, however long it is. A chain of five million rows takes about
0.4 s and 400 MB, including making the graph, and a million rows that each hold a long range take
under 0.1 s.

`apply_to_range` goes through each id of the range that you give it. For very many long ranges,
there's a shortcut after a sweep. A kept row's followed range is still whole and the same size, so
if it isn't empty, just `apply` the renumbering to `range.start`.

## What's proved

Each rule here is a claim on the call that it's about, or a law in the file that's named beside its
subject. All of the code is generic. Unless a rule says otherwise, it's proved for items that are
Ints, pairs of Ints or ids, and for the closures in those laws, which only read. The proofs assume
that Stet's standard library, whose sorts and Map are used here, works as it says.

**Ids and ranges** ([laws/ranges.stet](laws/ranges.stet))
- A range's `get`, `last`, `count` and `has` give the right answers, and never panic.

**Changes to a table** ([laws/changes.stet](laws/changes.stet), and the sorts' laws below)
- After a removal, a deduplication, a merge, a sort or an append, an id reaches the same item as
  before, or its chosen duplicate. It's reported removed exactly if you removed it. That's for the
  ids that [the renumbering is for](#which-ids-a-renumbering-is-for), and it's also proved for both
  sides of the removal, append and sort that are shown there.

**Sorting** ([laws/sorting.stet](laws/sorting.stet))
- `sort`, `sort_by` and `sort_with` put a table of any size in order and keep ties as they were,
  when what they compare is an Int, and `sort_with` compares it with `<`.
- `sort` puts pairs of floats in order, with those that have a NaN last.

**Parallel tables** ([laws/parallel_tables.stet](laws/parallel_tables.stet))
- `renumber`, `renumbered` and `append_parallel` put each row that's kept at its new id, so parallel
  tables line up.

**References** (the claims in [renumberings.stet](renumberings.stet) and
[references.stet](references.stet))
- The positions that are reported as dangling are exactly those of references to removed items.
- A range comes back whole exactly if it has survivors and they're contiguous and in order.
  Otherwise its pieces hold just its survivors, in their old order, and none could be joined to
  the next.

**Composition** ([laws/composition.stet](laws/composition.stet))
- Applying two renumberings in turn equals applying their composition, for ids, ranges and tables.
  With `renumbered`, use the same filler each time. With `renumber`, neither may leave a gap.

**Refusals and panics** (the claims on each call)
- A call that fails leaves each table or list that it would have edited as it was. For
  `append_parallel`, that's both tables.
- A refusal names a fault that's really there, with the right ids and sizes. Of several ids past the
  end, a table or a renumbering names the first in your list.
- No call in the three tables under [The calls](#the-calls) panics by itself, unless it's given a
  negative size or memory runs out.

The last two subjects are proved for one graph, with its own `Table`s and pins, and the rows as it
read them. [What a graph can't check](#what-a-graph-cant-check) is up to you.

**Sweeps and cascades** ([laws/clean_ups.stet](laws/clean_ups.stet))
- `follow` adds exactly the references that your closure returns.
- A sweep keeps an item exactly if it's a root or is pinned, or followed references lead to it from
  such an item.
- A cascade removes an item exactly if you named it, or a chain of followed ids leads from it to one
  that you named.
- After either, survivors keep their order, and no followed id in a surviving row dangles. After a
  sweep, a surviving row's followed ranges come back whole, at their old sizes, unless they were
  empty.
- Removing a subtree [as shown](#a-table-that-refers-to-itself) is never refused if its top and each
  parent are in the table, and each row that's left has the new id of the parent that it had.
- `follow`, `pin`, `sweep` and `cascade` fail exactly if there's a fault, and name the first in
  [the order above](#what-a-graph-refuses). A `follow` or a `pin` that fails leaves the graph as it
  was.

**Pins** ([laws/pins.stet](laws/pins.stet))
- No sweep or cascade removes a pinned item. A cascade from valid starts is refused exactly if it
  would have to remove one, and [Pins](#pins) says which it names. With nothing pinned, the starts
  and the references alone decide what goes.
- A new graph has no pins. `pin` adds exactly those that you give it, and `add` and `follow` leave
  them as they are.

## What's only tested

- That mixing up tags doesn't compile is tested by test/mixups.sh, for what the calls take and what
  they return. test/tags.sh checks that no call invents a link between two tags.
- Sorting by texts, pairs, floats or a key that can fail is tested, with ties, on up to 5,000 rows.
- Items of other types, such as texts, floats and values that can't be copied, are tested.
- The wording of a refusal is tested, and so is which of several repeats or bad choices it names.
- That `renumbered` puts your filler in each gap is tested.
- Looping over a range, and small calls such as `id`, `ids` and `map`, are tested.
- The mistakes that this page says will panic are checked at run time, and each panic is tested.
- Speed is only tested. test/large.stet changes a million rows. test/chains.stet sweeps and cascades
  five million rows, 2,500,000 pins and half a million tables, and test/overlaps.stet up to a
  million long ranges, in many shapes and orders. A range's `get`, `last` and `count` are tried on
  up to 2^56 ids.
- The programs on this page are run by test/readme.sh, which checks what they print.

The package is also tested against slow models. Every bulk change is tried in generated chains,
which follow the ids, ranges and parallel rows of the first table and of each appended one, and have
calls that are refused. Sweeps and cascades are tried on generated tables and pins.
