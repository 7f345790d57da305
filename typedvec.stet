// Vectors whose indexes carry a type tag. Removing, deduplicating, sorting or appending returns a
// renumbering, to apply to everything that refers to the table's items.
//
// A renumbering is only for ids that existed before its change, and an append's is only for the
// appended table's. That isn't checked.

pub module

import ./graphs
import ./ids
import ./refusals { names_first_unknown }
import ./renumberings
import ./survivors
import ./vectors

part references

pub type Renumbering<From, To> = renumberings.Renumbering<From, To>

pub type Id<Tag> = ids.Id<Tag>
pub type Range<Tag> = ids.Range<Tag>
pub type Refusal = refusals.Refusal
pub type Survivors<Tag> = survivors.Survivors<Tag>
pub type Vector<Tag, T> = vectors.Vector<Tag, T>

pub type Graph = graphs.Graph
pub type Reference = graphs.Reference
pub type Removal = graphs.Removal
pub type Table<Tag> = graphs.Table<Tag>
