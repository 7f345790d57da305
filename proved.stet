// The package's laws, each stated on a function that makes the real calls. They're in laws/, with a
// file for each subject, and this file has what they share. A rule about just one call is usually a
// claim on that call. The laws are only here for their proofs, and users can't import them.
import ./graphs { Graph, Reference, Removal, Table, rows_in }
import ./ids { Id, Range }
import ./links { Link, is_dependent, is_reachable, max_rows }
import ./refusals { Refusal, names_first_unknown }
import ./renumberings { Renumbering }
import ./survivors { Survivors, are_maximal, numbers_in }
import ./typedvec
import ./vectors { Vector }

part laws/ranges, laws/changes, laws/sorting, laws/parallel_tables, laws/composition
part laws/clean_ups, laws/pins, laws/lemmas

// The tags of the laws' tables.
pub data A {}
pub data B {}
pub data C {}

// A law's closure looks its answers up in a list, so it stands for any closure that only reads. It
// fails with this if the list is too short.
pub data NoAnswer {}

fn answer<T: Copy>(answers: [T], id: Id<A>) -> T { answers.get(id.number) else fail NoAnswer {} }

// This also fails if a call hands its closure an item that isn't the id's own.
fn answer_for_item<T: Copy>(answers: [T], items: [Int], id: Id<A>, item: Int) -> T {
  if answer(items, id) != item { fail NoAnswer {} }
  answer(answers, id)
}
