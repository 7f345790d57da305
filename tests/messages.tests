// The wording of each refusal.
import typedvec { Refusal }

fn message(refusal: Refusal) -> Text { "{refusal}" }

test message {
  :unknown_id(4, 3)   => "there's no #4 in a table of size 3"
  :wrong_size(3, 2)   => "expected a size of 3, but got 2"
  :chosen_not_kept(1) => "#1 was chosen as a duplicate, but isn't kept itself"
  :repeated_id(2)     => "#2 comes twice in the new order"
  :unfilled(1)        => "the renumbering leaves 1 place with no item"
  :not_an_append      => "the renumbering does more than append a table"
  :dangling([0, 5])   => "2 references would dangle"
  :pinned(2, 0)       => "#2 is pinned in table 0"
}
