# typedvec

Vectors whose indexes carry a type tag, with bulk removal, reordering and merging that return a
renumbering to apply to everything that refers to them.
