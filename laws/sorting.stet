// Each sort puts the items in order, and keeps ties as they were. `is_reordering` says that each id
// still reaches its item. A row here is its rank and something else, since ranks can stand for any
// valid order.
part of proved

pub fn sort_is_stable(edit table: Vector<A, Int>) -> Renumbering<A, A> {
  claim never panics
  claim result.is_reordering(old table.items, table.items)
  claim result.sorts_stably(old table.items)

  table.sort()
}

pub fn sort_by_is_stable(edit table: Vector<A, (Int, Int)>) -> Renumbering<A, A> {
  claim never panics
  claim result.is_reordering(old table.items, table.items)
  claim result.sorts_stably((old table.items).map(row => row.0))

  table.sort_by(row => row.0)
}

pub fn sort_with_is_stable(edit table: Vector<A, (Int, Int)>) -> Renumbering<A, A> {
  claim never panics
  claim result.is_reordering(old table.items, table.items)
  claim result.sorts_stably((old table.items).map(row => row.0))

  table.sort_with((a, b) => a.0 < b.0)
}

// A point with a NaN goes last, whatever its other coordinate is, and the rest are in order.
pub fn sort_orders_points(edit table: Vector<A, (F64, F64)>) -> Renumbering<A, A> {
  claim result.is_reordering(old table.items, table.items)
  claim every later, point in table.items {
    every earlier in table.items[..later] {
      has_nan(point) or (not has_nan(earlier) and earlier <= point)
    }
  }

  table.sort()
}

spec fn has_nan(point: (F64, F64)) -> Bool { point.0.is_nan() or point.1.is_nan() }
