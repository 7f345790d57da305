// Links between numbered rows, and a search along them. The standard `graph` package would limit
// the rows and links to 2^30, and would store a link for each item of a range.

// The rows from `start` up to, but not including, `end`.
internal data Span { start: Size, end: Size }

// A row's id or range. An id's span has one row.
internal data Link { from: Size, to: Span, is_id: Bool }

// Returns a link from each row to each of those that hold its id.
internal fn to_holders(links: [Link]) -> List<Link> {
  var reversed = List<Link>()
  for link in links {
    if not link.is_id { continue }
    holder = Span { start: link.from, end: link.from + 1 }
    reversed.push(Link { from: link.to.start, to: holder, is_id: true })
  }

  reversed
}

// Flags each of `size` rows that's a start, or that links lead to from one. It goes through each
// link at most once.
internal fn reached(size: Size, links: [Link], starts: [Span]) -> List<Bool> {
  index = Index.of(size, links)
  var is_reached = List.filled(size, false), pending = List<Size>()
  for span in starts { reach(edit is_reached, edit pending, span) }
  while pending.pop() is some(row) {
    var next = index.last[row]
    while next is some(at) {
      reach(edit is_reached, edit pending, links[at].to)
      next = index.previous[at]
    }
  }

  is_reached
}

// Flags a span's rows. Those that are new are pending until their own links have been followed.
fn reach(edit is_reached: [Bool], edit pending: List<Size>, span: Span) {
  for row in span.start..span.end {
    if not is_reached[row] {
      is_reached[row] = true
      pending.push(row)
    }
  }
}

// Chains together the positions of the links from each row, without a list for each.
type Index {
  // For each row, the last link from it.
  last: List<Size?>,
  // For each link, the one before it that's from the same row.
  previous: List<Size?>,
}

fn Index.of(size: Size, links: [Link]) -> Index {
  var last = List<Size?>.filled(size, none), previous = List<Size?>()
  previous.reserve(links.size)
  for at, link in links {
    previous.push(last[link.from])
    last[link.from] = at
  }

  Index { last, previous }
}
