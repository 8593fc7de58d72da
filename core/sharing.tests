fn shared(wanted: [(F64, F64)], room: F64) -> List<F64> {
  var bids = wanted.map(((size, response)) => Bid { size, response })
  share(edit bids, room)
  bids.map(bid => bid.size)
}

test "bids are cut only when they must be, and the weakest response goes first" {
  expect shared([(1.0, 1.0), (2.0, 1.0)], 4.0) == [1.0, 2.0]
  expect shared([(2.0, 1.0), (4.0, 1.0)], 4.0) == [1.0, 3.0]
  expect shared([(1.0, 1.0), (9.0, 1.0), (0.0, 0.0)], 4.0) == [0.0, 4.0, 0.0]
  expect shared([(1.0, 1.0), (900.0, 1e-200)], 4.0) == [1.0, 3.0]
  expect shared([(1.0, 1.0), (2.0, 1.0)], 0.0) == [0.0, 0.0]
}

test "the room is filled, and moving some between two bids never helps" (
  drawn: [(u8, u8); 4],
  room: u8,
) {
  wanted = drawn.map(((size, response)) => (F64(size), 1.0 + F64(response)))
  sizes = shared(wanted, F64(room))
  expect sizes.sum().is_near(min(F64(room), wanted.sum(bid => bid.0)), 1e-9)

  // How fast the squared error falls as each bid gets more.
  benefits = List.filled_by(4, i => (wanted[i].0 - sizes[i]) * wanted[i].1 * wanted[i].1)
  for i, size in sizes {
    expect 0.0 <= size <= wanted[i].0
    if size > 1e-9 { expect benefits.all(other => other <= benefits[i] + 1e-5) }
  }
}
