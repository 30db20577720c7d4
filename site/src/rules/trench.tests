import ./helpers { job, span }

test "jobs split the cost only where they overlap" {
  trench = cut([job(1, 0, 100), job(2, 60, 150)], 1000, [])
  expect trench.pieces == [
    Piece { stretch: span(0, 60), shares: [60_000, 0] },
    Piece { stretch: span(60, 100), shares: [20_000, 20_000] },
    Piece { stretch: span(100, 150), shares: [0, 50_000] },
  ]
  expect trench.charges == [80_000, 70_000]
}

test "cents that are left over go to the deepest jobs in the piece" {
  trench = cut([job(1, 0, 5), job(2, 5, 6), job(3, 5, 6), job(4, 5, 6)], 101, [])
  expect trench.charges == [505, 34, 34, 33]
}

test "road between two jobs isn't charged" {
  trench = cut([job(1, 10, 20), job(2, 30, 35)], 100, [])
  expect trench.pieces.map(piece => piece.stretch) == [span(10, 20), span(30, 35)]
  expect trench.charges == [1000, 500]
}

// Cutting it at the waiver too would give the deepest job a spare cent on each side.
test "a waiver lowers a piece's cost, and doesn't cut it in two" {
  trench = cut([job(1, 0, 3), job(2, 0, 3), job(3, 0, 3)], 10_000, [span(1, 2)])
  expect trench.pieces
    == [Piece { stretch: span(0, 3), metres_waived: 1, shares: [6667, 6667, 6666] }]
}

test "the longest street at the highest rate" {
  expect cut([job(1, 0, 20_000), job(2, 0, 20_000)], 10_000_000, []).charges
    == [100_000_000_000, 100_000_000_000]
}
