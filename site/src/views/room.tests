const track = Rect { left: 0.0, top: 0.0, width: 500.0, height: 100.0 }
const block = Rect { left: 200.0, top: 43.0, width: 7.0, height: 14.0 }

fn column(left: F64, width: F64) -> Rect { Rect { left, top: 0.0, width, height: 100.0 } }

fn corner(taken: [Rect], owner: Rect = block) -> (F64, F64) {
  label = place(20.0, 14.0, owner, taken, track)
  (label.left, label.top)
}

test "a label goes after its block, or else in the nearest free place on the track" {
  expect corner([]) == (212.0, 43.0)
  expect corner([column(215.0, 50.0)]) == (175.0, 43.0)
  expect corner([column(140.0, 100.0)]) == (245.0, 43.0)
  expect corner([Rect { ..block, left: 100.0, width: 200.0 }]) == (193.5, 28.0)
  expect corner([], owner: Rect { ..block, left: 490.0 }) == (465.0, 43.0)
}

test "with no room, a label still goes after its block" { expect corner([track]) == (212.0, 43.0) }
