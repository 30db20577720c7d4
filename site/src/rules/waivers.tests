import ./helpers { Small, day_span, paving, span }

// The last closed day is day 13.
test "a project waives its road from the day that the street reopens until 60 days after that" {
  (start, waives) = each((-5, false), (13, false), (14, true), (74, true), (75, false))
  expect stretches(day_span(0, 14), [paving(9, 20, 50, start)])
    == if waives { [span(20, 50)] } else { [] }
}

test "a metre under two projects is waived once, and one beside a project isn't waived" {
  expect metres(span(0, 400), [span(200, 300), span(100, 250)]) == 200
  expect metres(span(120, 130), [span(0, 600), span(0, 600)]) == 10
  expect metres(span(100, 200), [span(0, 100), span(200, 300)]) == 0
}

test "the waived metres are those that are found one by one" (
  own: (Small, Small),
  projects: List<(Small, Small)>,
) {
  waived = projects.map(((from, size)) => span(from * 2, from * 2 + size % 5 + 1))
  along = List.filled_by(own.1 + 1, i => own.0 + i)
  expect metres(span(own.0, own.0 + own.1 + 1), waived)
    == along.count(metre => waived.any(it => it.from <= metre and metre < it.to))
}
