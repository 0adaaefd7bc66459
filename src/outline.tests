import ./samples { band, curve, usual_terms }

fn heights(steps: [Step]) -> List<Level> { steps.map(step => step.percent) }

test "a step is the worst run plus the margin, rounded outward" {
  runs = [curve("400:0.11 401:0.02 402:0.02 403:0.02"), curve("400:0 401:0 402:0 403:0.25")]
  expect heights(draw(runs, usual_terms, band(400, 403))) == [0.25, 0.15, 0.35]
}

test "rounding never takes a step past the limit or the ends of the scale" {
  terms = Terms { ..usual_terms, limit: :at_most(0.12), margin: 0 }
  expect heights(draw([curve("400:0.11 401:-0.2 402:-0.2")], terms, band(400, 402))) == [0.12, 0]

  mirror = Terms { ..terms, limit: :at_least(99.88) }
  expect heights(draw([curve("400:99.89 401:100.3 402:100.3 403:99.99")], mirror, band(400, 403)))
    == [99.88, 100, 99.95]
}

test "a step between two points answers to both, and not to a run that's elsewhere" {
  runs = [curve("390:9 400:0.3 410:0.1 420:9"), curve("300:9 399:9"), curve("411:9")]
  expect heights(draw(runs, usual_terms, band(404, 406))) == [0.4, 0.4]
}

test "neighbors that aren't close count only where they are, and a step with no point is the limit" {
  runs = [curve("389.999:9 400:0.1 410.001:0.3")]
  expect heights(draw(runs, usual_terms, band(399, 402))) == [0.2, 0.2, 0.5]
  mirror = Terms { ..usual_terms, limit: :at_least(98.88) }
  expect heights(draw([curve("400:99.5")], mirror, band(400, 402))) == [99.4, 98.88]
}

test "the visible range gets steps of 25 nm" {
  steps = draw([], usual_terms, band(400, 700))
  expect steps.size == 12 and steps[1].band == band(425, 450)
}

test "another run moves only the steps that it's worse than" {
  steps = draw([curve("400:0.1 403:0.1")], usual_terms, band(400, 403))
  expect heights(loosen(steps, curve("400:0 402:0 403:0.32").value, usual_terms))
    == [0.2, 0.2, 0.45]
}

test "readings that round alike give the same steps, wherever they were measured" {
  runs = each([curve("400:0.100001 402:0.15")], [curve("399.5:0.12 400.7:0.03 402.3:0.149")])
  expect heights(draw(runs, usual_terms, band(400, 402))) == [0.25, 0.25]
}
