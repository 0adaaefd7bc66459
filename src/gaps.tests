import ./samples { band, curve, usual_terms }

// The gaps in 400 to 440 nm, in thousandths of a nanometer.
fn gaps_of(runs: [Str]) -> List<(Int, Int)> {
  find(runs.map(run => curve(run)), usual_terms, band(400, 440)).map(gap => (gap.from, gap.to))
}

test "runs fill each other's holes, in any order, up to a tie with the spacing" {
  (even, odd) = ("400:0 420:0 440:0", "410:0 430:0")
  expect gaps_of(each([even, odd], [odd, even])).is_empty()
  expect gaps_of([even, "410.001:0 430:0"]) == [(400_000, 410_001)]
}

test "only passing points count, and they may lie outside the band" {
  expect gaps_of(["395:0 405:0 415:0 425:0 435:0", "445:0.4", "442:9"]).is_empty()
  expect gaps_of(["395:0 405:0 415:0 425:0 435:0", "445:0.41"]) == [(435_000, 450_000)]
}

test "with no points near it, the whole band is a gap" {
  expect gaps_of([]) == [(390_000, 450_000)]
  expect gaps_of(["390:0 450:0"]) == [(390_000, 450_000)]
}

test "many small runs close many gaps" {
  comb = List.filled_by(101, i => "{400 + 20 * i}:0").join(" ")
  spots = List.filled_by(100, i => curve("{410 + 20 * (i * 37 % 100)}:0"))
  expect find([curve(comb)] + spots, usual_terms, band(400, 2_400)).is_empty()
  expect find([curve(comb)] + spots[1..], usual_terms, band(400, 2_400))
    == [Gap { from: 400_000, to: 420_000 }]
}
