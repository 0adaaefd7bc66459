import ./samples { band, curve, usual_terms }

fn objection_to(points: Str, terms: Terms = usual_terms) -> Objection? {
  objection(curve(points).value, terms, band(400, 420))
}

test "a tie with the margin passes and one with the spacing is close, and the least excess isn't" {
  expect objection_to("400:0.4 410:0.4 420:0.4") is none
  expect objection_to("400:0.4 410:0.400001 420:0.4")
    == :inside_margin(Point { nm: 410, percent: 0.400001 })
  expect objection_to("415:0.4 425:9") == :breaks_limit(Point { nm: 425, percent: 9 })
  expect objection_to("415:0.4 425.001:9") is none
  expect objection_to("400:0.4 410.001:0.4 420:0.4") is none
}

test "the worst point is named, and a broken limit is told from a broken margin" {
  expect objection_to("400:0.45 410:0.9 420:0.6") == :breaks_limit(Point { nm: 410, percent: 0.9 })
  expect objection_to("400:0.5 410:0.1") == :inside_margin(Point { nm: 400, percent: 0.5 })
}

test "a lower limit faces the other way" {
  terms = Terms { ..usual_terms, limit: :at_least(99) }
  expect objection_to("400:99.1 410:100.02", terms) is none
  expect objection_to("400:99.05 410:100", terms) is some(:inside_margin(_))
  expect objection_to("400:98.9 410:100", terms) is some(:breaks_limit(_))
}

test "a failure outside the band counts only if the edge lies between it and a close point" {
  expect objection_to("410:0.1 420:0.1 421:9 900:9") is none
  expect objection_to("410:0.1 419:0.1 421:9") is some(:breaks_limit(_))
  expect objection_to("420:9 430:9") is some(:breaks_limit(_))
  expect objection_to("420.001:9 430:9") is none
}
