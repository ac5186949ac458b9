import ./fixtures { average, measured }

test "a common source adds to the average's uncertainty and leaves χ² alone, in any unit" {
  unit = each(1.0, 1e-200, 1e200)
  size = each(3.2, -3.2) * unit
  both = average([
    measured("a", 10.0 * unit, 3.0 * unit, [("beam", size)]),
    measured("b", 20.0 * unit, 4.0 * unit, [("beam", size)]),
  ])
  expect (both.value / unit).is_near(13.6, 1e-12)
  expect (both.uncertainty / unit).is_near(4.0, 1e-12)
  expect both.chi_squared.is_near(4.0, 1e-12)
}

test "a source that moves two results in opposite ways cancels" {
  both =
    average([measured("a", 0.0, 2.0, [("beam", 9.0)]), measured("b", 1.0, 2.0, [("beam", -9.0)])])
  expect both.uncertainty.is_near(2.0.sqrt(), 1e-12)
}

test "a coefficient relates own uncertainties, even if no source is common" {
  var pair = [measured("a", 0.0, 2.0, [("beam", 1.0)]), measured("b", 6.0, 2.0, [("model", 1.0)])]
  pair[0].paper.correlations["b"] = 0.5
  expect average(pair).chi_squared.is_near(36.0 / (5.0 + 5.0 - 2.0 * 2.0), 1e-12)
}

test "a source can make a correlation total" {
  own = each(0.0, 1e-5)
  pair = [measured("a", 0.0, own, [("beam", 1.0)]), measured("b", 0.0, own, [("beam", -2.0)])]
  expect average(pair) fails :impossible_correlations("b")
}

test "a total coefficient is refused, though the combined correlation wouldn't be" {
  own = each(0.0, 1.0)
  var pair = [measured("a", 0.0, own, [("beam", 1.0)]), measured("b", 0.0, 1.0, [("model", 1.0)])]
  pair[0].paper.correlations["b"] = 1.0
  expect average(pair) fails :impossible_correlations("b")
}

test "the first result at which either kind of correlation is total is blamed" {
  ids: [Str; 4] = each(["a", "b", "c", "d"], ["c", "d", "a", "b"])
  var four = [
    measured(ids[0], 0.0, 0.0, [("beam", 1.0)]),
    measured(ids[1], 0.0, 0.0, [("beam", 1.0)]),
    measured(ids[2], 0.0, 1.0, [("model", 1.0)]),
    measured(ids[3], 0.0, 1.0),
  ]
  four[2].paper.correlations[ids[3]] = 1.0
  expect average(four) fails :impossible_correlations("b")
}

test "there's no average without a result if a source is then total" {
  var three = [
    measured("a", 0.0, 1.0),
    measured("b", 0.0, 0.0, [("beam", 2.0)]),
    measured("c", 0.0, 0.0, [("beam", 3.0)]),
  ]
  three[1].paper.data_sets = three[0].paper.data_sets
  expect average(three).pivotal is [named, _] and named.id == "a" and named.band_without is none
}

test "a total that a float can't hold is refused as overflow, and not for its correlations" {
  largest = F64.max_value()
  var pair = [
    measured("a", 0.0, largest, [("beam", largest)]),
    measured("b", 0.0, 1.0, [("beam", 1.0)]),
  ]
  pair[0].paper.uncertainties.push(each(0.0, largest))
  pair[0].paper.correlations["b"] = each(0.0, 0.5)
  expect average(pair) fails :overflow
}
