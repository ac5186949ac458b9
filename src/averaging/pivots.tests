import random
import ./averaging { Measurement, Report, review }
import ./fixtures { average, measured }
import ./generators { add_sources, random_measurements, random_policy }

fn named_in(measurements: [Measurement]) -> List<Pivotal> { average(measurements).pivotal }

test "a lone result is named if two would take its place" {
  lone = measured("a", 0.0, 1.0, also_uses: ["x", "y"])
  on_x = measured("c", 0.0, 3.0, also_uses: ["x"])
  on_y = measured("b", 15.0, 4.0, also_uses: ["y"])
  expect named_in([lone, on_x]) == []
  expect named_in([lone, on_x, on_y]) == [
    Pivotal {
      id: "a",
      band_without: :discrepant,
      scale_factor_without: 3.0,
      lets_in: ["b", "c"],
      pushes_out: [],
    },
  ]
}

test "overflow without a result names it, and doesn't refuse the submission" {
  wild = measured("c", 1e200, 2.0, also_uses: ["x"])
  expect named_in([measured("b", 0.0, 1.0), measured("a", 0.0, 1.0, also_uses: ["x"]), wild]) == [
    Pivotal {
      id: "a",
      band_without: none,
      scale_factor_without: none,
      lets_in: ["c"],
      pushes_out: [],
    },
    Pivotal {
      id: "b",
      band_without: :ungraded,
      scale_factor_without: none,
      lets_in: [],
      pushes_out: [],
    },
  ]
}

test "there's no average without a result if the one that's left would be refused" {
  var vague = measured("b", 0.0, 1.0, also_uses: ["x"])
  vague.paper.uncertainties = [1.7e308, 1.7e308]
  expect named_in([vague]) fails :overflow
  expect named_in([measured("a", 0.0, 1.0, also_uses: ["x"]), vague]) is [named]
    and named.band_without is none
}

test "there's no average without a result if the one that's let in is too precise for its value" {
  (value, uncertainty) = each((1e30, 1.0), (1e30, 1e-30), (50.0, 1e-30))
  var pair = [measured("new", 0.0, 1.0), measured("old", value, uncertainty)]
  expect named_in(pair) fails :too_precise("old")
  pair[0].paper.replaces = ["old"]
  expect named_in(pair) is [named] and named.band_without is none and named.lets_in == ["old"]
}

test "a wild or overwhelming result leaves no trace when it's retracted" {
  (value, uncertainty) = each((1e14, 1.0), (1e30, 1e16), (50.0, 5e-13), (0.0, 1e-30), (0.0, 1e-60))
  var three = [
    measured("a", value, uncertainty),
    measured("b", 10.0, 3.0),
    measured("c", 15.0, 4.0),
  ]
  three[0].paper.correlations = Map.of_pairs([("b", 0.5), ("c", 0.5)])
  three[1].paper.correlations["c"] = 0.5

  // χ² is 25 / 13 for the other two.
  expect named_in(three) is [named] and named.id == "a" and named.scale_factor_without == 1.39
}

// The slow model can't follow numbers like these, where round-off and overflow decide.
fn make_extreme(edit measurement: Measurement, edit rng: random.Rng) {
  if rng.chance(0.1) { measurement.value *= 10.0.powi(rng.between(0, 305)) }
  if rng.chance(0.2) {
    part = 1.7 * 10.0.powi(if rng.chance(0.2) { 308 } else { rng.between(-323, 308) })
    measurement.paper.uncertainties = [part, part]
  }

  for _, edit size in measurement.paper.shared_uncertainties {
    if rng.chance(0.1) { size *= 10.0.powi(rng.between(-323, 306)) }
  }

  for _, edit coefficient in measurement.paper.correlations {
    if rng.chance(0.1) { coefficient = 1.0 - 1e-9 * rng.float() }
  }
}

fn band_of(report: Report) -> Band { report.average?.band else :ungraded }

// Returns how many of the resubmissions were refused.
fn compare_with_resubmitting(edit rng: random.Rng, has_sources: Bool = false) -> Int {
  var measurements = random_measurements(edit rng), refused = 0
  if has_sources { add_sources(edit measurements, edit rng) }
  for edit measurement in measurements { make_extreme(edit measurement, edit rng) }
  policy = random_policy(edit rng)
  report = review(measurements, policy) catch _ { return 0 }
  pivotal = report.average?.pivotal else []
  for at, measurement in measurements {
    named = pivotal.first_where(each => each.id == measurement.paper.id)
    var resubmitted = copy measurements
    resubmitted[at].paper.status = :retracted
    again = review(resubmitted, policy) catch _ {
      expect named is some(found)
        and found.band_without is none
        and found.scale_factor_without is none
      refused += 1
      continue
    }

    expect (named is none) == (band_of(again) == band_of(report))
    if named is some(found) {
      expect found.band_without == band_of(again)
      expect found.scale_factor_without == again.average?.scale_factor
    }
  }

  refused
}

test "a result is named exactly when resubmitting says so, however extreme the numbers" (
  seed: u32,
) {
  var rng = random.new(seed)
  _ = compare_with_resubmitting(edit rng, has_sources: each(false, true))
}

test "a thousand fixed submissions agree with their resubmissions, of which many are refused" {
  var rng = random.new(1), refused = 0
  for _ in 0..1000 { refused += compare_with_resubmitting(edit rng) }
  expect refused >= 50
}

test "two thousand fixed submissions with shared sources agree with their resubmissions" {
  var rng = random.new(1), refused = 0
  for _ in 0..2000 {
    refused += compare_with_resubmitting(edit rng, has_sources: true)
  }

  expect refused >= 50
}
