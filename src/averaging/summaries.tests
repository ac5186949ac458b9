import random
import ./averaging { Measurement, Pivotal, Policy, Value, review }
import ./fixtures { average, measured, published_only }

// Measurements "0", "1" and so on, each with an uncertainty of 1.
fn numbered(values: [Value]) -> List<Measurement> {
  List.filled_by(values.size, at => measured("{at}", values[at], 1.0))
}

fn named_alone(id: Str, band_without: Band, scale_factor_without: F64) -> Pivotal {
  Pivotal { id, band_without, scale_factor_without, lets_in: [], pushes_out: [] }
}

fn pivotal_bands(values: [Value]) -> List<(Text, Band?)> {
  average(numbered(values)).pivotal.map(each => (each.id, each.band_without))
}

test "there's no average of no results" { expect summarize([], BandLimits {}) is none }

test "a lone result is ungraded" {
  lone = average(numbered([7.0]))
  expect lone.value == 7.0 and lone.band == :ungraded and lone.pivotal.is_empty()
}

test "an outlier stays in the average, and is named" {
  expect average(numbered([0.0, 0.0, 8.0, 0.0])) == Average {
    value: 2.0,
    uncertainty: 0.5,
    scaled_uncertainty: 2.0,
    chi_squared: 48.0,
    degrees_of_freedom: 3,
    scale_factor: 4.0,
    band: :discrepant,
    graded_on: none,
    pivotal: [named_alone("2", :consistent, 0.0)],
  }
}

test "a result is named if the band is worse without it, or can't be graded" {
  expect pivotal_bands([-1.0, 0.0, 1.0]) == [("1", :strained)]
  expect pivotal_bands([0.0, 1.0]) == [("0", :ungraded), ("1", :ungraded)]
}

test "the band without a result is graded by the policy's limits" {
  // The scale factor is 4.16 for all three, and 1.41 without the last.
  three = numbered([0.0, 2.0, 8.0])
  (consistent, strained, band_without) =
    each((1.5, 3.0, Band.consistent), (0.5, 1.5, Band.strained))
  expect average(three, BandLimits { consistent, strained }).pivotal
    == [named_alone("2", band_without, 1.41)]
  expect average(three, BandLimits { consistent: 0.5, strained: 1.4 }).pivotal == []
}

test "no single result decides the band of two distant camps" {
  expect pivotal_bands([0.0, 0.0, 9.0, 9.0]).is_empty()
}

test "a correlation counts, even between papers that share no data" {
  var pair = numbered([0.0, 2.0])
  expect average(pair).band == :strained
  pair[1].paper.correlations["0"] = 0.875
  expect average(pair).scale_factor == 4.0
  pair[1].paper.correlations["0"] = 1.0
  expect average(pair) fails :impossible_correlations("1")
}

test "an uncertainty that a float can't hold is refused" {
  var pair = numbered([0.0, 2.0])
  largest = F64.max_value()
  pair[each(0, 1)].paper.uncertainties = [largest, largest]
  expect average(pair) fails :overflow
}

// The scale factor of each pair is exactly 1.005.
test "the band is the same in GeV as in MeV" {
  in_gev = [measured("a", 80.0, 0.012), measured("b", 80.0201, 0.016)]
  in_mev = [measured("a", 80000.0, 12.0), measured("b", 80020.1, 16.0)]
  expect average(in_gev).band == average(in_mev).band
}

test "a result is named when the factor without it is halfway to the next band" {
  pair = [measured("a", 0.0, 120.0), measured("b", 201.0, 160.0)]
  var third = measured("0", 0.0, 100.0)
  third.paper.correlations["b"] = 0.2
  whole = average([third, pair[0], pair[1]])
  expect whole.band == :consistent and average(pair).band == :strained
  expect whole.pivotal.any(named => named.id == "0")
}

fn in_unit(id: Str, value: Int, uncertainty: Int, power: Int) -> Measurement {
  measured(id, F64.from_decimal(value, power), F64.from_decimal(uncertainty, power))
}

type Tenths = Int where -9 <= it <= 9

// The pair's difference has an uncertainty of 5,000, so whole numbers give its exact scale factor.
test "a factor rounds as the exact one does, in any unit, and with a third result left out" (
  offset: u32,
  power: i8,
  tenths: Tenths,
) {
  var outlier = in_unit(each("0", "c"), Int(offset) + 1_000_000, 2000, power)
  outlier.paper.correlations["b"] = F64.from_decimal(tenths, -1)
  for thousandths in 900..=1100 {
    a = in_unit("a", offset, 3000, power)
    b = in_unit("b", offset + 5 * thousandths, 4000, power)
    exact = F64.from_decimal((thousandths + 5) / 10, -2)
    expect average([a, b]).scale_factor == exact
    expect average([a, b, outlier]).pivotal is [named] and named.scale_factor_without == exact
  }
}

test "an uncertainty that overflows is refused, though two other results could be averaged" {
  var three = numbered([0.0, 3.0, 1.0])
  three[2].paper.uncertainties = [1.7e308, 1.7e308]
  expect average(three) fails :overflow
}

test "an average whose uncertainty is too small for a float is refused" {
  expect average(List.filled_by(5, at => measured("{at}", 1.0, 5e-324))) fails :overflow
}

test "the precise results are fitted with their correlations, and listed by id" {
  var three = [measured("c", 2.0, 1.0), measured("b", 1.0, 100.0), measured("a", 0.0, 1.0)]
  three[0].paper.correlations["a"] = 0.875
  whole = average(three)
  expect whole.scale_factor == 4.0 and whole.scaled_uncertainty == 4.0 * whole.uncertainty
  expect whole.graded_on == ["a", "c"] and whole.degrees_of_freedom == 1
}

test "the precise results' factor has to be larger once both are rounded" {
  // It's 1.414 for the first two, and 1.411 for all three.
  whole = average([measured("a", -1.0, 1.0), measured("b", 1.0, 1.0), measured("c", 140.8, 100.0)])
  expect whole.scale_factor == 1.41 and whole.graded_on is none and whole.degrees_of_freedom == 2
}

test "with one precise result or none, all the included results are graded" {
  one = average([measured("a", 0.0, 1.0), measured("b", 300.0, 100.0)])
  expect one.scale_factor == 3.0 and one.graded_on is none

  // Their errors nearly cancel, which puts the cutoff at 0.3.
  var opposed = numbered([0.0, 6.0])
  opposed[1].paper.correlations["0"] = -0.99
  expect average(opposed).scale_factor == 3.01 and average(opposed).graded_on is none
}

test "an uncertainty that overflows only once the precise results' factor scales it is refused" {
  var three = [measured("a", 0.0, 1e300), measured("b", 2e307, 1e300), measured("c", 1e307, 1e303)]
  three[1].paper.correlations["a"] = 0.99
  expect average(three).graded_on == ["a", "b"]
  three[1].value = 3e307
  expect average(three) fails :overflow
}

// The values have up to 19 digits, and whole numbers give the pair's exact scale factor.
test "however many digits values have, they're refused or graded nearly right" (
  seed: u32,
  power: i8,
) {
  var rng = random.new(seed)
  for digits in 1..=18 {
    first = rng.between(-9 * 10.pow(digits - 1), 9 * 10.pow(digits - 1)) * 5
    difference = rng.below(30)
    pair = [in_unit("a", first, 3, power), in_unit("b", first + difference, 4, power)]
    is_held = first.abs() < 300_000_000_000_500  // 3e14, to 12 digits
    whole = average(pair) catch problem {
      expect not is_held and "{problem}".starts_with("'a' is too precise")
      continue
    }

    expect whole.scale_factor is some(factor) and factor.is_near(F64(difference) / 5.0, 0.015)
    expect is_held
  }
}

test "the total uncertainty decides whether a result is too precise" {
  var lone = measured("a", -5e14, 3.0)
  expect average([lone]) fails :too_precise("a")
  lone.paper.shared_uncertainties["beam"] = -4.0
  expect average([lone]).uncertainty == 5.0
}

test "the first result by id that's too precise is named, after any other refusal" {
  var four = [
    measured("c", 1.0, 1e-20),
    measured("d", 1.0, 1.0),
    measured("b", 1.0, 1e-15),
    measured("a", 1.0, 1.0),
  ]
  expect average(four) fails :too_precise("b")
  four[1].value = 1e200
  expect average(four) fails :overflow
  four[1].paper.correlations["c"] = 1.0
  expect average(four) fails :impossible_correlations("d")
  expect review(four, Policy { ..published_only(), pinned: ["e"] }) fails :unknown_pin("e")
}

// Each pair's difference has an uncertainty of 200, so an odd one gives a factor that's halfway.
fn pairs_apart_by(difference: Int, first: Int, power: Int) -> List<List<Measurement>> {
  plain: List<Measurement> = [
    in_unit("a", first, 120, power),
    in_unit("b", first + difference, 160, power),
  ]
  var sharing = copy plain, correlated = copy plain
  for edit each in sharing {
    each.paper.shared_uncertainties["beam"] = F64.from_decimal(7000, power)
  }

  for edit each in correlated { each.paper.uncertainties = [F64.from_decimal(1000, power)] }
  correlated[0].paper.correlations["b"] = 0.98
  [plain, sharing, correlated]
}

test "values of up to 15 digits are graded as written, in any unit and in every factor" (
  seed: u32,
) {
  var rng = random.new(seed)
  for digits in 3..=15 {
    power = rng.between(-300, 290)
    difference = rng.below(500)

    // Some pairs are on either side of a power of ten.
    least = 10.pow(digits - 1)
    first = if rng.chance(0.2) { least - 7 } else { rng.between(least, 10 * least - 500) }
    sign = if rng.chance(0.5) { 1 } else { -1 }
    exact = F64.from_decimal((difference + 1) / 2, -2)
    vague = in_unit("c", sign * first, 1_000_000, power)
    outlier = in_unit("c", sign * (first - 1_000_000), 100, power)
    for pair in pairs_apart_by(sign * difference, sign * first, power) {
      expect average(pair).scale_factor == exact
      expect average(pair + [vague]).scale_factor == exact
      expect average(pair + [outlier], BandLimits { strained: 3.0 }).pivotal is [named]
        and named.scale_factor_without == exact
    }
  }
}
