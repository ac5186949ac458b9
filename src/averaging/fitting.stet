// The weighted average of correlated readings, by generalized least squares.
import ./digits { unless_negligible }
import ./whitening { Whitener }

pub data Reading {
  value: F64,
  remainder: F64 = 0.0,  // the part of the value that's too fine for its float to hold
  uncertainty: F64,
  is_independent: Bool = false,  // It's known to be correlated with no earlier one.
}

// The floats of close values differ exactly, which leaves room for their remainders.
fn Reading.minus(self, other: Reading) -> F64 {
  (@value - other.value) + unless_negligible(@remainder - other.remainder, @uncertainty)
}

pub data Fit { value: F64, uncertainty: F64, chi_squared: F64, count: Size }

// How a fit's value depends on one reading's.
pub data Influence {
  weight: F64,

  // The weight, with each of the two values in units of its uncertainty. Unlike a weight times an
  // uncertainty, this can't overflow.
  leverage: F64,
}

pub type FitError =
  | impossible_correlations(at: Size)  // between this reading and those before it
  | overflow

pub type Sample { pub readonly readings: List<Reading>, whitener: Whitener } where readings.size > 0

// `correlation` is given the position of a reading, and then that of an earlier one.
pub fn Sample.new(take readings: List<Reading>, correlation: fn(Size, Size) -> F64) -> Sample {
  require readings.size > 0
  claim if succeeds { identical(result.readings, old readings) }
  claim if fails error {
    error is :impossible_correlations(at)
      and at < (old readings).size
      and any earlier in 0..at { correlation(at, earlier) != 0.0 }
  }

  var whitener = Whitener.new()
  for at in 0..readings.size {
    if readings[at].is_independent {
      whitener.add_independent()
    } else if not whitener.add(List.filled_by(at, earlier => correlation(at, earlier))) {
      fail FitError.impossible_correlations(at)
    }
  }

  Sample { readings, whitener }
}

pub fn Sample.fit(self) -> Fit {
  claim if @is_in_range(@solve()) { succeeds and @is_in_range(result) } else { fails :overflow }
  claim if succeeds { result.count == @readings.size }

  fit = @solve()
  if not @is_in_range(fit) { fail FitError.overflow }
  fit
}

// Whether floats could hold these readings' uncertainties, and the numbers of their fit.
fn Sample.is_in_range(self, fit: Fit) -> Bool {
  @readings.all(reading => reading.uncertainty.is_finite())
    and fit.value.is_finite()
    and fit.uncertainty.is_finite()
    and fit.uncertainty > 0.0
    and fit.chi_squared.is_finite()
}

// Everything is measured from the most precise reading, in units of its uncertainty. That keeps the
// digits of values that agree to many places, and keeps tiny units from underflowing.
fn Sample.origin(self) -> Reading {
  @readings.min_by(reading => reading.uncertainty) else panic("there's a reading")
}

fn Sample.solve(self) -> Fit {
  origin = @origin()
  slopes = @whitened(reading => origin.uncertainty / reading.uncertainty)
  var pulls = @whitened(reading => reading.minus(origin) / reading.uncertainty)
  shift = project_out(slopes, edit pulls)
  remainder = unless_negligible(origin.remainder, origin.uncertainty)
  Fit {
    value: origin.value + (remainder + shift * origin.uncertainty),
    uncertainty: origin.uncertainty / dot(slopes, slopes).sqrt(),
    chi_squared: dot(pulls, pulls),
    count: @readings.size,
  }
}

// Returns one for each reading.
pub fn Sample.influences(self) -> List<Influence> {
  origin = @origin()
  ratios = @readings.map(reading => origin.uncertainty / reading.uncertainty)
  slopes = @whitener.whiten(ratios)
  precision = dot(slopes, slopes)
  solved = @whitener.regression_weights(slopes)  // the inverse correlations, times the ratios
  List.filled_by(solved.size, at => Influence {
    weight: solved[at] * ratios[at] / precision + 0.0,  // Adding 0 turns -0 into 0.
    leverage: solved[at] / precision.sqrt(),
  })
}

// The uncertainty of a sum of errors that have these signed sizes, and the readings' correlations.
pub fn Sample.uncertainty_of_sum(self, sizes: [F64]) -> F64 { @whitener.uncertainty_of_sum(sizes) }

// Whitens one number from each reading.
fn Sample.whitened(self, number_of: fn(Reading) -> F64) -> List<F64> {
  @whitener.whiten(@readings.map(number_of))
}

// Subtracts the multiple of `direction` that leaves `vector` shortest, and returns that multiple.
fn project_out(direction: [F64], edit vector: List<F64>) -> F64 {
  multiple = dot(direction, vector) / dot(direction, direction)
  for at, step in direction { vector[at] -= multiple * step }
  multiple
}

fn dot(a: [F64], b: [F64]) -> F64 {
  require a.size == b.size

  var total = 0.0
  for at, x in a { total += x * b[at] }
  total
}
