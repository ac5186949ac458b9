// The weighted average of correlated readings, by generalized least squares.
import ./whitening { Whitener }

pub data Reading {
  value: F64,
  uncertainty: F64,
  is_independent: Bool = false,  // It's known to be correlated with no other.
}

pub data Fit { value: F64, uncertainty: F64, chi_squared: F64, count: Size }

pub type FitError =
  | impossible_correlations(at: Size)  // between this reading and those before it
  | overflow

pub type Sample { pub readonly readings: List<Reading>, whitener: Whitener } where readings.size > 0

// `correlation` is given the positions of two different readings.
pub fn Sample.new(take readings: List<Reading>, correlation: fn(Size, Size) -> F64) -> Sample {
  require readings.size > 0
  claim if succeeds { identical(result.readings, old readings) }
  claim if fails error {
    error is :impossible_correlations(at)
      and at < (old readings).size
      and any earlier in 0..at { correlation(at, earlier) != 0.0 }
  }

  var whitener = Whitener.new()
  for at in 0..readings.size {
    if readings[at].is_independent {
      whitener.add_independent()
    } else if not whitener.add(List.filled_by(at, earlier => correlation(at, earlier))) {
      fail FitError.impossible_correlations(at)
    }
  }

  Sample { readings, whitener }
}

// Fits all the readings, or all but the one at `without`.
pub fn Sample.fit(self, without: Size? = none) -> Fit {
  require if without is some(at) { at < @readings.size and @readings.size > 1 }
  claim if @is_in_range(@solve(without)) {
    succeeds and @is_in_range(result)
  } else {
    fails :overflow
  }

  claim if succeeds {
    result.count == @readings.size - if without is none { 0 } else { 1 }
  }

  fit = @solve(without)
  if not @is_in_range(fit) { fail FitError.overflow }
  fit
}

// Whether floats could hold these readings' uncertainties, and the numbers of their fit.
fn Sample.is_in_range(self, fit: Fit) -> Bool {
  @readings.all(reading => reading.uncertainty.is_finite())
    and fit.value.is_finite()
    and fit.uncertainty.is_finite()
    and fit.uncertainty > 0.0
    and fit.chi_squared.is_finite()
}

// Subtracting a reading's share from the whole χ² would be quicker than this, but if it's far off,
// as when its unit is wrong, the rest would be lost in round-off.
fn Sample.solve(self, without: Size?) -> Fit {
  // Everything is measured from the most precise reading, in units of its uncertainty. That keeps
  // the digits of values that agree to many places, and keeps tiny units from underflowing.
  origin = @most_precise(without)
  slopes = @whitened(without, reading => origin.uncertainty / reading.uncertainty)
  var pulls = @whitened(without, reading => (reading.value - origin.value) / reading.uncertainty)
  shift = project_out(slopes, edit pulls)
  Fit {
    value: origin.value + shift * origin.uncertainty,
    uncertainty: origin.uncertainty / dot(slopes, slopes).sqrt(),
    chi_squared: dot(pulls, pulls),
    count: if without is none { @readings.size } else { @readings.size - 1 },
  }
}

// A reading that's left out has no part in the fit of the others, however far off it is.
pub proof fn left_out_is_ignored(a: Sample, b: Sample, left_out: Size) {
  require identical(a.whitener, b.whitener), a.readings.size == b.readings.size
  require left_out < a.readings.size, a.readings.size > 1
  require every at in 0..a.readings.size {
    at == left_out or identical(a.readings[at], b.readings[at])
  }

  claim if a.fit(without: left_out) returns first and b.fit(without: left_out) returns second {
    identical(first, second)
  }
}

fn Sample.most_precise(self, without: Size?) -> Reading {
  var others = copy @readings
  if without is some(at) { _ = others.remove(at) }
  others.min_by(reading => reading.uncertainty) else panic("a reading is left")
}

// Whitens one number from each reading. Leaving a reading out is the same as letting it take any
// value, so nothing is kept of the direction in which it would move the result.
fn Sample.whitened(self, without: Size?, number_of: fn(Reading) -> F64) -> List<F64> {
  var numbers = @readings.map(number_of)
  left_out = without else return @whitener.whiten(numbers)
  numbers[left_out] = 0.0
  var direction = List.filled(numbers.size, 0.0)
  direction[left_out] = 1.0

  var whitened = @whitener.whiten(numbers)
  _ = project_out(@whitener.whiten(direction), edit whitened)
  whitened
}

// Subtracts the multiple of `direction` that leaves `vector` shortest, and returns that multiple.
fn project_out(direction: [F64], edit vector: List<F64>) -> F64 {
  multiple = dot(direction, vector) / dot(direction, direction)
  for at, step in direction { vector[at] -= multiple * step }
  multiple
}

fn dot(a: [F64], b: [F64]) -> F64 {
  require a.size == b.size

  var total = 0.0
  for at, x in a { total += x * b[at] }
  total
}
