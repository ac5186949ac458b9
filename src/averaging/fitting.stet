// The weighted average of correlated readings, by generalized least squares.
import ./whitening { Whitener }

pub data Reading { value: F64, uncertainty: F64 }
pub data Fit { value: F64, uncertainty: F64, chi_squared: F64, count: Size }

pub type FitError =
  | impossible_correlations(at: Size)  // between this reading and those before it
  | overflow

pub type Sample { readings: List<Reading>, whitener: Whitener } where readings.size > 0

// `correlation` is given the positions of two different readings.
pub fn Sample.new(take readings: List<Reading>, correlation: fn(Size, Size) -> F64) -> Sample {
  require readings.size > 0

  var whitener = Whitener.new()
  for at in 0..readings.size {
    if not whitener.add(List.filled_by(at, earlier => correlation(at, earlier))) {
      fail FitError.impossible_correlations(at)
    }
  }

  Sample { readings, whitener }
}

pub fn Sample.fit(self) -> Fit {
  // Everything is measured from the most precise reading, in units of its uncertainty. That keeps
  // the digits of values that agree to many places, and keeps tiny units from underflowing.
  origin = @readings.min_by(reading => reading.uncertainty) else panic("a sample isn't empty")
  slopes = @whitener.whiten(@readings.map(reading => origin.uncertainty / reading.uncertainty))
  var pulls = @whitener.whiten(@readings.map(reading => pull(reading, origin)))
  shift = project_out(slopes, edit pulls)
  fit = Fit {
    value: origin.value + shift * origin.uncertainty,
    uncertainty: origin.uncertainty / dot(slopes, slopes).sqrt(),
    chi_squared: dot(pulls, pulls),
    count: @readings.size,
  }

  if not (fit.value.is_finite() and fit.uncertainty.is_finite() and fit.chi_squared.is_finite()) {
    fail FitError.overflow
  }

  fit
}

fn pull(reading: Reading, origin: Reading) -> F64 {
  (reading.value - origin.value) / reading.uncertainty
}

// Subtracts the multiple of `direction` that leaves `vector` shortest, and returns that multiple.
fn project_out(direction: [F64], edit vector: List<F64>) -> F64 {
  multiple = dot(direction, vector) / dot(direction, direction)
  for at, step in direction { vector[at] -= multiple * step }
  multiple
}

fn dot(a: [F64], b: [F64]) -> F64 {
  require a.size == b.size

  var total = 0.0
  for at, x in a { total += x * b[at] }
  total
}
