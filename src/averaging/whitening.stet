// Turns correlated errors into independent ones, by the Cholesky factor of their correlation
// matrix.

// If the other errors leave less than this share of any one's variance unexplained, the matrix
// can't be told from a singular one, and an average would be mostly round-off.
const least_own_variance = 1e-9

pub type Whitener {
  // A lower triangular matrix. Most results are independent, so it stores no zeros.
  rows: List<Row> = [],

  // For each error, 1 over the share of its variance that all the others leave unexplained.
  inflations: List<F64> = [],
}

type Row { terms: List<Term>, diagonal: F64 }
  claim @diagonal > 0.0 and every term in @terms { term.factor.is_finite() }

type Term { column: Size, factor: F64 }

pub fn Whitener.new() -> Whitener { Whitener {} }

// Adds an error, given its correlation with each earlier one. Returns false, and adds nothing, if
// the correlations contradict one another or leave any error no variance of its own.
pub fn Whitener.add(edit self, take correlations: List<F64>) -> Bool {
  claim if every correlation in old correlations { correlation == 0.0 } { result }

  var terms = List<Term>(), own_variance = 1.0
  factors = @whiten(correlations)
  for column, factor in factors {
    invariant not (own_variance > 1.0)
    invariant if own_variance >= 0.0 {
      every term in terms { term.factor.is_finite() }
    }

    invariant if every earlier in factors[..column] { earlier == 0.0 } {
      own_variance == 1.0 and terms.is_empty()
    }

    if factor != 0.0 { terms.push(Term { column, factor }) }
    own_variance -= factor * factor
  }

  if not (own_variance >= least_own_variance) { return false }

  // A correlated error also explains more of the earlier ones.
  if not terms.is_empty() {
    weights = @regression_weights(factors)
    inflations =
      List.filled_by(weights.size, at => @inflations[at] + weights[at].powi(2) / own_variance)
    if inflations.any(inflation => inflation > 1.0 / least_own_variance) { return false }
    @inflations = inflations
  }

  @rows.push(Row { terms, diagonal: own_variance.sqrt() })
  @inflations.push(1.0 / own_variance)
  true
}

// Does what `add` would for an error whose correlations are all 0, without going through them.
pub fn Whitener.add_independent(edit self) {
  @rows.push(Row { terms: [], diagonal: 1.0 })
  @inflations.push(1.0)
}

// Returns the weights of the sum of these errors that best predicts a new one, given its whitened
// correlations with them. It solves by the transposed matrix, as `whiten` does by the matrix.
pub fn Whitener.regression_weights(self, take vector: List<F64>) -> List<F64> {
  for at, row in reverse @rows {
    vector[at] /= row.diagonal
    for term in row.terms { vector[term.column] -= term.factor * vector[at] }
  }

  vector
}

// The standard deviation of the sum of these errors, once each is scaled to the signed size given.
pub fn Whitener.uncertainty_of_sum(self, sizes: [F64]) -> F64 {
  require sizes.size == @rows.size

  var independent_parts = List<F64>()
  for at, row in @rows {
    independent_parts.push(row.diagonal * sizes[at])
    for term in row.terms { independent_parts[term.column] += term.factor * sizes[at] }
  }

  var total = 0.0
  for part in independent_parts { total = total.hypot(part) }
  total
}

// The dot product of two whitened vectors is their product through the inverse of the correlations.
pub fn Whitener.whiten(self, take vector: List<F64>) -> List<F64> {
  require vector.size == @rows.size
  claim if every x in old vector { x == 0.0 } {
    every x in result { x == 0.0 }
  }

  for at, row in @rows {
    invariant if every x in old vector { x == 0.0 } {
      every x in vector { x == 0.0 }
    }

    var rest = vector[at]
    for term in row.terms {
      invariant if every x in vector { x == 0.0 } { rest == 0.0 }

      rest -= term.factor * vector[term.column]
    }

    vector[at] = rest / row.diagonal
  }

  vector
}
