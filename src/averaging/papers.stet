// What a reviewer knows about a measurement, apart from its value. The code that chooses among
// measurements is given only this, so it can't tell which of them disagree.

pub type Name = Text where not it.is_blank(), "can't be blank"
pub type Year = Int where 1000 <= it <= 9999
pub type Uncertainty = F64 where it.is_finite() and it >= 0.0, "must be finite, and 0 or more"
pub type Coefficient = F64 where -1.0 <= it <= 1.0, "must be from -1 to 1"

// How far a value moves when a source of uncertainty rises by one standard deviation.
pub type Shift = F64 where it.is_finite(), "must be finite"

pub type Status = published | accepted | preprint | conference | retracted

pub data Paper {
  id: Name,
  year: Year,
  status: Status,
  uncertainties: List<Uncertainty>,  // independent parts, such as statistical and systematic
  data_sets: List<Name>,
  assumptions: List<Name> = [],
  replaces: List<Name> = [],                     // ids of earlier measurements
  correlations: Map<Text, Coefficient> = Map(),  // of own uncertainties, by the other's id

  // These are by their source's name, and come on top of `uncertainties`. A size of 0 means that
  // the source isn't carried.
  shared_uncertainties: Map<Name, Shift> = Map(),
}

// Adds the parts that aren't shared, in quadrature.
pub fn Paper.own_uncertainty(self) -> F64 {
  var total = 0.0
  for part in @uncertainties { total = total.hypot(part) }
  total
}

// Adds the shared parts too. They're sorted, so that their order can't change the round-off.
pub fn Paper.total_uncertainty(self) -> F64 {
  var total = @own_uncertainty()
  for size in @shared_uncertainties.values().sorted_by(size => size.abs()) {
    total = total.hypot(size)
  }

  total
}

pub fn Paper.carries_a_source(self) -> Bool { @shared_uncertainties.any((_, size) => size != 0.0) }

// Either of two papers may supply their correlation.
pub fn Paper.correlation_with(self, other: Paper) -> Coefficient? {
  claim match result {
    some(given) => @correlations.get(other.id) == given or other.correlations.get(@id) == given
    none => not @correlations.has(other.id) and not other.correlations.has(@id)
  }

  @correlations.get(other.id) else other.correlations.get(@id)
}

test "the parts of an uncertainty add in quadrature, even if their squares would underflow" {
  var paper = Paper { id: "a", year: 2020, status: :published, uncertainties: [], data_sets: [] }
  paper.uncertainties = [3.0, 4.0]
  expect paper.total_uncertainty() == 5.0
  paper.uncertainties = [3e-200, 4e-200]
  expect paper.total_uncertainty().is_near(5e-200, 1e-214)
}
