// What a report says about the average of its included results.
import ./agreement { Band }

pub data Average {
  value: F64,
  uncertainty: F64,
  scaled_uncertainty: F64,  // widened by the scale factor, if that's above 1
  chi_squared: F64,
  degrees_of_freedom: Size,
  scale_factor: F64?,  // This is none for a single result.
  band: Band,

  // The sorted ids of the precise results, if their scale factor is larger than that of all the
  // included ones. The factor, χ² and the degrees of freedom are then theirs.
  graded_on: List<Text>?,
  pivotal: List<Pivotal>,  // sorted by id

  // The sorted ids of the results whose weights round to below -1.000, if there are any. A small
  // change in the correlations can then move the average a long way.
  large_negative_weights: List<Text>? = none,
}

// A measurement, included or not, whose retraction would change the band or leave no average.
pub data Pivotal {
  id: Text,
  band_without: Band?,         // This is none if those then included can't be averaged.
  scale_factor_without: F64?,  // So is this, and also if they're ungraded.
  lets_in: List<Text>,         // the sorted ids of those that become included
  pushes_out: List<Text>,      // the sorted ids of the others that stop being included
}
