// Grades how well the readings of a fit agree.
import ./digits { exceeds }
import ./fitting { Fit }
import ./policies { BandLimits }

// Fewer than two results can't agree or disagree, so they're ungraded.
pub type Band = ungraded | consistent | strained | discrepant

// Values with a few digits can give a factor that's exactly halfway between two hundredths, which
// round-off then leaves on either side. So one that falls short by less than this rounds up too.
const halfway_margin = 1e-6

// Returns √(χ² / (N − 1)), or none for a single reading. It's rounded to the two places that are
// reported, so that the band matches the printed number, and so that round-off can't push a factor
// that's exactly at a limit over it.
pub fn scale_factor(fit: Fit) -> F64? {
  claim (result is none) == (fit.count < 2)

  if fit.count < 2 { return none }
  ((fit.chi_squared / F64(fit.count - 1)).sqrt() + halfway_margin).round_to(2)
}

pub fn grade(scale: F64?, limits: BandLimits) -> Band {
  claim (result is :ungraded) == (scale is none)
  claim if scale is some(factor) {
    (result is :consistent) == (factor <= limits.consistent)
      and (result is :discrepant) == not (factor <= limits.strained)
  }

  factor = scale else return :ungraded
  if factor <= limits.consistent { return :consistent }
  if factor <= limits.strained { :strained } else { :discrepant }
}

// A larger scatter is never given a better band.
pub proof fn more_scatter_is_no_better(smaller: F64, larger: F64, limits: BandLimits) {
  require smaller <= larger
  claim Int(grade(smaller, limits)) <= Int(grade(larger, limits))
}

// The Particle Data Group's cutoff is 3·√N times the fit's uncertainty. The readings within it are
// the precise ones.
pub fn is_within_cutoff(uncertainty: F64, fit: Fit) -> Bool {
  cutoff = 3.0 * F64(fit.count).sqrt() * fit.uncertainty
  not exceeds(uncertainty, cutoff)
}

// Whether `a` has a strictly larger scale factor than `b`, once they're rounded.
pub fn scatters_more(a: Fit, b: Fit) -> Bool {
  scale_factor(a) is some(ours) and scale_factor(b) is some(theirs) and ours > theirs
}

// Widens an uncertainty to cover the scatter. Close agreement never narrows it.
pub fn scaled_uncertainty(uncertainty: F64, scale: F64?) -> F64 {
  claim if uncertainty >= 0.0 { not (result < uncertainty) }

  if scale is some(factor) and factor > 1.0 { return uncertainty * factor }
  uncertainty
}
