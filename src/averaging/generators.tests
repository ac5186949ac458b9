// Draws the random submissions that the library's tests share.
import random
import ./averaging {
  Band, BandLimits, Measurement, Paper, Pivotal, Policy, Preference, Status, Verdict, review,
}

// Everything comes from a few choices, so that ties, overlaps and chains are common.
pub fn random_measurements(edit rng: random.Rng) -> List<Measurement> {
  var ids: List<Text> = ["a", "b", "c", "d", "e", "f", "g", "h", "i"]
  rng.shuffle(edit ids)
  ids.truncate(rng.below(10))
  data_set_count = rng.between(3, 12)
  replacement_chance = if rng.chance(0.7) { 0.1 } else { 0.4 }
  var measurements = List<Measurement>()
  for at, id in ids {
    var paper = Paper {
      id,
      year: 2020 + rng.below(3),
      status: Status.all[if rng.chance(0.7) { rng.below(2) } else { rng.below(5) }],
      uncertainties: [F64(rng.below(5)), F64(rng.below(5))],
      data_sets: [],
    }

    for _ in 0..rng.below(8).ceil_div(3) { paper.data_sets.push("run {rng.below(data_set_count)}") }
    for assumption in ["bold", "safe", "rash"] {
      if rng.chance(0.07) { paper.assumptions.push(assumption) }
    }

    for earlier in ids[..at] {
      if rng.chance(replacement_chance) { paper.replaces.push(earlier) }

      // Eight of these add up to less than 1, so the correlations are always possible.
      if rng.chance(0.5) { paper.correlations[earlier] = 0.24 * rng.float() - 0.12 }
    }

    measurements.push(Measurement { paper, value: 80.0 + 5.0 * rng.normal() })
  }

  rng.shuffle(edit measurements)
  measurements
}

// Gives the correlated pairs coefficients of any strength, which often contradict one another.
pub fn strengthen_correlations(edit measurements: List<Measurement>, edit rng: random.Rng) {
  for edit measurement in measurements {
    for _, edit coefficient in measurement.paper.correlations {
      strength = if rng.chance(0.2) { 1.0 - 0.1.powi(rng.between(1, 4)) } else { rng.float() }
      coefficient =
        (if rng.chance(0.02) { 1.0 } else { strength }) * (if rng.chance(0.7) { 1.0 } else { -1.0 })
    }
  }
}

// Whole sizes keep ties common. Some are 0, and some papers have no other uncertainty.
pub fn add_sources(edit measurements: List<Measurement>, edit rng: random.Rng) {
  names: List<Text> = ["beam", "model", "Recoil", "run 1"]
  for edit measurement in measurements {
    if rng.chance(0.15) { measurement.paper.uncertainties = [] }
    for name in rng.sample(names, rng.below(5)) {
      size = rng.between(-3, 5) * if rng.chance(0.1) { 8 } else { 1 }
      measurement.paper.shared_uncertainties[name] = F64(size)
    }
  }
}

pub fn random_policy(edit rng: random.Rng) -> Policy {
  statuses: List<Status> = [:published, :accepted, :preprint, :conference]
  consistent = rng.between(30, 200)
  strained = consistent + rng.below(3) * rng.below(80)
  Policy {
    accepted_statuses: rng.sample(statuses, rng.between(2, 4)),
    accepted_assumptions: ["safe"],
    preferences: rng.sample(Preference.all, rng.below(5)),
    band_limits: BandLimits {
      consistent: F64(consistent) / 100.0,
      strained: F64(strained) / 100.0,
    },
  }
}

// Few of the papers or most, in any order, and some of them twice.
pub fn random_pins(measurements: [Measurement], edit rng: random.Rng) -> List<Text> {
  var pins = List<Text>()
  chance = rng.float()
  ids = measurements.map(measurement => Text(measurement.paper.id))
  for id in ids + ids {
    if rng.chance(0.6 * chance) { pins.push(id) }
  }

  rng.shuffle(edit pins)
  pins
}

test "the random submissions reach every band and every kind of verdict" {
  var rng = random.new(1), bands = Set<Band>(), verdicts = List<Verdict>()
  for _ in 0..200 {
    report = review(random_measurements(edit rng), random_policy(edit rng))
    if report.average is some(average) { bands.add(average.band) }
    for entry in report.entries { verdicts.push(entry.verdict) }
  }

  expect bands.size == Band.all.size
  expect verdicts.count(v => v is :excluded(:superseded(_))) >= 20
  for decided_by in Preference.all {
    expect verdicts.any(
      v => v is :excluded(:overlaps(overlap)) and overlap.decided_by?.name == decided_by.name
    )
  }
}

test "the random submissions name results that let others in, push them out or leave no average" {
  var rng = random.new(3), pivotal = List<Pivotal>()
  for _ in 0..1000 {
    var measurements = random_measurements(edit rng)
    strengthen_correlations(edit measurements, edit rng)
    report = review(measurements, random_policy(edit rng)) catch :impossible_correlations(_) {
      continue
    }

    pivotal += report.average?.pivotal else []
  }

  expect pivotal.any(named => named.lets_in.size > 1)
  expect pivotal.any(named => not named.pushes_out.is_empty())
  expect pivotal.any(named => named.band_without is none)
}
