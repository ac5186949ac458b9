// Different ways to write one submission get the same report.
import random
import ./averaging { Measurement, Policy, Report, review }
import ./generators { add_sources, random_measurements, random_pins, random_policy }

// Returns none if the submission is refused.
fn report_by_id(measurements: [Measurement], policy: Policy) -> Report? {
  var report = review(measurements, policy) catch _ { return none }
  report.entries.sort_by(entry => entry.id[..])
  report
}

test "the order of submission changes no verdict and no number" (seed: u32) {
  var rng = random.new(seed)
  var measurements = random_measurements(edit rng)
  policy = random_policy(edit rng)
  before = review(measurements, policy)
  rng.shuffle(edit measurements)
  after = review(measurements, policy)
  expect after.average == before.average and after.breakdown == before.breakdown
  expect after.entries.sorted_by(e => e.id[..]) == before.entries.sorted_by(e => e.id[..])
}

test "the order of the sources changes nothing, nor does a source of size 0" (seed: u32) {
  var rng = random.new(seed)
  var measurements = random_measurements(edit rng)
  add_sources(edit measurements, edit rng)
  for edit measurement in measurements {
    for _, edit size in measurement.paper.shared_uncertainties { size *= rng.float() }
  }

  policy = random_policy(edit rng)
  before = report_by_id(measurements, policy)
  rng.shuffle(edit measurements)
  for edit measurement in measurements {
    var sizes = measurement.paper.shared_uncertainties.into_list()
    sizes.push(("lattice", 0.0))
    rng.shuffle(edit sizes)
    measurement.paper.shared_uncertainties = Map.of_pairs(sizes)
  }

  expect report_by_id(measurements, policy) == before
}

test "the order of the pins or the papers changes nothing, nor does a repeated pin" (seed: u32) {
  var rng = random.new(seed)
  var measurements = random_measurements(edit rng)
  var policy = Policy { ..random_policy(edit rng), pinned: random_pins(measurements, edit rng) }
  before = report_by_id(measurements, policy)
  policy.pinned = Set.of(policy.pinned).keys()
  rng.shuffle(edit policy.pinned)
  rng.shuffle(edit measurements)
  expect before is not none and report_by_id(measurements, policy) == before
}

test "pinning every result is the same as pinning none" (seed: u32) {
  var rng = random.new(seed)
  measurements = random_measurements(edit rng)
  policy = random_policy(edit rng)
  pinned = measurements.map(measurement => Text(measurement.paper.id))
  expect review(measurements, Policy { ..policy, pinned }) == review(measurements, policy)
}
