import random
import ./fixtures { paper, published_only }
import ./generators { random_measurements, random_pins, random_policy }

fn without(at: Size, papers: [Paper]) -> List<Bool> {
  inclusions_without(at, papers, published_only(), select(papers, published_only()))
}

test "replacements pass through a retracted paper" {
  chain = [
    paper("a"),
    Paper { ..paper("b"), replaces: ["a"] },
    Paper { ..paper("c"), replaces: ["b"] },
  ]
  expect without(each(0, 1), chain) == [false, false, true]
  expect without(2, chain) == [false, true, false]
}

test "a paper that's let in can displace another" {
  ladder = [
    Paper { ..paper("a"), data_sets: ["x"] },
    Paper { ..paper("b"), data_sets: ["x", "y"] },
    Paper { ..paper("c"), data_sets: ["y"] },
  ]
  expect without(0, ladder) == [false, true, false]
  expect without(1, ladder) == [true, false, true]
  expect without(2, ladder) == [true, false, false]
}

test "a retraction includes what choosing again would" (seed: u32) {
  var rng = random.new(seed)
  measurements = random_measurements(edit rng)
  papers: List<Paper> = measurements.map(measurement => measurement.paper)
  var policy = random_policy(edit rng)
  if each(false, true) { policy.pinned = random_pins(measurements, edit rng) }
  for at in 0..papers.size {
    expect inclusions_without(at, papers, policy, select(papers, policy))
      == inclusions(select(retract(at, papers), policy))
  }
}
