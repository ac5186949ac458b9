#!/usr/bin/env python3
"""Runs the built program on submissions far larger than any real one, whose answers are known.

A first argument multiplies the sizes.
"""
import json
import math
import os
import subprocess
import sys
import time

SCALE = int(sys.argv[1]) if len(sys.argv) > 1 else 1
POLICY = {"accepted_statuses": ["published"], "preferences": ["smallest_uncertainty"]}


def measurement(number, **changes):
    return {"id": f"m{number}", "year": 2020, "status": "published", "value": 0,
            "uncertainties": [1], "data_sets": [f"run {number}"], **changes}


def review(name, measurements, *options, **policy):
    """Returns the included ids and the average."""
    source = json.dumps({"policy": {**POLICY, **policy}, "measurements": measurements}).encode()
    start = time.monotonic()
    output = subprocess.check_output([os.environ["PROGRAM"], "--json", *options], input=source)
    print(f"{len(measurements)} {name}: {time.monotonic() - start:.1f} s")
    report = json.loads(output)
    assert [entry["id"] for entry in report["entries"]] == [m["id"] for m in measurements]
    return [e["id"] for e in report["entries"] if e["verdict"] == "included"], report["average"]


def check_one_outlier(name, n, rho):
    """All are 0 but the first, which is n, and every two have the correlation rho."""
    measurements = [measurement(i) for i in range(n)]
    measurements[0]["value"] = n
    if rho:
        for i, each in enumerate(measurements):
            each.update(data_sets=["shared"], correlations={f"m{j}": rho for j in range(i)})
    included, average = review(name, measurements)
    assert len(included) == n
    assert math.isclose(average["value"], 1)
    assert math.isclose(average["uncertainty"], math.sqrt((1 + (n - 1) * rho) / n))
    assert math.isclose(average["chi_squared"], n * (n - 1) / (1 - rho))
    assert average["pivotal"] == [
        {"id": "m0", "band_without": "consistent", "scale_factor_without": 0,
         "lets_in": [], "pushes_out": []}]


check_one_outlier("independent", 3000 * SCALE, 0)
check_one_outlier("all correlated", 300 * SCALE, 0.5)

n = 2000 * SCALE
chain = [measurement(i, replaces=[f"m{i - 1}"] if i else []) for i in range(n)]
assert review("in a chain of replacements", chain)[0] == [f"m{n - 1}"]

ladder = [measurement(i, uncertainties=[1 + i], data_sets=[f"run {i}", f"run {i + 1}"])
          for i in range(n)]
assert review("each overlapping the next", ladder)[0] == [f"m{i}" for i in range(0, n, 2)]

losers = [f"m{i}" for i in range(1, n, 2)]
assert review("with those that lost pinned", ladder, pinned=losers)[0] == losers


def cpu_seconds(name, measurements, included_count, *options):
    before = os.times().children_user
    assert len(review(name, measurements, *options)[0]) == included_count
    return os.times().children_user - before


# Names that are spread over several papers should cost about what they do in one.
runs = [f"run {100_000 + i}" for i in range(100_000 * SCALE)]
allowed = 10 * cpu_seconds("with every run", [measurement(0, data_sets=runs)], 1) + 0.5
for n in [2, 10, 100]:
    apart = [measurement(i, data_sets=runs[i::n]) for i in range(n)]
    assert cpu_seconds("dividing the runs", apart, n) <= allowed

    sharing = [{**each, "data_sets": each["data_sets"] + ["shared"]} for each in apart]
    assert cpu_seconds("sharing their last run", sharing, 1) <= allowed

    for i, each in enumerate(sharing):
        each["correlations"] = {f"m{j}": 0.1 for j in range(i)}
    assert cpu_seconds("sharing it, with correlations", sharing, n) <= allowed

# Every result is retracted in turn, which has to stay under 10 s for 3,000 independent ones. An
# imprecise one makes each retraction take a second fit.
n = 3000 * SCALE
independent = [measurement(i, value=i % 7, uncertainties=[1 if i else 100] * 20) for i in range(n)]
assert cpu_seconds("independent, with uncertainties in 20 parts", independent, n) < 10 * SCALE ** 2

# So it does if they have 15 digits, and are all as precise as is allowed.
finest = [measurement(i, value=float(f"{10**14 + 4 * (i % 2)}e-14"), uncertainties=[1e-14])
          for i in range(n)]
assert cpu_seconds("at the limit of precision", finest, n) < 10 * SCALE ** 2
assert math.isclose(review("graded as written", finest)[1]["chi_squared"], 4 * n)

# And to about a second for any 100, even if half of them each let another in.
n = 100
rivals = [measurement(i, value=i % 7, uncertainties=[1 if i > 1 else 1000],
                      data_sets=[f"run {i}.{k}" for k in range(20)] + ["shared"],
                      correlations={f"m{j}": 0.3 for j in range(i - i % 2)}) for i in range(n)]
assert cpu_seconds("correlated with all but a rival", rivals, n // 2) < 1

correlated = [{**each, "correlations": {f"m{j}": 0.3 for j in range(i)}}
              for i, each in enumerate(rivals)]
assert cpu_seconds("all correlated", correlated, n) < 1

replacing = [{**each, "replaces": [f"m{j}" for j in range(i)]} for i, each in enumerate(correlated)]
assert cpu_seconds("each replacing all before it", replacing, 1) < 1


def with_sources(measurements, names_for):
    return [{**each, "shared_uncertainties":
             {f"calibration source {k}": (i * k % 7 - 2.5) / 50 for k in names_for(i)}}
            for i, each in enumerate(measurements)]


# So do 100 with 20 sources each, however those are spread, and with their breakdown.
for name, names_for in [("the same", lambda i: range(20)),
                        ("neighboring", lambda i: range(i, i + 20)),
                        ("private", lambda i: range(20 * i, 20 * i + 20))]:
    for measurements, count in [(correlated, n), (rivals, n // 2)]:
        assert cpu_seconds(f"with {name} sources, of which {count} are included",
                           with_sources(measurements, names_for), count, "--breakdown") < 1

n = 300 * SCALE
common = [measurement(i, shared_uncertainties={"beam": 2}) for i in range(n)]
average = review("with a common source", common, "--breakdown")[1]
assert math.isclose(average["uncertainty"], math.sqrt(4 + 1 / n))
assert all(math.isclose(each["weight"], 1 / n) for each in average["weights"])
assert math.isclose(average["sources"][0]["uncertainty"], 2)
assert math.isclose(average["unshared_uncertainty"], math.sqrt(1 / n))
