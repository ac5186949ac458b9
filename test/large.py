#!/usr/bin/env python3
"""Runs the built program on submissions far larger than any real one, whose answers are known.

A first argument multiplies the sizes.
"""
import json
import math
import os
import subprocess
import sys
import time
from typing import NamedTuple

SCALE = int(sys.argv[1]) if len(sys.argv) > 1 else 1
POLICY = {"accepted_statuses": ["published"], "preferences": ["smallest_uncertainty"]}

# Every result is retracted in turn, and a review still has to stay within these times.
INDEPENDENT_COUNT = 3000 * SCALE
SECONDS_FOR_INDEPENDENT = 10 * SCALE ** 2
SECONDS_FOR_ANY_HUNDRED = 1


class Outcome(NamedTuple):
    included: list
    average: dict
    cpu_seconds: float


def measurement(number, **changes):
    return {"id": f"m{number}", "year": 2020, "status": "published", "value": 0,
            "uncertainties": [1], "data_sets": [f"run {number}"], **changes}


def ids(numbers):
    return [f"m{number}" for number in numbers]


def correlations_with_first(count, coefficient):
    return dict.fromkeys(ids(range(count)), coefficient)


def review(name, measurements, *options, **policy):
    source = json.dumps({"policy": {**POLICY, **policy}, "measurements": measurements}).encode()
    start, cpu_at_start = time.monotonic(), os.times().children_user
    output = subprocess.check_output([os.environ["PROGRAM"], "--json", *options], input=source)
    cpu_seconds = os.times().children_user - cpu_at_start
    print(f"{len(measurements)} {name}: {time.monotonic() - start:.1f} s")
    report = json.loads(output)
    assert [entry["id"] for entry in report["entries"]] == [each["id"] for each in measurements]
    included = [entry["id"] for entry in report["entries"] if entry["verdict"] == "included"]
    return Outcome(included, report["average"], cpu_seconds)


def review_within(seconds, name, measurements, included_count, *options):
    outcome = review(name, measurements, *options)
    assert len(outcome.included) == included_count
    assert outcome.cpu_seconds < seconds
    return outcome


def check_one_outlier(name, count, coefficient):
    """The first value is `count` and the others are 0. Every two have the same correlation."""
    measurements = [measurement(i) for i in range(count)]
    measurements[0]["value"] = count
    if coefficient:
        for i, each in enumerate(measurements):
            each.update(data_sets=["shared"], correlations=correlations_with_first(i, coefficient))
    included, average, _ = review(name, measurements)
    assert len(included) == count
    assert math.isclose(average["value"], 1)
    assert math.isclose(average["uncertainty"], math.sqrt((1 + (count - 1) * coefficient) / count))
    assert math.isclose(average["chi_squared"], count * (count - 1) / (1 - coefficient))
    assert average["pivotal"] == [
        {"id": "m0", "band_without": "consistent", "scale_factor_without": 0,
         "lets_in": [], "pushes_out": []}]


def check_chain_of_replacements(count):
    chain = [measurement(i, replaces=ids([i - 1]) if i else []) for i in range(count)]
    assert review("in a chain of replacements", chain).included == ids([count - 1])


def check_ladder_of_overlaps(count):
    ladder = [measurement(i, uncertainties=[1 + i], data_sets=[f"run {i}", f"run {i + 1}"])
              for i in range(count)]
    winners, losers = ids(range(0, count, 2)), ids(range(1, count, 2))
    assert review("each overlapping the next", ladder).included == winners
    assert review("with those that lost pinned", ladder, pinned=losers).included == losers


def check_common_source(count):
    measurements = [measurement(i, shared_uncertainties={"beam": 2}) for i in range(count)]
    average = review("with a common source", measurements, "--breakdown").average
    assert math.isclose(average["uncertainty"], math.sqrt(4 + 1 / count))
    assert all(math.isclose(each["weight"], 1 / count) for each in average["weights"])
    assert math.isclose(average["sources"][0]["uncertainty"], 2)
    assert math.isclose(average["unshared_uncertainty"], math.sqrt(1 / count))


def time_many_data_sets(run_count):
    """Names that are spread over several papers should cost about what they do in one."""
    runs = [f"run {100_000 + i}" for i in range(run_count)]
    in_one = review("with every run", [measurement(0, data_sets=runs)])
    assert len(in_one.included) == 1
    allowed = 10 * in_one.cpu_seconds + 0.5
    for count in [2, 10, 100]:
        apart = [measurement(i, data_sets=runs[i::count]) for i in range(count)]
        review_within(allowed, "dividing the runs", apart, count)

        sharing = [{**each, "data_sets": each["data_sets"] + ["shared"]} for each in apart]
        review_within(allowed, "sharing their last run", sharing, 1)

        for i, each in enumerate(sharing):
            each["correlations"] = correlations_with_first(i, 0.1)
        review_within(allowed, "sharing it, with correlations", sharing, count)


def time_one_imprecise_result():
    """An imprecise result makes each retraction take a second fit."""
    measurements = [measurement(i, value=i % 7, uncertainties=[1 if i else 100] * 20)
                    for i in range(INDEPENDENT_COUNT)]
    review_within(SECONDS_FOR_INDEPENDENT, "independent, with uncertainties in 20 parts",
                  measurements, INDEPENDENT_COUNT)


def time_limit_of_precision():
    """The values have 15 digits, are as precise as is allowed, and are graded as written."""
    measurements = [measurement(i, value=float(f"{10**14 + 4 * (i % 2)}e-14"),
                                uncertainties=[1e-14]) for i in range(INDEPENDENT_COUNT)]
    outcome = review_within(SECONDS_FOR_INDEPENDENT, "at the limit of precision",
                            measurements, INDEPENDENT_COUNT)
    assert math.isclose(outcome.average["chi_squared"], 4 * INDEPENDENT_COUNT)


def hundred_in_rival_pairs():
    """All share a data set, and each is correlated with all but its rival. So half are included,
    and retracting any of those lets another in."""
    return [measurement(i, value=i % 7, uncertainties=[1 if i > 1 else 1000],
                        data_sets=[f"run {i}.{k}" for k in range(20)] + ["shared"],
                        correlations=correlations_with_first(i - i % 2, 0.3)) for i in range(100)]


def hundred_all_correlated():
    return [{**each, "correlations": correlations_with_first(i, 0.3)}
            for i, each in enumerate(hundred_in_rival_pairs())]


def with_sources(measurements, numbers_for):
    return [{**each, "shared_uncertainties":
             {f"calibration source {k}": (i * k % 7 - 2.5) / 50 for k in numbers_for(i)}}
            for i, each in enumerate(measurements)]


def time_a_hundred():
    rivals, correlated = hundred_in_rival_pairs(), hundred_all_correlated()
    replacing = [{**each, "replaces": ids(range(i))} for i, each in enumerate(correlated)]
    review_within(SECONDS_FOR_ANY_HUNDRED, "correlated with all but a rival", rivals, 50)
    review_within(SECONDS_FOR_ANY_HUNDRED, "all correlated", correlated, 100)
    review_within(SECONDS_FOR_ANY_HUNDRED, "each replacing all before it", replacing, 1)


def time_a_hundred_with_sources():
    """Each has 20 sources, which are spread in one of three ways."""
    for spread, numbers_for in [("the same", lambda i: range(20)),
                                ("neighboring", lambda i: range(i, i + 20)),
                                ("private", lambda i: range(20 * i, 20 * i + 20))]:
        for measurements, count in [(hundred_all_correlated(), 100), (hundred_in_rival_pairs(), 50)]:
            review_within(SECONDS_FOR_ANY_HUNDRED,
                          f"with {spread} sources, of which {count} are included",
                          with_sources(measurements, numbers_for), count, "--breakdown")


def main():
    check_one_outlier("independent", INDEPENDENT_COUNT, 0)
    check_one_outlier("all correlated", 300 * SCALE, 0.5)
    check_chain_of_replacements(2000 * SCALE)
    check_ladder_of_overlaps(2000 * SCALE)
    check_common_source(300 * SCALE)

    time_many_data_sets(100_000 * SCALE)
    time_one_imprecise_result()
    time_limit_of_precision()
    time_a_hundred()
    time_a_hundred_with_sources()


if __name__ == "__main__":
    main()
