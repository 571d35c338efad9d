#!/usr/bin/env python3
"""Runs the built program on made-up hills, and checks what it prints against textbook formulas."""
import json
import os
import subprocess

from hills import (behind_a_line, joined_at_source, make_district, make_next_door_survey, make_survey,
                   make_varied_survey, with_hop_limits, with_standing_masts, with_uneven_ends, without_last_sites)
from printed_plan import BEHIND_A_SCHOOL, LEADS_NOWHERE, LOWERED, TRIED_LOWER, Plan, check_plan


def checked_plan(survey, *options):
    plan = Plan(subprocess.run([os.environ["PROGRAM"], "-", *options], input=json.dumps(survey),
                               capture_output=True, text=True, timeout=120))
    check_plan(survey, plan)
    return plan


for seed in (1, 2, 3):
    assert checked_plan(make_survey(30, seed)).cost_line.endswith("the cheapest possible")

varied = [checked_plan(make_varied_survey(12, seed)) for seed in range(45)]
varied += [checked_plan(make_next_door_survey(seed)) for seed in range(10)]
varied += [checked_plan(with_uneven_ends(make_varied_survey(12, seed), seed)) for seed in range(9)]
assert all(plan.cost_line.endswith("the cheapest possible") for plan in varied)
assert any(LOWERED in plan.tables for plan in varied)
assert any(TRIED_LOWER in plan.tables for plan in varied)
assert all(f", then {feature}" in "".join(plan.text for plan in varied) for feature in ("ridge", "trees"))

assert "within the time limit" in checked_plan(make_survey(500, 1), "--time-limit", "2s").cost_line

limited = [checked_plan(with_hop_limits(make_survey(20, seed), seed, 5)) for seed in range(8)]
assert all(plan.cost_line.endswith("the cheapest possible") for plan in limited)
assert all(reason in "".join(plan.text for plan in limited) for reason in ("and its limit is", BEHIND_A_SCHOOL, LEADS_NOWHERE))

for seed in range(3):
    district = make_district(seed)
    assert len(district["links"]) == 130
    assert checked_plan(district, "--time-limit", "10s").cost_line.endswith("the cheapest possible")

stopped = with_hop_limits(make_survey(150, 1), 1, 20) | {"max_hops": 10}
assert "within the time limit" in checked_plan(stopped, "--time-limit", "1ms").cost_line

standing = [checked_plan(with_standing_masts(make_varied_survey(12, seed), seed)) for seed in range(12)]
standing += [checked_plan(with_standing_masts(with_hop_limits(make_survey(20, seed), seed, 5), seed)) for seed in range(4)]
assert all(plan.cost_line.endswith("the cheapest possible") for plan in standing)
assert "within the time limit" in checked_plan(with_standing_masts(stopped, 1), "--time-limit", "1ms").cost_line

# A network of 30 sites is built as planned, and then five more are added.
grown = make_survey(35, 1)
first_masts = {name: int(row["Sections"]) for name, row in checked_plan(without_last_sites(grown, 5)).masts.items()}
grown["sites"] = [site | {"standing_sections": first_masts.get(site["name"], 0)} for site in grown["sites"]]
assert checked_plan(grown, "--time-limit", "10s").cost_line.endswith("the cheapest possible")

behind_line = behind_a_line(make_survey(40, 1), 25)
assert checked_plan(behind_line, "--time-limit", "10s").cost_line == "Total cost: Rs 13,31,500, the cheapest possible"

districts = joined_at_source([make_survey(40, seed) for seed in (100, 101, 102)])
assert checked_plan(districts, "--time-limit", "20s").cost_line == "Total cost: Rs 16,50,000, the cheapest possible"

at_far_end = with_standing_masts(behind_a_line(districts, 25), 1) | {"max_hops": 31}
assert checked_plan(at_far_end, "--time-limit", "20s").cost_line.endswith("the cheapest possible")

too_hard = joined_at_source([make_survey(count, 1) for count in (10, 120, 130)])
assert "within the time limit" in checked_plan(too_hard | {"max_hops": 12}, "--time-limit", "1s").cost_line
