#!/usr/bin/env python3
"""Runs the built program on made-up hills, and checks what it prints against textbook formulas.

To run one test, set PROGRAM to the built program, and pass -k and a word from the test's name.
"""
import json
import os
import re
import subprocess
import unittest

from hills import (behind_a_line, joined_at_source, make_dense_survey, make_next_door_survey, make_survey,
                   make_varied_survey, with_hop_limits, with_standing_masts, with_uneven_ends, without_last_sites)
from printed_plan import BEHIND_A_SCHOOL, LEADS_NOWHERE, LOWERED, TRIED_LOWER, Plan, check_plan

CHEAPEST = ".*the cheapest possible"
STOPPED = ".*within the time limit.*"


def check(name, survey, time_limit=None, cost_line=CHEAPEST):
    """Checks the survey's whole plan, and returns it. `cost_line` is a pattern, and `name` is for a failure."""
    options = ["--time-limit", time_limit] if time_limit else []
    try:
        plan = Plan(subprocess.run([os.environ["PROGRAM"], "-", *options], input=json.dumps(survey),
                                   capture_output=True, text=True, timeout=120))
        check_plan(survey, plan)
        assert re.fullmatch(cost_line, plan.cost_line), f"{plan.cost_line!r} doesn't match {cost_line!r}"
    except Exception as error:
        raise AssertionError(f"the plan is wrong for {name}: {error}") from error
    return plan


def check_seeds(name, seeds, make, time_limit=None):
    return [check(f"{name}, seed {seed}", make(seed), time_limit) for seed in seeds]


def check_some_plan_shows(plans, *texts):
    """Makes sure that the surveys reach these cases, whose checks would otherwise never run."""
    for text in texts:
        assert any(text in plan.text for plan in plans), f"no plan shows {text!r}"


def limited_hills(seed):
    return with_hop_limits(make_survey(20, seed), seed, 5)


def three_districts():
    return joined_at_source([make_survey(40, seed) for seed in (100, 101, 102)])


class FinishedSearches(unittest.TestCase):
    def test_plain_hills(self):
        check_seeds("30 sites", (1, 2, 3), lambda seed: make_survey(30, seed))

    def test_mixed_radios_steep_beams_and_uneven_ends(self):
        plans = check_seeds("a varied survey", range(45), lambda seed: make_varied_survey(12, seed))
        plans += check_seeds("a school next door", range(10), make_next_door_survey)
        plans += check_seeds("uneven ends", range(9), lambda seed: with_uneven_ends(make_varied_survey(12, seed), seed))
        check_some_plan_shows(plans, LOWERED, TRIED_LOWER, ", then ridge", ", then trees")

    def test_limits_on_hops(self):
        plans = check_seeds("20 sites with limits", range(8), limited_hills)
        check_some_plan_shows(plans, "and its limit is", BEHIND_A_SCHOOL, LEADS_NOWHERE)

    def test_standing_masts(self):
        check_seeds("a varied survey with standing masts", range(12),
                    lambda seed: with_standing_masts(make_varied_survey(12, seed), seed))
        check_seeds("20 sites with limits and standing masts", range(4),
                    lambda seed: with_standing_masts(limited_hills(seed), seed))


class QuickSearches(unittest.TestCase):
    def test_dense_links_with_a_limit_of_three_hops(self):
        for seed in range(3):
            survey = make_dense_survey(seed)
            self.assertEqual(len(survey["links"]), 130, f"seed {seed}")
            check(f"a dense survey, seed {seed}", survey, "10s")

    def test_five_sites_added_to_a_network_that_was_built_as_planned(self):
        grown = make_survey(35, 1)
        first_plan = check("the first 30 sites, seed 1", without_last_sites(grown, 5))
        standing = {name: int(row["Sections"]) for name, row in first_plan.masts.items()}
        grown["sites"] = [site | {"standing_sections": standing.get(site["name"], 0)} for site in grown["sites"]]
        check("all 35 sites, seed 1", grown, "10s")

    def test_a_district_behind_a_line(self):
        check("40 sites behind a line, seed 1", behind_a_line(make_survey(40, 1), 25), "10s",
              "Total cost: Rs 13,31,500, the cheapest possible")

    def test_districts_that_share_the_source(self):
        check("three districts, seeds 100 to 102", three_districts(), "20s",
              "Total cost: Rs 16,50,000, the cheapest possible")

    def test_districts_behind_a_line_with_standing_masts_and_a_limit(self):
        survey = with_standing_masts(behind_a_line(three_districts(), 25), 1) | {"max_hops": 31}
        check("three districts behind a line, seeds 100 to 102", survey, "20s")


class StoppedSearches(unittest.TestCase):
    def test_large_hills(self):
        check("500 sites, seed 1", make_survey(500, 1), "2s", STOPPED)

    def test_a_first_plan_keeps_limits_and_standing_masts(self):
        survey = with_hop_limits(make_survey(150, 1), 1, 20) | {"max_hops": 10}
        check("150 sites with limits, seed 1", survey, "1ms", STOPPED)
        check("150 sites with limits and standing masts, seed 1", with_standing_masts(survey, 1), "1ms", STOPPED)

    def test_districts_that_are_too_hard_to_settle(self):
        survey = joined_at_source([make_survey(count, 1) for count in (10, 120, 130)]) | {"max_hops": 12}
        check("districts of 10, 120 and 130 sites, seed 1", survey, "1s", STOPPED)


if __name__ == "__main__":
    unittest.main()
