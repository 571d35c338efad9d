#!/usr/bin/env python3
"""Runs the built program on made-up hills, and checks what it prints against textbook formulas."""
import json
import math
import os
import re
import subprocess

from hills import DISH, PRICES, make_survey

WAVELENGTH_M = 299.792458 / DISH["frequency_mhz"]
EFFECTIVE_RADIUS_M = 1.333 * 6_371_000
REQUIRED_MARGIN_DB = 15


def least_of_convex(function, low, high):
    while high - low > 2:
        left, right = (2 * low + high) // 3, (low + 2 * high) // 3
        low, high = (low, right) if function(left) < function(right) else (left, high)
    return min(map(function, range(low, high + 1)), default=math.inf)


def clearance(link, near, far, window=(0, math.inf)):
    """The least spare height at any millimetre in the window, between antennas at these elevations."""
    profile = link["profile"]
    length = profile[-1]["at_m"]

    def spare(at, top):
        return (near + (far - near) * at / length - top
                - at * (length - at) / (2 * EFFECTIVE_RADIUS_M)
                - 0.6 * math.sqrt(WAVELENGTH_M * at * (length - at) / length))

    def least_between(start, end):
        is_canopy = start["trees_m"] > 0 and end["trees_m"] > 0
        first, last = (point["ground_m"] + is_canopy * point["trees_m"] for point in (start, end))
        slope = (last - first) / (end["at_m"] - start["at_m"])
        return least_of_convex(lambda mm: spare(mm / 1000, first + slope * (mm / 1000 - start["at_m"])),
                               round(1000 * max(start["at_m"], window[0])),
                               round(1000 * min(end["at_m"], window[1])))

    at_points = [spare(point["at_m"], point["ground_m"] + point["trees_m"])
                 for point in profile if window[0] <= point["at_m"] <= window[1]]
    return min(at_points + list(map(least_between, profile, profile[1:])))


def margin(link, near, far):
    distance = math.hypot(link["profile"][-1]["at_m"], far - near)
    gain = 2 * (DISH["antenna_gain_dbi"] - DISH["cable_loss_db"])
    loss = 20 * math.log10(4 * math.pi * distance / WAVELENGTH_M)
    return DISH["power_dbm"] + gain - loss - DISH["sensitivity_dbm"]


def antenna(site, sections):
    return site["ground_m"] + site["roof_m"] + 3 * sections


def connected_by(links):
    connected = {"S0"}
    while joining := [link for link in links if (link["from"] in connected) != (link["to"] in connected)]:
        connected.update(link[end] for link in joining for end in ("from", "to"))
    return connected


def number(text):
    return float(re.search(r"-?[\d.]+", text.replace(",", "")).group())


def check_masts(sites, rows, total):
    for name, _, count, height, _, cost, _ in rows:
        sections = int(count)
        assert number(height) == 3 * sections <= sites[name]["max_mast_m"], name
        assert number(cost) == sites[name]["setup_cost"] + ([0] + PRICES)[sections], name
    assert total == sum(number(row[5]) for row in rows)


def check_link(link, row, built, tallest):
    _, near, far, _, shown_margin, shown_clearance, result, obstacle = row
    assert (near, far) == (link["from"], link["to"]), row
    is_built = near in built and far in built
    ends = [(built if is_built else tallest)[name] for name in (near, far)]
    least = clearance(link, *ends)

    # Both figures are rounded down, and the margin is for the steepest beam that masts could give.
    assert 0 <= least - number(shown_clearance) + 1e-9 < 0.015, (row, least)
    if link["profile"][-1]["at_m"] > 500:
        assert margin(link, *ends) - number(shown_margin) < 0.2, row
    assert number(shown_margin) <= margin(link, *ends), row

    at = 1000 * number(obstacle)
    assert clearance(link, *ends, (at - 5.001, at + 5.001)) - least < 0.005, row
    works = number(shown_clearance) >= 0 and number(shown_margin) >= REQUIRED_MARGIN_DB
    assert (result == "kept") == (works and is_built), row


def check_plan(survey, *options):
    """Returns the line that gives the plan's cost."""
    run = subprocess.run([os.environ["PROGRAM"], "-", *options], input=json.dumps(survey),
                         capture_output=True, text=True, timeout=120)
    summary, *sections = (section.splitlines() for section in run.stdout.split("\n\n"))
    tables = {title: [re.split(r"  +", row.strip()) for row in rows] for title, _, _, *rows in sections}
    sites, links = {site["name"]: site for site in survey["sites"]}, survey["links"]
    check_masts(sites, tables["Masts"], number(summary[1]))

    built = {row[0]: antenna(sites[row[0]], int(row[2])) for row in tables["Masts"]}
    tallest = {name: antenna(site, site["max_mast_m"] // 3) for name, site in sites.items()}
    link_rows = [row for title, rows in tables.items() if "links" in title.lower() for row in rows]
    assert sorted(int(row[0]) for row in link_rows) == list(range(1, len(links) + 1))
    for row in link_rows:
        check_link(links[int(row[0]) - 1], row, built, tallest)

    to_build = tables["Links to build"]
    assert len(to_build) == len(built) - 1 and all(row[6] == "kept" for row in to_build)
    assert connected_by([links[int(row[0]) - 1] for row in to_build]) == set(built)

    def can_work(link):
        ends = tallest[link["from"]], tallest[link["to"]]
        return clearance(link, *ends) >= 0 and margin(link, *ends) >= REQUIRED_MARGIN_DB

    schools = {name for name, site in sites.items() if site["role"] == "school"}
    unreachable = {row[0] for row in tables.get("Unreachable schools", [])}
    assert unreachable == schools - set(built) == schools - connected_by(list(filter(can_work, links)))
    assert run.returncode == (1 if unreachable else 0) and run.stderr == ""
    return summary[1]


for seed in (1, 2, 3):
    assert check_plan(make_survey(30, seed)).endswith("the cheapest possible")

assert "within the time limit" in check_plan(make_survey(500, 1), "--time-limit", "2s")
