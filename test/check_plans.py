#!/usr/bin/env python3
"""Runs the built program on made-up hills, and checks what it prints against textbook formulas."""
import collections
import json
import os
import re
import subprocess

from hills import (behind_a_line, joined_at_source, make_district, make_next_door_survey, make_survey,
                   make_varied_survey, with_hop_limits, with_standing_masts, with_uneven_ends, without_last_sites)
from textbook import as_read, can_work, clearance, hop_limits, hops_over, joints, margin, parts

ROUNDING_M = 0.006
LOWERED = "Antennas to fix below the top of the mast, where the signal would be too weak"
TRIED_LOWER = "Antennas that were only tried lower down, where a site isn't built"
BEHIND_A_SCHOOL = "every route that's short enough passes through an unreachable school"
LEADS_NOWHERE = "its working links lead only to other unreachable sites"
NO_WORKING_LINK = ("it has no candidate link", "none of its links has enough signal",
                   "no link with enough signal is clear, even with the tallest masts")
PLACE = r"(ground|ridge|trees) at ([\d.]+) km(?: \((\w+)\))?"


def number(text):
    return float(re.search(r"-?[\d.]+", text.replace(",", "")).group())


def take_new_column(sites, rows):
    """Checks the sections to add, which are shown only if some mast stands, and takes them out of the rows."""
    standing = {name: site.get("standing_sections", 0) for name, site in sites.items()}
    for row in rows:
        if any(standing.values()):
            assert 0 <= int(row.pop(3)) == int(row[2]) - standing[row[0]], row
        assert len(row) == 9, row


def check_masts(survey, sites, rows, total):
    prices = [0] + survey["mast_prices"]
    for name, _, count, height, _, cost, *_ in rows:
        sections, standing = int(count), sites[name].get("standing_sections", 0)
        assert number(height) == round(survey["section_m"] * sections, 3) <= sites[name]["max_mast_m"], name
        assert number(cost) == sites[name]["setup_cost"] + prices[sections] - prices[standing], name
    assert total == sum(number(row[5]) for row in rows)


def check_chains(rows, hops):
    """Hops and Serves are what following "Fed from" gives."""
    feeders = {row[0]: row[8] for row in rows}

    def chain(name):
        return [] if name == "-" else [name] + chain(feeders[name])

    served = collections.Counter(name for row in rows if row[1] == "school" for name in chain(row[0]))
    for name, role, *_, shown_hops, serves, _ in rows:
        assert int(shown_hops) == len(chain(name)) - 1 == hops[name], name
        assert int(serves) == served[name] and (served[name] > 0 or role == "source"), name


def check_ridge_or_tree(survey, link, ends, whole, shown_clearance, governed_by):
    """A link that has a ridge or tree shows one, and no other has less to spare."""
    match = re.fullmatch(rf"{PLACE}(?:, then {PLACE} with (-?\d+\.\d\d) m)?", governed_by)
    first, second, shown_spare = match.group(1, 2, 3), match.group(4, 5, 6), match[7]
    least = min((part.spare for part in whole if part.feature != "ground"), default=None)
    assert (shown_spare is not None) == (first[0] == "ground" and least is not None), governed_by
    if least is None:
        assert first[0] == "ground", governed_by
        return

    feature, km, name = second if shown_spare else first
    assert 0 <= least - number(shown_spare or shown_clearance) + 1e-9 < 0.01 + ROUNDING_M, (governed_by, least)
    nearby = parts(survey, link, *ends, (1000 * float(km) - 5.001, 1000 * float(km) + 5.001))
    assert any(part.feature == feature != "ground" and name in part.names and part.spare - least < ROUNDING_M
               for part in nearby), governed_by


def check_link(survey, row, built, tallest, lowered):
    index, near, far, _, shown_margin, shown_clearance, result, obstacle = row
    link = survey["links"][int(index) - 1]
    assert (near, far) == (link["from"], link["to"]), row
    is_built = near in built and far in built
    masts = built if is_built else tallest
    ends = [lowered.get((index, name), masts[name][-1]) for name in (near, far)]
    assert ends[0] in masts[near] and ends[1] in masts[far], row
    whole = parts(survey, link, *ends)
    least = min(part.spare for part in whole)

    # Both figures are rounded down.
    assert 0 <= least - number(shown_clearance) + 1e-9 < 0.015, (row, least)
    assert 0 <= margin(survey, link, *ends) - number(shown_margin) < 0.1001, row

    at = 1000 * number(obstacle)
    assert clearance(survey, link, *ends, (at - 5.001, at + 5.001)) - least < 0.005, row
    check_ridge_or_tree(survey, link, ends, whole, shown_clearance, obstacle)
    is_blocked, is_weak = number(shown_clearance) < 0, number(shown_margin) < survey["required_margin_db"]
    assert ("blocked" in result, "weak" in result) == (is_blocked, is_weak), row
    assert (result == "kept") == (is_built and not is_blocked and not is_weak), row
    if is_blocked or is_weak:
        assert not can_work(survey, link, masts, ROUNDING_M), row


def check_fixings(rows, link_rows, mast_rows):
    """An antenna that's to be fixed lower down serves a kept link, on a mast that's in the plan."""
    kept_ends = {(row[0], name) for row in link_rows if row[6] == "kept" for name in row[1:3]}
    mast_m = {row[0]: number(row[3]) for row in mast_rows}
    for index, name, height in rows:
        assert (index, name) in kept_ends and number(height) < mast_m[name], (index, name, height)


def check_reasons(tables, possible, limits):
    """Why each site isn't built, given the links that could work."""
    fewest, within_limits = hops_over(possible), hops_over(possible, limits)
    linked = {link[end] for link in possible for end in ("from", "to")}

    def check_cut_off(name, reason):
        assert reason == LEADS_NOWHERE if name in linked else reason in NO_WORKING_LINK, (name, reason)

    for name, reason in tables.get("Unreachable schools", []):
        if name not in fewest:
            check_cut_off(name, reason)
        elif fewest[name] > limits[name]:
            assert reason == f"it needs {fewest[name]} hops, and its limit is {limits[name]}", (name, reason)
        else:
            assert reason == BEHIND_A_SCHOOL, (name, reason)

    for name, reason in tables.get("Relays that aren't built", []):
        if name in within_limits:
            assert reason == "it isn't needed", (name, reason)
        else:
            check_cut_off(name, reason)


def check_unpriced(survey, summary):
    """The plan mentions the price list just if some site's limit allows more sections than it has prices."""
    priced_m, next_m = (round((len(survey["mast_prices"]) + more) * survey["section_m"], 3) for more in (0, 1))
    warning = f"No mast over {priced_m:g} m was tried: some sites allow more, but the price list stops there."
    is_short = any(site["max_mast_m"] >= next_m for site in survey["sites"])
    assert summary[2:] == ([warning] if is_short else []), summary


def check_plan(survey, *options):
    """Returns the line that gives the plan's cost, and its tables by title."""
    run = subprocess.run([os.environ["PROGRAM"], "-", *options], input=json.dumps(survey),
                         capture_output=True, text=True, timeout=120)
    summary, *sections = (section.splitlines() for section in run.stdout.split("\n\n"))
    tables = {title: [re.split(r"  +", row.strip()) for row in rows] for title, _, _, *rows in sections}
    sites = {site["name"]: site for site in survey["sites"]}
    survey = as_read(survey)
    links = survey["links"]
    take_new_column(sites, tables["Masts"])
    check_masts(survey, sites, tables["Masts"], number(summary[1]))

    built = {row[0]: joints(survey, sites[row[0]], number(row[3])) for row in tables["Masts"]}
    tallest = {name: joints(survey, site, site["max_mast_m"]) for name, site in sites.items()}
    lowered = {(index, name): joints(survey, sites[name], number(height))[-1]
               for index, name, height in tables.get(LOWERED, []) + tables.get(TRIED_LOWER, [])}
    link_rows = [row for title, rows in tables.items() if "links" in title.lower() for row in rows]
    assert sorted(int(row[0]) for row in link_rows) == list(range(1, len(links) + 1))
    for row in link_rows:
        check_link(survey, row, built, tallest, lowered)
    check_fixings(tables.get(LOWERED, []), link_rows, tables["Masts"])

    to_build = tables.get("Links to build", [])
    assert len(to_build) == len(built) - 1 and all(row[6] == "kept" for row in to_build)
    hops = hops_over([links[int(row[0]) - 1] for row in to_build])
    assert set(hops) == set(built)
    assert hops == hops_over([links[int(row[0]) - 1] for row in link_rows if row[6] == "kept"])
    check_chains(tables["Masts"], hops)
    limits = hop_limits(survey)
    assert all(hops[name] <= limits[name] for name in built)

    possible = [link for link in links if can_work(survey, link, tallest)]
    schools = {name for name, site in sites.items() if site["role"] == "school"}
    unreachable = {row[0] for row in tables.get("Unreachable schools", [])}
    assert unreachable == schools - set(built) == schools - set(hops_over(possible, limits))
    check_reasons(tables, possible, limits)
    check_unpriced(survey, summary)
    assert run.returncode == (1 if unreachable else 0) and run.stderr == ""
    return summary[1], tables


for seed in (1, 2, 3):
    assert check_plan(make_survey(30, seed))[0].endswith("the cheapest possible")

varied = [check_plan(make_varied_survey(12, seed)) for seed in range(45)]
varied += [check_plan(make_next_door_survey(seed)) for seed in range(10)]
varied += [check_plan(with_uneven_ends(make_varied_survey(12, seed), seed)) for seed in range(9)]
assert all(cost.endswith("the cheapest possible") for cost, _ in varied)
assert any(LOWERED in tables for _, tables in varied)
assert any(TRIED_LOWER in tables for _, tables in varied)
assert all(f", then {feature}" in str(varied) for feature in ("ridge", "trees"))

assert "within the time limit" in check_plan(make_survey(500, 1), "--time-limit", "2s")[0]

limited = [check_plan(with_hop_limits(make_survey(20, seed), seed, 5)) for seed in range(8)]
assert all(cost.endswith("the cheapest possible") for cost, _ in limited)
assert all(reason in str(limited) for reason in ("and its limit is", BEHIND_A_SCHOOL, LEADS_NOWHERE))

for seed in range(3):
    district = make_district(seed)
    assert len(district["links"]) == 130
    assert check_plan(district, "--time-limit", "10s")[0].endswith("the cheapest possible")

stopped = with_hop_limits(make_survey(150, 1), 1, 20) | {"max_hops": 10}
assert "within the time limit" in check_plan(stopped, "--time-limit", "1ms")[0]

standing = [check_plan(with_standing_masts(make_varied_survey(12, seed), seed)) for seed in range(12)]
standing += [check_plan(with_standing_masts(with_hop_limits(make_survey(20, seed), seed, 5), seed)) for seed in range(4)]
assert all(cost.endswith("the cheapest possible") for cost, _ in standing)
assert "within the time limit" in check_plan(with_standing_masts(stopped, 1), "--time-limit", "1ms")[0]

# A network of 30 sites is built as planned, and then five more are added.
grown = make_survey(35, 1)
first_masts = {row[0]: int(row[2]) for row in check_plan(without_last_sites(grown, 5))[1]["Masts"]}
grown["sites"] = [site | {"standing_sections": first_masts.get(site["name"], 0)} for site in grown["sites"]]
assert check_plan(grown, "--time-limit", "10s")[0].endswith("the cheapest possible")

behind_line = behind_a_line(make_survey(40, 1), 25)
assert check_plan(behind_line, "--time-limit", "10s")[0] == "Total cost: Rs 13,31,500, the cheapest possible"

districts = joined_at_source([make_survey(40, seed) for seed in (100, 101, 102)])
assert check_plan(districts, "--time-limit", "20s")[0] == "Total cost: Rs 16,50,000, the cheapest possible"

at_far_end = with_standing_masts(behind_a_line(districts, 25), 1) | {"max_hops": 31}
assert check_plan(at_far_end, "--time-limit", "20s")[0].endswith("the cheapest possible")

too_hard = joined_at_source([make_survey(count, 1) for count in (10, 120, 130)])
assert "within the time limit" in check_plan(too_hard | {"max_hops": 12}, "--time-limit", "1s")[0]
