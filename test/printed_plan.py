"""Reads a printed plan, and checks it against the textbook's formulas, for check_plans.py."""
import collections
import re

from textbook import as_read, can_work, clearance, hop_limits, hops_over, joints, margin, parts

ROUNDING_M = 0.006
LOWERED = "Antennas to fix below the top of the mast, where the signal would be too weak"
TRIED_LOWER = "Antennas that were only tried lower down, where a site isn't built"
BEHIND_A_SCHOOL = "every route that's short enough passes through an unreachable school"
LEADS_NOWHERE = "its working links lead only to other unreachable sites"
NO_WORKING_LINK = ("it has no candidate link", "none of its links has enough signal",
                   "no link with enough signal is clear, even with the tallest masts")
PLACE = r"(ground|ridge|trees) at ([\d.]+) km(?: \((\w+)\))?"


class Plan:
    """What a run printed: the lines of its summary, and its tables, whose rows are keyed by heading."""

    def __init__(self, run):
        self.text, self.errors, self.exit_code = run.stdout, run.stderr, run.returncode
        assert self.text, f"there's no plan, and the exit code is {self.exit_code}: {self.errors}"
        self.summary, *tables = (paragraph.splitlines() for paragraph in self.text.split("\n\n"))
        self.cost_line = self.summary[1]
        self.tables = {title: [dict(zip(cells(headings), cells(row), strict=True)) for row in rows]
                       for title, _underline, headings, *rows in tables}
        self.masts = {row["Site"]: row for row in self.tables["Masts"]}
        assert len(self.masts) == len(self.tables["Masts"]), "a site has two masts"
        self.links = [row for title, rows in self.tables.items() if "links" in title.lower() for row in rows]
        self.kept_links = [row for row in self.links if row["Result"] == "kept"]

    def rows(self, title):
        return self.tables.get(title, [])


def cells(line):
    return re.split(r"  +", line.strip())


def number(text):
    return float(re.search(r"-?[\d.]+", text.replace(",", "")).group())


def link_of(survey, row):
    return survey["links"][int(row["No."]) - 1]


def check_plan(survey, plan):
    survey = as_read(survey)
    sites = {site["name"]: site for site in survey["sites"]}
    tallest = {name: joints(survey, site, site["max_mast_m"]) for name, site in sites.items()}
    possible = [link for link in survey["links"] if can_work(survey, link, tallest)]

    check_new_sections(sites, plan)
    check_masts(survey, sites, plan)
    check_links(survey, sites, tallest, plan)
    check_fixings(plan)
    check_routes(survey, plan)
    check_unreachable(survey, possible, plan)
    check_reasons(possible, hop_limits(survey), plan)
    check_unpriced(survey, plan.summary)


def check_new_sections(sites, plan):
    """The sections to add are shown just if some mast stands, and nothing is taken down."""
    standing = {name: site.get("standing_sections", 0) for name, site in sites.items()}
    new = ["New"] if any(standing.values()) else []
    for name, row in plan.masts.items():
        assert list(row) == ["Site", "Role", "Sections", *new, "Mast", "Limit", "Cost", "Hops", "Serves", "Fed from"], row
        if new:
            assert 0 <= int(row["New"]) == int(row["Sections"]) - standing[name], row


def check_masts(survey, sites, plan):
    """Each mast is whole sections within its limit, and the total is what they cost."""
    prices = [0] + survey["mast_prices"]
    for name, row in plan.masts.items():
        site, sections = sites[name], int(row["Sections"])
        standing = site.get("standing_sections", 0)
        assert number(row["Mast"]) == round(survey["section_m"] * sections, 3) <= site["max_mast_m"], row
        assert number(row["Cost"]) == site["setup_cost"] + prices[sections] - prices[standing], row
    assert number(plan.cost_line) == sum(number(row["Cost"]) for row in plan.masts.values()), plan.cost_line


def check_links(survey, sites, tallest, plan):
    """Every link has one row, which is true of its antennas."""
    numbers = sorted(int(row["No."]) for row in plan.links)
    assert numbers == list(range(1, len(survey["links"]) + 1)), numbers
    built = {name: joints(survey, sites[name], number(row["Mast"])) for name, row in plan.masts.items()}
    lowered = {(row["Link"], row["Site"]): joints(survey, sites[row["Site"]], number(row["Up the mast"]))[-1]
               for row in plan.rows(LOWERED) + plan.rows(TRIED_LOWER)}
    for row in plan.links:
        check_link(survey, row, built, tallest, lowered)


def check_link(survey, row, built, tallest, lowered):
    link, near, far = link_of(survey, row), row["From"], row["To"]
    assert (near, far) == (link["from"], link["to"]), row
    is_built = near in built and far in built
    masts = built if is_built else tallest
    ends = [lowered.get((row["No."], name), masts[name][-1]) for name in (near, far)]
    assert ends[0] in masts[near] and ends[1] in masts[far], row
    whole = parts(survey, link, *ends)
    least = min(part.spare for part in whole)

    # Both figures are rounded down.
    shown_clearance, shown_margin = number(row["Clearance"]), number(row["Margin"])
    assert 0 <= least - shown_clearance + 1e-9 < 0.015, (row, least)
    assert 0 <= margin(survey, link, *ends) - shown_margin < 0.1001, row

    at = 1000 * number(row["Governed by"])
    assert clearance(survey, link, *ends, (at - 5.001, at + 5.001)) - least < 0.005, row
    check_ridge_or_tree(survey, link, ends, whole, row["Clearance"], row["Governed by"])
    is_blocked, is_weak = shown_clearance < 0, shown_margin < survey["required_margin_db"]
    assert ("blocked" in row["Result"], "weak" in row["Result"]) == (is_blocked, is_weak), row
    assert (row["Result"] == "kept") == (is_built and not is_blocked and not is_weak), row
    if is_blocked or is_weak:
        assert not can_work(survey, link, masts, ROUNDING_M), row


def check_ridge_or_tree(survey, link, ends, whole, shown_clearance, governed_by):
    """A link that has a ridge or tree shows one, and no other has less to spare."""
    match = re.fullmatch(rf"{PLACE}(?:, then {PLACE} with (-?\d+\.\d\d) m)?", governed_by)
    first, second, shown_spare = match.group(1, 2, 3), match.group(4, 5, 6), match[7]
    least = min((part.spare for part in whole if part.feature != "ground"), default=None)
    assert (shown_spare is not None) == (first[0] == "ground" and least is not None), governed_by
    if least is None:
        assert first[0] == "ground", governed_by
        return

    feature, km, name = second if shown_spare else first
    assert 0 <= least - number(shown_spare or shown_clearance) + 1e-9 < 0.01 + ROUNDING_M, (governed_by, least)
    nearby = parts(survey, link, *ends, (1000 * float(km) - 5.001, 1000 * float(km) + 5.001))
    assert any(part.feature == feature != "ground" and name in part.names and part.spare - least < ROUNDING_M
               for part in nearby), governed_by


def check_fixings(plan):
    """An antenna that's to be fixed lower down serves a kept link, on a mast that's in the plan."""
    kept_ends = {(row["No."], row[end]) for row in plan.kept_links for end in ("From", "To")}
    for row in plan.rows(LOWERED):
        assert (row["Link"], row["Site"]) in kept_ends, row
        assert number(row["Up the mast"]) < number(plan.masts[row["Site"]]["Mast"]), row


def check_routes(survey, plan):
    """The links to build are a tree of kept links, which gives each mast its fewest hops, within its limit."""
    to_build = plan.rows("Links to build")
    assert len(to_build) == len(plan.masts) - 1 and all(row["Result"] == "kept" for row in to_build), to_build
    hops = hops_over([link_of(survey, row) for row in to_build])
    assert set(hops) == set(plan.masts), hops
    assert hops == hops_over([link_of(survey, row) for row in plan.kept_links]), hops
    limits = hop_limits(survey)
    for name in plan.masts:
        assert hops[name] <= limits[name], name
    check_chains(plan.masts, hops)


def check_chains(masts, hops):
    """Hops and Serves are what following "Fed from" gives."""

    def chain(name):
        return [] if name == "-" else [name] + chain(masts[name]["Fed from"])

    served = collections.Counter(site for name, row in masts.items() if row["Role"] == "school" for site in chain(name))
    for name, row in masts.items():
        assert int(row["Hops"]) == len(chain(name)) - 1 == hops[name], row
        assert int(row["Serves"]) == served[name] and (served[name] > 0 or row["Role"] == "source"), row


def check_unreachable(survey, possible, plan):
    """A school is named as unreachable, and gives exit code 1, just if no links that could work connect it."""
    schools = {site["name"] for site in survey["sites"] if site["role"] == "school"}
    reachable = hops_over(possible, hop_limits(survey))
    unreachable = {row["Site"] for row in plan.rows("Unreachable schools")}
    assert unreachable == schools - set(plan.masts) == schools - set(reachable), unreachable
    assert plan.exit_code == (1 if unreachable else 0) and plan.errors == "", (plan.exit_code, plan.errors)


def check_reasons(possible, limits, plan):
    """Why each site isn't built, given the links that could work."""
    fewest, within_limits = hops_over(possible), hops_over(possible, limits)
    linked = {link[end] for link in possible for end in ("from", "to")}

    def check_cut_off(name, reason):
        assert reason == LEADS_NOWHERE if name in linked else reason in NO_WORKING_LINK, (name, reason)

    for row in plan.rows("Unreachable schools"):
        name, reason = row["Site"], row["Why"]
        if name not in fewest:
            check_cut_off(name, reason)
        elif fewest[name] > limits[name]:
            assert reason == f"it needs {fewest[name]} hops, and its limit is {limits[name]}", (name, reason)
        else:
            assert reason == BEHIND_A_SCHOOL, (name, reason)

    for row in plan.rows("Relays that aren't built"):
        name, reason = row["Site"], row["Why"]
        if name in within_limits:
            assert reason == "it isn't needed", (name, reason)
        else:
            check_cut_off(name, reason)


def check_unpriced(survey, summary):
    """The plan mentions the price list just if some site's limit allows more sections than it has prices."""
    priced_m, next_m = (round((len(survey["mast_prices"]) + more) * survey["section_m"], 3) for more in (0, 1))
    warning = f"No mast over {priced_m:g} m was tried: some sites allow more, but the price list stops there."
    is_short = any(site["max_mast_m"] >= next_m for site in survey["sites"])
    assert summary[2:] == ([warning] if is_short else []), summary
