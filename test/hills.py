"""Makes up a survey of wooded hills, for check_plans.py."""
import math
import random

PRICES = [3500, 7500, 12000, 18000, 26000, 45000, 60000, 78000, 99000, 124000]
DISH = {"frequency_mhz": 5800, "power_dbm": 17, "antenna_gain_dbi": 19, "cable_loss_db": 1,
        "sensitivity_dbm": -83}


def make_survey(site_count, seed, spacing_m=1500, neighbours=8):
    rng = random.Random(seed)
    waves = [(wavelength, rng.uniform(0, math.tau), rng.uniform(0, math.tau))
             for wavelength in (1500, 2500, 4000, 7000, 12000, 20000)]

    def ground(place):
        x, y = place
        return round(900 + sum(
            wavelength / 400 * math.sin(phase + math.tau * (x * math.cos(angle) + y * math.sin(angle)) / wavelength)
            for wavelength, angle, phase in waves), 1)

    def profile(start, end):
        length = math.dist(start, end)
        steps = math.ceil(length / 100)
        return [{"at_m": round(length * step / steps, 1),
                 "ground_m": ground([a + (b - a) * step / steps for a, b in zip(start, end)]),
                 "trees_m": rng.randint(6, 20) if 0 < step < steps and rng.random() < 0.5 else 0,
                 "name": f"P{step}" if step % 4 < 2 else None}
                for step in range(steps + 1)]

    side = spacing_m * math.sqrt(site_count)
    places, sites = [], []
    for number in range(site_count):
        role = "source" if number == 0 else "relay" if number % 6 == 0 else "school"
        places.append((rng.uniform(0, side), rng.uniform(0, side)))
        sites.append({"name": f"S{number}", "role": role, "ground_m": ground(places[-1]),
                      "roof_m": 0 if role == "relay" else rng.choice([4, 7, 10]),
                      "max_mast_m": rng.choice([10, 18, 25, 30]),
                      "setup_cost": 15000 if role == "relay" else 0})

    pairs = set()
    for number, place in enumerate(places):
        nearest = sorted(range(site_count), key=lambda other: math.dist(place, places[other]))
        pairs.update((min(number, other), max(number, other)) for other in nearest[1:neighbours + 1])

    links = [{"from": f"S{a}", "to": f"S{b}", "radio": "dish", "profile": profile(places[a], places[b])}
             for a, b in sorted(pairs)]
    return {"section_m": 3, "mast_prices": PRICES, "radios": {"dish": DISH}, "sites": sites, "links": links}


def make_dense_survey(seed):
    """One of 25 sites and 130 links that are close enough for most links to work, with a limit of 3 hops."""
    survey = make_survey(25, seed, spacing_m=800, neighbours=11)
    survey["links"] = sorted(survey["links"], key=lambda link: link["profile"][-1]["at_m"])[:130]
    return survey | {"max_hops": 3}


def behind_a_line(survey, link_count):
    """The same survey, whose source is now a school that's fed along a line of level links."""
    source, *others = survey["sites"]
    ground = source["ground_m"]
    names = [f"T{number}" for number in range(link_count)] + ["S0"]
    line = [{"name": name, "role": "source" if name == "S0" else "school", "ground_m": ground, "roof_m": 4,
             "max_mast_m": 30, "setup_cost": 0} for name in names[1:]]
    links = [{"from": near, "to": far, "radio": "dish", "profile": [
                 {"at_m": at, "ground_m": ground, "trees_m": trees}
                 for at, trees in ((0, 0), (1000, 8 + 5 * number % 13), (2000, 0))]}
             for number, (near, far) in enumerate(zip(names, names[1:]))]
    return survey | {"sites": [source | {"name": "T0", "role": "school"}] + others + line,
                     "links": renamed(survey["links"], {"S0": "T0"}) + links}


def joined_at_source(surveys):
    """One survey of several districts, each raised or lowered to share the first one's source at 900 m."""
    sites, links = [], []
    for number, survey in enumerate(surveys):
        rise = 900 - survey["sites"][0]["ground_m"]
        names = {site["name"]: f"D{number}{site['name']}" for site in survey["sites"][1:]}

        def raised(place):
            return place | {"ground_m": round(place["ground_m"] + rise, 1)}

        sites += [raised(site) | {"name": names.get(site["name"], "S0")} for site in survey["sites"][bool(sites):]]
        links += [link | {"profile": list(map(raised, link["profile"]))} for link in renamed(survey["links"], names)]
    return surveys[0] | {"sites": sites, "links": links}


def renamed(links, names):
    return [link | {end: names.get(link[end], link[end]) for end in ("from", "to")} for link in links]


def with_hop_limits(survey, seed, highest):
    """The same survey with limits on hops: perhaps one of its own, and some of its schools'."""
    rng = random.Random(seed)
    sites = [site | {"max_hops": rng.randint(1, highest)} if site["role"] == "school" and rng.random() < 0.3 else site
             for site in survey["sites"]]
    return survey | {"sites": sites} | ({"max_hops": rng.randint(1, highest)} if rng.random() < 0.7 else {})


def with_standing_masts(survey, seed):
    """The same survey with a mast standing at about half of its sites, of any height that's allowed."""
    rng = random.Random(seed)

    def any_mast(site):
        return rng.randint(0, min(len(survey["mast_prices"]), int(site["max_mast_m"] / survey["section_m"])))

    return survey | {"sites": [site | {"standing_sections": any_mast(site)} if rng.random() < 0.5 else site
                               for site in survey["sites"]]}


def with_uneven_ends(survey, seed):
    """The same survey with each end of each profile up to 1 m from its site's ground, and some under trees."""
    rng = random.Random(seed)

    def moved(point):
        return point | {"ground_m": round(point["ground_m"] + rng.uniform(-1, 1), 1),
                        "trees_m": rng.choice([0, 0, 3.5, 4, 7.5])}

    return survey | {"links": [link | {"profile": [moved(first), *middle, moved(last)]}
                               for link in survey["links"] for first, *middle, last in [link["profile"]]]}


def without_last_sites(survey, count):
    sites = survey["sites"][:-count]
    names = {site["name"] for site in sites}
    return survey | {"sites": sites, "links": [link for link in survey["links"] if {link["from"], link["to"]} <= names]}


def make_varied_survey(site_count, seed):
    """One with its own sections, allowances and radios, whose sites may be only metres apart."""
    rng = random.Random(seed)
    spacing_m = (20, 200, 3000)[seed % 3]
    survey = make_survey(site_count, seed, spacing_m)
    survey.update(section_m=rng.choice([1.5, 2, 3.048, 6]),
                  mast_prices=PRICES[:rng.randint(6, 10)],
                  required_margin_db=rng.choice([0, 9.5, 20]),
                  k_factor=rng.choice([0.4, 0.667, 1, 4]),
                  fresnel_percent=rng.choice([60, 75, 100]))

    # The powers put a link of typical length near its required margin.
    frequency = rng.choice([900, 2400, 5800, 24000])
    typical_loss = 20 * math.log10(spacing_m * frequency) - 27.55
    power = round(typical_loss + survey["required_margin_db"] - 105)
    survey["radios"] = {name: {"frequency_mhz": frequency, "power_dbm": power + rng.randint(-3, 3),
                               "antenna_gain_dbi": rng.randint(12, 18), "cable_loss_db": rng.choice([0, 0.5, 2]),
                               "sensitivity_dbm": rng.randint(-83, -77)} for name in "abc"}
    for link in survey["links"]:
        link.update(radio=rng.choice("abc"), to_radio=rng.choice("abc"))
    return survey


def make_next_door_survey(seed):
    """A ridge needs a tall mast at the source, from whose top a faint link next door may be too steep."""
    rng = random.Random(seed)

    def link(to, radio, *ground):
        return {"from": "S0", "to": to, "radio": radio,
                "profile": [{"at_m": at, "ground_m": height, "trees_m": 0} for at, height in ground]}

    sites = [{"name": f"S{number}", "role": role, "ground_m": 100, "roof_m": 8, "max_mast_m": limit, "setup_cost": 0}
             for number, (role, limit) in enumerate([("source", 60), ("school", 3), ("school", 3)])]
    links = [link("S1", "faint", (0, 100), (rng.randint(195, 205), 100)),
             link("S2", "dish", (0, 100), (1000, rng.randint(120, 133)), (2000, 100))]
    faint = DISH | {"power_dbm": 12, "antenna_gain_dbi": 8}
    return {"section_m": 6, "mast_prices": PRICES, "radios": {"dish": DISH, "faint": faint},
            "sites": sites, "links": links}
