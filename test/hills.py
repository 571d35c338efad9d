"""Makes up a survey of wooded hills, for check_plans.py."""
import math
import random

NEIGHBOURS = 8
PRICES = [3500, 7500, 12000, 18000, 26000, 45000, 60000, 78000, 99000, 124000]
DISH = {"frequency_mhz": 5800, "power_dbm": 17, "antenna_gain_dbi": 19, "cable_loss_db": 1,
        "sensitivity_dbm": -83}


def make_survey(site_count, seed):
    rng = random.Random(seed)
    waves = [(wavelength, rng.uniform(0, math.tau), rng.uniform(0, math.tau))
             for wavelength in (1500, 2500, 4000, 7000, 12000, 20000)]

    def ground(place):
        x, y = place
        return round(900 + sum(
            wavelength / 400 * math.sin(phase + math.tau * (x * math.cos(angle) + y * math.sin(angle)) / wavelength)
            for wavelength, angle, phase in waves), 1)

    def profile(start, end):
        length = math.dist(start, end)
        steps = math.ceil(length / 100)
        return [{"at_m": round(length * step / steps, 1),
                 "ground_m": ground([a + (b - a) * step / steps for a, b in zip(start, end)]),
                 "trees_m": rng.randint(6, 20) if 0 < step < steps and rng.random() < 0.5 else 0}
                for step in range(steps + 1)]

    side = 1500 * math.sqrt(site_count)
    places, sites = [], []
    for number in range(site_count):
        role = "source" if number == 0 else "relay" if number % 6 == 0 else "school"
        places.append((rng.uniform(0, side), rng.uniform(0, side)))
        sites.append({"name": f"S{number}", "role": role, "ground_m": ground(places[-1]),
                      "roof_m": 0 if role == "relay" else rng.choice([4, 7, 10]),
                      "max_mast_m": rng.choice([10, 18, 25, 30]),
                      "setup_cost": 15000 if role == "relay" else 0})

    pairs = set()
    for number, place in enumerate(places):
        nearest = sorted(range(site_count), key=lambda other: math.dist(place, places[other]))
        pairs.update((min(number, other), max(number, other)) for other in nearest[1:NEIGHBOURS + 1])

    links = [{"from": f"S{a}", "to": f"S{b}", "radio": "dish", "profile": profile(places[a], places[b])}
             for a, b in sorted(pairs)]
    return {"section_m": 3, "mast_prices": PRICES, "radios": {"dish": DISH}, "sites": sites, "links": links}
