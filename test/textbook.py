"""What the textbook's formulas say of a survey's links, in floating point, for check_plans.py."""
import collections
import itertools
import math

DEFAULTS = {"required_margin_db": 15, "k_factor": 1.333, "fresnel_percent": 60, "max_hops": math.inf}

Part = collections.namedtuple("Part", "feature names spare")


def as_read(survey):
    """The survey as README.md says that it's read."""
    sites = {site["name"]: site for site in survey["sites"]}
    return DEFAULTS | survey | {"links": [with_higher_ends(link, sites) for link in survey["links"]]}


def with_higher_ends(link, sites):
    """The ground at either end of a profile is the higher of its own figure and its site's."""
    profile = list(link["profile"])
    for index, name in ((0, link["from"]), (-1, link["to"])):
        profile[index] = profile[index] | {"ground_m": max(profile[index]["ground_m"], sites[name]["ground_m"])}
    return link | {"profile": profile}


def radios(survey, link):
    return survey["radios"][link["radio"]], survey["radios"][link.get("to_radio", link["radio"])]


def wavelength(survey, link):
    return 299.792458 / radios(survey, link)[0]["frequency_mhz"]


def least_of_convex(function, low, high):
    while high - low > 2:
        left, right = (2 * low + high) // 3, (low + 2 * high) // 3
        low, high = (low, right) if function(left) < function(right) else (left, high)
    return min(map(function, range(low, high + 1)), default=math.inf)


def point_feature(profile, index):
    if profile[index]["trees_m"] > 0:
        return "trees"
    if not 0 < index < len(profile) - 1:
        return "ground"
    (x0, y0), (x, y), (x1, y1) = ((round(1000 * point["at_m"]), round(1000 * point["ground_m"]))
                                  for point in profile[index - 1:index + 2])
    return "ridge" if (y - 1 - y0) * (x1 - x0) >= (y1 - y0) * (x - x0) else "ground"


def parts(survey, link, near, far, window=(0, math.inf)):
    """Each point and each stretch between two, with its least spare height at any millimetre in the window."""
    profile = link["profile"]
    length = profile[-1]["at_m"]
    earth_radius = survey["k_factor"] * 6_371_000
    share, wave = survey["fresnel_percent"] / 100, wavelength(survey, link)

    def spare(at, top):
        return (near + (far - near) * at / length - top
                - at * (length - at) / (2 * earth_radius)
                - share * math.sqrt(wave * at * (length - at) / length))

    def stretch(start, end):
        is_canopy = start["trees_m"] > 0 and end["trees_m"] > 0
        first, last = (point["ground_m"] + is_canopy * point["trees_m"] for point in (start, end))
        slope = (last - first) / (end["at_m"] - start["at_m"])
        least = least_of_convex(lambda mm: spare(mm / 1000, first + slope * (mm / 1000 - start["at_m"])),
                                round(1000 * max(start["at_m"], window[0])),
                                round(1000 * min(end["at_m"], window[1])))
        names = {point.get("name") for point in (start, end) if is_canopy} - {None}
        return Part("trees" if is_canopy else "ground", names or {None}, least)

    points = [Part(point_feature(profile, index), {point.get("name")},
                   spare(point["at_m"], point["ground_m"] + point["trees_m"]))
              for index, point in enumerate(profile) if window[0] <= point["at_m"] <= window[1]]
    return points + list(map(stretch, profile, profile[1:]))


def clearance(survey, link, near, far, window=(0, math.inf)):
    return min(part.spare for part in parts(survey, link, near, far, window))


def margin(survey, link, near, far):
    distance = math.hypot(link["profile"][-1]["at_m"], far - near)
    loss = 20 * math.log10(4 * math.pi * distance / wavelength(survey, link))
    pair = radios(survey, link)
    gain = sum(radio["antenna_gain_dbi"] - radio["cable_loss_db"] for radio in pair)
    return min(sender["power_dbm"] + gain - loss - receiver["sensitivity_dbm"]
               for sender, receiver in (pair, pair[::-1]))


def joints(survey, site, mast_m):
    """The elevations at which a mast of up to this height could carry an antenna, lowest first."""
    heights = (round(count * survey["section_m"], 3) for count in range(len(survey["mast_prices"]) + 1))
    return [site["ground_m"] + site["roof_m"] + height for height in heights if height <= mast_m]


def can_work(survey, link, masts, spare_m=0):
    near, far = masts[link["from"]], masts[link["to"]]
    if clearance(survey, link, near[-1], far[-1]) < 0:
        return False
    return any(margin(survey, link, *ends) >= survey["required_margin_db"] and clearance(survey, link, *ends) >= spare_m
               for ends in itertools.product(near[::-1], far[::-1]))


def hop_limits(survey):
    return {site["name"]: site.get("max_hops", survey["max_hops"]) if site["role"] == "school" else math.inf
            for site in survey["sites"]}


def hops_over(links, limits=None):
    """The fewest of these links between the source and each site that they connect within its limit."""
    hops, ends = {"S0": 0}, [pair for link in links for pair in itertools.permutations((link["from"], link["to"]))]
    for count in itertools.count(1):
        reached = {far: count for near, far in ends
                   if near in hops and far not in hops and (limits is None or count <= limits[far])}
        if not reached:
            return hops
        hops |= reached
