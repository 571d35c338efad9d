# Reviews

## 2027-01-09, at fcc9ffb
One bug, of speed. No wrong answer or panic was found.

### What was tried
- About 40,000 random surveys of 2 to 8 sites, against trying every choice of masts, with textbook formulas. They mixed standing masts, hop limits, free relays, tied prices, repeated links and steep beams. Every finished plan had the least cost and the fewest relays, and every plan at `--time-limit 0s` had a true bound.
- 1,500 links at the ends of the allowed ranges, such as 1 mm and 1,000 km, for panics only.
- About 100 odd inputs: numbers at their limits, nulls, repeated fields, a survey cut short or given twice, the plan piped back in, Malayalam and control characters in names, and a full disk.
- Times for lines and stars of 5,000 sites, hills of 6,000, rings, 40 sites that all link to each other, 3,000 prices, and 164,000 surveyed points.

### Bug: a line of sites between the source and a district makes the search take minutes
**Input.** The made-up hills of 40 sites, fed from the source along a line of 25 links that has no loop in it. Run this in test/, and give its output to `masts`:

```python
import json, sys, hills
s = hills.make_survey(40, 1)
g, names = s["sites"][0]["ground_m"], ["S0"] + [f"T{i}" for i in range(1, 26)]
for i, (a, b) in enumerate(zip(names, names[1:])):
    s["sites"].append({"name": b, "ground_m": g, "roof_m": 4, "max_mast_m": 30})
    s["links"].append({"from": a, "to": b, "radio": "dish", "profile": [
        {"at_m": 0, "ground_m": g}, {"at_m": 1000, "ground_m": g, "trees_m": 8 + 5 * i % 13},
        {"at_m": 2000, "ground_m": g}]})
s["sites"][0]["role"], s["sites"][-1]["role"] = "school", "source"
json.dump(s, sys.stdout)
```

**Right answer.** `Total cost: Rs 13,31,500, the cheapest possible`, in about a second. README.md says that 40 sites take that long, and that "lines and trees of sites that have no choice of route add almost nothing to that". Its warning is for a line of about 30 sites or more that has loops in it. Leave out the script's line that swaps the roles, so that the same sites and links have their source at the line's other end, and the program gives that answer in 0.03 s.

**What it did.** It ran for the whole minute, and then for the whole of `--time-limit 7m`. Both times it printed `Rs 13,31,500, the cheapest found within the time limit (none can cost less than Rs 10,31,500)`. So the plan is the cheapest, but the technician is left thinking that Rs 3 lakh might be saved. A line of 15 links took 30 s, and one of 20 reached the minute. With other trees, on hills from seeds 1 to 3, a line of 10 took 1 to 4 s, one of 20 took 32 to 54 s, and one of 25 always reached the minute.

### Known gaps, for the owner to decide
README.md or NOTES.md names each of these, so they aren't counted as bugs.
- **A steep link is kept with too little clear space, and its row doesn't say so.** Take a 1 km link at 5,800 MHz, from ground at 100 m to ground at 500 m, with 10 m roofs, no masts and a ridge of 307.8 m halfway. It's kept with 0.02 m to spare, but 54% of its zone is clear, where 60% was asked for. Should clear space be measured square to the beam?
- **A short price list can make a dearer plan "the cheapest possible", with no warning.** Take Akkare LPS and its link out of examples/valley.json, and keep the first four prices. The plan costs Rs 92,000, where a fifth price gives Rs 78,000 within the same sites' limits. The warning about the price list appears only if a school is unreachable. Should it appear here too?
- **Setup is charged again where a mast stands.** Give the example's sites the masts of its own plan as `standing_sections`. Nothing is added, but the total is Rs 30,000, the relay's setup. The ticket asks for this, but a technician who forgets to set `setup_cost` to 0 gets too high a total, and may be steered away from a relay that's already built. Should the plan point it out?
- **One standing mast that's over its limit stops the whole plan,** even at a site that can't be used: give Akkare LPS `"standing_sections": 5`. This is the open question in NOTES.md.
- **Rings are slow.** With one tree of 8 to 20 m on each 2 km link, a ring of 30 sites took 1 s, and one of 40 reached the minute. One of 60 stopped at Rs 19,06,000, where Rs 18,99,500 is possible. The plan does say that it was stopped.

## 2027-01-09, a second review, at 7a93449
One bug, a wrong answer. No panic was found. The code is as it was for the review above, so that review's bug and gaps still stand.

### What was tried
- Profiles whose ends differ from their sites' ground, and trees at a profile's ends.
- 12,000 random surveys of 9 to 30 sites, with hop limits, standing masts, free relays and tied prices. The cost and the count of relays didn't change when sites and links were shuffled, or links were reversed or repeated. Searches that were stopped after 0 to 1 ms gave true bounds. 1,500 of the plans also went through the checks in test/check_plans.py, which disagreed only on beams with under 1 mm to spare, as README.md allows.
- Odd time limits and repeated options, closed input and output, a folder, a link, a pipe, a file name that isn't UTF-8, a byte order mark, CRLF, UTF-16 and deep nesting.
- Times for 1 m sections, equal or falling prices for each section, flat land, grids, loops and districts around one source, and free relays. Adding five sites to a standing network of up to 395 took under half a second.

### Bug: an antenna on the bare ground is kept if the profile's end is a little below its site
**Input.** Hill has no roof. Its ground is 905 m in `sites` and 904.5 m in the profile, as it might be if one figure came from a GPS and the other from a map. A difference of up to 1 m is accepted.

```json
{"section_m": 3, "mast_prices": [3500, 7500, 12000],
 "radios": {"dish": {"frequency_mhz": 5800, "power_dbm": 17, "antenna_gain_dbi": 19, "sensitivity_dbm": -83}},
 "sites": [{"name": "Hill", "role": "source", "ground_m": 905, "max_mast_m": 9},
           {"name": "School", "ground_m": 800, "roof_m": 7, "max_mast_m": 9}],
 "links": [{"from": "Hill", "to": "School", "radio": "dish", "profile": [
   {"at_m": 0, "ground_m": 904.5}, {"at_m": 500, "ground_m": 820}, {"at_m": 2000, "ground_m": 800}]}]}
```

**Right answer.** One section at Hill, for Rs 3,500. NOTES.md says that "an antenna on the bare ground, or level with a canopy, is blocked", and with no roof and no mast, Hill's antenna is on the ground whichever figure is right. The program gives this answer if both figures are 905.

**What it did.** With no warning, it printed `Total cost: Rs 0, the cheapest possible`, gave Hill 0 sections, and kept the link with a clearance of `0.45 m` over `ground at 0.00 km`. So the technician would bring no mast for Hill. A difference of 5 cm is enough.

It happens under trees too. Give Hill `"roof_m": 7` and `"max_mast_m": 0`, and make the first point `{"at_m": 0, "ground_m": 904, "trees_m": 7.5}`. The antenna is then 0.5 m below the top of the trees at its own site, but the link is kept with 0.49 m to spare, and the exit code is 0. With 905 there, the link is blocked and the school is unreachable.

### Known gaps, for the owner to decide
README.md names both of these, so they aren't counted as bugs.
- **Two lone trees are read as a wood if no bare point lies between them.** Take a level 3 km link at 5,800 MHz, with 7 m roofs, limits of 12 m, 3 m sections, and a 17 m tree 50 m from each end. The school is called unreachable, because of `trees at 1.49 km`, where none was surveyed. With a bare point halfway, it's connected. Should the row say when the trees that govern are only assumed?
- **Districts that share only the source are far slower together than apart.** Take `hills.make_survey(40, seed)` for seeds 100 to 102, shift each so that its S0 is at 900 m, and join them at the first one's S0. Those 118 sites used the whole of `--time-limit 5m`, and gave Rs 16,50,000 with a bound of Rs 15,21,500. Running the program on each district, for each mast at the source, shows in under a second that Rs 16,50,000 is the cheapest. README.md does warn of the time limit at 100 sites. Is a network of this shape and size likely?

### Smaller things
- A complaint about a radio doesn't name it, as in `line 1: "radios.*.power_dbm": is needed`. For a radio that's given twice, it's garbled: `line 7: "radios.*, line 8": appears twice`.
- If the example's first price is typed as `3,500`, it's read as two prices, Rs 3 and Rs 500, and the total is Rs 49,006. That's valid JSON, so nothing is refused.
