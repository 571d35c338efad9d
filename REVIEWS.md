# Reviews

## 2027-01-09, at fcc9ffb
One bug, of speed. No wrong answer or panic was found.

### What was tried
- About 40,000 random surveys of 2 to 8 sites, against trying every choice of masts, with textbook formulas. They mixed standing masts, hop limits, free relays, tied prices, repeated links and steep beams. Every finished plan had the least cost and the fewest relays, and every plan at `--time-limit 0s` had a true bound.
- 1,500 links at the ends of the allowed ranges, such as 1 mm and 1,000 km, for panics only.
- About 100 odd inputs: numbers at their limits, nulls, repeated fields, a survey cut short or given twice, the plan piped back in, Malayalam and control characters in names, and a full disk.
- Times for lines and stars of 5,000 sites, hills of 6,000, rings, 40 sites that all link to each other, 3,000 prices, and 164,000 surveyed points.

### Bug: a line of sites between the source and a district makes the search take minutes
**Input.** The made-up hills of 40 sites, fed from the source along a line of 25 links that has no loop in it. Run this in test/, and give its output to `masts`:

```python
import json, sys, hills
s = hills.make_survey(40, 1)
g, names = s["sites"][0]["ground_m"], ["S0"] + [f"T{i}" for i in range(1, 26)]
for i, (a, b) in enumerate(zip(names, names[1:])):
    s["sites"].append({"name": b, "ground_m": g, "roof_m": 4, "max_mast_m": 30})
    s["links"].append({"from": a, "to": b, "radio": "dish", "profile": [
        {"at_m": 0, "ground_m": g}, {"at_m": 1000, "ground_m": g, "trees_m": 8 + 5 * i % 13},
        {"at_m": 2000, "ground_m": g}]})
s["sites"][0]["role"], s["sites"][-1]["role"] = "school", "source"
json.dump(s, sys.stdout)
```

**Right answer.** `Total cost: Rs 13,31,500, the cheapest possible`, in about a second. README.md says that 40 sites take that long, and that "lines and trees of sites that have no choice of route add almost nothing to that". Its warning is for a line of about 30 sites or more that has loops in it. Leave out the script's line that swaps the roles, so that the same sites and links have their source at the line's other end, and the program gives that answer in 0.03 s.

**What it did.** It ran for the whole minute, and then for the whole of `--time-limit 7m`. Both times it printed `Rs 13,31,500, the cheapest found within the time limit (none can cost less than Rs 10,31,500)`. So the plan is the cheapest, but the technician is left thinking that Rs 3 lakh might be saved. A line of 15 links took 30 s, and one of 20 reached the minute. With other trees, on hills from seeds 1 to 3, a line of 10 took 1 to 4 s, one of 20 took 32 to 54 s, and one of 25 always reached the minute.

### Known gaps, for the owner to decide
README.md or NOTES.md names each of these, so they aren't counted as bugs.
- **A steep link is kept with too little clear space, and its row doesn't say so.** Take a 1 km link at 5,800 MHz, from ground at 100 m to ground at 500 m, with 10 m roofs, no masts and a ridge of 307.8 m halfway. It's kept with 0.02 m to spare, but 54% of its zone is clear, where 60% was asked for. Should clear space be measured square to the beam?
- **A short price list can make a dearer plan "the cheapest possible", with no warning.** Take Akkare LPS and its link out of examples/valley.json, and keep the first four prices. The plan costs Rs 92,000, where a fifth price gives Rs 78,000 within the same sites' limits. The warning about the price list appears only if a school is unreachable. Should it appear here too?
- **Setup is charged again where a mast stands.** Give the example's sites the masts of its own plan as `standing_sections`. Nothing is added, but the total is Rs 30,000, the relay's setup. The ticket asks for this, but a technician who forgets to set `setup_cost` to 0 gets too high a total, and may be steered away from a relay that's already built. Should the plan point it out?
- **One standing mast that's over its limit stops the whole plan,** even at a site that can't be used: give Akkare LPS `"standing_sections": 5`. This is the open question in NOTES.md.
- **Rings are slow.** With one tree of 8 to 20 m on each 2 km link, a ring of 30 sites took 1 s, and one of 40 reached the minute. One of 60 stopped at Rs 19,06,000, where Rs 18,99,500 is possible. The plan does say that it was stopped.
