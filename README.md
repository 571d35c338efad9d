# Mast Heights for Hill Schools

`masts` finds the cheapest mast heights for a network of radio links across hills. It allows for the earth's curve and for the clear space that a beam needs (its Fresnel zone). It chooses the links and all the heights together, so it will raise one shared mast to lower several others.

    stet build -o tmp/masts
    tmp/masts examples/valley.json
    tmp/masts --time-limit 10s - < examples/valley.json

Both runs print [examples/valley.txt](examples/valley.txt): the total cost, any unreachable schools and why, each mast, and each link's signal margin, clearance and governing ridge or tree. *Clearance* is the height to spare beyond the space that the beam needs, and is negative if the link is blocked. Antennas go at the top of their masts, apart from any that the plan lists at its end.

The exit code is 0 if every school is connected, 1 if some are unreachable, 2 for a wrong survey or command line, and 3 if the plan couldn't be written.

On made-up hills, the search finishes in about a second for 40 sites, and usually in a few for 60. If it reaches `--time-limit` (a minute by default), as it does at 100 sites, it gives the best plan so far, says so, and gives a cost that no plan can beat.

## The survey

Start from [examples/valley.json](examples/valley.json), whose places and prices are made up. A field is required unless a default is given here.

| Field | Meaning |
|-|-|
| `section_m` | The height of one mast section |
| `mast_prices` | The price in rupees of a whole mast of 1, 2, 3… sections |
| `required_margin_db` | The least signal margin that a link may have (15) |
| `fresnel_percent` | How much of the first Fresnel zone has to be clear, from 60 to 100 (60) |
| `k_factor` | The factor on the earth's radius that allows for refraction (1.333) |
| `radios` | By name, each with `frequency_mhz`, `power_dbm`, `antenna_gain_dbi`, `sensitivity_dbm` and `cable_loss_db` (0) |
| `sites` | Each has a `name`, a `role` of `source`, `relay` or `school` (school), its elevation `ground_m`, the roof's height above that `roof_m` (0), its limit above the roof `max_mast_m`, and a `setup_cost` (0) that's paid if the site is used at all |
| `links` | Each has `from`, `to`, a `radio`, a `to_radio` for the far end (the same) and a `profile` |
| `profile` | Points in order from `from` to `to`, both ends included. Each has its distance `at_m`, `ground_m`, the height of any trees `trees_m` (0) and a `name` (none) |

The ground runs straight from each point to the next. So does the canopy if both points have trees, so give a wood a point at each edge. Include any growth that you expect in `trees_m`. A relay is built only if it connects a school or saves money.

## How sure it is

**Proved,** for the survey once it's been read:
- A beam that's called clear passes over every checked point with room for the earth's bulge and the clear space, and rounding never works in its favour. The obstacle that's said to govern it is the one with the least height to spare.
- If the tallest masts allowed don't make a link work, no others do.

**Checked on every run,** by a check that's proved to pass only such plans. If it failed, the program would stop and print no plan.
- Every mast is whole sections, within its site's limit.
- A link is kept exactly when it has both clearance and margin with those masts.
- Every site that's built has a chain of kept links to the source, and a school is left out only if the tallest masts wouldn't connect it.

**Only tested:**
- That the plan is the cheapest, and that the lower bound is true. Both are compared with trying every choice of masts on small surveys.
- The signal margin's formula, and that rounding costs a beam only a few millimetres.
- Reading the survey, filling in the ground between its points, and printing the plan. test/check_plans.py checks the printed plans against textbook formulas, for up to 500 sites. Nothing has been compared with measurements of real links.
