# Mast Heights for Hill Schools

`masts` finds the cheapest mast heights for a network of radio links across hills. It allows for the earth's curve and for the clear space that a beam needs (its Fresnel zone). It chooses the links and all the heights together, so it will raise one shared mast to lower several others.

    stet build -o tmp/masts
    tmp/masts examples/valley.json
    tmp/masts --time-limit 10s - < examples/valley.json

Both runs print [examples/valley.txt](examples/valley.txt): the total cost, any unreachable schools and why, each mast with its *hops* (the links between it and the source) and the number of schools that it *serves*, and each link's signal margin, clearance and governing ridge or tree. *Clearance* is the height to spare beyond the space that the beam needs, and is negative if the link is blocked. What governs a link is the place with the least to spare, which may be the ground beside an antenna. If it's ground, the row goes on to the ridge or tree with the least to spare, as in `ground at 2.00 km, then trees at 1.41 km (jackfruit tree) with 5.16 m`. Antennas go at the top of their masts, apart from any that the plan lists under "Antennas to fix below the top".

The exit code is 0 if every school is connected, 1 if some are unreachable, 2 for a wrong survey or command line, and 3 if the plan couldn't be written.

On made-up hills, the search finishes in about a second for 40 sites, and usually in a few for 60. Lines and trees of sites that have no choice of route add almost nothing to that, even with thousands of sites, whether they lead from the source to a district or on to dead ends. Districts that share only the source, or a line from it, are searched apart, so three of 40 sites take about a second or less, with or without limits on hops. But a district that lies beyond another's loops is searched together with it. So a long line that has loops in it can be slow from about 30 sites, as can a survey with dozens of free relays to choose among from about 80. If the search reaches `--time-limit` (a minute by default), as it does on those hills at 100 sites, it gives the best plan so far, says so, and gives a cost that no plan can beat. That plan may not have the fewest relays, even if it's known to be the cheapest.

With a limit of 3 hops, a district of 25 sites and 130 candidate links is settled in under a second. A tight limit leaves fewer routes to choose from, so those hills take about a second or less at 100 sites with a limit of 6. A loose one is slower: with 10 they take seconds or reach the time limit, and a limit that hardly changes the plan takes about four times as long as none. A stopped search still keeps every limit. Its first plan is always finished, which took up to 20 seconds for 6,000 sites.

## Limits on hops

    tmp/masts --max-hops 3 examples/valley.json

A school's limit is its own `max_hops`, or else `--max-hops`, or else the survey's `max_hops`. With none of those it has no limit, and a relay never has one. A limit is a whole number from 1 to 10,000, and links into and out of relays count toward it.

Every school that can be connected within the limits is, whatever it costs, so a relay may be built just to shorten a chain. "The cheapest possible", and the cost that no plan can beat, speak of plans that keep the limits. A school that can't be brought within its limit is unreachable, and carries no other site's connection. The plan says how many hops it needs, or that every route that's short enough passes through an unreachable school.

## Masts that already stand

To grow a network, give each site that has a mast its `standing_sections`. Nothing is taken down, so a site that's built has at least those. It costs the price of its planned mast, less the price of its standing one, plus its `setup_cost`, so set that to 0 if it's been paid. The total, "the cheapest possible" and the cost that no plan can beat all speak of this new money.

A standing mast doesn't oblige the plan to use its site, and a site that isn't used costs nothing. If any site has a standing section, the Masts table gives the sections to add under `New`, while `Sections` and `Mast` give the whole mast.

A survey is refused if a standing mast has more sections than the price list has prices, or is taller than its site's `max_mast_m`, even at a site that wouldn't be used. To keep such a mast, add its price or raise the limit.

On the made-up hills, adding five sites to a network of up to 95 that already stands took under a second.

## The survey

Start from [examples/valley.json](examples/valley.json), whose places and prices are made up. A field is required unless a default is given here.

| Field | Meaning |
|-|-|
| `section_m` | The height of one mast section |
| `mast_prices` | The price in rupees of a whole mast of 1, 2, 3… sections. No taller mast is tried, and the plan says so if any site's limit would allow one |
| `required_margin_db` | The least signal margin that a link may have (15) |
| `fresnel_percent` | How much of the first Fresnel zone has to be clear, from 60 to 100 (60) |
| `k_factor` | The factor on the earth's radius that allows for refraction (1.333) |
| `max_hops` | The limit on hops for every school that doesn't have its own (none) |
| `radios` | By name, each with `frequency_mhz`, `power_dbm`, `antenna_gain_dbi`, `sensitivity_dbm` and `cable_loss_db` (0) |
| `sites` | Each has a `name`, a `role` of `source`, `relay` or `school` (school), its elevation `ground_m`, the roof's height above that `roof_m` (0), its limit above the roof `max_mast_m`, the `standing_sections` of any mast that's already there (0), and a `setup_cost` (0) that's paid if the site is used at all. A school may have its own `max_hops` (the survey's) |
| `links` | Each has `from`, `to`, a `radio`, a `to_radio` for the far end (the same) and a `profile` |
| `profile` | Points in order from `from` to `to`, both ends included. Each has its distance `at_m`, `ground_m`, the height of any trees `trees_m` (0) and a `name` (none) |

A profile's end may be up to 1 m from its site's `ground_m`. The ground at that end is then the higher of the two figures, and any trees there stand on that. No other point moves, and nor does the antenna, whose height goes by the site's figure.

The ground runs straight from each point to the next. So does the canopy if both points have trees, so give a wood a point at each edge. Between them it takes the name of the nearer one that has a name. Include any growth that you expect in `trees_m`. Once the search has finished, a relay is built only if a school can't be connected within its limit without it, or it saves money, and of the cheapest plans, one with the fewest relays is chosen. Radios aren't priced, so include a relay's in its `setup_cost`.

## How sure it is

All that follows goes by the survey as it's been read, with straight ground between its points, and trees between two points only if both have them. "Within the limits" means within the sites' limits on masts, the price list and the schools' limits on hops, with nothing taken down.

**Proved:**
- A beam that's called clear has room for the earth's bulge and its clear space at every millimetre of its path. Its clearance is never too high. Before it's rounded for printing, it's at most 6 mm too low at the place that's said to govern it.
- No beam is called clear from an antenna that's no higher than the ground or the trees at its own end, by either the site's figure for the ground or the profile's.
- A link's margin is for the sloping beam between its antennas, and for the powers, gains, cables and sensitivities of the weaker direction. Working out the margin from those is only tested.
- A link is taken to work on two masts exactly when it can have both clearance and margin, with each antenna on the roof or on top of one of the sections.
- The search gives a cost that no plan can beat, even if it's stopped: no masts within the limits connect the same schools for less new money. It also gives a count of relays, and no plan at just that cost has fewer. That a finished search's own plan meets both figures is only tested.
- A plan's total is the sum of what its built sites cost. Each costs its setup and the sections that are added, so no section that already stands is paid for again.
- Raising sites' limits on masts, or raising or removing schools' limits on hops, never makes a school unreachable.

**Checked on every run,** by a check that's proved to pass only such plans. If it failed, the program would stop and print no plan.
- The source is built, and every mast is whole sections, within its site's limit. No site that's built has fewer sections than already stand there.
- A link is kept exactly when it works on those masts. Its margin, its clearance and what governs it, including any ridge or tree that's given after ground, are for the antennas as they'll be fixed.
- Every site that's built has a chain of kept links to the source, and a school is left out only if no masts within the limits would connect it.
- No connected school is more hops from the source than its limit. A site's hops are the fewest over the kept links.

Those rules all use the program's own clearance and margin, which fall short in two ways:
- Clear space is measured vertically, for the distance on the map, so a steep beam gets less than it needs: 54% of its zone in place of 60% on a slope of 2 in 5, and 59.6% on one of 1 in 10.
- Rounding goes against a link. So "cheapest" and "unreachable" may leave out a beam that would be clear by less than 6 mm, or would have its margin by less than 0.0001 dB.

**Only tested:**
- That the program finishes without a crash, and that the search's masts pass the check.
- That a search with enough time finds the cheapest plan, with the fewest relays. It's compared with trying every choice at 5 sites, and with another exact method at 10 sites that are at different elevations or have many ties. With limits on hops or standing masts, or with districts and the lines that lead to them, those comparisons are at 5 to 8 sites.
- That a plan is called "the cheapest possible" only when its total is the cost that no plan can beat, and that it says so if fewer relays might do.
- That the search finishes quickly on lines and trees of 100 sites that lead to dead ends, on a line of 60 before a district, on twenty small districts or three of 40 that share only the source or a line, and on districts of 25 with a limit of 3 hops.
- The free-space loss and a margin's rounding, against Friis's equation on generated radios.
- That the ridge or tree that's given after ground has the least to spare, and is the earlier in a tie. That it has the least is proved for the places that the program checks, but not for every millimetre of a canopy.
- Whether an obstacle is called trees, a ridge or ground, its name, the reason given for an unreachable school and the hops that it's said to need, how many schools a site serves, and that an antenna comes down no further than it has to.
- Reading the survey, choosing each school's limit on hops from it and the command line, passing the search's answer to the check and the report, and printing the plan, including its `New` column. test/check_plans.py checks printed plans against textbook formulas, with mixed radios, sections and allowances at 12 sites, and with one set of them at up to 500, or about 150 with limits on hops and standing masts.

Nothing has been compared with measurements of real links.
