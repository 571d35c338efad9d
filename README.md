# Mast Heights for Hill Schools

Schools in the hills can share an internet connection over rooftop radio links, if their masts are tall enough for each beam to clear the ridges and trees. The command `masts` finds the cheapest masts that do that. It allows for the earth's curve and for the clear space that a beam needs. It chooses the links and all of the heights together, so it will raise one shared mast to lower several others.

## A first plan

You describe your network in a *survey*. That's a JSON file with the prices of masts, the radios, the sites, and the ground and trees along each link that you might build. This one is [examples/two-schools.json](examples/two-schools.json). The connection arrives at the Exchange, one school is behind a ridge, and the other is behind a rubber estate.

```json
{
  "section_m": 3,
  "mast_prices": [3500, 7500, 12000, 18000],
  "radios": {
    "dish": {"frequency_mhz": 5800, "power_dbm": 17, "antenna_gain_dbi": 19, "sensitivity_dbm": -83}
  },
  "sites": [
    {"name": "Exchange", "role": "source", "ground_m": 780, "roof_m": 7, "max_mast_m": 12},
    {"name": "Kunnil HS", "ground_m": 800, "roof_m": 7, "max_mast_m": 12},
    {"name": "Thottam UPS", "ground_m": 770, "roof_m": 4, "max_mast_m": 12}
  ],
  "links": [
    {"from": "Exchange", "to": "Kunnil HS", "radio": "dish", "profile": [
      {"at_m": 0, "ground_m": 780},
      {"at_m": 1500, "ground_m": 797, "name": "Aanappara"},
      {"at_m": 3000, "ground_m": 800}]},
    {"from": "Exchange", "to": "Thottam UPS", "radio": "dish", "profile": [
      {"at_m": 0, "ground_m": 780},
      {"at_m": 1000, "ground_m": 764, "trees_m": 17, "name": "rubber estate"},
      {"at_m": 2000, "ground_m": 770}]}
  ]
}
```

Build the program, and give it the survey:

    stet build -o tmp/masts
    tmp/masts examples/two-schools.json

It prints the *plan*, in which one 9 m mast at the Exchange spares both schools a mast of their own.

```text
Schools connected: 2 of 2
Total cost: Rs 12,000, the cheapest possible

Masts
-----
Site         Role    Sections  Mast  Limit       Cost  Hops  Serves  Fed from
Exchange     source         3   9 m   12 m  Rs 12,000     0       2  -
Kunnil HS    school         0   0 m   12 m       Rs 0     1       1  Exchange
Thottam UPS  school         0   0 m   12 m       Rs 0     1       1  Exchange

Links to build
--------------
No.  From      To            Length   Margin  Clearance  Result  Governed by
  1  Exchange  Kunnil HS    3.00 km  20.7 dB     0.62 m  kept    ridge at 1.50 km (Aanappara)
  2  Exchange  Thottam UPS  2.00 km  24.2 dB     0.88 m  kept    trees at 1.00 km (rubber estate)
```

[examples/valley.json](examples/valley.json) is a larger survey, with a relay and a school that can't be reached, and [examples/valley.txt](examples/valley.txt) is its plan. The places and prices in both surveys are made up.

## Reading a plan

The plan connects every school that can be connected, whatever that costs, and names each other school as unreachable, with the reason. Unless the time limit stops the search, it's the cheapest plan that does so, and of the cheapest, it has the fewest relays. Any tie that's left may go either way. It builds only the links that it needs, and buys no second route.

- A site's *hops* are the links between it and the source, and *Serves* counts the schools whose connection goes through it, including itself.
- A link's *margin* is how much stronger its signal is than the receiver needs, in the weaker direction.
- Its *clearance* is the height to spare beyond the space that the beam needs, and is negative if the link is blocked.
- It's *governed by* the place with the least to spare, which may be the ground beside an antenna. If it's ground, the row goes on to the ridge or tree with the least to spare, as in `ground at 2.00 km, then trees at 1.41 km (jackfruit tree) with 5.16 m`.
- Antennas go at the top of their masts, apart from any that the plan lists under "Antennas to fix below the top".

## The command

    masts [--time-limit TIME] [--max-hops N] SURVEY

`SURVEY` is a file, or `-` for standard input. `--time-limit` takes a time such as `10s`, and is a minute by default. `--max-hops` is explained under [Limits on hops](#limits-on-hops).

The exit code is 0 if every school is connected, 1 if some are unreachable, 2 for a wrong survey or command line, and 3 if the plan couldn't be written.

## Writing a survey

A field is required unless a default is given here in brackets.

| Field | Meaning |
|-|-|
| `section_m` | The height of one mast section |
| `mast_prices` | The price in rupees of a whole mast of 1, 2, 3… sections. No taller mast is tried, and the plan says so if any site's limit would allow one, even a site that isn't built |
| `required_margin_db` | The least signal margin that a link may have (15) |
| `fresnel_percent` | How much of the first Fresnel zone, the space around the beam, has to be clear, from 60 to 100 (60) |
| `k_factor` | The factor on the earth's radius that allows for refraction (1.333) |
| `max_hops` | The limit on hops for every school that doesn't have its own (none) |
| `radios` | By name, each with `frequency_mhz`, `power_dbm`, `antenna_gain_dbi`, `sensitivity_dbm` and `cable_loss_db` (0) |
| `sites` | Each has a `name`, a `role` of `source`, `relay` or `school` (school), its elevation `ground_m`, the roof's height above that `roof_m` (0), its limit above the roof `max_mast_m`, the `standing_sections` of any mast that's already there (0), and a `setup_cost` (0) that's paid if the site is used at all. A school may have its own `max_hops` (the survey's) |
| `links` | Each has `from`, `to`, a `radio`, a `to_radio` for the far end (the same) and a `profile` |
| `profile` | Points in order from `from` to `to`, both ends included. Each has its distance `at_m`, `ground_m`, the height of any trees `trees_m` (0) and a `name` (none) |

Write prices without commas, since JSON reads `3,500` as two prices.

There's exactly one source, and it's always built. A *relay* is an optional site, such as a hilltop. Once the search has finished, a relay is built only if it saves money, or if a school can't be connected within its limit on hops without it.

The ground runs straight from each point of a profile to the next. So does the canopy if both points have trees. Give a wood a point at each edge, and put a bare point between two lone trees, or they'll be read as a wood. Include any growth that you expect in `trees_m`.

A profile's end may be up to 1 m from its site's `ground_m`. The ground at that end is then the higher of the two figures, and any trees there stand on that. No other point moves, and nor does the antenna, whose height goes by the site's figure. A beam needs its clear space right up to each antenna, so a site with no roof normally needs a mast.

### Limits on hops

A school's limit on hops is its own `max_hops`, or else `--max-hops`, or else the survey's `max_hops`. With none of those it has no limit, and a relay never has one. A limit is a whole number from 1 to 10,000, and links into and out of relays count toward it.

"The cheapest possible" then means the cheapest plan that keeps the limits, so a relay may be built just to shorten a chain. A school that can't be brought within its limit is unreachable. It isn't built, costs nothing and carries no other site's connection.

### Masts that already stand

To grow a network, give each site that has a mast its `standing_sections`. Nothing is taken down, so a site that's built has at least those. It costs the price of its planned mast, less the price of its standing one, plus its `setup_cost`, so set that to 0 if it's been paid. Every cost in the plan is this new money.

A standing mast doesn't oblige the plan to use its site, and a site that isn't used costs nothing. If any site has a standing section, even one that isn't used, the Masts table gives the sections to add under `New`. `Sections` and `Mast` still give the whole mast.

A survey is refused if a standing mast has more sections than the price list has prices, or is taller than its site's `max_mast_m`, even at a site that wouldn't be used. To keep such a mast, add its price or raise the limit.

## Which surveys are slow

On made-up hills, 40 sites take about a second or less, and 60 usually take a few. Lines and trees of sites that have no choice of route add almost nothing, even with thousands of sites. A *district* is a group of sites whose links form loops, and districts that share only the source, or a line from it, are searched apart. Tight limits on hops, or adding a few sites to a standing network, are quick too.

These surveys can reach the time limit:
- A district of about 100 sites is slow, unless it has a tight limit on hops. A limit that hardly changes the plan takes about four times as long as none.
- A ring, or a long line that has loops in it, can be slow from about 30 sites. So can a district that lies beyond another's loops, since the two are searched together.
- Dozens of free relays to choose among can be slow from about 80 sites, since the search goes on to find the fewest.

A search that reaches the time limit gives the best plan so far, says so, and gives a cost that no plan can beat. That plan still keeps every limit, but it may not have the fewest relays, even if it's known to be the cheapest. A first plan is always finished, which took up to 20 seconds for 6,000 sites.

## Known limits

- Nothing has been compared with measurements of real links.
- Clear space is measured vertically, for the distance on the map, so a steep beam gets less than it needs. In place of 60% of its zone, it gets 54% on a slope of 2 in 5, and 59.6% on one of 1 in 10.
- Rounding goes against a link. So "cheapest" and "unreachable" may leave out a beam that would be clear by less than 6 mm, or would have its margin by less than 0.0001 dB.
- Radios aren't priced, so include a relay's in its `setup_cost`. Bandwidth isn't considered.

## What's proved, and what's only tested

All that follows goes by the survey as it's been read, with straight ground between its points, and trees between two points only if both have them. It uses the program's own clearance and margin, whose known limits are above. "Within the limits" means within the sites' limits on masts, the price list and the schools' limits on hops, with nothing taken down.

**These are proved:**
- A beam that's called clear has room for the earth's bulge and its clear space at every millimetre of its path. Its clearance is never too high. Before it's rounded for printing, it's at most 6 mm too low at the place that's said to govern it.
- No beam is called clear from an antenna that's no higher than the ground or the trees at its own end, by either the site's figure for the ground or the profile's.
- A link's margin is for the sloping beam between its antennas, and for the powers, gains, cables and sensitivities of the weaker direction. Working out the margin from those is only tested.
- A link is taken to work on two masts exactly when it can have both clearance and margin, with each antenna on the roof or on top of one of the sections.
- The search gives a cost that no plan can beat, even if it's stopped: no masts within the limits connect the same schools for less new money. It also gives a count of relays, and no plan at just that cost has fewer. That a finished search's own plan meets both figures is only tested.
- A plan's total is the sum of what its built sites cost. Each costs its setup and the sections that are added, so no section that already stands is paid for again.
- Raising sites' limits on masts, or raising or removing schools' limits on hops, never makes a school unreachable.

**These are checked on every run,** by a check that's proved to pass only such plans. If it failed, the program would stop and print no plan.
- The source is built, and every mast is whole sections, within its site's limit. No site that's built has fewer sections than already stand there.
- A link is kept exactly when it works on those masts. Its margin, its clearance and what governs it, including any ridge or tree that's given after ground, are for the antennas as they'll be fixed.
- Every site that's built has a chain of kept links to the source, and a school is left out only if no masts within the limits would connect it.
- No connected school is more hops from the source than its limit. A site's hops are the fewest over the kept links.

**These are only tested:**
- The program finishes without a crash, and the search's masts pass the check.
- A search with enough time finds the cheapest plan, with the fewest relays. It's compared with trying every choice at 5 sites, and with another exact method at 10 sites that are at different elevations or have many ties. With limits on hops, standing masts or districts, those comparisons are at 5 to 8 sites.
- A plan is called "the cheapest possible" only when its total is the cost that no plan can beat, and it says so if fewer relays might do.
- The search finishes quickly on lines and trees of 100 sites, on a line of 60 before a district, on twenty small districts or three of 40 that share only the source or a line, and on 25 densely linked sites with a limit of 3 hops.
- The free-space loss and a margin's rounding agree with Friis's equation, on generated radios.
- The ridge or tree that's given after ground has the least to spare, and is the earlier in a tie. That it has the least is proved for the places that the program checks, but not for every millimetre of a canopy.
- An obstacle has the right name, and is rightly called trees, a ridge or ground. An unreachable school is given the right reason and the right count of hops, a site's count of schools is right, and an antenna comes down no further than it has to.
- The survey is read correctly, each school gets the right limit on hops from it and the command line, the search's answer is what's checked and reported, and the plan is printed correctly, including its `New` column. test/check_plans.py checks printed plans against textbook formulas. It mixes radios, sections and allowances at 12 sites, and uses one set of them at up to 500, or about 150 with limits on hops and standing masts.

## Working on the program

`stet prove --thorough` checks the proofs, and `stet test --thorough --scripts` runs every test. [NOTES.md](NOTES.md) has the rules that must always hold, and the finer ones that this page leaves out.

In src/, main.stet goes through four steps, each of which starts in one file:
1. survey_file.stet reads the survey.
2. search.stet finds the masts. It folds away spurs and districts (spurs.stet and districts.stet), and searches the rest by branch and bound (branches.stet and bound.stet).
3. plan.stet checks those masts again, and trusts nothing from the search.
4. report.stet prints the plan.

The claims measure the search and that check against network.stet, and the tests compare the search with the slow models in models.tests.
