# Notes

## Open questions
None.

## Rules that must always hold
1. Every mast is a whole number of sections, and none is taller than its site's limit.
2. No link is kept unless, with the masts as they'll be built, its beam has the clear space that it needs over every ridge and tree, allowing for the earth's curve.
3. No link is kept unless it has the signal margin that I asked for, in both directions.
4. Every school either has a chain of kept links to the source, or is named as unreachable.
5. No school is called unreachable if some allowed masts could connect it within the hop limits. So raising a limit, on a mast or on hops, never loses a school.
6. If a plan is called the cheapest, no other heights that keep the hop limits connect the same schools for less new money.
7. When the search finishes, no plan that keeps the hop limits connects the same schools for less new money, or for the same with fewer relays.
8. Every link that has a ridge or tree shows one in its row, and no other ridge or tree on that link has less to spare, beyond the rounding that a clearance is allowed.
9. No connected school is more hops from the source than its limit, even if the time limit stops the search.
10. Nothing is taken down: a site that's built has at least its standing sections.
11. No section that already stands is paid for again.
12. No link is kept from an antenna that's on its site's bare ground, or no higher than the trees at its end of the profile, whichever figure for the ground is right.
13. A search that's stopped still keeps every limit, and gives a cost that no plan can beat.

## Other rules
- Connecting a school comes before cost: every school that can be connected within the hop limits is, whatever it costs. Cost comes before relays, so one that saves a rupee is built. Any tie that's left may go either way.
- The fewest relays come before speed, so a large survey with dozens of free relays may use the whole time limit.
- Candidate links are optional. The links and the heights are chosen together, and no second route is bought.
- A site may be an optional relay, such as a hilltop, which is built only where the plan routes a school through it.
- The cost is new money. A site that's built costs the price of its planned mast, less the price of its standing one, plus its setup cost, which is paid even if a mast stands there. Radios aren't priced, and bandwidth isn't limited.
- A standing mast doesn't oblige the plan to use its site, and a site that isn't built costs nothing. A relay that's used counts as one, standing mast or not.
- `standing_sections` is a whole number from 0 to the number of prices, and its mast has to be within the site's limit. Any other is refused, including a null, even at a site that wouldn't be built.
- If any site in the survey has a standing section, even one that isn't built, the Masts table gives the sections to add under `New`. `Sections` and `Mast` give the whole mast.
- A site's hops are the links in its chain to the source, including those into and out of relays. A school's limit is its own `max_hops`, or else `--max-hops`, or else the survey's `max_hops`, or else it has none. A relay never has one, and may be built just to shorten a chain.
- A hop limit is a whole number from 1 to 10,000. Any other is refused, including a null or a survey's that `--max-hops` replaces, and so is `max_hops` on a relay or the source.
- A school that can't be brought within its limit is unreachable. It isn't built, costs nothing and carries no other site's connection.
- An unreachable school's reason goes by the fewest hops that any allowed masts could give it if no school had a limit. If that's over its limit, the plan gives both numbers. If it isn't, every route that's short enough passes through an unreachable school. If it couldn't be connected even then, the reason is about its links.
- A relay that's cut off by unreachable schools is said to have working links that lead only to other unreachable sites.
- The Masts table gives each site's `Hops`, and under `Serves` the connected schools whose chain, following "Fed from", includes it. A school counts itself.
- There's exactly one source, and it's always built.
- Every antenna is at the top of its site's one mast, or on the roof if that has no sections. An antenna comes down only where the beam from the top is too steep, and so too long, to have its margin. Then one of the link's antennas comes down by as few whole sections as it can, and the plan lists it. A link that doesn't work is shown with both at the top. An antenna that was only tried lower down, on a link to a site that isn't built, is listed apart from those to fix.
- No mast has more sections than the price list, even if its site's limit would allow it. If any site's would, the plan says so under its total, even if that site isn't built or every school is connected.
- A beam needs its clear space all along its path, right up to each antenna. So an antenna on the bare ground, or level with a canopy, is blocked, and a site with no roof normally needs a mast.
- Clear space is measured vertically, for the distance on the map, however steep the beam is.
- Surveyed lengths are taken to the nearest millimetre, and frequencies to the nearest kilohertz. The k factor is rounded down to six decimal places. A section's height and a mast's limit may have at most three decimal places, and the required margin one.
- A margin is the free-space one, in the weaker direction, over the sloping beam between its two antennas. For a blocked link, it's what the link would have if it were clear.
- Margins are rounded down to 0.1 dB before they're judged. Clearances are judged up to 6 mm low, and shown rounded down to a centimetre.
- What governs a link is called trees, a ridge (a bare surveyed point above the line between its neighbours) or ground.
- A row that's governed by ground goes on to give the link's tightest ridge or tree, if it has one, and what that has to spare. That's for the same antennas, is judged and rounded as a clearance is, and may be negative. Of two with the same to spare, the earlier in the profile is given.
- A place in the canopy between two neighbouring points takes the name of the nearer, or of the earlier if they're equally near. If only one has a name, it takes that. A surveyed point has only its own name, and bare ground between points has none.
- Each site is fed by the kept link with the fewest hops to the source, the first listed if there's a tie. Other kept links are listed as spare.
- Links are numbered from 1 in the plan. A complaint about the survey gives a JSON path, which counts from 0, and at most one line number. The path names a radio, as in `radios.panel.power_dbm`, though a name may be cut short after 100 bytes. Text that isn't JSON has only its position.
- A survey is refused if it has an unknown field or name, two sites of one name, a taller mast that costs less, a link from a site to itself or between two frequencies, a profile that doesn't start at 0 and run forward, a profile's end more than 1 m from its site's ground, or a number far outside what's physical, such as a link over 1,000 km.
- The search stops after a minute by default, and the plan says so. A long line with loops may be that slow, and so may districts that lie beyond another's loops.
- Districts that share only the source, or a line from it, are searched apart for up to half of the time limit, those with the fewest masts to raise first. Any that aren't settled by then are searched together for the rest of it.
- The time limit starts once the survey has been read. A first plan is always finished, and so is the step that's under way.
