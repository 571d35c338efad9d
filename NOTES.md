# Notes

## Open questions
None.

## Rules that must always hold
1. Every mast is a whole number of sections, and none is taller than its site's limit.
2. No link is kept unless, with the masts as they'll be built, its beam has the clear space that it needs over every ridge and tree, allowing for the earth's curve. So none is kept from an antenna that's on its site's bare ground, or no higher than the trees at its end of the profile, whichever figure for the ground is right.
3. No link is kept unless it has the signal margin that the survey asks for, in both directions.
4. Every school either has a chain of kept links to the source, or is named as unreachable.
5. No school is called unreachable if some allowed masts could connect it within the hop limits. So raising a limit, on a mast or on hops, never loses a school.
6. If a plan is called the cheapest, no plan that keeps the hop limits connects the same schools for less new money. When the search finishes, that's so, and none does it for the same money with fewer relays.
7. Every link that has a ridge or tree shows one in its row, and no other ridge or tree on that link has less to spare, beyond the rounding that a clearance is allowed.
8. No connected school is more hops from the source than its limit. A search that's stopped still keeps that and every other limit, and gives a cost that no plan can beat.
9. Nothing is taken down, so a site that's built has at least its standing sections, and none of those is paid for again.

## Other rules
These are the ones that neither SPEC.md nor README.md gives.

- Besides what README.md rules out, a survey is refused if it has an unknown field or name, two sites of one name, a taller mast that costs less, a link from a site to itself or between two frequencies, a profile that doesn't start at 0 and run forward, or a number far outside what's physical, such as a link over 1,000 km.
- `max_hops` and `standing_sections` can't be null, and `standing_sections` is a whole number that isn't negative. `max_hops` is refused on a relay or the source, and a survey's is checked even if `--max-hops` replaces it.
- A complaint about the survey gives a JSON path, which counts from 0, and at most one line number. The path names a radio, as in `radios.panel.power_dbm`, though a name may be cut short after 100 bytes. Text that isn't JSON has only its position.
- Surveyed lengths are taken to the nearest millimetre, and frequencies to the nearest kilohertz. The k factor is rounded down to six decimal places. A section's height and a mast's limit may have at most three decimal places, and the required margin one.
- A margin is the free-space one, and is rounded down to 0.1 dB before it's judged. For a blocked link, it's what the link would have if it were clear. A clearance is shown rounded down to a centimetre.
- A site has one mast, and its antennas are on the roof if that has no sections. An antenna comes down from the top only where that beam is too steep, and so too long, to have its margin. Then one of the link's antennas comes down by as few whole sections as it can. A link that doesn't work is shown with both at the top. An antenna that was only tried lower down, on a link to a site that isn't built, is listed apart from those to fix.
- A ridge is a bare surveyed point above the line between its neighbours. The ridge or tree that a row gives after ground is for the same antennas. What it has to spare is judged and rounded as a clearance is, and may be negative.
- A place in the canopy between two neighbouring points takes the name of the nearer, or of the earlier if they're equally near. If only one has a name, it takes that. A surveyed point has only its own name, and bare ground between points has none.
- Links are numbered from 1 in the plan. Each site is fed by the kept link with the fewest hops to the source, the first listed if there's a tie, and `Serves` follows those feeds. Other kept links are listed as spare.
- An unreachable school's reason goes by the fewest hops that any allowed masts could give it if no school had a limit. If that's over its limit, the plan gives both numbers. If it isn't, every route that's short enough passes through an unreachable school. If it couldn't be connected even then, the reason is about its links. A relay that's cut off by unreachable schools is said to have working links that lead only to other unreachable sites.
- A relay that's used counts as one toward the fewest, even if its mast already stands.
- The time limit starts once the survey has been read, and the step that's under way is always finished. Districts are searched apart for up to half of it, those with the fewest masts to raise first. Any that aren't settled by then are searched together for the rest.
