# Notes

## Open questions
- Does every candidate link have to be built? Taken as no: the program chooses the links and the heights together, and pays only for what connects each school once. It buys no second route.
- Is every site a school? Taken as no: a site may be a relay, such as a hilltop, which is built only where it connects a school or saves money.

## Rules that must always hold
1. Every mast is a whole number of sections, and none is taller than its site's limit.
2. No link is kept unless, with the masts as they'll be built, its beam has the clear space that it needs over every ridge and tree, allowing for the earth's curve.
3. No link is kept unless it has the signal margin that I asked for, in both directions.
4. Every school either has a chain of kept links to the source, or is named as unreachable.
5. No school is called unreachable if any masts within the limits could connect it.
6. If a plan is called the cheapest, no other heights connect the same schools for less.
