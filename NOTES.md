# Notes

## Rules that must always hold
1. After every step, each cell belongs to exactly one plate.
2. Where ocean meets continent, the ocean crust is the one that sinks.
3. The map has exactly as many land cells as I asked for. No sea cell stands higher than a land cell, and ties in height are always settled the same way.
4. Every range and trench names a boundary where its own plate collided with another. Each of its cells has an origin, which is where and when that boundary was really colliding, and is within 1,000 km and three cell spacings of the cell.
5. The same settings and random numbers give me the same planet, in this version and in every later one. A seed keeps its cells, boundaries, features, coastlines, lakes and rivers.
6. I can sample any latitude and longitude, and a place samples as land exactly when the coastlines put it on land.
7. From every land cell, water reaches the sea or its stand-in, and its level never rises on the way.
8. The mouths' catchments add up to all the land, apart from a stand-in.
9. All of a lake's water leaves by its outlet, and never comes back.
10. A cell that I diverted drains where I said, and every other cell drains where it did. Diverting never changes a level, a lake or the drainage that I started from, and rules 7 to 9 hold for the new drainage too.
11. Looking up a cell by any number gives an answer or an error that I can catch.

## Other rules
- Each plate keeps its axis and its speed, of 1.5 to 5 cm a year. It may be cut in pieces. A tiny plate may fall between the cells for a while, and then show again.
- Where like meets like, the plate with the lower number keeps the cell. Of two ocean floors, the other sinks in a trench. Two continents make no trench, and both crumple. The loser only sinks where it's under the winner, on a cell's center, at the end of a step. What gets past comes up again, unless it loses to the crust behind too.
- A boundary is sliding if the plates pass within 20 degrees of parallel to it. Its direction is averaged over about 180 km or three edges each way, whichever is more, and nearer edges count for more. That's five edges at resolution 96, and 13 at 256. Edges zigzag and only whole ones count, so the 180 km varies from 140 to 200 with the resolution and the direction. A bend that's a few edges long can collide where the rest slides. The average stops at the ends of a border between two plates, and takes fewer edges on a very short one, so it's only rough where three plates meet. Only collisions make ranges and trenches. New floor forms wherever plates move apart, which a sliding boundary may do a little, as it does behind each jog in its line.
- A gap that isn't a rift shows a copy of the crust beside it, for one step at a time. That's floor if there's any, unless the boundary was opening a step ago. So a few cells can show continent that no plate carries.
- Continent starts at 1.4 times the share of land, and nothing makes more. Flattening dry floor never changes which cells are land.
- A range is ground that collisions have raised by 1,000 m or more, even if it's under the sea, and a trench is ground pulled down by as much. Where a cell is both raised and pulled down, the difference counts. If several collisions raised a cell, its cause is the one that pushed hardest in a single step, allowing for erosion since, and the earlier of two that tie.
- An origin's place is the middle of the side that two cells shared on the boundary. Turned back with its plate to its time, it's within one cell spacing of the lines that the boundary had then. A cell that shows a copy of the crust beside it has that crust's origin, unless it has just been pushed harder itself.
- A collision pushes its two plates up to 800 km in, except for the side that sinks, and a cell is only pushed by its nearest boundary. However light a push is, it counts for whether a range is still rising.
- A range stands higher by nine tenths of what collisions raised it, on average, with more on its peaks and less in its passes, unless it's flattened with the dry floor. It halves in about 45 million years once its collision is over. A trench ends with its collision.
- Two cells tie for nearest to a place if their distances differ by no more than a micrometer, so that rounding doesn't settle it. Ties are common at longitudes that are multiples of 36 degrees. A place that's exactly between two triangles of cells slopes within either one, and takes its cell from the same three as its height.
- A sea cell's level is its height, and an inland sea is sea, however small. A stand-in's level is below all the others, and of cells that tie for lowest, it's the one with the lowest number. It still counts as land on the planet, but it's in no basin or river.
- Lakes are listed by their lowest cell numbers.
- A cell with a neighbor of lower level is a spill, and drains to the neighbor of lowest level. Any other cell outside a lake drains to the neighbor of its own level that's fewest steps from a spill, counting through cells of that level, in lakes or not. A lake's outlet is the cell beside it, of its level, that's fewest such steps from a spill, so two lakes may share one. A lake's cell drains to the neighbor that's fewest steps from the outlet, going only through the lake. Every tie goes to the lower cell number. A diversion overrides where its cell drains, but never which cell is an outlet.
- If a list of diversions has several faults, the error names the first diversion that's wrong by itself or repeats an earlier one's cell, with the first reason that applies in README.md's table. Only then are circles looked for, and an outlet's water that returns to its lake is one. For a circle, the error names the lowest-numbered cell on it whose course the list changes.
- Where rivers meet with catchments that tie, the one that arrives from the lower cell number goes on. Rivers whose own catchments tie are listed by the rising number of their last cells. A river's length is measured over the ground, along great circles, and includes its way through lakes.
- At any share of land, drainage and rivers take at most half as long as making the planet in 40 steps.
- The demo draws each stretch of a river bolder the more land drains through it, and none across a lake. If rivers tie for longest, or lakes for most cells, it prints the first that's listed.
