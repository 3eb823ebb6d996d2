# Notes

## Open questions
None.

## Rules that must always hold
1. After every step, each cell belongs to exactly one plate.
2. Where ocean meets continent, the ocean crust is the one that sinks.
3. The map has exactly as many land cells as I asked for.
4. No sea cell stands higher than a land cell, and ties in height are always settled the same way.
5. Every range and trench names a boundary where its own plate collided with another.
6. The same settings and random numbers give me the same planet.
7. I can sample any latitude and longitude, and the coastlines agree with what I find there.
8. Every cell of a range or a trench is within 1,000 km and three cell spacings of its origin's place.
9. An origin is where and when the boundary that its feature names was really colliding.
10. A seed gives me the same terrain as before.

## Other rules
- Every planet is the size of the Earth. The resolution can be up to 20,724, so that cells can be numbered in 32 bits, though memory runs out long before that.
- Each plate keeps its axis and its speed, of 1.5 to 5 cm a year. It may be cut in pieces or sink altogether, and it keeps its number even with no cells. A tiny plate may fall between the cells for a while, and then show again.
- Where like meets like, the plate with the lower number keeps the cell. Of two ocean floors, the other sinks in a trench. Two continents make no trench, and both crumple. A speck of the losing plate may slip past and come up again, and stopping that isn't worth more time.
- A boundary is sliding if the plates pass within 20 degrees of parallel to it. Its direction is averaged over about 400 km or three edges each way, whichever is more, and is only rough where three plates meet. Only collisions make ranges and trenches. New floor forms wherever plates move apart, which a sliding boundary may do a little, as it does behind each jog in its line.
- A gap that isn't a rift shows a copy of the crust beside it, for one step at a time. That's floor if there's any, unless the boundary was opening a step ago. So a few cells can show continent that no plate carries.
- Continent starts at 1.4 times the share of land. Collisions use it up and nothing makes more, so with much land or many more than 40 steps, some of the land is dry ocean floor. That's flattened into lowlands, which never changes which cells are land.
- A range is ground that collisions have raised by 1,000 m or more, even if it's under the sea, and a trench is ground pulled down by as much. Where a cell is both raised and pulled down, the difference counts. If several collisions raised a cell, its cause is the one that pushed hardest in a single step, allowing for erosion since, and the earlier of two that tie.
- An origin's place is the middle of the side that two cells shared on the boundary. Turned back with its plate to its time, it's within one cell spacing of the lines that the boundary had then. A cell that shows a copy of the crust beside it has that crust's origin, unless it has just been pushed harder itself.
- A range is still rising just if the boundary that it names pushed at least one of its cells in the latest step, however lightly. A collision pushes its two plates up to 800 km in, except for the side that sinks, and a cell is only pushed by its nearest boundary. A trench is never rising.
- A range stands higher by nine tenths of what collisions raised it, on average, with more on its peaks and less in its passes.
- A range halves in about 45 million years once its collision is over. A trench ends with its collision.
- No cell's height is 0: land is at least 1 m high, and sea at least 1 m deep.
- Land is counted in cells, which differ a little in area. Their number is the share of land times the number of cells, rounded to the nearest, with a half rounded up.
