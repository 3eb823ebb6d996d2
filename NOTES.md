# Notes

## Open questions
- SPEC.md asks for "a share of land" and then "the requested number of land cells". That number is taken to be the share times the number of cells, rounded to the nearest, with a half rounded up.
- SPEC.md doesn't say what happens where like meets like. The plate with the lower number keeps the cell. Of two ocean floors, the other sinks in a trench. Two continents make no trench, and both crumple.

## Rules that must always hold
1. After every step, each cell belongs to exactly one plate.
2. Where ocean meets continent, the ocean crust is the one that sinks.
3. The map has exactly as many land cells as I asked for.
4. No sea cell stands higher than a land cell, and ties in height are always settled the same way.
5. Every range and trench names a boundary where its own plate collided with another.
6. The same settings and random numbers give me the same planet.
7. I can sample any latitude and longitude, and the coastlines agree with what I find there.

## Other rules
- Every planet is the size of the Earth. The resolution can be up to 20,724, so that cells can be numbered in 32 bits, though memory runs out long before that.
- Each plate keeps its axis and its speed, of 1.5 to 5 cm a year. It may be cut in pieces or sink altogether, and it keeps its number even with no cells.
- A boundary is sliding if the plates pass within 20 degrees of parallel to it. Only collisions make ranges and trenches. New floor forms wherever plates move apart, which a sliding boundary may do a little, as it does behind each jog in its line.
- Continent starts at 1.4 times the share of land. Collisions use it up and nothing makes more, so with much land or many more than 40 steps, some of the land is dry ocean floor. That's flattened into lowlands, which never changes which cells are land.
- A range is ground that collisions have raised by 1,000 m or more, even if it's under the sea, and a trench is ground pulled down by as much. Where a cell is both raised and pulled down, the difference counts. If several collisions raised a cell, its cause is the one that pushed hardest in a single step, allowing for erosion since.
- A range halves in about 45 million years once its collision is over. A trench ends with its collision.
- No cell's height is 0: land is at least 1 m high, and sea at least 1 m deep.
- Land is counted in cells, which differ a little in area.
