# Notes

## Open questions
- SPEC.md asks for "a share of land" and then "the requested number of land cells". That number is taken to be the share times the number of cells, rounded to the nearest, with a half rounded up.
- SPEC.md doesn't say what happens where like meets like. The plate with the lower number keeps the cell. Of two ocean floors, the other sinks in a trench. Two continents make no trench, and both crumple.

## Rules that must always hold
1. After every step, each cell belongs to exactly one plate.
2. Where ocean meets continent, the ocean crust is the one that sinks.
3. The map has exactly as many land cells as I asked for.
4. No sea cell stands higher than a land cell, and ties in height are always settled the same way.
5. Every range and trench names a boundary where its own plate collided with another.
6. The same settings and random numbers give me the same planet.
7. I can sample any latitude and longitude, and the coastlines agree with what I find there.
