# Reviews

## 2027-01-08, at 1d415d9
**No bug was found.**

### What I tried
- **Water.** I wrote a separate model from NOTES.md and compared it with 240 planets, at resolutions 1 to 24, with 1 to 300 plates, 0 to 200 steps and land shares from 0 to 1. Every level, lake, outlet, course, catchment, mouth, river, join, line and length agreed, even with a least area that's exactly a catchment's.
- **Diversions.** Each of those planets got 120 random lists, one on top of another, many of them in lakes or at outlets. Some were empty, repeated a cell, made a circle or had a number such as a cell's plus 2³². All 12,721 new drainages and 16,079 refusals agreed with the model.
- **Plates.** I watched 415 planets, at resolutions 1 to 384, with up to 3,000 plates and up to 600 steps, and checked every fifth step. None panicked. Every origin was within 72% of the allowed distance of its cell, and turned back to within a third of a spacing of the collision that it names. The demo also ran 20,000 steps at resolution 8.
- **As a user.** README.md's three examples run in a new project after `stet add`. The demo refuses bad options, and its maps of seed 5 at resolution 200 look right.
- **Time.** At resolution 256 with all land, drainage and rivers took 2 to 3% as long as making the planet, and a list of every land cell under 1%. A plate for each cell took 113 s at resolution 192. I tried no resolution above 384.

### Known gaps, for the owner to decide
None of these counts as a bug. Unless it says otherwise, each is seed 2 at resolution 96, with 12 plates, a land share of 0.3 and 40 steps.

1. **Most nudges of a river are refused.** Of the 8,845 ways to send one river cell to another neighbor, 5,796 are `:uphill`, 548 are `:circle`, 14 are `:leaves_lake` and 2,487 are accepted. A rise of 1 m is enough, as from 43071 to 43072. Rule 11 requires that, but it may keep a river from the city that you want it at.
2. **A place can sample as land and lie outside the coastline,** or the other way around. At 57.64, -169.08, `sample` gives land 478 m high, and `height_at` gives -2,542 m. They disagree on 1.2% of the globe, and 5.5% with 1,000 plates. README.md warns of it, but rule 7, that the coastlines agree with what you sample, is only true of `height_at` and of cells' centers.
3. **With many plates, a low resolution is a poor preview.** README.md says that you get much the same planet. On seeds 1 to 40, 87 to 92% of the land at resolution 24 is also land at 96. With 100 plates that's 82%, and with 1,000 it's 58%.
4. **Many plates use up the continents too.** NOTES.md says that land is dry ocean floor with much land or many steps. That's also so for 17% of the land with 100 plates, and 53% with 1,000, against under 1% with 12.
5. **A map can show fewer plates than you asked for.** Seeds 27 and 39 show 11 of their 12, and with 1,000 plates, 612 show.
6. **A number that isn't a cell's can panic.** `flow_of(92162)` ends the program, where `diverted` refuses that number with an error that you can catch. `river_of`, `origin_of`, `neighbors` and `plate_of` have the same `require`. So don't look up the cell of a `:no_such_cell` refusal.

Two other gaps did no harm. In a head-on collision at resolution 48, no floor got past a strip of continent that was only one cell wide, though it did at 0.8, where the strip had holes. With up to 40 plates, hardly any continent showed more than a cell from where its plate had carried some: at most 57 of 1,474,562 cells at resolution 384, and 5 at 96.
