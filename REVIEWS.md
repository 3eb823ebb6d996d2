# Reviews

## 2027-01-08, at 1d415d9
**No bug was found.**

### What I tried
- **Water.** I wrote a separate model from NOTES.md and compared it with 240 planets, at resolutions 1 to 24, with 1 to 300 plates, 0 to 200 steps and land shares from 0 to 1. Every level, lake, outlet, course, catchment, mouth, river, join, line and length agreed, even with a least area that's exactly a catchment's.
- **Diversions.** Each of those planets got 120 random lists, one on top of another, many of them in lakes or at outlets. Some were empty, repeated a cell, made a circle or had a number such as a cell's plus 2³². All 12,721 new drainages and 16,079 refusals agreed with the model.
- **Plates.** I watched 415 planets, at resolutions 1 to 384, with up to 3,000 plates and up to 600 steps, and checked every fifth step. None panicked. Every origin was within 72% of the allowed distance of its cell, and turned back to within a third of a spacing of the collision that it names. The demo also ran 20,000 steps at resolution 8.
- **As a user.** README.md's three examples run in a new project after `stet add`. The demo refuses bad options, and its maps of seed 5 at resolution 200 look right.
- **Time.** At resolution 256 with all land, drainage and rivers took 2 to 3% as long as making the planet, and a list of every land cell under 1%. A plate for each cell took 113 s at resolution 192. I tried no resolution above 384.

### Known gaps, for the owner to decide
None of these counts as a bug. Unless it says otherwise, each is seed 2 at resolution 96, with 12 plates, a land share of 0.3 and 40 steps.

1. **Most nudges of a river are refused.** Of the 8,845 ways to send one river cell to another neighbor, 5,796 are `:uphill`, 548 are `:circle`, 14 are `:leaves_lake` and 2,487 are accepted. A rise of 1 m is enough, as from 43071 to 43072. Rule 11 requires that, but it may keep a river from the city that you want it at.
2. **A place can sample as land and lie outside the coastline,** or the other way around. At 57.64, -169.08, `sample` gives land 478 m high, and `height_at` gives -2,542 m. They disagree on 1.2% of the globe, and 5.5% with 1,000 plates. README.md warns of it, but rule 7, that the coastlines agree with what you sample, is only true of `height_at` and of cells' centers.
3. **With many plates, a low resolution is a poor preview.** README.md says that you get much the same planet. On seeds 1 to 40, 87 to 92% of the land at resolution 24 is also land at 96. With 100 plates that's 82%, and with 1,000 it's 58%.
4. **Many plates use up the continents too.** NOTES.md says that land is dry ocean floor with much land or many steps. That's also so for 17% of the land with 100 plates, and 53% with 1,000, against under 1% with 12.
5. **A map can show fewer plates than you asked for.** Seeds 27 and 39 show 11 of their 12, and with 1,000 plates, 612 show.
6. **A number that isn't a cell's can panic.** `flow_of(92162)` ends the program, where `diverted` refuses that number with an error that you can catch. `river_of`, `origin_of`, `neighbors` and `plate_of` have the same `require`. So don't look up the cell of a `:no_such_cell` refusal.

Two other gaps did no harm. In a head-on collision at resolution 48, no floor got past a strip of continent that was only one cell wide, though it did at 0.8, where the strip had holes. With up to 40 plates, hardly any continent showed more than a cell from where its plate had carried some: at most 57 of 1,474,562 cells at resolution 384, and 5 at 96.

## 2027-01-08, at 255ee21
**No bug was found.** This review looked where the one above didn't: at geometry, boundaries, crust ages and higher resolutions. I read the code for water and diversions, but left its answers to that review.

### What I tried
- **Geometry.** I checked 500 random planets, at resolutions up to 48 with 1 to 500 plates, 0 to 90 steps and land shares from 0 to 1, and seed 2 at 96 and 512. `cell_at` was right at every center and just inside every corner, and `height_at` at a point in every triangle. Every coastline was closed, at height 0, with land on its left. Every active boundary had its first plate on the left and its second on the right. The poles, the date line and longitudes of ±1e308 were fine.
- **Boundaries.** On six planets, I classified the edges again from the plates' poles and speeds, leaving out those near a border's end. Averaging over 200 km each way, no collision came out as a rift or the reverse, and every trench was on the side that sinks. On three watched planets, every boundary's number, times and last lines agreed with the earlier maps.
- **Crust.** I turned the first crust back to its start, after 40 to 400 steps. Its plate, kind and age matched exactly on over 99.5% of cells, and within two cells on the rest.
- **Repeats.** The planet was the same from a simulation that was copied halfway, from four tasks, after a refused call with the same random numbers, and in a `--dev` build.
- **Size.** Resolution 1,024 took 470 s and 4.3 GB, had the right land count, and looks like the same seed at 96. The figures for 512 in README.md hold. At 512 with one plate and all land, drainage and rivers took 2.6% as long as making the planet.
- **The demo.** It handles the least and greatest seeds, one row, resolution 1, and a map whose name is a link or a folder.

### Known gaps, for the owner to decide
None of these counts as a bug, and changing the program for any of the first five would change the terrain, against rule 10. Unless it says otherwise, each is seed 2 at resolution 96, with 12 plates, a land share of 0.3 and 40 steps.

1. **A fine map has stripes.** At resolution 512, the island at -6.3, 59.5 ends in a comb of parallel fingers, and the trench at 7.3, 69.8 is cut into bars. Use `--rows 3600` to see them. The comb is there at 1,024 too.
2. **More than a speck can slip past where like meets like.** I built a head-on collision at 9 cm a year by hand, at resolution 256, with the winning continent as a strip. Of the losing continent, 66% got past a strip 60 km wide, 22% past one of 120 km and 0.6% past one of 240 km. Two floors do much the same, and no floor got past a continent. On seeds 1 to 4, a rough count puts such crust at about 1% of the map or less.
3. **A boundary's direction is averaged over about 170 km each way.** NOTES.md's "about 400 km or three edges each way" reads as over twice that. Averaging over 400 km each way, I classed 13% of the edges differently, against 6% over 200 km. At -21.25, -103.50, plates 1 and 4 are said to collide, but over 400 km they pass parallel to their boundary.
4. **Dry floor hides its ranges and trenches.** With a land share of 1, the median trench cell is 229 m high, and other floor 305 m. A range on that floor has a median of 414 m, though it was raised by 1,000 m or more. NOTES.md says that dry floor is flattened, but not that this overrides a range's nine tenths. With 200 steps and the usual share, 97% of the newest floor is land, so the rifts are dry.
5. **Asking for a little more land can drown some.** Going from 0.3 to 0.31 puts 83 land cells under the sea. The one at 40.71, 32.25 goes from 2,243 m to -2,485 m. So settle the share before you place anything.
6. **The demo can waste a long run.** It only refuses `--river-area=-1` once the planet is made, which took 18 s at resolution 256. `--rows 4000` took 862 MB, so the 23,000 that it allows would need about 28 GB. I didn't try that.
