# tectonics
This Stet package makes the terrain of a whole planet, for people who build worlds or test maps. It moves rigid plates over a globe of cells, so mountains rise where the plates collide, and new ocean floor forms where they part.

You choose a resolution, a number of plates, a share of land and a seed. You get back heights, crust ages and coastlines that you can sample at any latitude and longitude, with the collision that caused each range or trench. A planet can also give you its lakes and rivers, and you can divert a river.

## Make and sample a planet
Start a program, and add this package to it:

    stet new globe tool empty
    cd globe
    stet add PATH_TO_THIS_FOLDER local/tectonics

Put this in src/main.stet:

```stet
import random
import local/tectonics { Settings }

fn main() {
  var rng = random.new(1)
  settings = Settings { resolution: 96, plate_count: 12, land_share: 0.3 }
  planet = tectonics.generate(settings, edit rng)

  cell = planet.sample(-65.3, -158.0)
  Console.print("This place is {cell.height} m high, on plate {cell.plate}.")
  if cell.feature is some(number) {
    feature = planet.features[number]
    (plate, other) = planet.boundaries[feature.boundary].plates
    Console.print("It's in a {feature.kind.name}, where plates {plate} and {other} collided.")
    if feature.is_rising { Console.print("The range is still rising.") }
  }

  if planet.origin_at(-65.3, -158.0) is some(origin) {
    Console.print("It was pushed hardest {origin.time} million years ago.")
  }
}
```

Then `stet run` takes a few seconds, and prints:

```text
This place is 7672 m high, on plate 0.
It's in a range, where plates 0 and 8 collided.
The range is still rising.
It was pushed hardest 22 million years ago.
```

The same settings and seed always give the same planet, so you can keep those in place of it. Every planet is the size of the Earth. Angles are in degrees, heights are in meters, and times are in millions of years.

| Setting | What it chooses |
|-|-|
| `resolution` | The globe has 10 × resolution² + 2 cells. It can be from 1 to 20,724, though memory runs out long before that. |
| `plate_count` | There can be from one plate to one for each cell. |
| `land_share` | This share of the cells, from 0 to 1, will be land. Their number is rounded to the nearest, with a half rounded up. Cells differ a little in area. |

These are the costs with 12 plates. At resolution 96, a thousand plates take 6 s, and one for each cell takes 13 s and 600 MB.

| Resolution | Cells | Apart | Time on one core | Memory |
|-:|-:|-:|-:|-:|
| 96 | 92,162 | 80 km | 2 s | 55 MB |
| 256 | 655,362 | 30 km | 18 s | 300 MB |
| 512 | 2,621,442 | 15 km | 88 s | 1.1 GB |

With a dozen plates or so, a seed gives much the same planet at each resolution, so you can choose one at a low resolution and then make it at a high one. Read [Known limits](#known-limits) before you settle on one.

`generate` takes 40 steps of two million years, unless you pass `steps`. To watch them, make a `Simulation.new(settings, edit rng)`, and call its `step()`, `plate_of(cell)` and `planet()`.

## See a planet
The demo makes a planet and draws it. Run these in this package's folder:

    stet build demo/main.stet -o tmp/demo
    tmp/demo --seed 2 --plates 12 --land 0.3

It saves three maps in the current folder.
- relief.bmp shows the heights, the lakes, and the rivers that drain at least `--river-area` km², which is 100,000 unless you give it.
- ages.bmp shows the age of the ocean floor.
- plates.bmp shows the plates. Colliding boundaries are red, parting ones are blue and sliding ones are green.

It also prints the highest and deepest cells, the longest river and the lake with most cells. If the highest cell is in a range, it says whether that's still rising, and when the cell was pushed hardest.

`--help` lists its options, and it refuses a bad one before it makes anything. It needs the planet's memory, and twice the size of one map's file. With `--rows 4000`, each file is 128 MB and the run takes about 280 MB.

## What a planet has
| Name | What it gives you |
|-|-|
| `sample(latitude, longitude)` | This is the cell at a place. It's land exactly when the coastlines put that place on land. `cell_at` gives the cell's number instead. |
| `height_at(latitude, longitude)` | This height slopes evenly between the three cells around a place, which suits drawing. The place is land if it's above 0, and otherwise it's sea. |
| `cells` | Each cell has a `center`, `plate`, `crust` (ocean or continent), `age`, `height`, `feature` and `is_land()`. Its height is in whole meters, and is never 0. `neighbors(cell)` lists the cells around one. |
| `coastlines` | These closed lines run where `height_at` is 0, with the land on their left. |
| `features` | These are the ranges and trenches. Each has its `cells` and the `boundary` that caused it. A range `is_rising` if that boundary pushed any of its cells in the latest step. |
| `origin_at(latitude, longitude)` | This says when and where a cell of a range or a trench was made, and is none for any other cell. `origin_of(cell)` takes a cell's number instead, such as one of a feature's `cells`. |
| `boundaries` | Each is where two `plates` meet with one `motion`: colliding, parting or sliding. Its `lines` say where it last ran. |
| `plates` | Each plate has a `pole()`, and a `speed()` in km per million years. |
| `drainage()` | This works out its [rivers and lakes](#rivers-and-lakes). |

**A place's cell** is the nearest of the three around it that's land or sea as the place is, and a tie goes to the lower number. That's the nearest of all, except beside a coast, where it may even be across a plate boundary. `sample`, `cell_at`, `origin_at` and a drainage's `flow_at` all use that cell.

**A range outlasts its collision,** so past boundaries are listed too, and `is_active()` tells them apart. The same plates may have since collided somewhere else. So an active boundary doesn't mean that its range is rising, and its lines may be far from that range. Draw a range's cause at its cells' origins.

**An origin** has a `time` and a `place`. For a range's cell, those are the time of its hardest push, in millions of years ago, and the place on the boundary that the push came from. That place has moved with the cell's plate, so it's still beside the range. A trench's time is 0, and its place is on its present boundary.

**Bad input** gives you an error that you can catch.
- `generate` fails with `InvalidSettings` if a setting is out of range.
- Sampling fails with `InvalidPlace` for a latitude beyond a pole, or a number that isn't finite. Longitudes wrap around.
- `neighbors`, `origin_of`, `plate_of`, `flow_of` and `river_of` fail with `InvalidCell` for a number that isn't a cell's, and the error's `cell` is that number. `cells` is a plain list, so use `cells.get(number)` for a number that may be wrong.

## Rivers and lakes
A planet's `drainage()` says where its water goes. Water that only followed the slope would end in a pit, so each pit fills until it overflows, and all water gets to the sea. The planet's heights and coastlines stay as they are.

```stet
import random
import local/tectonics { Settings }

fn main() {
  var rng = random.new(2)
  settings = Settings { resolution: 96, plate_count: 12, land_share: 0.3 }
  planet = tectonics.generate(settings, edit rng)

  water = planet.drainage()
  if water.flow_at(26.6, -167.32) is some(flow) {
    Console.print("{water.area_of(flow.catchment).round()} km² drain through here")
    if flow.lake is some(number) {
      lake = water.lakes[number]
      Console.print("It's in a lake at {lake.level} m, which is up to {lake.depth} m deep")
    }
  }

  // Each of these drains at least 100,000 km².
  rivers = water.rivers(100_000.0)
  if rivers.river_of(planet.cell_at(19.81, -172.33)) is some(number) {
    river = rivers.all[number]
    Console.print("This river runs for {river.length.round()} km")
    if river.joins is some(other) { Console.print("It joins river {other}") }
  }
}
```

It prints:

```text
260118 km² drain through here
It's in a lake at 1060 m, which is up to 361 m deep
This river runs for 1305 km
It joins river 0
```

| A drainage's | What it gives you |
|-|-|
| `flow_at(latitude, longitude)` | This says what water does on a land cell, and is none for the sea and its stand-in. `flow_of(cell)` takes a cell's number instead. |
| `lakes` | A lake is a connected group of cells whose level is above their height. It has its `cells`, `level`, greatest `depth` and one `outlet`. Its cells are still land. An inland sea is sea, and not a lake. |
| `mouths` | These cells drain straight to the sea or its stand-in. |
| `stand_in` | If the planet has no sea, the lowest cell stands in for it. |
| `area_of(catchment)` | This is the area of that many cells in km², with each as an equal share of the globe. |
| `rivers(least_area)` | These rivers are made of the cells whose catchments have at least that area, even in a lake. `all` lists them by falling catchment, and `river_of(cell)` looks up a cell's. |

A flow's `level` is the least height that water must rise to, to get from there to the sea. It also has its `lake`, the neighbor that it `drains_to`, a `catchment` of how many cells drain through it, itself included, and the `mouth`, which is the last land cell that its water passes.

Where rivers meet, the one with the greatest catchment goes on, and each other `joins` it. A river has its `cells` from the source down, its last cell's `catchment`, a `line` and that line's `length` in km. The line goes through its cells' centers and ends on the coastline, or at the next cell's center if it joins a river or reaches the stand-in. NOTES.md has the rules for flat ground and ties.

`flow_at` refuses a place as sampling does, and `rivers` fails with `InvalidArea` if the area is negative or isn't finite. `tectonics.check_river_area(least_area)` fails in the same way, with no need for a planet. Drainage is only worked out when you call `drainage()`, and each call does that afresh, so keep the result. With its rivers, that takes at most about 3% of the time that making the planet does.

## Diverting a river
A `Diversion` is a land `cell` and the neighbor that it `drains_to`, which may be land or sea. The planet's `cell_at` and `neighbors` give you their numbers. `diverted` takes a list of them and returns a new drainage, whose catchments, mouths and rivers follow the new courses. Levels, lakes and the drainage that you started from stay as they are.

```stet
import random
import local/tectonics { Diversion, Settings }

fn main() {
  var rng = random.new(2)
  settings = Settings { resolution: 96, plate_count: 12, land_share: 0.3 }
  water = tectonics.generate(settings, edit rng).drainage()

  nudged = water.diverted([Diversion { cell: 42_968, drains_to: 42_920 }]) catch refusal {
    Console.print("Cell {refusal.cell} was refused: {refusal.reason.explanation}")
    return
  }

  for drainage in [water, nudged] {
    river = drainage.rivers(100_000.0).all[0]
    Console.print("{river.catchment} cells drain by a river of {river.length.round()} km")
  }
}
```

It prints:

```text
792 cells drain by a river of 3207 km
796 cells drain by a river of 3227 km
```

A list takes effect all at once, in any order, so you can turn a stream around on level ground by listing all of its cells. You can divert the new drainage again, and it keeps its earlier diversions at the cells that you don't list. Each call goes over the whole globe, and takes at most about 1% of the time that making the planet does, even with every land cell.

If a diversion can't be made, the whole list is refused with an `InvalidDiversion`. That has the `cell` and `drains_to` of one that's at fault, and a `reason`:

| Reason | It's refused if |
|-|-|
| `:no_such_cell` | Either number isn't a cell's. |
| `:sea` | The cell is sea or its stand-in. |
| `:not_a_neighbor` | The other cell isn't its neighbor. |
| `:uphill` | The neighbor has a higher level. Higher ground is fine if it's under the same level of water. |
| `:leaves_lake` | The cell is in a lake, and the neighbor is neither in that lake nor its outlet. |
| `:repeated` | The list has the cell twice, even with the same neighbor. |
| `:circle` | With the whole list in place, the cell's water would come back to it. |

## Known limits
Unless it says otherwise, each figure is for seed 2 at resolution 96, with 12 plates, a land share of 0.3 and 40 steps.

- **Asking for a little more land can drown some.** Going from 0.3 to 0.31 puts 83 land cells under the sea, and the one at 40.71, 32.25 goes from 2,243 m to -2,485 m. So settle the share before you place anything.
- **With many plates, a low resolution is a poor preview.** With 12 plates, about nine tenths of the land at resolution 24 is also land at 96. With 100 plates that's about 82%, and with 1,000 it's about 58%.
- **With many plates, much of the land is dry ocean floor.** Collisions use up the continents, so the sea has to fall to leave the land that you asked for. Under 1% of the land is floor with 12 plates, but 17% is with 100, and 53% with 1,000. A large share of land, or many more than 40 steps, also leaves floor dry.
- **Flattening dry floor hides its ranges and trenches.** Dry floor is flattened into lowlands. Its ranges and trenches are still listed, but they hardly show. With a land share of 1, the median cell of floor is 414 m high in a range, 229 m in a trench and 305 m elsewhere.
- **A map can show fewer plates than you asked for.** A plate can sink altogether, and it's still listed under its number. Seed 27 shows 11 of its 12 plates, and of 1,000 plates, 612 show.
- **Very fine maps have stripes.** At resolution 512, the island at -6.3, 59.5 ends in a comb of parallel fingers, and the trench at 7.3, 69.8 is cut into bars. The demo shows them with `--rows 3600`.
- **Crust can slip past a narrow strip of its own kind.** Plates close by up to 200 km in a step, and much or nearly all of a continent can pass under a strip of another that's narrower than their step, or than a cell, and come up behind it. Head on at 9 cm a year, at resolution 256, about 80% gets past a strip that's 60 km wide, a third past 120 km and 1% past 240 km. A strip that's two cells wider than the step still lets up to about 4% past. A coarser grid lets more past, and two ocean floors do much the same.
- **Most nudges of a river are refused as uphill.** Water's level can never rise, even by 1 m, so you may not get a river to where you want it. In the rivers that drain at least 100,000 km², there are 8,845 ways to send one cell to another neighbor. Of those, 5,796 are refused as `:uphill`, and 2,487 are accepted.

## What's proved, and what's only tested
Each rule below is kept in one of three ways.
- A rule that's **proved** holds for every call that returns. Apart from the five lookups by a cell's number, it isn't proved that a call never panics.
- A rule that's **checked** is tested by the code on every call, which panics if it's broken. The proofs rest on those checks, and on many others of indexes and sums.
- A rule that's only **tested** has just been tried on examples. The tests make random planets with resolutions up to 32, and a few fixed ones at 96. One at 256 goes through the demo, whose test checks its land count, that its highest and deepest cells have a cause, and that it has a river and a lake.

**All of the geometry is only tested,** and the proofs take its answers as given. That covers:
- the grid, which cells are neighbors, and which are around a latitude and longitude
- what a moving plate covers or rides over
- where the boundaries are, and whether each is colliding, parting or sliding
- which cells a collision pushes or pulls down.

### Plates and crust
Proved:
- After every step, each cell belongs to exactly one plate, and it's one of those that you asked for. The map shows that same plate.
- Where plates bring both ocean and continent to a cell, it's continent after the step.
- Crust that has wholly sunk, or floor that a continent has ridden over, is gone for good.
- A plate only loses continent where another brings continent to the same cell, and it gains nothing but new floor.
- New floor only appears on a cell whose nearest boundary is opening. Any other gap shows a copy of crust that its plate already had.
- A cell's age counts from when its crust formed.

Checked:
- New floor never replaces crust that its plate still carries.
- Two pieces of crust that compete for a cell are from different plates.

Only tested:
- Rifts do get new floor.
- No floor gets past a strip of continent that's at least a cell and a half wide.
- About 80%, a third and 1% of a continent slip past the three strips in [Known limits](#known-limits), and little gets past a wider one.
- The plates have the right speeds, the cells have likely ages, and there's the right amount of continent at first.
- A boundary's direction is averaged over the right distance, its lines have the first plate on their left, and it knows when it was first and last seen.

### Land, sea and sampling
Proved:
- The map has exactly `settings.land_count()` land cells, which is your share of 10 × resolution² + 2, rounded to the nearest.
- The land is the ground that stood highest before the sea was let in. Of cells that tied, those with lower numbers are dry.
- No cell's height is 0.
- A place samples as land exactly when its `height_at` is above 0, given the check below.
- A place's sample, origin and flow, diverted or not, are those of the cell that `cell_at` gives.

Checked:
- One of the three cells around a place is land or sea as the place is.

Only tested:
- The heights themselves are right, both before the sea is let in and on the final map.
- Half a cell of land rounds up.
- Coastlines are closed, run where `height_at` is 0, have the land on their left, and go around just the places that sample as land.
- Sampling chooses the nearest cell of the right kind, and a tie goes to the lower number.

### Ranges and trenches
Proved:
- Each names a colliding boundary between its own plate and another. For a range, that's the plate that pushed it hardest. For a trench, it's the plate that it sinks under.
- A trench is all ocean floor.
- Every cell of a range or a trench has an origin, and no other cell does. A trench's time is 0, and a range's is that of the push that counts as the cell's hardest.
- A range is still rising exactly when the boundary that it names pushes one of its cells in the latest step. A trench is never rising.

Checked:
- The collision that a range or a trench names was really recorded.

Only tested:
- The push that counts as a cell's hardest really was, and its origin is that push.
- Mountains rise in the right places, wear down at the right rate, and show nine tenths of their rise in the heights.
- A range or a trench is made of the cells that were moved by 1,000 m.
- An origin's place is within 1,000 km and three cell spacings of its cell, and turns back onto the lines that its boundary had at that time.

### Drainage, lakes and rivers
Proved:
- Every land cell but a stand-in drains to a neighbor, and no other cell does.
- A cell's level is never below its height, and never rises on the way down. The last land cell on that way is its mouth.
- The mouths' catchments add up to all the land, apart from a stand-in.
- A cell whose flow names a lake drains to another cell of that lake, or to its outlet.
- A cell is in a river exactly when `area_of` its catchment is at least the area that you gave. It's in only one, which `river_of` gives, and each of a river's cells drains to the next.

Checked:
- Water never runs in a circle. That's why it gets to the sea, and never comes back to a lake that it has left.
- Every lake has an outlet, and every land cell but a stand-in has a neighbor to drain to.

Only tested, mostly against plain versions of the rules, on small terrains that are full of ties:
- A level is no higher than it has to be, the right neighbor is chosen, and each cell's own catchment is right.
- The right lakes are found, with the right depths and outlets.
- The right river goes on where two meet, and `area_of` and the rivers' order, catchments, `joins`, lines and lengths are right.

### Diversions
The rules for drainage, lakes and rivers are proved, checked or tested for a diverted drainage just as they are above.

Proved:
- A cell that you listed drains where you said, and every other drains where it did. Levels and lakes are unchanged.
- `diverted` can't change the drainage that you started from.
- Two orders of a list that are both accepted give the same flows and mouths.
- A list with no fault is never refused, and a refusal names a diversion in your list, with a reason that's true of it.
- A list with a fault never gives you a drainage, though for a circle that rests on the check above.

Only tested:
- A circle gives you the `:circle` error, and not a panic.
- The right fault is named if a list has several.
- Catchments and rivers are still right after many diversions.

### Bad input
Proved:
- `neighbors`, `origin_of`, `plate_of`, `flow_of` and `river_of` never panic. Each fails exactly when the number isn't a cell's, with an error that holds that number.
- Settings, latitudes and rivers' areas are refused exactly when they're out of range or aren't finite, and longitudes exactly when they aren't finite.
- The demo never refuses its settings or its area once its planet is made.

### Seeds and speed
Proved:
- `generate` reads no clock, file or random numbers other than yours.

Only tested:
- The same random numbers give the same cells, plates, boundaries, features, origins and coastlines, whether or not you watch the steps.
- Four fixed planets have the terrain that they've always had, two have their lakes and rivers, and one has the demo's maps.
- Drainage and rivers take at most half as long as making the planet, and so does diverting every land cell. That's timed at resolution 48, with five shares of land.
- The examples on this page print what's shown.

## Working on the package
tectonics.stet has all the public names, and says in what order to read the rest. NOTES.md has the rules that must always hold, and the finer ones that this page leaves out.

A module's tests are beside it, and tests/ has those of whole planets, with a file for each subject. The scripts in test/ run built programs. To check a change, run:

    stet prove --thorough
    stet test --thorough --scripts

Those leave out `slow/large-maps.sh`, which takes minutes to measure the demo's memory.
