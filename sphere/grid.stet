// A sphere of cells. Each edge of an icosahedron is cut into `resolution` parts, which cuts its
// faces into triangles, and every corner of a triangle is the center of a cell. Twelve cells are
// pentagons and the rest are hexagons. Exactly three cells meet at each corner, so outlines never
// cross.

import vectors { vec3 }
import ./place { Vector, on_globe, radius_km }

// The finest grid whose cells can be numbered by a u32.
pub const max_resolution = 20_724

pub type Resolution = Int where 1 <= it <= max_resolution

pub type Grid {
  pub readonly centers: List<Vector>,
  rings: List<Ring>,
  // A cube around the globe has `tiles_across` squared tiles on each face, and `landmarks` has the
  // cell under each tile. A search for the nearest cell starts there.
  tiles_across: Int,
  landmarks: List<u32>,
}
  claim @rings.size == @centers.size

// A cell's neighbors.
type Ring { cells: [u32; 6] = [0; 6], count: u8 = 0 }
  claim @count <= 6

pub fn cell_count(resolution: Resolution) -> Size { 10 * resolution * resolution + 2 }

// A number that a caller gave for a cell, but that no cell has.
pub data InvalidCell { cell: Int }

InvalidCell is Shown {
  fn text(self) -> Text { "there's no cell with the number {@cell}" }
}

pub fn check_cell(cell: Int, count: Size) fails InvalidCell {
  if not 0 <= cell < count { fail InvalidCell { cell } }
}

pub fn Grid.new(resolution: Resolution) -> Grid {
  var grid = Grid { centers: [], rings: [], tiles_across: 2 * resolution, landmarks: [] }
  var seams = Map<List<(Int, Int)>, Int>()
  for face in icosahedron_faces() { grid.add_face(face, resolution, edit seams) }
  for cell in 0..grid.size() { grid.sort_ring(cell) }
  grid.add_landmarks()
  grid
}

pub fn Grid.size(self) -> Size { @centers.size }

// They're in counterclockwise order, as seen from space.
pub fn Grid.neighbors(self, cell: Int) -> [u32] { @rings[cell].cells[..@rings[cell].count] }

// The usual distance between neighbors. The factor is for hexagons that share out the globe's area.
pub fn Grid.spacing_km(self) -> F64 { 3.81 * radius_km / F64(@size()).sqrt() }

// Returns the cell whose center is nearest to the point.
pub fn Grid.nearest(self, point: Vector) -> Int {
  @walk_toward(point, @landmarks[@tile_over(point)])
}

// Returns the three cells whose centers surround the point, with weights that add up to 1.
pub fn Grid.triangle_around(self, point: Vector) -> [(Int, F64); 3] {
  cell = @nearest(point)
  ring = @neighbors(cell)
  fan = List.filled_by(ring.size, at => @weigh(point, cell, ring[at], ring[(at + 1) % ring.size]))

  // No weight is negative in the right triangle, but rounding could leave a point just outside all.
  fan.max_by(corners => min(corners[1].1, corners[2].1)) else panic("every cell has neighbors")
}

fn Grid.weigh(self, point: Vector, a: Int, b: Int, c: Int) -> [(Int, F64); 3] {
  for_a = @centers[b].cross(@centers[c]).dot(point)
  for_b = @centers[c].cross(@centers[a]).dot(point)
  for_c = @centers[a].cross(@centers[b]).dot(point)
  total = for_a + for_b + for_c
  [(a, for_a / total), (b, for_b / total), (c, for_c / total)]
}

// The triangles are a Delaunay triangulation, so a cell with no nearer neighbor is the nearest of
// all.
fn Grid.walk_toward(self, point: Vector, start: Int) -> Int {
  var best = start, best_closeness = @centers[start].dot(point)
  loop {
    here = best
    for neighbor in @neighbors(here) {
      closeness = @centers[neighbor].dot(point)
      if closeness > best_closeness { (best, best_closeness) = (Int(neighbor), closeness) }
    }

    if best == here { return best }
  }
}

fn Grid.tile_over(self, point: Vector) -> Int {
  (axis, out, across, up) = match point.dominant_axis() {
    0 => (0, point.x, point.y, point.z)
    1 => (1, point.y, point.z, point.x)
    else => (2, point.z, point.x, point.y)
  }

  half = F64(@tiles_across) / 2.0
  scale = half / out.abs()
  column = (half + across * scale).to_int_clamped(0, @tiles_across - 1)
  row = (half + up * scale).to_int_clamped(0, @tiles_across - 1)
  ((2 * axis + Int(out < 0.0)) * @tiles_across + row) * @tiles_across + column
}

// Visits the tiles in the order that `tile_over` numbers them.
fn Grid.add_landmarks(edit self) {
  offsets = List.filled_by(@tiles_across, tile => F64(2 * tile + 1) / F64(@tiles_across) - 1.0)
  var cell = 0
  for side in 0..6 {
    out = if side % 2 == 0 { 1.0 } else { -1.0 }
    for up in offsets {
      for across in offsets {
        middle = match side / 2 {
          0 => vec3(out, across, up)
          1 => vec3(up, out, across)
          else => vec3(across, up, out)
        }

        cell = @walk_toward(middle, cell)
        @landmarks.push(u32(cell))
      }
    }
  }
}

// Adds a face's cells in rows, starting from its first corner.
fn Grid.add_face(
  edit self,
  face: [Int; 3],
  resolution: Int,
  edit seams: Map<List<(Int, Int)>, Int>,
) {
  var above = List<Int>()
  for down in 0..=resolution {
    var row = List<Int>()
    for along in 0..=down {
      blend = [(face[0], resolution - down), (face[1], down - along), (face[2], along)]
      row.push(@find_or_add_cell(blend, resolution, edit seams))
    }

    for along, top in above {
      @add_triangle(top, row[along], row[along + 1])
      if along > 0 { @add_triangle(top, above[along - 1], row[along]) }
    }

    above = row
  }
}

// `blend` gives a weight to each corner of a face. A cell with a weight of 0 is on a seam between
// faces, and `seams` remembers it for the others that share it.
fn Grid.find_or_add_cell(
  edit self,
  blend: [(Int, Int)],
  resolution: Int,
  edit seams: Map<List<(Int, Int)>, Int>,
) -> Int {
  cell = @size()
  used = blend.filter(((_, weight)) => weight > 0).sorted()
  if used.size < 3 {
    if seams.get(used) is some(known) { return known }
    seams[used] = cell
  }

  // Blending by sines keeps the cells near a corner about as large as those in mid-face.
  var direction = vec3(0.0, 0.0, 0.0)
  for (corner, weight) in used {
    direction += icosahedron_corners[corner] * (edge_angle * F64(weight) / F64(resolution)).sin()
  }

  @centers.push(on_globe(direction))
  @rings.push(Ring {})
  cell
}

// Each side is linked one way. The triangle across it links it the other way.
fn Grid.add_triangle(edit self, a: Int, b: Int, c: Int) {
  for (cell, neighbor) in [(a, b), (b, c), (c, a)] {
    edit ring = @rings[cell]
    ring.cells[ring.count] = u32(neighbor)
    ring.count += 1
  }
}

fn Grid.sort_ring(edit self, cell: Int) {
  edit ring = @rings[cell]
  left = @centers[cell].cross(@centers[ring.cells[0]])
  ahead = left.cross(@centers[cell])
  ring.cells[..ring.count].sort_by(
    other => @centers[other].dot(left).atan2(@centers[other].dot(ahead))
  )
}

// The angle between two neighboring corners of an icosahedron.
const edge_angle = F64(2).atan()

// Corners 0 to 9 zigzag eastward around the equator, and 10 and 11 are the north and south poles.
const icosahedron_corners: List<Vector> = List.filled_by(12, corner => icosahedron_corner(corner))

fn icosahedron_corner(corner: Int) -> Vector {
  north = if corner % 2 == 0 { 1.0 } else { -1.0 }
  if corner >= 10 { return vec3(0.0, 0.0, north) }
  east = (36.0 * F64(corner)).to_radians()
  on_globe(vec3(east.cos(), east.sin(), north / 2.0))
}

// Each face's corners are in counterclockwise order.
fn icosahedron_faces() -> List<[Int; 3]> {
  var faces = List<[Int; 3]>()
  for a in 0..10 by 2 {
    (b, c, d) = (a + 1, (a + 2) % 10, (a + 3) % 10)
    faces.extend([[10, a, c], [a, b, c], [c, b, d], [11, d, b]])
  }

  faces
}
