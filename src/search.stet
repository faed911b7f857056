// Finds the highest point of a function of up to five numbers whose values come from simulation.
//
// Such a function is rough at a small scale, so a search that compares nearby points gets stuck on
// a bump. This one scores a wide grid of three points a side, fits a quadratic through them, moves
// to its top, and narrows the grid once the top is near the middle.

// The first three axes are the *main* ones. A search that leaves the other two fixed pays nothing
// for them.
pub type Point = [F64; 5]

// The top that's found is within `low` and `high`, but points up to `widest * unit` outside them
// are scored on the way.
pub data Axis {
  start: F64,
  unit: F64,  // the spacing of the narrowest grid, or 0 to stay at `start`
  low: F64 = -F64.infinity(),
  high: F64 = F64.infinity(),
} where unit.is_finite()

pub spec fn Axis.has(self, value: F64) -> Bool { @low <= value <= @high }

// A search may end at this value. It stays put if it can't move, and keeps bounds that it starts
// in.
pub spec fn Axis.allows(self, value: F64) -> Bool {
  (@unit != 0.0 or identical(value, @start)) and (not @has(@start) or @has(value))
}

pub const fixed_at_zero = Axis { start: 0.0, unit: 0.0 }

pub data Top { point: Point, is_settled: Bool }

pub const widest = 4.0
const rounds_per_width = 16

// `score` gets a whole grid at a time, and returns the function's value at each of its points.
pub fn climb(axes: [Axis; 5], score: fn([Point]) -> List<F64>) -> Top {
  claim has_fixed_axes_of(result.point, axes)
  claim keeps_bounds(result.point, axes)

  grid = grid_for(axes)
  var center = [axes[0].start, axes[1].start, axes[2].start, axes[3].start, axes[4].start]
  var is_settled = false
  for width in [widest, widest / 2.0, 1.0] {
    for _ in 0..rounds_per_width {
      surface =
        Quadratic.through(grid, score(grid.map(offset => moved(center, offset, width, axes))))
      best = if axes[3].unit == 0.0 and axes[4].unit == 0.0 {
        surface.scan(axes, offset => is_within(moved(center, offset, width, axes), axes))
      } else {
        surface.walk_up(axes, offset => is_within(moved(center, offset, width, axes), axes))
      }

      prove is_middle(best) or is_within(moved(center, best, width, axes), axes)
      center = moved(center, best, width, axes)
      is_settled = best.all(distance => distance.abs() <= 0.5)
      if is_settled { break }
    }
  }

  Top { point: center, is_settled }
}

// The point is at the start of each axis that can't move.
spec fn has_fixed_axes_of(point: Point, axes: [Axis; 5]) -> Bool {
  every index, axis in axes { axis.unit != 0.0 or identical(point[index], axis.start) }
}

// The point is within the bounds of each axis that starts within them.
spec fn keeps_bounds(point: Point, axes: [Axis; 5]) -> Bool {
  every index, axis in axes { not axis.has(axis.start) or axis.has(point[index]) }
}

// Returns the points at -1, 0 or 1 on each axis that can move. With five such axes, a third of
// those points are enough: any four axes still have every combination, so the terms stay
// orthogonal.
fn grid_for(axes: [Axis; 5]) -> List<Point> {
  var grid: List<Point> = [[0.0; 5]]
  for index, axis in axes {
    if axis.unit == 0.0 { continue }
    grid = grid.flat_map(point => [-1.0, 0.0, 1.0].map(distance => along(point, index, distance)))
  }

  if axes.all(axis => axis.unit != 0.0) { grid.retain(point => point.sum() % 3.0 == 0.0) }
  grid
}

fn along(take point: Point, index: Int, distance: F64) -> Point {
  point[index] += distance
  point
}

spec fn is_middle(offset: Point) -> Bool {
  every distance in offset { distance == 0.0 }
}

fn moved(center: Point, offset: Point, width: F64, axes: [Axis; 5]) -> Point {
  claim if is_middle(offset) and width.is_finite() and keeps_bounds(center, axes) {
    keeps_bounds(result, axes)
  }

  claim every index, axis in axes { axis.unit != 0.0 or identical(result[index], center[index]) }

  var point = center
  for index, axis in axes {
    if axis.unit != 0.0 { point[index] += offset[index] * width * axis.unit }
  }

  point
}

fn is_within(point: Point, axes: [Axis; 5]) -> Bool {
  [0, 1, 2, 3, 4].all(index => axes[index].low <= point[index] <= axes[index].high)
}

// A quadratic without its constant, as a weight for each of `terms`.
type Quadratic { weights: [F64; 20] }

// The main axes' own terms come first, and there are this many.
const main_terms = 9

// The squares are shifted to make the terms orthogonal on the grid. Each one's least-squares weight
// can then be found by itself.
fn terms(point: Point) -> [F64; 20] {
  [x, y, z, v, w] = point
  shift = 2.0 / 3.0
  [
    x,
    y,
    z,
    x * y,
    x * z,
    y * z,
    x * x - shift,
    y * y - shift,
    z * z - shift,
    v,
    w,
    x * v,
    y * v,
    z * v,
    x * w,
    y * w,
    z * w,
    v * w,
    v * v - shift,
    w * w - shift,
  ]
}

fn Quadratic.through(grid: [Point], heights: [F64]) -> Quadratic {
  require heights.size == grid.size, grid.size > 0

  var products = [0.0; 20], squares = [0.0; 20]
  for at, point in grid {
    for index, term in terms(point) {
      products[index] += term * (heights[at] - heights[0])  // A level function gives exactly 0.
      squares[index] += term * term
    }
  }

  // An axis that can't move has terms that are always 0.
  var weights = [0.0; 20]
  for index, square in squares {
    if square > 0.0 { weights[index] = products[index] / square }
  }

  Quadratic { weights }
}

inline fn Quadratic.height(self, point: Point, used_terms: Size = 20) -> F64 {
  var height = 0.0
  for index, term in terms(point)[..used_terms] { height += @weights[index] * term }
  height
}

// A scan looks for the quadratic's top at this many places between two points of the grid.
const subdivisions = 16

// Returns the highest place within the grid, by trying them all along the main axes.
fn Quadratic.scan(self, axes: [Axis; 5], is_allowed: fn(Point) -> Bool) -> Point {
  reach = axes.map(axis => if axis.unit == 0.0 { 0 } else { subdivisions })
  spacing = 1.0 / F64(subdivisions)
  var best: Point = [0.0; 5], best_height = @height(best, main_terms)
  for x in -reach[0]..=reach[0] {
    invariant is_middle(best) or is_allowed(best)

    for y in -reach[1]..=reach[1] {
      for z in -reach[2]..=reach[2] {
        offset = [F64(x) * spacing, F64(y) * spacing, F64(z) * spacing, 0.0, 0.0]
        height = @height(offset, main_terms)
        if height > best_height and is_allowed(offset) { (best, best_height) = (offset, height) }
      }
    }
  }

  best
}

// A smaller rise than this is only rounding, as on an axis that makes no difference.
const least_rise = 1e-9

// Five axes have too many places to scan. This walks uphill from the grid's middle, along one axis
// at a time, and halves its stride when it's stuck. It ends finer than a scan, to follow a ridge.
fn Quadratic.walk_up(self, axes: [Axis; 5], is_allowed: fn(Point) -> Bool) -> Point {
  var best: Point = [0.0; 5], stride = 1.0
  while stride >= 1.0 / 256.0 {
    before = best
    for index, axis in axes {
      if axis.unit == 0.0 { continue }
      for distance in [-stride, stride] {
        offset = along(best, index, distance)
        is_higher = @height(offset) > @height(best) + least_rise
        if is_higher and offset[index].abs() <= 1.0 and is_allowed(offset) { best = offset }
      }
    }

    if best == before { stride /= 2.0 }
  }

  best
}
