// Finds the highest point of a function of three numbers whose values come from simulation.
//
// Such a function is rough at a small scale, so a search that compares nearby points gets stuck on
// a bump. This one scores a wide grid of three points a side, fits a quadratic through them, moves
// to its top, and narrows the grid once the top is near the middle.

pub type Point = [F64; 3]

// The top that's found is within `low` and `high`, but points up to `widest * unit` outside them
// are scored on the way.
pub data Axis {
  start: F64,
  unit: F64,  // the spacing of the narrowest grid, or 0 to stay at `start`
  low: F64 = -F64.infinity(),
  high: F64 = F64.infinity(),
}

pub data Top { point: Point, is_settled: Bool }

pub const widest = 4.0
const rounds_per_width = 16

// The quadratic's top is looked for at this many places between two points of the grid.
const subdivisions = 16

// `score` gets a whole grid at a time, and returns the function's value at each of its points.
pub fn climb(axes: [Axis; 3], score: fn([Point]) -> List<F64>) -> Top {
  claim has_fixed_axes_of(result.point, axes)

  var grid = List<Point>()
  each_offset(axes, 1, offset => grid.push(offset))

  var center = [axes[0].start, axes[1].start, axes[2].start], is_settled = false
  for width in [widest, widest / 2.0, 1.0] {
    for _ in 0..rounds_per_width {
      surface =
        Quadratic.through(grid, score(grid.map(offset => moved(center, offset, width, axes))))
      var best: Point = [0.0; 3], best_height = surface.height(best)
      each_offset(axes, subdivisions, offset => {
        height = surface.height(offset)
        if height > best_height and is_within(moved(center, offset, width, axes), axes) {
          (best, best_height) = (offset, height)
        }
      })

      center = moved(center, best, width, axes)
      is_settled = best.all(distance => distance.abs() <= 0.5)
      if is_settled { break }
    }
  }

  Top { point: center, is_settled }
}

// The point is at the start of each axis that can't move.
pub spec fn has_fixed_axes_of(point: Point, axes: [Axis; 3]) -> Bool {
  every index, axis in axes { axis.unit != 0.0 or identical(point[index], axis.start) }
}

// Visits every point from -1 to 1 on the axes that can move, `divisions` to a unit.
fn each_offset(axes: [Axis; 3], divisions: Int, visit: fn(Point)) {
  reach = axes.map(axis => if axis.unit == 0.0 { 0 } else { divisions })
  spacing = 1.0 / F64(divisions)
  for x in -reach[0]..=reach[0] {
    for y in -reach[1]..=reach[1] {
      for z in -reach[2]..=reach[2] {
        visit([F64(x) * spacing, F64(y) * spacing, F64(z) * spacing])
      }
    }
  }
}

fn moved(center: Point, offset: Point, width: F64, axes: [Axis; 3]) -> Point {
  claim every index, axis in axes { axis.unit != 0.0 or identical(result[index], center[index]) }

  var point = center
  for index, axis in axes {
    if axis.unit != 0.0 { point[index] += offset[index] * width * axis.unit }
  }

  point
}

fn is_within(point: Point, axes: [Axis; 3]) -> Bool {
  [0, 1, 2].all(index => axes[index].low <= point[index] <= axes[index].high)
}

// A quadratic without its constant, as a weight for each of `terms`.
type Quadratic { weights: [F64; 9] }

// The squares are shifted to make the terms orthogonal on the grid. Each one's least-squares weight
// can then be found by itself.
fn terms(point: Point) -> [F64; 9] {
  [x, y, z] = point
  shift = 2.0 / 3.0
  [x, y, z, x * y, x * z, y * z, x * x - shift, y * y - shift, z * z - shift]
}

fn Quadratic.through(grid: [Point], heights: [F64]) -> Quadratic {
  require heights.size == grid.size, grid.size > 0

  var products = [0.0; 9], squares = [0.0; 9]
  for at, point in grid {
    for index, term in terms(point) {
      products[index] += term * (heights[at] - heights[0])  // A level function gives exactly 0.
      squares[index] += term * term
    }
  }

  // An axis that can't move has terms that are always 0.
  var weights = [0.0; 9]
  for index, square in squares {
    if square > 0.0 { weights[index] = products[index] / square }
  }

  Quadratic { weights }
}

fn Quadratic.height(self, point: Point) -> F64 {
  var height = 0.0
  for index, term in terms(point) { height += @weights[index] * term }
  height
}
