import random

const free = Axis { start: 0.0, unit: 0.1 }

// A tilted hill whose top is at (2, -1, 0.5).
fn hill(point: Point) -> F64 {
  (x, y, z) = (point[0] - 2.0, point[1] + 1.0, point[2] - 0.5)
  -300.0 * (x * x + y * y + z * z + x * y - y * z)
}

fn climb_by_point(axes: [Axis; 3], score: fn(Point) -> F64) -> Top {
  climb_all([axes[0], axes[1], axes[2], fixed_at_zero, fixed_at_zero], score)
}

fn climb_all(axes: [Axis; 5], score: fn(Point) -> F64) -> Top {
  climb(axes, grid => grid.map(point => score(point)))
}

fn is_near(point: Point, expected: [F64], tolerance: F64) -> Bool {
  every index, value in expected { point[index].is_near(value, tolerance) }
}

test "finds the top of a tilted hill" {
  top = climb_by_point([free, free, free], hill)
  expect top.is_settled and is_near(top.point, [2.0, -1.0, 0.5], 0.01)
}

test "isn't trapped by roughness" {
  var rng = random.new(each(0..5))
  top = climb_by_point([free, free, free], point => hill(point) + rng.normal())
  expect top.is_settled and is_near(top.point, [2.0, -1.0, 0.5], 0.05)
}

test "an axis with no unit stays where it starts" {
  top = climb_by_point([free, Axis { start: 0.0, unit: 0.0 }, free], point => {
    expect point[1] == 0.0
    hill(point)
  })

  expect is_near(top.point, [1.5, 0.0, 1.0], 0.01)
}

test "stops at a bound" {
  top = climb_by_point([Axis { ..free, high: 1.0 }, free, free], hill)
  expect top.is_settled and 0.99 <= top.point[0] <= 1.0
}

test "stays put on level ground, and says so on a slope that never ends" {
  expect climb_by_point([free, free, free], _ => -123.456)
    == Top { point: [0.0; 5], is_settled: true }
  expect not climb_by_point([free, free, free], point => point[0]).is_settled
}

// The same hill, with a narrow ridge on two more axes. Its top is at (2, -1, 0.5, -1.5, 0.7).
fn wide_hill(point: Point) -> F64 {
  (x, v, w) = (point[0] - 2.0, point[3] + 1.5, point[4] - 0.7)
  hill(point) - 300.0 * (v * v + w * w + 1.8 * v * w + 0.2 * x * w)
}

test "finds the top on five axes, despite roughness" {
  var rng = random.new(each(0..5))
  (roughness, tolerance) = each((0.0, 0.01), (1.0, 0.1))
  top = climb_all([free; 5], point => wide_hill(point) + roughness * rng.normal())
  expect top.is_settled and is_near(top.point, [2.0, -1.0, 0.5, -1.5, 0.7], tolerance)
}

test "five axes need no more points than four, and give a quadratic's exact weights" {
  grid = grid_for([free; 5])
  expect grid.size == 81 == grid_for([free, free, fixed_at_zero, free, free]).size

  index = each(0..20)
  surface = Quadratic.through(grid, grid.map(point => terms(point)[index]))
  for other, weight in surface.weights { expect weight.is_near(F64(Int(other == index)), 1e-12) }
}

test "a further axis that makes no difference stays where it starts" {
  top = climb_all([free, free, free, each(free, fixed_at_zero), free], hill)
  expect top.is_settled and is_near(top.point, [2.0, -1.0, 0.5], 0.01)
  expect top.point[3] == 0.0 and top.point[4] == 0.0
}

test "stops at a further axis's bound" {
  top = climb_all([free, free, free, free, Axis { ..free, high: 0.5 }], wide_hill)
  expect top.is_settled and 0.499 <= top.point[4] <= 0.5
}
