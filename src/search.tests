import random

const free = Axis { start: 0.0, unit: 0.1 }

// A tilted hill whose top is at (2, -1, 0.5).
fn hill(point: Point) -> F64 {
  (x, y, z) = (point[0] - 2.0, point[1] + 1.0, point[2] - 0.5)
  -300.0 * (x * x + y * y + z * z + x * y - y * z)
}

fn climb_by_point(axes: [Axis; 3], score: fn(Point) -> F64) -> Top {
  climb(axes, grid => grid.map(point => score(point)))
}

fn is_near(point: Point, expected: Point, tolerance: F64) -> Bool {
  [0, 1, 2].all(index => point[index].is_near(expected[index], tolerance))
}

test "finds the top of a tilted hill" {
  top = climb_by_point([free, free, free], hill)
  expect top.is_settled and is_near(top.point, [2.0, -1.0, 0.5], 0.01)
}

test "isn't trapped by roughness" {
  var rng = random.new(each(0..5))
  top = climb_by_point([free, free, free], point => hill(point) + rng.normal())
  expect top.is_settled and is_near(top.point, [2.0, -1.0, 0.5], 0.05)
}

test "an axis with no unit stays where it starts" {
  top = climb_by_point([free, Axis { start: 0.0, unit: 0.0 }, free], point => {
    expect point[1] == 0.0
    hill(point)
  })

  expect is_near(top.point, [1.5, 0.0, 1.0], 0.01)
}

test "stops at a bound" {
  top = climb_by_point([Axis { ..free, high: 1.0 }, free, free], hill)
  expect top.is_settled and 0.99 <= top.point[0] <= 1.0
}

test "stays put on level ground, and says so on a slope that never ends" {
  expect climb_by_point([free, free, free], _ => -123.456)
    == Top { point: [0.0; 3], is_settled: true }
  expect not climb_by_point([free, free, free], point => point[0]).is_settled
}
