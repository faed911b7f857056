import ./people { Person }

test "with a bonus, a few disliked snacks need no finer search, but codes still get one" {
  (odd, is_code) = each(
    (Ratings { left: 0.0, right: 1.0 }, false),
    (Ratings { left: 99.0, right: 8.0 }, true),
    (Ratings { left: 999.0, right: 999.0 }, true),
  )
  pairs = List.filled_by(30, at => {
    if at < 3 { odd } else { Ratings { left: 8.0, right: F64(7 + at % 3) } }
  })

  trials = Person { discount: 0.3 }.offered(pairs, 1)
  space = Space.of(trials, 5000, Extras { bonus: true })
  expect (space.finer(trials) is not none) == is_code and (space.sum == 1.0) == is_code
}
