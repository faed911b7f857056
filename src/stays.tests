import ./simulator { Side }
import ./trial { Glance, Ratings, TrialId }

fn trial_with(glances: [Glance]) -> Trial {
  Trial {
    id: TrialId { participant: "ann", trial: "1" },
    ratings: Ratings { left: 1.0, right: 2.0 },
    glances,
    choice: :left,
    time: glances[glances.size - 1].end,
  }
}

test "fixations on one snack make one glance, and one that's cut short goes on as a longer one did" {
  glances = [
    Glance { side: :left, start: 0, end: 100 },
    Glance { side: :left, start: 130, end: 300 },
    Glance { side: :right, start: 300, end: 350 },
  ]
  expect glance_lengths([trial_with(glances)]) == [270, 270]
  expect glance_lengths([trial_with(glances[2..])]) == [50]
}

test "a random moment is as likely to be in any millisecond of any stay" {
  glances = [Glance { side: :left, start: 0, end: 1 }, Glance { side: :right, start: 1, end: 10 }]
  stays = Stays([trial_with(glances)], 3)
  expect stays.lengths == [1, 3]

  var rng = random.new(1)
  rests = List.filled_by(4000, _ => stays.draw_rest(edit rng))
  for (rest, expected) in [(1, 2000), (2, 1000), (3, 1000)] {
    expect (rests.count(drawn => drawn == rest) - expected).abs() < 120
  }
}

test "one brief glance doesn't stand for someone who keeps to one snack" {
  steady = List.filled(99, trial_with([Glance { side: :left, start: 0, end: 1500 }]))
  flicker = trial_with([
    Glance { side: :right, start: 0, end: 40 },
    Glance { side: :left, start: 40, end: 1540 },
  ])

  lengths = glance_lengths(steady + [flicker])
  expect lengths.count(length => length == 40) * 100 <= lengths.size
}

// Stays of up to `longest`, back and forth until a response that comes within `slowest`.
fn cut_short(longest: Int, slowest: Int, edit rng: random.Rng) -> Trial {
  time = 1 + rng.below(slowest)
  var glances = List<Glance>(), start = 0
  while start < time {
    end = min(start + 1 + rng.below(longest), time)
    glances.push(Glance { side: Side.all[glances.size % 2], start, end })
    start = end
  }

  trial_with(glances)
}

test "the lengths are spread as the person's own are, however often a response cuts one short" (
  longest: u8,
  seed: u64,
) {
  (most, slowest) = (400 + 10 * Int(longest), 4000)
  var rng = random.new(seed)
  lengths = glance_lengths(List.filled_by(2000, _ => cut_short(most, slowest, edit rng)))
  for quarters in 1..=3 {
    share = F64(lengths.count(length => 4 * length <= quarters * most)) / F64(lengths.size)
    expect share.is_near(F64(quarters) / 4.0, 0.06)
  }
}
