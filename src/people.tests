// Made-up participants, whose decisions follow the spec's words in plain floats. This shares no
// code with the simulator.
import random
import ./simulator { Side }
import ./trial { Glance, Ratings, Trial, TrialId }

// The defaults decide quickly, which keeps the tests quick.
pub data Person {
  name: Text = "ann",
  drift: F64 = 1.0,
  discount: F64,
  noise: F64 = 1.6,
  delay: Int = 250,
  bonus: F64 = 0.0,
  lean: F64 = 0.0,
  first_look: Int = 0,  // Until then, neither snack is looked at.
  gap: Int = 0,         // Nor is either for this long after each glance.
}

pub fn Person.trials(self, count: Size, seed: Int) -> List<Trial> {
  var rng = random.new(seed)
  List.filled_by(count, index => {
    ratings = Ratings { left: F64(rng.between(1, 7)), right: F64(rng.between(1, 7)) }
    @decide(TrialId { participant: @name, trial: "{index + 1}" }, ratings, edit rng)
  })
}

// Returns a trial for each of these pairs of snacks.
pub fn Person.offered(self, pairs: [Ratings], seed: Int) -> List<Trial> {
  var rng = random.new(seed)
  List.filled_by(pairs.size, index => {
    @decide(TrialId { participant: @name, trial: "{index + 1}" }, pairs[index], edit rng)
  })
}

fn Person.decide(self, id: TrialId, ratings: Ratings, edit rng: random.Rng) -> Trial {
  var glances = List<Glance>()
  var evidence = @lean
  var now = 0, next_look = @first_look
  var choice: Side? = none
  var time = Int.max_value()
  var side = Side.all[rng.below(2)]
  while now < time {
    is_looking = now >= next_look
    end = if is_looking { now + rng.between(100, 400) } else { next_look }
    glance = Glance { side, start: now, end }
    if is_looking {
      glances.push(glance)
      next_look = end + @gap
    }

    rate = match (is_looking, side) {
      (true, :left) => @drift * (ratings.left - @discount * ratings.right) + @bonus
      (true, :right) => @drift * (@discount * ratings.left - ratings.right) - @bonus
      (false, _) => @drift * @discount * (ratings.left - ratings.right)
    }

    for ms in glance.start..glance.end {
      if choice is not none { break }
      gap_before = 1.0 - evidence.abs()
      evidence += rate / 1000.0 + @noise * rng.normal() / F64(1000).sqrt()

      // The evidence may have touched the threshold in the middle of a millisecond.
      gap = 1.0 - evidence.abs()
      if gap <= 0.0 or rng.chance((-2000.0 * gap_before * gap / (@noise * @noise)).exp()) {
        choice = if evidence > 0.0 { :left } else { :right }
        time = ms + @delay + rng.between(-50, 50) + rng.between(-50, 50)
      }
    }

    now = glance.end
    if is_looking or glances.is_empty() {
      side = if side is :left { :right } else { :left }
    }
  }

  Trial { id, ratings, glances, choice, time }
}

// Returns the same trials, with this added to every rating.
pub fn shifted(trials: [Trial], shift: F64) -> List<Trial> {
  trials.map(trial => {
    Ratings { left, right } = trial.ratings
    Trial { ..trial, ratings: Ratings { left: left + shift, right: right + shift } }
  })
}

// Returns the trials file and the glances file for these trials.
pub fn files(trials: [Trial]) -> (Text, Text) {
  var trial_file = "participant,trial,left_rating,right_rating,choice,rt_ms\n"
  var glance_file = "participant,trial,side,start_ms,end_ms\n"
  for trial in trials {
    id = "{trial.id.participant},{trial.id.trial}"
    choice = if trial.choice is some(side) { side.name } else { "none" }
    trial_file.add("{id},{trial.ratings.left},{trial.ratings.right},{choice},{trial.time}\n")
    for glance in trial.glances {
      glance_file.add("{id},{glance.side.name},{glance.start},{glance.end}\n")
    }
  }

  (trial_file, glance_file)
}
