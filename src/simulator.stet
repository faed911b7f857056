// The terms of a simulation. Evidence has a start, and in each step gains the step's drift and some
// noise. It stops at the threshold for left, or at its negative for right, and its start is between
// the two. A decision that hasn't stopped before the step that reaches the time limit is undecided.
//
// Evidence is a whole number, so every processor gives the same answers. Decisions run side by
// side, a block of lanes for each seed, in three loops that all give the results of decisions.stet:
// sweep for a grid of settings, few for one or two, and race for choices without their times.
import ./noise

pub const lanes = noise.longest_run

// These keep the evidence within 16 bits.
pub const max_threshold = 10_000
pub const max_drift = 2 * max_threshold + noise.largest  // This much ends a decision in one step.
pub const longest_step = max_drift + noise.largest

pub const max_steps = 30_000

pub type Threshold = i16 where 1 <= it <= max_threshold
pub type Start = i16 where -max_threshold < it < max_threshold
pub type Drift = i16 where -max_drift <= it <= max_drift
pub type Steps = Int where 0 <= it <= max_steps

pub type Side = left | right

pub fn Side.other(self) -> Side {
  if self is :left { :right } else { :left }
}

// Which decisions to count after each step: those that the step ended with a choice of this side,
// or those that are still running.
pub type Event = chose(Side) | running
