// What the sweep's rows hold, in the plain simulator's terms, and why each step keeps that true.
part of sweep

// Which settings are simulated

spec fn are_distinct(columns: [Column]) -> Bool {
  every later in 0..columns.size {
    every at in 0..later { columns[at] != columns[later] }
  }
}

spec fn are_twins(batch: Batch<widest>, one: Int, other: Int) -> Bool {
  0 <= one < widest
    and 0 <= other < widest
    and batch.thresholds[one] == batch.thresholds[other]
    and batch.starts[one] == batch.starts[other]
    and every row in batch.drifts { row[one] == row[other] }
}

spec fn is_first_twin(batch: Batch<widest>, twin: Int, column: Int) -> Bool {
  twin <= column
    and are_twins(batch, twin, column)
    and every earlier in 0..twin { not are_twins(batch, earlier, column) }
}

spec fn are_first(twins: [Column]) -> Bool {
  twins.size <= widest and every column, twin in twins { twin <= column and twins[twin] == twin }
}

proof fn all_are_first(twins: [Column], columns: [Column]) {
  require are_distinct(columns), columns.size >= twins.size
  require every column in columns { column < twins.size and twins[column] == column }
  claim every column, twin in twins { twin == column }

  pigeonhole_in_range(columns, column => column, 0, twins.size)
}

// The first blocks have been counted, and all of them in the row for no steps.
spec fn has_counted(
  counts: Counts<widest>,
  batch: Batch<widest>,
  columns: [Column],
  event: Event,
  blocks: Int,
  done: Int,
  seed: u64,
) -> Bool {
  counts.first + counts.rows.size == batch.drifts.size and every at in 0..counts.rows.size {
    every column in columns {
      steps = counts.first + at
      counts.rows[at][column]
        == if steps > 0 {
          batch.setup(column).count(event, done, seed, steps)
        } else if event is :running {
          blocks * lanes
        } else {
          0
        }
    }
  }
}

proof fn twins_are_plain(
  counts: Counts<widest>,
  simulated: Counts<widest>,
  batch: Batch<widest>,
  twins: [Column],
  columns: [Column],
  event: Event,
  blocks: Int,
  seed: u64,
) {
  require blocks >= 0, has_counted(simulated, batch, columns, event, blocks, blocks, seed)
  require counts.first == simulated.first, counts.rows.size == simulated.rows.size
  require twins.size == batch.size
  require every column, twin in twins { columns.has(twin) and are_twins(batch, twin, column) }
  require every at, row in counts.rows {
    every column, twin in twins { row[column] == simulated.rows[at][twin] }
  }

  claim counts.are_plain(batch, event, blocks, seed)

  prove every at in 0..counts.rows.size {
    every column in 0..batch.size {
      counts.rows[at][column] == batch.setup(column).count(event, blocks, seed, counts.first + at)
    }
  } by {
    prove batch.setup(twins[column]).drifts == batch.setup(column).drifts
    decisions.all_begin_running(batch.setup(column), blocks, seed)
  }
}

// How many bits are enough

spec fn is_enough(bits: Int, threshold: Int, drift: Int) -> Bool {
  step = drift + noise.largest
  bits >= 3 and step <= 1 << (bits - 3) and 2 * threshold + step + (1 << (bits - 3)) <= 1 << bits
}

spec fn suits(bits: Int, setup: Setup) -> Bool {
  setup.threshold > 0
    and every drift in setup.drifts { is_enough(bits, setup.threshold, Int(drift).abs()) }
}

// The zones

// A decision's walk, as the rows hold it. Each draw was raised to make it positive.
spec fn raised_walk(seed: u64, lane: Int, steps: Int) -> u32 {
  u32.wrap(noise.walk(seed, lane, steps) + noise.offset * steps)
}

spec fn zone_side(event: Event, index: Int) -> Side {
  if index == Int(event is :chose(:right)) { :left } else { :right }
}

spec fn zone_start(setup: Setup, event: Event, index: Int, bits: Int, steps: Int) -> u32 {
  require bits >= 3

  edge = match zone_side(event, index) {
    :left => setup.threshold
    :right => 1 - setup.threshold - (1 << (bits - 3))
  }

  u32.wrap(edge - setup.drifted(steps) + noise.offset * steps)
}

spec fn are_zones(zones: Zones, batch: Batch<widest>, event: Event, bits: Int, steps: Int) -> Bool {
  bits >= 3 and every side in 0..2 {
    every column in 0..widest {
      zones[side][column] == zone_start(batch.setup(column), event, side, bits, steps)
    }
  }
}

// Those before this side and column have taken the step.
spec fn are_zones_moved(
  zones: Zones,
  batch: Batch<widest>,
  event: Event,
  bits: Int,
  steps: Int,
  next_side: Int,
  next_column: Int,
) -> Bool {
  bits >= 3 and every side in 0..2 {
    every column in 0..widest {
      is_moved = side < next_side or side == next_side and column < next_column
      zones[side][column] == zone_start(
        batch.setup(column),
        event,
        side,
        bits,
        if is_moved { steps } else { steps - 1 },
      )
    }
  }
}

// A decision that was running is in a side's zone just if it has reached that side's threshold.
proof fn zone_tells<bits>(
  setup: Setup,
  event: Event,
  index: Int,
  seed: u64,
  lane: Int,
  steps: Int,
) {
  require suits(bits, setup), 0 < steps < setup.limit(), setup.is_running(seed, lane, steps - 1)
  claim is_in_zone(
    raised_walk(seed, lane, steps),
    zone_start(setup, event, index, bits, steps),
    bits,
  ) == setup.chooses(zone_side(event, index), seed, lane, steps)

  spec evidence = setup.evidence(seed, lane, steps)
  spec drift = Int(setup.drifts[steps - 1]).abs()
  prove evidence.abs() < setup.threshold + drift + noise.largest
}

// One pass

// One call of `run`, which has a block for each seed.
spec data Pass { batch: Batch<widest>, event: Event, seeds: List<u64> }

spec fn block_at(slab: Int, word: Int) -> Int { slab * blocks_per_slab + word / words_per_block }

spec fn lane_at(word: Int, k: Int) -> Int { 64 * (word % words_per_block) + k }

spec fn are_first_blocks<slabs>(rows: [Row; slabs], blocks: Int) -> Bool {
  every slab in 0..slabs {
    every word in 0..8 {
      rows[slab][word] == if block_at(slab, word) < blocks { u64.max_value() } else { 0 }
    }
  }
}

spec fn Pass.are_states(self, states: [u64], steps: Int) -> Bool {
  @seeds.size <= states.size
    and every block, seed in @seeds { states[block] == noise.state_after(seed, steps) }
}

spec fn Pass.are_places(self, places: [u32], step: Int) -> Bool {
  @seeds.size <= places.size and every block, seed in @seeds {
    places[block] == noise.sliced_place(u64(noise.start_in(seed, step)))
  }
}

spec fn Pass.is_walk<bits>(self, walk: [Row; bits], slab: Int, steps: Int) -> Bool {
  every word in 0..8 {
    every k in 0..64 {
      if 0 <= block_at(slab, word) < @seeds.size {
        holds(walk, word, k, raised_walk(@seeds[block_at(slab, word)], lane_at(word, k), steps))
      }
    }
  }
}

spec fn Pass.are_walks<slabs, bits>(self, walks: [[Row; bits]; slabs], steps: Int) -> Bool {
  every slab in 0..slabs { @is_walk(walks[slab], slab, steps) }
}

spec fn Pass.has_event(
  self,
  column: Column,
  event: Event,
  block: Int,
  lane: Int,
  steps: Int,
) -> Bool {
  0 <= block < @seeds.size and @batch.setup(column).has_event(event, @seeds[block], lane, steps)
}

// The rows have just the decisions that have the event after this many steps.
spec fn Pass.marks<slabs>(
  self,
  rows: [Row; slabs],
  column: Column,
  event: Event,
  steps: Int,
) -> Bool {
  opaque

  every slab in 0..slabs {
    every word in 0..8 {
      every k in 0..64 {
        has_bit(rows[slab][word], k)
          == @has_event(column, event, block_at(slab, word), lane_at(word, k), steps)
      }
    }
  }
}

// The first of the active settings have taken the step, and the rest haven't.
spec fn Pass.have_stopped<slabs>(
  self,
  running: [[Row; slabs]; widest],
  active: [Column],
  done: Int,
  steps: Int,
) -> Bool {
  every at, column in active {
    @marks(running[column], column, :running, if at < done { steps } else { steps - 1 })
  }
}

// Comparing with any zone gives the right answer for each decision's walk.
spec fn Pass.can_compare<slabs, middle_bits>(
  self,
  tables: Tables<slabs>,
  middles: [[Row; middle_bits]; slabs],
  steps: Int,
) -> Bool {
  opaque

  every slab in 0..slabs {
    every word in 0..8 {
      every k in 0..64 {
        every start: u32 {
          if block_at(slab, word) < @seeds.size {
            walk = raised_walk(@seeds[block_at(slab, word)], lane_at(word, k), steps)
            has_bit(zone_word(tables, middles, slab, word, start), k)
              == is_in_zone(walk, start, low_bits + middle_bits + top_bits)
          }
        }
      }
    }
  }
}

spec fn Pass.can_stop<slabs, middle_bits>(
  self,
  tables: Tables<slabs>,
  middles: [[Row; middle_bits]; slabs],
  counted_zone: u32,
  other_zone: u32,
  column: Column,
  steps: Int,
) -> Bool {
  bits = low_bits + middle_bits + top_bits
  0 < steps < @batch.drifts.size
    and @can_compare(tables, middles, steps)
    and suits(bits, @batch.setup(column))
    and counted_zone == zone_start(@batch.setup(column), @event, 0, bits, steps)
    and other_zone == zone_start(@batch.setup(column), @event, 1, bits, steps)
}

proof fn walk_moves<bits>(
  pass: Pass,
  sums: [Row; bits],
  walk: [Row; bits],
  places: [u32],
  slab: Int,
  steps: Int,
) {
  require steps > 0, slab >= 0, (slab + 1) * blocks_per_slab <= places.size
  require pass.are_places(places, steps - 1), pass.is_walk(walk, slab, steps - 1)
  require every word in 0..8 { is_sum(sums, walk, places[block_at(slab, word)], word) }
  claim pass.is_walk(sums, slab, steps)

  prove every word in 0..8 {
    every k in 0..64 {
      if block_at(slab, word) < pass.seeds.size {
        holds(sums, word, k, raised_walk(pass.seeds[block_at(slab, word)], lane_at(word, k), steps))
      }
    }
  } by {
    spec seed = pass.seeds[block_at(slab, word)]
    spec lane = lane_at(word, k)
    sum_lane(
      sums,
      walk,
      noise.start_in(seed, steps - 1),
      word,
      k,
      raised_walk(seed, lane, steps - 1),
    )
    prove raised_walk(seed, lane, steps)
      == raised_walk(seed, lane, steps - 1)
        +% u32.wrap(noise.draw_in(seed, lane, steps - 1) + noise.offset)
  }
}

proof fn stays_filled<slabs, bits>(
  tables: Tables<slabs>,
  before: Tables<slabs>,
  slab: Int,
  walk: [Row; bits],
) {
  require before.is_filled(slab, walk), tables.is_same_in(before, slab)
  claim tables.is_filled(slab, walk)
}

proof fn walks_can_be_compared<slabs, bits, middle_bits>(
  pass: Pass,
  tables: Tables<slabs>,
  middles: [[Row; middle_bits]; slabs],
  walks: [[Row; bits]; slabs],
  steps: Int,
) {
  require pass.are_walks(walks, steps)
  require every slab in 0..slabs {
    are_middles(middles[slab], walks[slab])
      and (slab * blocks_per_slab >= pass.seeds.size or tables.is_filled(slab, walks[slab]))
  }

  claim pass.can_compare(tables, middles, steps)

  prove every slab in 0..slabs {
    every word in 0..8 {
      every k in 0..64 {
        every start: u32 {
          if block_at(slab, word) < pass.seeds.size {
            walk = raised_walk(pass.seeds[block_at(slab, word)], lane_at(word, k), steps)
            has_bit(zone_word(tables, middles, slab, word, start), k)
              == is_in_zone(walk, start, bits)
          }
        }
      }
    }
  } by {
    zone_lane(
      tables,
      middles,
      walks[slab],
      slab,
      word,
      k,
      raised_walk(pass.seeds[block_at(slab, word)], lane_at(word, k), steps),
      start,
    )
  }
}

proof fn stop_lane(was: u64, counted: u64, other: u64, k: Int) {
  claim has_bit(was & ~counted & ~other, k)
    == (has_bit(was, k) and not has_bit(counted, k) and not has_bit(other, k))
  claim has_bit(was & counted, k) == (has_bit(was, k) and has_bit(counted, k))
}

proof fn stop_is_right<slabs, middle_bits>(
  pass: Pass,
  tables: Tables<slabs>,
  middles: [[Row; middle_bits]; slabs],
  counted_zone: u32,
  other_zone: u32,
  column: Column,
  steps: Int,
  before: [Row; slabs],
  running: [Row; slabs],
  counted: [Row; slabs],
) {
  require pass.can_stop(tables, middles, counted_zone, other_zone, column, steps)
  require pass.marks(before, column, :running, steps - 1)
  require every slab in 0..slabs {
    every word in 0..8 {
      found = zone_word(tables, middles, slab, word, counted_zone)
      running[slab][word]
          == before[slab][word] & ~found & ~zone_word(tables, middles, slab, word, other_zone)
        and counted[slab][word] == before[slab][word] & found
    }
  }

  claim pass.marks(running, column, :running, steps)
  claim pass.event is :running or pass.marks(counted, column, pass.event, steps)

  prove every slab in 0..slabs {
    every word in 0..8 {
      every k in 0..64 {
        (block, lane) = (block_at(slab, word), lane_at(word, k))
        has_bit(running[slab][word], k) == pass.has_event(column, :running, block, lane, steps)
          and (pass.event is :running
            or has_bit(counted[slab][word], k)
              == pass.has_event(column, pass.event, block, lane, steps))
      }
    }
  } by {
    spec block = block_at(slab, word)
    spec lane = lane_at(word, k)
    stop_lane(
      before[slab][word],
      zone_word(tables, middles, slab, word, counted_zone),
      zone_word(tables, middles, slab, word, other_zone),
      k,
    )
    prove has_bit(before[slab][word], k) == pass.has_event(column, :running, block, lane, steps - 1)
    if pass.has_event(column, :running, block, lane, steps - 1) {
      zone_tells<low_bits + middle_bits + top_bits>(
        pass.batch.setup(column),
        pass.event,
        0,
        pass.seeds[block],
        lane,
        steps,
      )
      zone_tells<low_bits + middle_bits + top_bits>(
        pass.batch.setup(column),
        pass.event,
        1,
        pass.seeds[block],
        lane,
        steps,
      )
    }
  }
}

// Counting

// How many decisions in the pass's first blocks have the event after this many steps.
spec fn Pass.count(self, column: Column, event: Event, blocks: Int, steps: Int) -> Int {
  require blocks <= @seeds.size
  claim result >= 0

  if blocks <= 0 { return 0 }
  @count(column, event, blocks - 1, steps)
    + @batch.setup(column).count_block(event, @seeds[blocks - 1], steps)
}

proof fn ones_are_bits(word: u64) {
  claim word.count_ones() == range_list(0, 64).count(k => has_bit(word, k))
}

proof fn word_is_counted(
  word: u64,
  setup: Setup,
  event: Event,
  seed: u64,
  steps: Int,
  first: Int,
  until: Int,
) {
  require first >= 0, until >= 0
  require every k in 0..until {
    has_bit(word, k) == setup.has_event(event, seed, first + k, steps)
  }

  claim range_list(0, first + until).count(lane => setup.has_event(event, seed, lane, steps))
    == range_list(0, first).count(lane => setup.has_event(event, seed, lane, steps))
      + range_list(0, until).count(k => has_bit(word, k))

  if until > 0 {
    word_is_counted(word, setup, event, seed, steps, first, until - 1)
  }
}

proof fn block_is_counted(low: u64, high: u64, setup: Setup, event: Event, seed: u64, steps: Int) {
  require every k in 0..64 { has_bit(low, k) == setup.has_event(event, seed, k, steps) }
  require every k in 0..64 {
    has_bit(high, k) == setup.has_event(event, seed, 64 + k, steps)
  }

  claim low.count_ones() + high.count_ones() == setup.count_block(event, seed, steps)

  ones_are_bits(low)
  word_is_counted(low, setup, event, seed, steps, 0, 64)
  word_is_counted(high, setup, event, seed, steps, 64, 64)
}

proof fn no_bits_no_ones(word: u64) {
  require every k in 0..64 { not has_bit(word, k) }
  claim word.count_ones() == 0
}

proof fn marks_are_counted<slabs>(
  pass: Pass,
  rows: [Row; slabs],
  column: Column,
  event: Event,
  steps: Int,
  blocks: Int,
) {
  require pass.marks(rows, column, event, steps), 0 <= blocks <= slabs * blocks_per_slab
  claim count_bits(rows, blocks) == pass.count(column, event, min(blocks, pass.seeds.size), steps)

  if blocks > 0 {
    marks_are_counted(pass, rows, column, event, steps, blocks - 1)
    spec slab = (blocks - 1) / blocks_per_slab
    spec word = (blocks - 1) % blocks_per_slab * words_per_block
    prove every k in 0..64 {
      has_bit(rows[slab][word], k) == pass.has_event(column, event, blocks - 1, k, steps)
    }

    prove every k in 0..64 {
      has_bit(rows[slab][word + 1], k) == pass.has_event(column, event, blocks - 1, 64 + k, steps)
    }

    if blocks <= pass.seeds.size {
      block_is_counted(
        rows[slab][word],
        rows[slab][word + 1],
        pass.batch.setup(column),
        event,
        pass.seeds[blocks - 1],
        steps,
      )
    } else {
      no_bits_no_ones(rows[slab][word])
      no_bits_no_ones(rows[slab][word + 1])
    }
  }
}

spec fn Pass.total(self, column: Column, steps: Int) -> Int {
  @count(column, @event, @seeds.size, steps)
}

// The first of the active settings have been added to the step's row.
spec fn Pass.has_added_to_row(
  self,
  row: [Int; widest],
  before: [Int; widest],
  active: [Column],
  done: Int,
  steps: Int,
) -> Bool {
  (every at, column in active {
    row[column] == before[column] + if at < done { @total(column, steps) } else { 0 }
  }) and every column: Column { active.has(column) or row[column] == before[column] }
}

spec fn Pass.has_added_step(
  self,
  counts: Counts<widest>,
  before: Counts<widest>,
  active: [Column],
  steps: Int,
) -> Bool {
  counts.first == before.first
    and counts.rows.size == before.rows.size
    and every at in 0..counts.rows.size {
      if counts.first + at == steps {
        @has_added_to_row(counts.rows[at], before.rows[at], active, active.size, steps)
      } else {
        counts.rows[at] == before.rows[at]
      }
    }
}

// The pass has been added to the counts, but only for fewer steps than `until` if a setting is
// still active.
spec fn Pass.has_added(
  self,
  counts: Counts<widest>,
  before: Counts<widest>,
  columns: [Column],
  active: [Column],
  until: Int,
) -> Bool {
  counts.first == before.first
    and counts.rows.size == before.rows.size
    and every at in 0..counts.rows.size {
      every column in columns {
        steps = counts.first + at
        is_added = steps > 0 and (steps < until or not active.has(column))
        counts.rows[at][column]
          == before.rows[at][column] + if is_added { @total(column, steps) } else { 0 }
      }
    }
}

proof fn stopped_pass_adds_nothing(
  pass: Pass,
  column: Column,
  blocks: Int,
  steps: Int,
  later: Int,
) {
  require blocks <= pass.seeds.size, pass.count(column, :running, blocks, steps) == 0
  require steps < later < pass.batch.drifts.size
  claim pass.count(column, pass.event, blocks, later) == 0

  if blocks > 0 {
    stopped_pass_adds_nothing(pass, column, blocks - 1, steps, later)
    spec setup = pass.batch.setup(column)

    decisions.stopped_block_adds_nothing(setup, pass.event, pass.seeds[blocks - 1], steps)
  }
}

proof fn dropping_loses_none(
  pass: Pass,
  counts: Counts<widest>,
  start: Counts<widest>,
  columns: [Column],
  earlier: [Column],
  active: [Column],
  steps: Int,
) {
  require pass.has_added(counts, start, columns, earlier, steps + 1),
    counts.first + counts.rows.size == pass.batch.drifts.size
  require every column in active { earlier.has(column) }
  require every column in earlier {
    active.has(column) or pass.count(column, :running, pass.seeds.size, steps) == 0
  }

  claim pass.has_added(counts, start, columns, active, steps + 1)

  prove every column in earlier {
    every later in steps + 1..pass.batch.drifts.size {
      active.has(column) or pass.total(column, later) == 0
    }
  } by {
    stopped_pass_adds_nothing(pass, column, pass.seeds.size, steps, later)
  }
}

proof fn pass_goes_on(pass: Pass, column: Column, blocks: Int, done: Int, seed: u64, steps: Int) {
  require 0 <= blocks <= pass.seeds.size, done >= 0
  require every at in 0..pass.seeds.size { pass.seeds[at] == block_seed(seed, done + at) }
  claim pass.batch.setup(column).count(pass.event, done + blocks, seed, steps)
    == pass.batch.setup(column).count(pass.event, done, seed, steps)
      + pass.count(column, pass.event, blocks, steps)

  if blocks > 0 { pass_goes_on(pass, column, blocks - 1, done, seed, steps) }
}

proof fn pass_is_counted(
  pass: Pass,
  counts: Counts<widest>,
  before: Counts<widest>,
  columns: [Column],
  blocks: Int,
  done: Int,
  seed: u64,
) {
  require done >= 0, has_counted(before, pass.batch, columns, pass.event, blocks, done, seed)
  require every at in 0..pass.seeds.size { pass.seeds[at] == block_seed(seed, done + at) }
  require pass.has_added(counts, before, columns, [], 0)
  claim has_counted(counts, pass.batch, columns, pass.event, blocks, done + pass.seeds.size, seed)

  prove every at in 0..counts.rows.size {
    every column in columns {
      pass.batch.setup(column).count(pass.event, done + pass.seeds.size, seed, counts.first + at)
        == pass.batch.setup(column).count(pass.event, done, seed, counts.first + at)
          + pass.total(column, counts.first + at)
    }
  } by {
    pass_goes_on(pass, column, pass.seeds.size, done, seed, counts.first + at)
  }
}
