// Simulates a trial under all the settings of a search's grid at once, with each decision in a lane
// that's one bit wide.
//
// A decision's evidence is its *walk*, the sum of its noise, plus its start and its drifts. The
// walk is the same under every setting, and the rest is the same in every lane. So each step adds
// up the walks once, and a setting only has to ask which of them have come to one of its two
// thresholds.
//
// The walks are *sliced*: a row holds one bit of each of 512 walks, and a *slab* is the rows that
// make up those walks. Only their low bits are kept. That's enough, because a decision that was
// running a step ago is either between the thresholds or in a short *zone* just beyond one.
part proofs/slices, proofs/sweep

import random
import ./batch { Batch, Counts }
import ./decisions { Setup, block_seed }
import ./noise
import ./simulator { Event, Side, lanes, max_drift }

pub const widest = 32

type Row = [u64; 8]

const words_per_block = lanes / 64
const blocks_per_slab = 8 / words_per_block

// A comparison looks up a walk's lowest and highest bits in tables that all the settings share, and
// works through the ones between. Larger tables take longer to fill than they save.
const low_bits = 4
const top_bits = 4

pub fn count(
  batch: Batch<widest>,
  event: Event,
  first: Size,
  blocks: Size,
  seed: u64,
) -> Counts<widest> {
  require first < batch.drifts.size
  claim result.first == first and result.are_plain(batch, event, blocks, seed)

  twins = first_twins(batch)
  var columns = List<Column>()
  for column, twin in twins {
    invariant are_distinct(columns)
      and every found in columns { found < column and twins[found] == found }
    invariant every done in 0..column { twins[done] != done or columns.has(Column(done)) }

    if twin == column { columns.push(column) }
  }

  var counts = batch.initial_counts(event, first, blocks), rng = random.new(seed), left = blocks
  bits = bits_needed(batch)
  while left > 0 {
    // The blocks so far are counted, and the generator is at the next one's seed.
    invariant 0 <= left <= blocks
      and rng == noise.rng_after(random.new(seed), blocks - left)
      and counts.first == first
      and has_counted(counts, batch, columns, event, blocks, blocks - left, seed)

    // Four slabs share the work of reading a setting, and their middle bits just fit in registers.
    is_wide = left > blocks_per_slab and bits <= 14
    slabs = if is_wide { 4 } else { 1 }
    seeds = next_seeds(
      edit rng,
      min(left, slabs * blocks_per_slab),
      proof_only(seed),
      proof_only(blocks - left),
    )
    spec before = counts
    if not is_wide {
      run<1, most_bits>(batch, columns, event, seeds, edit counts)
    } else if bits == 13 {
      run<4, 13>(batch, columns, event, seeds, edit counts)
    } else {
      run<4, 14>(batch, columns, event, seeds, edit counts)
    }

    proof pass_is_counted(
      Pass { batch, event, seeds },
      counts,
      before,
      columns,
      blocks,
      blocks - left,
      seed,
    )
    left -= seeds.size
  }

  spec simulated = counts
  if columns.size < batch.size {
    copy_twins(edit counts, twins)
  } else {
    proof all_are_first(twins, columns)
  }

  proof twins_are_plain(counts, simulated, batch, twins, columns, event, blocks, seed)
  counts
}

fn next_seeds(
  edit rng: random.Rng,
  blocks: Size,
  seed: ProofOnly<u64>,
  done: ProofOnly<Int>,
) -> List<u64> {
  proved require done >= 0 and rng == noise.rng_after(random.new(seed), done)
  claim result.size == blocks and rng == noise.rng_after(random.new(seed), done + blocks)
  claim every at in 0..blocks { result[at] == block_seed(seed, done + at) }

  var seeds = List.filled(blocks, u64(0))
  for block in 0..blocks { seeds[block] = rng.next() }
  seeds
}

fn copy_twins(edit counts: Counts<widest>, twins: [Column]) {
  proved require are_first(twins)
  claim counts.first == old counts.first and counts.rows.size == old counts.rows.size
  claim every at, row in counts.rows {
    every column, twin in twins { row[column] == (old counts).rows[at][twin] }
  }

  for at, edit row in counts.rows {
    for column, twin in twins { row[column] = row[twin] }
  }
}

type Column = Int where 0 <= it < widest

// Returns, for each setting, the first one that has the same threshold, start and drifts. A third
// as many are left to simulate if the two ratings are equal.
fn first_twins(batch: Batch<widest>) -> List<Column> {
  claim result.size == batch.size and are_first(result)
  claim every column, twin in result { are_twins(batch, twin, column) }

  List.filled_by(batch.size, column => first_twin(batch, Column(column)))
}

fn first_twin(batch: Batch<widest>, column: Column) -> Column {
  claim is_first_twin(batch, result, column)

  var twin = 0
  while batch.thresholds[twin] != batch.thresholds[column]
      or batch.starts[twin] != batch.starts[column]
      or twin < column and batch.drifts.any(row => row[twin] != row[column]) {
    twin += 1
  }

  Column(twin)
}

// A zone is an eighth of the walks' range.
inline fn zone_size(bits: Int) -> Int { 1 << (bits - 3) }

// This many bits suit any threshold and drift.
const most_bits = 18

// A step mustn't be able to jump over a zone, or to wrap around into the other one.
fn are_enough(bits: Int, threshold: Int, drift: Int) -> Bool {
  require 3 <= bits <= most_bits

  longest_step = drift + noise.largest
  longest_step <= zone_size(bits) and 2 * threshold + longest_step + zone_size(bits) <= 1 << bits
}

expect are_enough(most_bits, simulator.max_threshold, max_drift)

simd fn bits_needed(batch: Batch<widest>) -> Int {
  claim 13 <= result <= most_bits
  claim every column in 0..batch.size { suits(result, batch.setup(column)) }

  var steepest = [u16(0); widest]
  for at, row in batch.drifts {
    invariant every step in 0..at {
      every column in 0..widest { batch.drifts[step][column].abs() <= steepest[column] }
    }

    for column in 0..widest { steepest[column] = max(steepest[column], row[column].abs()) }
  }

  var bits = 13
  for column in 0..batch.size {
    invariant 13 <= bits <= most_bits
      and every done in 0..column { is_enough(bits, batch.thresholds[done], steepest[done]) }

    while not are_enough(bits, batch.thresholds[column], steepest[column]) { bits += 1 }
  }

  bits
}

// A setting is dropped once all of its decisions have ended, which is checked this often.
const steps_between_checks = 32

// Simulates a block for each seed under the settings in `columns`, and adds to their counts.
simd fn run<slabs, bits>(
  batch: Batch<widest>,
  columns: [Column],
  event: Event,
  seeds: [u64],
  edit counts: Counts<widest>,
) {
  require seeds.size <= slabs * blocks_per_slab, counts.limit() == batch.drifts.size
  proved require are_distinct(columns)
    and every column in columns { suits(bits, batch.setup(column)) }
  claim Pass { batch, event, seeds }.has_added(counts, old counts, columns, [], 0)

  pass: ProofOnly<Pass> = proof_only(Pass { batch, event, seeds })
  var states = [u64(0); slabs * blocks_per_slab], running = [[[u64(0); 8]; slabs]; widest]
  for block, seed in seeds { states[block] = seed }

  begun = first_blocks<slabs>(seeds.size)
  for at, column in columns {
    invariant every done in 0..at { running[columns[done]] == begun }

    running[column] = begun
  }

  var zones = first_zones<bits>(batch, event)
  var walks = [[[u64(0); 8]; bits]; slabs], tables = Tables<slabs> {}, active = copy columns
  var places = next_places(edit states, pass, proof_only(0))
  used_slabs = seeds.size.ceil_div(blocks_per_slab)
  for steps in 1..batch.drifts.size {
    // The rows hold each decision's walk, and the zones have followed the drifts.
    invariant pass.are_walks(walks, steps - 1) and are_zones(zones, batch, event, bits, steps - 1)

    // A setting's lanes are set for just the decisions that are running.
    invariant every column in active { pass.marks(running[column], column, :running, steps - 1) }
    invariant pass.has_added(counts, old counts, columns, active, steps)

    move_walks(edit walks, edit tables, places, used_slabs, pass, proof_only(steps))

    // These are found a step early, so that the loads from the pool don't have to wait for them.
    places = next_places(edit states, pass, proof_only(steps))
    move_zones<bits>(edit zones, batch, steps, proof_only(event))
    middles = middles_of<slabs, bits, bits - low_bits - top_bits>(walks)
    proof walks_can_be_compared(pass, tables, middles, walks, steps)

    stop_all(edit running, edit counts, active, tables, middles, zones, event, steps, pass)

    if steps % steps_between_checks == 0 {
      spec earlier = active
      drop_stopped(edit active, running, pass, proof_only(steps))
      proof dropping_loses_none(pass, counts, old counts, columns, earlier, active, steps)
      if active.is_empty() { break }
    }
  }
}

// Returns rows that have every lane of the first blocks.
inline fn first_blocks<slabs>(blocks: Size) -> [Row; slabs] {
  proved require blocks <= slabs * blocks_per_slab
  claim are_first_blocks(result, blocks)

  var rows = [[u64(0); 8]; slabs]
  for block in 0..blocks {
    for word in 0..words_per_block {
      rows[block / blocks_per_slab][block % blocks_per_slab * words_per_block + word] =
        u64.max_value()
    }
  }

  rows
}

// The walk at which each setting's zones start, which wraps as the walks do. The zone that's
// counted comes first.
type Zones = [[u32; widest]; 2]

inline fn first_zones<bits>(batch: Batch<widest>, event: Event) -> Zones {
  claim are_zones(result, batch, event, bits, 0)

  var zones = [[u32(0); widest]; 2]
  left_at = Int(event is :chose(:right))
  for column in 0..widest {
    (threshold, start) = (Int(batch.thresholds[column]), Int(batch.starts[column]))
    zones[left_at][column] = u32.wrap(threshold - start)
    zones[1 - left_at][column] = u32.wrap(1 - threshold - zone_size(bits) - start)
  }

  zones
}

inline fn move_zones<bits>(
  edit zones: Zones,
  batch: Batch<widest>,
  steps: Int,
  event: ProofOnly<Event>,
) {
  proved require 0 < steps < batch.drifts.size and are_zones(zones, batch, event, bits, steps - 1)
  claim are_zones(zones, batch, event, bits, steps)

  for side in 0..2 {
    for column in 0..widest {
      invariant are_zones_moved(zones, batch, event, bits, steps, side, column)

      zones[side][column] =
        zones[side][column] +% u32.wrap(noise.offset - i32(batch.drifts[steps - 1][column]))
    }
  }
}

// Adds a step's noise to the walks, and fills in their tables.
inline fn move_walks<slabs, bits>(
  edit walks: [[Row; bits]; slabs],
  edit tables: Tables<slabs>,
  places: [u32; slabs * blocks_per_slab],
  used_slabs: Int,
  pass: ProofOnly<Pass>,
  steps: ProofOnly<Int>,
) {
  proved require pass.seeds.size <= used_slabs * blocks_per_slab
    and used_slabs <= slabs
    and steps > 0
  proved require pass.are_places(places, steps - 1) and pass.are_walks(walks, steps - 1)
  proved require tables.is_started()
  claim pass.are_walks(walks, steps) and tables.is_started()
  claim every slab in 0..used_slabs { tables.is_filled(slab, walks[slab]) }

  for slab in 0..used_slabs {
    invariant every other in 0..slabs {
      pass.is_walk(walks[other], other, if other < slab { steps } else { steps - 1 })
    }

    walk = with_noise(walks[slab], places[slab * blocks_per_slab..][..blocks_per_slab])
    proof walk_moves(pass, walk, walks[slab], places, slab, steps)
    walks[slab] = walk
    spec before = tables
    tables.fill(slab, walk)
    prove every done in 0..slab { tables.is_filled(done, walks[done]) } by {
      stays_filled(tables, before, done, walks[done])
    }
  }
}

inline fn middles_of<slabs, bits, middle_bits>(
  walks: [[Row; bits]; slabs],
) -> [[Row; middle_bits]; slabs] {
  claim every slab in 0..slabs { are_middles(result[slab], walks[slab]) }

  var middles = [[[u64(0); 8]; middle_bits]; slabs]
  for slab in 0..slabs {
    for bit in 0..middle_bits { middles[slab][bit] = walks[slab][low_bits + bit] }
  }

  middles
}

// Stops each active setting's decisions that have come to a threshold, and counts the event.
inline fn stop_all<slabs, middle_bits>(
  edit running: [[Row; slabs]; widest],
  edit counts: Counts<widest>,
  active: [Column],
  tables: Tables<slabs>,
  middles: [[Row; middle_bits]; slabs],
  zones: Zones,
  event: Event,
  steps: Int,
  pass: ProofOnly<Pass>,
) {
  proved require event == pass.event
    and are_distinct(active)
    and pass.seeds.size <= slabs * blocks_per_slab
  proved require every column in active {
    pass.can_stop(tables, middles, zones[0][column], zones[1][column], column, steps)
  }

  proved require pass.have_stopped(running, active, 0, steps)
  claim pass.have_stopped(running, active, active.size, steps)
  claim pass.has_added_step(counts, old counts, active, steps)

  if steps < counts.first {
    for column in active {
      _ = stop(
        edit running[column],
        tables,
        middles,
        zones[0][column],
        zones[1][column],
        pass,
        proof_only((column, steps)),
      )
    }
  } else if event is :running {
    edit row = counts.rows[steps - counts.first]
    spec before = row
    for at, column in active {
      invariant pass.have_stopped(running, active, at, steps)
      invariant pass.has_added_to_row(row, before, active, at, steps)

      _ = stop(
        edit running[column],
        tables,
        middles,
        zones[0][column],
        zones[1][column],
        pass,
        proof_only((column, steps)),
      )
      proof marks_are_counted(pass, running[column], column, event, steps, slabs * blocks_per_slab)
      row[column] += count_lanes(running[column])
    }
  } else {
    edit row = counts.rows[steps - counts.first]
    spec before = row
    for at, column in active {
      invariant pass.have_stopped(running, active, at, steps)
      invariant pass.has_added_to_row(row, before, active, at, steps)

      chosen = stop(
        edit running[column],
        tables,
        middles,
        zones[0][column],
        zones[1][column],
        pass,
        proof_only((column, steps)),
      )
      proof marks_are_counted(pass, chosen, column, event, steps, slabs * blocks_per_slab)
      row[column] += count_lanes(chosen)
    }
  }
}

inline fn drop_stopped<slabs>(
  edit active: List<Column>,
  running: [[Row; slabs]; widest],
  pass: ProofOnly<Pass>,
  steps: ProofOnly<Int>,
) {
  proved require are_distinct(active) and pass.seeds.size <= slabs * blocks_per_slab
  proved require every column in active { pass.marks(running[column], column, :running, steps) }
  claim are_distinct(active) and every column in active { (old active).has(column) }
  claim every column in old active {
    active.has(column) or pass.count(column, :running, pass.seeds.size, steps) == 0
  }

  prove every column in active {
    count_bits(running[column], slabs * blocks_per_slab)
      == pass.count(column, :running, pass.seeds.size, steps)
      >= 0
  } by {
    marks_are_counted(pass, running[column], column, :running, steps, slabs * blocks_per_slab)
  }

  active.retain(column => count_lanes(running[column]) > 0)
}

// Returns where each block's next noise is in the sliced pool.
inline fn next_places<blocks>(
  edit states: [u64; blocks],
  pass: ProofOnly<Pass>,
  steps: ProofOnly<Int>,
) -> [u32; blocks] {
  proved require steps >= 0 and pass.are_states(states, steps)
  claim pass.are_states(states, steps + 1) and pass.are_places(result, steps)

  var places = [u32(0); blocks]
  for block in 0..blocks {
    places[block] = u32(noise.sliced_place(u64(noise.next_start(edit states[block]))))
  }

  places
}

// Adds a step's noise to a slab's walks.
inline fn with_noise<bits>(walk: [Row; bits], places: [u32]) -> [Row; bits] {
  claim every word in 0..8 { is_sum(result, walk, places[word / words_per_block], word) }

  var ats = [0; blocks_per_slab]
  for block in 0..blocks_per_slab {
    ats[block] = Int(places[block])
    if ats[block] > noise.last_place { panic("a run is within the pool") }
  }

  var sums = walk, carry = [u64(0); 8]
  for bit in 0..bits {
    invariant every word in 0..8 {
      place = places[word / words_per_block]
      carry[word] == carry_into(walk, place, word, bit)
        and every done in 0..bit { sums[done][word] == sum_word(walk, place, word, done) }
    }

    draws = plane_of(ats, bit)
    sums[bit] = parity(walk[bit], draws, carry)
    carry = majority(walk[bit], draws, carry)
  }

  sums
}

// Returns this bit of each draw, for the runs at these places in the sliced pool.
inline fn plane_of(ats: [Int; blocks_per_slab], bit: Int) -> Row {
  proved require bit >= 0 and every at in ats { 0 <= at <= noise.last_place }
  claim every word in 0..8 {
    result[word] == noise_word(ats[word / words_per_block], word, bit)
  }

  var draws = [u64(0); 8]
  if bit < noise.planes {
    for block in 0..blocks_per_slab {
      for word in 0..words_per_block {
        draws[block * words_per_block + word] =
          noise.sliced.bytes.load_le64(ats[block] + bit * noise.plane_stride + 8 * word)
      }
    }
  }

  draws
}

type Tables<slabs> {
  // The lanes whose low bits are at least the index.
  low: [[Row; slabs]; 1 << low_bits] = [[[u64.max_value(); 8]; slabs]; 1 << low_bits],
  // The lanes whose top bits are the index, or the number after it. The last entry repeats the
  // first.
  top: [[Row; slabs]; (1 << top_bits) + 1] = [[[u64(0); 8]; slabs]; (1 << top_bits) + 1],
}

inline fn Tables.fill<slabs, bits>(edit self, slab: Int, walk: [Row; bits]) {
  claim if (old self).is_started() { @is_started() and @is_filled(slab, walk) }
  claim every other in 0..slabs { other == slab or @is_same_in(old self, other) }

  for least in 1..1 << low_bits {
    invariant every index in 0..1 << low_bits {
      every other in 0..slabs {
        if other == slab and 1 <= index < least {
          every word in 0..8 {
            @low[index][other][word] == low_word(walk, word, index, low_bits)
          }
        } else {
          @low[index][other] == (old @low)[index][other]
        }
      }
    }

    var found = [u64.max_value(); 8]
    for bit in 0..low_bits {
      invariant every word in 0..8 { found[word] == low_word(walk, word, least, bit) }

      for word in 0..8 {
        set = walk[bit][word]
        found[word] = if (least >> bit) & 1 == 1 { found[word] & set } else { found[word] | set }
      }
    }

    @low[least][slab] = found
  }

  var eighths = [[u64.max_value(); 8]; 8]
  for eighth in 0..8 {
    invariant every done in 0..eighth {
      every word in 0..8 { eighths[done][word] == eighth_word(walk, word, done, 3) }
    }

    eighths[eighth] = lanes_in_eighth(walk, eighth)
  }

  spec filled = self
  for eighth in 0..8 {
    invariant every index in 0..=1 << top_bits {
      every other in 0..slabs {
        if other == slab and index < 2 * eighth {
          every word in 0..8 { @top[index][other][word] == top_word(walk, word, index) }
        } else {
          @top[index][other] == filled.top[index][other]
        }
      }
    }

    @top[2 * eighth][slab] = eighths[eighth]
    @top[2 * eighth + 1][slab] =
      choose(walk[bits - top_bits], eighths[eighth], eighths[(eighth + 1) % 8])
  }

  @top[1 << top_bits][slab] = eighths[0]
}

inline fn lanes_in_eighth<bits>(walk: [Row; bits], eighth: Int) -> Row {
  proved require 0 <= eighth < 8
  claim every word in 0..8 { result[word] == eighth_word(walk, word, eighth, 3) }

  var found = [u64.max_value(); 8]
  for bit in 0..3 {
    for word in 0..8 {
      set = walk[bits - 3 + bit][word]
      found[word] &= if (eighth >> bit) & 1 == 1 { set } else { ~set }
    }
  }

  found
}

// Stops the running lanes that are in either zone, and returns those in the first.
inline fn stop<slabs, middle_bits>(
  edit running: [Row; slabs],
  tables: Tables<slabs>,
  middles: [[Row; middle_bits]; slabs],
  counted_zone: u32,
  other_zone: u32,
  pass: ProofOnly<Pass>,
  turn: ProofOnly<(Column, Int)>,
) -> [Row; slabs] {
  spec column = turn.0
  spec steps = turn.1
  proved require pass.can_stop(tables, middles, counted_zone, other_zone, column, steps)
  proved require pass.marks(running, column, :running, steps - 1)
  claim pass.marks(running, column, :running, steps)
  claim pass.event is :running or pass.marks(result, column, pass.event, steps)

  var counted = lanes_in_zone(tables, middles, counted_zone)
  other = lanes_in_zone(tables, middles, other_zone)
  for slab in 0..slabs {
    var row = running[slab]
    for word in 0..8 {
      (row[word], counted[slab][word]) =
        (row[word] & ~counted[slab][word] & ~other[slab][word], row[word] & counted[slab][word])
    }

    running[slab] = row
  }

  proof stop_is_right(
    pass,
    tables,
    middles,
    counted_zone,
    other_zone,
    column,
    steps,
    old running,
    running,
    counted,
  )
  counted
}

// Subtracts `start` from the walks, keeping only the borrow, which then picks the top bits that
// leave a walk in the zone.
inline fn lanes_in_zone<slabs, middle_bits>(
  tables: Tables<slabs>,
  middles: [[Row; middle_bits]; slabs],
  start: u32,
) -> [Row; slabs] {
  claim every slab in 0..slabs {
    every word in 0..8 {
      result[slab][word] == zone_word(tables, middles, slab, word, start)
    }
  }

  var at_least = [[u64(0); 8]; slabs]
  for slab in 0..slabs {
    at_least[slab] = tables.low[Int(start) & ((1 << low_bits) - 1)][slab]
  }

  for bit in 0..middle_bits {
    invariant every slab in 0..slabs {
      every word in 0..8 {
        at_least[slab][word] == at_least_word(tables, middles, slab, word, start, bit)
      }
    }

    is_clear = [all_if_clear(start, low_bits + bit); 8]
    for slab in 0..slabs {
      invariant every other in 0..slabs {
        every word in 0..8 {
          at_least[other][word]
            == at_least_word(tables, middles, other, word, start, bit + Int(other < slab))
        }
      }

      at_least[slab] = majority(at_least[slab], middles[slab][bit], is_clear)
    }
  }

  top = (Int(start) >> (low_bits + middle_bits)) & ((1 << top_bits) - 1)
  var found = [[u64(0); 8]; slabs]
  for slab in 0..slabs {
    found[slab] = choose(at_least[slab], tables.top[top][slab], tables.top[top + 1][slab])
  }

  found
}

// The loop that uses this is limited by its loads, so it isn't looked up in a table.
inline fn all_if_clear(number: u32, bit: Int) -> u64 {
  proved require 0 <= bit < 32
  claim result == if has_bit(number, bit) { 0 } else { u64.max_value() }

  u64.wrap((~Int(number) <<% (63 - bit)) >> 63)
}

inline fn parity(a: Row, b: Row, c: Row) -> Row {
  claim every word in 0..8 { result[word] == a[word] ^ b[word] ^ c[word] }

  var row = a
  for word in 0..8 { row[word] = a[word] ^ b[word] ^ c[word] }
  row
}

inline fn majority(a: Row, b: Row, c: Row) -> Row {
  claim every word in 0..8 { result[word] == majority_word(a[word], b[word], c[word]) }

  var row = a
  for word in 0..8 {
    row[word] = (a[word] & b[word]) | (c[word] & (a[word] | b[word]))
  }

  row
}

inline fn choose(mask: Row, if_set: Row, if_clear: Row) -> Row {
  claim every word in 0..8 {
    result[word] == chosen_word(mask[word], if_set[word], if_clear[word])
  }

  var row = mask
  for word in 0..8 {
    row[word] = (if_set[word] & mask[word]) | (if_clear[word] & ~mask[word])
  }

  row
}

inline fn count_lanes<slabs>(rows: [Row; slabs]) -> Int {
  claim result == count_bits(rows, slabs * blocks_per_slab)

  var totals = [u64(0); 8]
  for slab in 0..slabs {
    for word in 0..8 { totals[word] += u64(rows[slab][word].count_ones()) }
  }

  var total: u64 = 0
  for word in 0..8 { total += totals[word] }
  Int(total)
}
