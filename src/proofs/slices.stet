// Why the sweep's sums and comparisons of rows are right in each lane. A lane is bit `k` of one of
// a row's words. Spec functions say what each word comes to, and lemmas what that means for a lane.
part of sweep

// The rows have the low bits of `value` in this lane.
spec fn holds<bits>(walk: [Row; bits], word: Int, k: Int, value: u32) -> Bool {
  0 <= word < 8
    and 0 <= k < 64
    and every bit in 0..bits { has_bit(walk[bit][word], k) == has_bit(value, bit) }
}

// The number that a value's lowest bits make.
spec fn low_part(value: u32, bits: Int) -> u32 {
  require 0 <= bits < 32

  value & ((u32(1) << bits) - 1)
}

spec fn majority_word(a: u64, b: u64, c: u64) -> u64 { (a & b) | (c & (a | b)) }

spec fn chosen_word(mask: u64, if_set: u64, if_clear: u64) -> u64 {
  (if_set & mask) | (if_clear & ~mask)
}

proof fn majority_lane(a: u64, b: u64, c: u64, k: Int) {
  claim has_bit(majority_word(a, b, c), k)
    == (Int(has_bit(a, k)) + Int(has_bit(b, k)) + Int(has_bit(c, k)) >= 2)
}

proof fn chosen_lane(mask: u64, if_set: u64, if_clear: u64, k: Int) {
  claim has_bit(chosen_word(mask, if_set, if_clear), k)
    == if has_bit(mask, k) { has_bit(if_set, k) } else { has_bit(if_clear, k) }
}

// Adding noise

spec fn noise_word(place: Int, word: Int, bit: Int) -> u64 {
  noise.sliced_word(place, bit, word % words_per_block)
}

spec fn carry_into<bits>(walk: [Row; bits], place: Int, word: Int, bit: Int) -> u64 {
  require 0 <= word < 8, 0 <= bit <= bits

  if bit == 0 { return 0 }
  majority_word(
    walk[bit - 1][word],
    noise_word(place, word, bit - 1),
    carry_into(walk, place, word, bit - 1),
  )
}

spec fn sum_word<bits>(walk: [Row; bits], place: Int, word: Int, bit: Int) -> u64 {
  require 0 <= word < 8, 0 <= bit < bits

  walk[bit][word] ^ noise_word(place, word, bit) ^ carry_into(walk, place, word, bit)
}

spec fn is_sum<bits>(sums: [Row; bits], walk: [Row; bits], place: Int, word: Int) -> Bool {
  0 <= word < 8 and every bit in 0..bits { sums[bit][word] == sum_word(walk, place, word, bit) }
}

spec fn has_carry(a: u32, b: u32, bit: Int) -> Bool { has_bit((a +% b) ^ a ^ b, bit) }

proof fn adds_by_bits(a: u32, b: u32, bit: Int) {
  require 0 <= bit < most_bits
  claim not has_carry(a, b, 0)
  claim has_carry(a, b, bit + 1)
    == (Int(has_bit(a, bit)) + Int(has_bit(b, bit)) + Int(has_carry(a, b, bit)) >= 2)
  claim has_bit(a +% b, bit) == ((has_bit(a, bit) != has_bit(b, bit)) != has_carry(a, b, bit))
}

proof fn carry_lane<bits>(
  walk: [Row; bits],
  place: Int,
  word: Int,
  k: Int,
  value: u32,
  draw: u32,
  bit: Int,
) {
  require holds(walk, word, k, value), 0 <= bit <= bits
  require every plane in 0..bits {
    has_bit(noise_word(place, word, plane), k) == has_bit(draw, plane)
  }

  claim has_bit(carry_into(walk, place, word, bit), k) == has_carry(value, draw, bit)

  adds_by_bits(value, draw, max(bit - 1, 0))
  if bit > 0 {
    carry_lane(walk, place, word, k, value, draw, bit - 1)
    majority_lane(
      walk[bit - 1][word],
      noise_word(place, word, bit - 1),
      carry_into(walk, place, word, bit - 1),
      k,
    )
  }
}

// Each lane's walk gains its own draw from the run at `start`.
proof fn sum_lane<bits>(
  sums: [Row; bits],
  walk: [Row; bits],
  start: Int,
  word: Int,
  k: Int,
  value: u32,
) {
  require 0 <= start < noise.pool_size, holds(walk, word, k, value)

  spec place = Int(noise.sliced_place(u64(start)))

  require is_sum(sums, walk, place, word)

  spec draw = u32.wrap(noise.pool[start + 64 * (word % words_per_block) + k] + noise.offset)
  claim holds(sums, word, k, value +% draw)

  prove every plane in 0..bits {
    has_bit(noise_word(place, word, plane), k) == has_bit(draw, plane)
  } by {
    noise.sliced_has_draws(start, plane, word % words_per_block, k)
  }

  prove every bit in 0..bits { has_bit(sums[bit][word], k) == has_bit(value +% draw, bit) } by {
    carry_lane(walk, place, word, k, value, draw, bit)
    adds_by_bits(value, draw, bit)
  }
}

// The tables

// The lanes whose first bits are at least those of `least`.
spec fn low_word<bits>(walk: [Row; bits], word: Int, least: Int, until: Int) -> u64 {
  require 0 <= word < 8, 0 <= until <= low_bits

  if until == 0 { return u64.max_value() }
  (found, set) = (low_word(walk, word, least, until - 1), walk[until - 1][word])
  if (least >> (until - 1)) & 1 == 1 { found & set } else { found | set }
}

// The lanes in which the first of the top three bits are those of `eighth`.
spec fn eighth_word<bits>(walk: [Row; bits], word: Int, eighth: Int, until: Int) -> u64 {
  require 0 <= word < 8, 0 <= until <= 3

  if until == 0 { return u64.max_value() }
  set = walk[bits - 4 + until][word]
  eighth_word(walk, word, eighth, until - 1)
    & if (eighth >> (until - 1)) & 1 == 1 { set } else { ~set }
}

spec fn top_word<bits>(walk: [Row; bits], word: Int, index: Int) -> u64 {
  require 0 <= word < 8

  own = eighth_word(walk, word, index / 2 % 8, 3)
  if index % 2 == 0 { return own }
  chosen_word(walk[bits - top_bits][word], own, eighth_word(walk, word, (index / 2 + 1) % 8, 3))
}

// Every walk is at least 0, so that entry is never filled in.
spec fn Tables.is_started(self) -> Bool {
  every slab in 0..slabs {
    every word in 0..8 { @low[0][slab][word] == u64.max_value() }
  }
}

spec fn Tables.is_filled<slabs, bits>(self, slab: Int, walk: [Row; bits]) -> Bool {
  0 <= slab < slabs and every word in 0..8 {
    @low[0][slab][word] == u64.max_value()
      and (every least in 1..1 << low_bits {
        @low[least][slab][word] == low_word(walk, word, least, low_bits)
      })
      and every index in 0..=1 << top_bits {
        @top[index][slab][word] == top_word(walk, word, index)
      }
  }
}

spec fn Tables.is_same_in(self, other: Tables<slabs>, slab: Int) -> Bool {
  0 <= slab < slabs
    and (every least in 0..1 << low_bits { @low[least][slab] == other.low[least][slab] })
    and every index in 0..=1 << top_bits { @top[index][slab] == other.top[index][slab] }
}

proof fn compares_by_bits(value: u32, least: u32, bit: Int) {
  require 0 <= bit < most_bits
  claim (low_part(value, bit + 1) >= low_part(least, bit + 1))
    == (Int(low_part(value, bit) >= low_part(least, bit))
        + Int(has_bit(value, bit))
        + Int(not has_bit(least, bit))
      >= 2)
}

proof fn low_lane<bits>(walk: [Row; bits], word: Int, k: Int, value: u32, least: u32, until: Int) {
  require holds(walk, word, k, value), 0 <= until <= low_bits
  claim has_bit(low_word(walk, word, least, until), k)
    == (low_part(value, until) >= low_part(least, until))

  if until > 0 {
    low_lane(walk, word, k, value, least, until - 1)
    compares_by_bits(value, least, until - 1)
  }
}

proof fn eighth_lane<bits>(walk: [Row; bits], word: Int, k: Int, value: u32, eighth: Int) {
  require holds(walk, word, k, value), 0 <= eighth < 8
  claim has_bit(eighth_word(walk, word, eighth, 3), k) == ((value >> (bits - 3)) & 7 == eighth)
}

// The value's top bits are the index, or the number after it.
spec fn is_in_top(value: u32, bits: Int, index: Int) -> Bool {
  require top_bits <= bits <= most_bits

  top = (value >> (bits - top_bits)) & 15
  top == index & 15 or top == (index + 1) & 15
}

proof fn top_lane<bits>(walk: [Row; bits], word: Int, k: Int, value: u32, index: Int) {
  require holds(walk, word, k, value), 0 <= index <= 1 << top_bits
  claim has_bit(top_word(walk, word, index), k) == is_in_top(value, bits, index)

  spec own = index / 2 % 8
  spec next = (index / 2 + 1) % 8
  eighth_lane(walk, word, k, value, next)
  prove is_in_top(value, bits, index)
    == ((value >> (bits - 3)) & 7
      == if index % 2 == 0 or has_bit(value, bits - top_bits) { own } else { next }) by bits
}

// The zones

spec fn at_least_word<slabs, middle_bits>(
  tables: Tables<slabs>,
  middles: [[Row; middle_bits]; slabs],
  slab: Int,
  word: Int,
  start: u32,
  until: Int,
) -> u64 {
  require 0 <= slab < slabs, 0 <= word < 8, 0 <= until <= middle_bits

  if until == 0 { return tables.low[Int(start) & 15][slab][word] }
  majority_word(
    at_least_word(tables, middles, slab, word, start, until - 1),
    middles[slab][until - 1][word],
    if has_bit(start, low_bits + until - 1) { 0 } else { u64.max_value() },
  )
}

spec fn zone_word<slabs, middle_bits>(
  tables: Tables<slabs>,
  middles: [[Row; middle_bits]; slabs],
  slab: Int,
  word: Int,
  start: u32,
) -> u64 {
  require 0 <= slab < slabs, 0 <= word < 8

  top = (Int(start) >> (low_bits + middle_bits)) & 15
  chosen_word(
    at_least_word(tables, middles, slab, word, start, middle_bits),
    tables.top[top][slab][word],
    tables.top[top + 1][slab][word],
  )
}

spec fn is_in_zone(value: u32, start: u32, bits: Int) -> Bool {
  require 3 <= bits <= most_bits

  low_part(value -% start, bits) < 1 << (bits - 3)
}

spec fn are_middles<bits, middle_bits>(middles: [Row; middle_bits], walk: [Row; bits]) -> Bool {
  bits == low_bits + middle_bits + top_bits
    and every bit in 0..middle_bits { middles[bit] == walk[low_bits + bit] }
}

proof fn at_least_lane<slabs, bits, middle_bits>(
  tables: Tables<slabs>,
  middles: [[Row; middle_bits]; slabs],
  walk: [Row; bits],
  slab: Int,
  word: Int,
  k: Int,
  value: u32,
  start: u32,
  until: Int,
) {
  require tables.is_filled(slab, walk),
    are_middles(middles[slab], walk),
    holds(walk, word, k, value)
  require 0 <= until <= middle_bits
  claim has_bit(at_least_word(tables, middles, slab, word, start, until), k)
    == (low_part(value, low_bits + until) >= low_part(start, low_bits + until))

  if until == 0 {
    low_lane(walk, word, k, value, start & 15, low_bits)
    prove low_part(start & 15, low_bits) == low_part(start, low_bits) == Int(start) & 15
  } else {
    at_least_lane(tables, middles, walk, slab, word, k, value, start, until - 1)
    compares_by_bits(value, start, low_bits + until - 1)
  }
}

// The comparison finds just the lanes whose walks are in the zone.
proof fn zone_lane<slabs, bits, middle_bits>(
  tables: Tables<slabs>,
  middles: [[Row; middle_bits]; slabs],
  walk: [Row; bits],
  slab: Int,
  word: Int,
  k: Int,
  value: u32,
  start: u32,
) {
  require tables.is_filled(slab, walk),
    are_middles(middles[slab], walk),
    holds(walk, word, k, value)
  claim has_bit(zone_word(tables, middles, slab, word, start), k) == is_in_zone(value, start, bits)

  spec below = bits - top_bits
  spec top = (Int(start) >> below) & 15
  at_least_lane(tables, middles, walk, slab, word, k, value, start, middle_bits)
  top_lane(walk, word, k, value, top)
  top_lane(walk, word, k, value, top + 1)
  chosen_lane(
    at_least_word(tables, middles, slab, word, start, middle_bits),
    tables.top[top][slab][word],
    tables.top[top + 1][slab][word],
    k,
  )
  prove is_in_zone(value, start, bits)
    == if low_part(value, below) >= low_part(start, below) {
      is_in_top(value, bits, top)
    } else {
      is_in_top(value, bits, top + 1)
    } by bits
}

// Counting

// How many lanes are set in the first blocks.
spec fn count_bits<slabs>(rows: [Row; slabs], blocks: Int) -> Int {
  require 0 <= blocks <= slabs * blocks_per_slab

  if blocks == 0 { return 0 }
  row = rows[(blocks - 1) / blocks_per_slab]
  word = (blocks - 1) % blocks_per_slab * words_per_block
  count_bits(rows, blocks - 1) + row[word].count_ones() + row[word + 1].count_ones()
}
