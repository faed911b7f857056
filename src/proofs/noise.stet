// Why the sliced pool has the same draws as the pool.
part of noise

// The draw that a byte of the sliced pool starts with, and the plane that it's in.
spec fn start_at(at: Int) -> Int {
  at / (pages * page_bytes) + at / page_bytes % pages * longest_run + at % plane_stride * 8
}

spec fn plane_at(at: Int) -> Int { at / plane_stride % planes }

spec fn plane_bit(start: Int, plane: Int) -> Bool {
  start >= 0 and has_bit(u64.wrap(pool[start % pool_size] + offset), plane)
}

// The byte's first bits are the plane's, for the draws from `start` on.
spec fn is_slice(byte: u8, start: Int, plane: Int, bits: Int) -> Bool {
  every k in 0..bits { has_bit(byte, k) == plane_bit(start + k, plane) }
}

// The earlier planes are done, and so is this one from `start` on.
spec fn is_sliced_from(bytes: [u8], plane: Int, start: Int) -> Bool {
  every at in 0..bytes.size {
    if plane_at(at) < plane or plane_at(at) == plane and start_at(at) >= start {
      is_slice(bytes[at], start_at(at), plane_at(at), 8)
    }
  }
}

// These are the only places for a plane's byte.
proof fn places_of(start: Int, plane: Int) {
  require 0 <= start, 0 <= plane < planes

  spec first = (start % 8 * pages + start / longest_run) * page_bytes
    + plane * plane_stride
    + start / 8 % run_bytes
  claim every at in 0..8 * pages * page_bytes {
    (start_at(at) == start and plane_at(at) == plane)
      == (start < pool_size and at == first
        or longest_run <= start < pool_size + longest_run and at == first - page_bytes + run_bytes)
  }
}

proof fn place_is_right(start: Int, plane: Int, byte: Int) {
  require 0 <= start < pool_size, 0 <= plane < planes, 0 <= byte < run_bytes

  spec at = sliced_place(u64(start)) + plane * plane_stride + byte
  claim sliced_place(u64(start)) <= last_place
    and start_at(at) == start + 8 * byte
    and plane_at(at) == plane
}

proof fn word_has_bytes(bytes: [u8], at: Int, k: Int) {
  require 0 <= at <= bytes.size - 8, 0 <= k < 64
  claim has_bit(bytes.load_le64(at), k) == has_bit(bytes[at + k / 8], k % 8)
}

proof fn draw_fits(at: Int, plane: Int) {
  require 0 <= at < pool.size, 0 <= plane < 32
  claim has_bit(u64(pool[at] + offset), plane) == (plane < planes and plane_bit(at, plane))
}
