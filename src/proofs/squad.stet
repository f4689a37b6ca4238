// Why a higher rank means a greater timing error, or the same one and an earlier place.
part of squad

pub proof fn ranks_follow_errors(
  ours: Squad,
  our_first: Int,
  k: Lane,
  theirs: Squad,
  their_first: Int,
  j: Lane,
  row_size: Int,
) {
  require ours.stands_at(our_first, row_size), ours.has_exact_ranks(), our_first + k < row_size
  require theirs.stands_at(their_first, row_size),
    theirs.has_exact_ranks(),
    their_first + j < row_size
  claim ours.timing_error(k) >= 0.0 and theirs.timing_error(j) >= 0.0
  claim if ours.timing_error(k) < theirs.timing_error(j)
      or (ours.timing_error(k) == theirs.timing_error(j) and their_first + j < our_first + k) {
    ours.bookings.rank[k] < theirs.bookings.rank[j]
  }

  (a, b, n) = (ours.timing_error(k), theirs.timing_error(j), F64(row_size))
  prove 1.0 <= n <= longest_row
  prove 0.0 <= a and 0.0 <= b
  prove a <= largest_rank and b <= largest_rank
  prove row_size < 1 << 32
  prove if a < b { b - a >= 1.0 }
  places_are_apart(u32(our_first + k), u32(row_size))
  places_are_apart(u32(their_first + j), u32(row_size))
  places_are_apart(u32(their_first + j), u32(our_first + k))
  ranks_keep_order(a, ours.index[k], b, theirs.index[j], n)
}

proof fn places_are_apart(i: u32, j: u32) {
  claim if i < j { 0.0 <= F64(i) < F64(j) and F64(i) + 1.0 <= F64(j) }
}

proof fn ranks_keep_order(a: F64, i: F64, b: F64, j: F64, n: F64) {
  require 1.0 <= n <= longest_row, 0.0 <= a <= largest_rank, 0.0 <= b <= largest_rank
  require a * n <= largest_rank, b * n <= largest_rank
  require 0.0 <= i <= longest_row, i + 1.0 <= n, 0.0 <= j <= longest_row, j + 1.0 <= n
  claim if b - a >= 1.0 { a.mul_add(n, -i) < b.mul_add(n, -j) }
  claim if a == b and j + 1.0 <= i { a.mul_add(n, -i) < b.mul_add(n, -j) }
}

// Whether `end` is the latest of `before` and the ends of lane k's pulses.
spec fn is_last_end(rounds: [Pulses<lane_count>], k: Lane, before: F64, end: F64) -> Bool {
  if before == before {
    before <= end
      and (every pulses in rounds {
        if pulses.sign[k] != 0.0 { not (end < pulses.end[k]) }
      })
      and (end == before or any pulses in rounds { pulses.sign[k] != 0.0 and pulses.end[k] == end })
  }
}
