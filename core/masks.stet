// Searching a sorted row of vector lanes, with no branch that depends on the answer.

// Counts the lanes that are below a limit. Each comparison sets one bit of a mask, and the mask's
// ones are counted. Masks of 16 lanes compile to the fewest instructions, at every width of lane.
pub inline fn count_lanes_below<T: Number, n>(
  lanes: [T; n],
  limit: T,
  first: ProofOnly<Int>,
) -> Int {
  proved require n % 16 == 0 and 0 <= first <= n
  proved require every at in 0..n { (lanes[at] < limit) == (at < first) }

  claim result == first

  var count = 0
  for part in 0..n / 16 {
    invariant count == min(first, 16 * part)

    spec ones = min(max(first - 16 * part, 0), 16)
    var below: u32 = 0
    for k in 0..16 {
      invariant below == low_bits(min(ones, k))

      below |= if lanes[16 * part + k] < limit { u32(1) << k } else { 0 }
    }

    count += below.count_ones()
  }

  count
}

// A mask of the lowest few of 16 bits.
spec fn low_bits(count: Int) -> u32 {
  opaque

  if 0 <= count <= 16 { u32((1 << count) - 1) } else { 0 }
}
