// An exact total of costs.
import ./problem { Problem }

// Costs may pass the range of an i128 and then cancel, so their upper and lower 64 bits are added
// up apart.
pub data Sum { upper: i128 = 0, lower: i128 = 0 }

const word: i128 = 1 << 64

pub spec fn Sum.value(self) -> Int { @upper * word + @lower }

pub fn Sum.add(edit self, cost: i128) {
  claim @value() == (old self).value() + cost

  @upper += cost.floor_div(word)
  @lower += cost.floor_mod(word)
}

pub fn Sum.total(self) -> i128 fails Problem {
  claim if -(1 << 127) <= @value() < 1 << 127 {
    succeeds and result == @value()
  } else {
    fails :overflow
  }

  upper = Int.of(@upper + @lower.floor_div(word)) else fail :overflow
  upper * word + @lower.floor_mod(word)
}
