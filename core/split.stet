// What has to be remembered about two curves that are combined, to recover each one's share later.
import ./curve { Curve }
import ./interval { Interval }
import ./problem { Problem, max_coordinate }

// The cheapest ways to divide any total between one curve, the part, and another, the rest. Its
// size depends only on the part's bends.
pub type Split { pairings: List<Pairing> } where pairings.size > 0

// Where the two curves have one of the part's slopes. Any position from each makes a cheapest
// division of their sum. A Split has these in order of slope.
type Pairing { part: Interval, rest: Interval }

pub fn Split.new(part: Curve, rest: Curve) -> Split fails Problem {
  common = part.common_extent(rest, :slope)
  var pairings = List<Pairing>()
  part.each_slope(slope => if common.has(slope) { pairings.push(pairing(part, rest, slope)) })

  // If the rest has none of the part's slopes, the part's share is the same for every total.
  if pairings.is_empty() { pairings.push(pairing(part, rest, common.nearest(0))) }
  Split { pairings }
}

// Returns the part's share of a total that the combined curve allows. Of the shares that are
// equally cheap, it's the closest to `preferred`.
pub fn Split.share(self, total: Int, preferred: Int) -> Int {
  require -max_coordinate <= total <= max_coordinate

  // For a total between two pairings, the part stays at the bend where the second one begins.
  chosen = @pairings.first_where(each => each.reaches(total)) else @pairings[@pairings.size - 1]
  left_over = Interval {
    low: chosen.rest.high.map(high => total - high),
    high: chosen.rest.low.map(low => total - low),
  }

  chosen.part.nearest(left_over.nearest(preferred))
}

fn pairing(part: Curve, rest: Curve, slope: Int) -> Pairing {
  Pairing { part: part.positions_with_slope(slope), rest: rest.positions_with_slope(slope) }
}

fn Pairing.reaches(self, total: Int) -> Bool {
  if @part.high is some(part) and @rest.high is some(rest) { total <= part + rest } else { true }
}
