// The lines that touch a curve from below. None of this file is compiled.
import ./outline { Outline }
import ./range { Range }

// A line of some slope, through a curve's cost at a position.
pub spec data Tangent { position: Int, slope: Int }

// Neither neighbor of the position is below the line.
pub spec fn Tangent.touches(self, costs: Outline) -> Bool {
  x = @position
  costs.allows(x)
    and (not costs.allows(x - 1) or costs.cost(x) - costs.cost(x - 1) <= @slope)
    and (not costs.allows(x + 1) or @slope <= costs.cost(x + 1) - costs.cost(x))
}

// Just outside each end of `kept`, a curve is at least as steep as any of some slopes.
pub spec fn is_steep_outside(costs: Outline, kept: Range, slopes: Range) -> Bool {
  (kept.low is none
      or kept.low is some(low)
        and slopes.low is some(least)
        and Tangent { position: low, slope: least }.touches(costs))
    and (kept.high is none
      or kept.high is some(high)
        and slopes.high is some(most)
        and Tangent { position: high, slope: most }.touches(costs))
}
