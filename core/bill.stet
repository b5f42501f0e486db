// What each stop of a trace costs.
import ./curve { Curve }
import ./history { Route }
import ./ledger { Ledger, Stage }
import ./plan { Trace }
import ./problem { Problem }

// The price of getting to a stop, or of starting there, and the sum of the penalties charged there.
pub data Charges { price: i128, penalties: i128 }

// A Trace, along with `bill[route][stop]`. Route 0 is the plan's own, and its branches follow. A
// branch's costs are only in its own route.
pub data ExplainedTrace {
  cost: i128,
  positions: List<Int>,
  branches: List<Route>,
  bill: List<List<Charges>>,
}

// Works out the bill for a trace that obeys every limit in a ledger.
pub fn with_bill(ledger: Ledger, take traced: Trace) -> ExplainedTrace fails Problem {
  Trace { cost, positions, branches } = take traced
  var bill = List<List<Charges>>()
  for route, end in ledger.route_ends() {
    stops = if route == 0 { positions[..] } else { branches[route - 1].positions[..] }
    bill.push(route_bill(ledger, end, stops))
  }

  ExplainedTrace { cost, positions, branches, bill }
}

// Goes back through one route, and prices each of its own curves.
fn route_bill(ledger: Ledger, end: Stage, positions: [Int]) -> List<Charges> fails Problem {
  var stage = end, penalties = Sum {}
  var bill = List.filled(positions.size, Charges { price: 0, penalties: 0 })
  loop {
    entry = ledger.entries[stage.at]
    (stop, here) = (entry.moves, positions[entry.moves])
    match entry.operation {
      :start(_, costs) => {
        bill[stop] = settle(cost_of(costs.value, here), edit penalties)
        return bill
      }
      :curve(:position, penalty) => penalties.add(cost_of(penalty.value, here))
      :curve(:slope, price) =>
        bill[stop] = settle(cost_of(price.value, here - positions[stop - 1]), edit penalties)
      :branch(:position) => {}
      :branch(:slope) => bill[stop] = settle(0, edit penalties)
    }

    stage = ledger.earlier(stage)
  }
}

// Returns a stop's charges, and clears the penalties for the stop before it.
fn settle(price: i128, edit penalties: Sum) -> Charges fails Problem {
  Charges { price, penalties: replace(edit penalties, Sum {}).total() }
}

fn cost_of(curve: Curve, position: Int) -> i128 {
  curve.cost_at(position) else panic("a trace obeys every limit")
}

// Penalties may pass the range of an i128 and then cancel, so their upper and lower 64 bits are
// added up apart.
type Sum { upper: i128 = 0, lower: i128 = 0 }

const word: i128 = 1 << 64

fn Sum.add(edit self, cost: i128) {
  @upper += cost.floor_div(word)
  @lower += cost.floor_mod(word)
}

fn Sum.total(self) -> i128 fails Problem {
  upper = Int.of(@upper + @lower.floor_div(word)) else fail :overflow
  upper * word + @lower.floor_mod(word)
}
