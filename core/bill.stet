// What each stop of a trace costs.
import ./curve { Curve }
import ./ledger { Ledger, Stage, entry_is_sound }
import ./problem { Problem }
import ./record { Path }
import ./story { Story, paid_sizes }
import ./sum { Sum }
import ./trace { Route, Trace, paths_of }

part proofs/bill

// The price of getting to a stop, or of starting there, and the sum of the penalties charged there.
pub data Charges { price: i128, penalties: i128 }

// A Trace, along with `bill[route][stop]`. Route 0 is the plan's own, and its branches follow. A
// branch's costs are only in its own route.
pub data ExplainedTrace {
  cost: i128,
  positions: List<Int>,
  branches: List<Route>,
  bill: List<List<Charges>>,
}

// Each stop of each route has just what its story charged there, and they add up to the cost.
internal spec fn ExplainedTrace.has_bill_of(self, story: Story) -> Bool {
  @bill.size == story.routes().size
    and @bill.size == @branches.size + 1
    and are_bills(@bill, story, @positions, @branches)
    and @bill.sum(route => bill_total(route)) == @cost
}

spec fn are_bills(bills: [List<Charges>], story: Story, own: [Int], branches: [Route]) -> Bool {
  require bills.size <= min(story.routes().size, branches.size + 1)

  every route, bill in bills {
    is_bill(
      bill,
      story.routes()[route],
      if route == 0 { own } else { branches[route - 1].positions },
    )
  }
}

spec fn is_bill(bill: [Charges], story: Story, positions: [Int]) -> Bool {
  opaque

  bill.size == story.move_count() + 1 and every stop, charges in bill {
    (price, penalties) = charged_at(story, positions, stop)
    charges.price == price and charges.penalties == penalties
  }
}

// The price and the penalties that a route pays for one of its stops.
spec fn charged_at(story: Story, positions: [Int], stop: Int) -> (Int, Int) {
  opaque

  (before, here) = (positions.get(stop - 1) else 0, positions.get(stop) else 0)
  is_here = story.move_count() == stop
  match story {
    :start(_, costs) => (costs.cost(here), 0)
    :moved(_, price) if is_here => (price.cost(here - before), 0)
    :combined(_, _) if is_here => (0, 0)
    :charged(earlier, penalty) if is_here => {
      (price, penalties) = charged_at(earlier, positions, stop)
      (price, penalties + penalty.cost(here))
    }
    :charged(earlier, _) | :moved(earlier, _) | :added(earlier, _) | :combined(earlier, _) =>
      charged_at(earlier, positions, stop)
  }
}

spec fn bill_total(bill: [Charges]) -> Int {
  bill.sum(charges => charges.price + charges.penalties)
}

// Works out the bill for a trace that obeys every limit in a ledger.
pub fn with_bill(ledger: Ledger, take traced: Trace) -> ExplainedTrace fails Problem {
  spec story = ledger.story()
  proved require story.paid(traced.positions, paths_of(traced.branches)) == traced.cost

  claim if succeeds {
    result.has_bill_of(story) and result.cost == (old traced).cost
  }

  claim if succeeds {
    result.positions == (old traced).positions and result.branches == (old traced).branches
  }

  Trace { cost, positions, branches } = take traced
  proof trace_is_paid(story, positions, paths_of(branches))
  var bill = List<List<Charges>>()
  for route, end in ledger.route_ends() {
    invariant bill.size == route and are_bills(bill, story, positions, branches)
    invariant route == 0
      or bill.sum(each => bill_total(each))
        == own_cost(story, positions) + routes_cost(story.branches(), paths_of(branches), route - 1)

    stops = if route == 0 { positions[..] } else { branches[route - 1].positions[..] }
    bill.push(route_bill(ledger, end, stops))
  }

  ExplainedTrace { cost, positions, branches, bill }
}

// Goes back through one route, and prices each of its own curves.
fn route_bill(ledger: Ledger, end: Stage, positions: [Int]) -> List<Charges> fails Problem {
  proved require ledger.has_stage(end)

  spec story = ledger.story_at(end)
  claim if succeeds {
    is_bill(result, story, positions) and bill_total(result) == own_cost(story, positions)
  }

  var stage = end, penalties = Sum {}
  var bill = List.filled(ledger.entries[end.at].moves + 1, Charges { price: 0, penalties: 0 })
  loop {
    invariant ledger.has_stage(stage) and bill.size == story.move_count() + 1
    invariant is_billed_back_to(bill, story, ledger.story_at(stage), positions, penalties.value())
    invariant bill_total(bill) + penalties.value() + own_cost(ledger.story_at(stage), positions)
      == own_cost(story, positions)

    proof entry_is_sound(ledger, stage.at)
    entry = ledger.entries[stage.at]
    (stop, here) = (entry.moves, positions[entry.moves])
    match entry.operation {
      :start(_, costs) => {
        bill[stop] = settle(cost_of(costs.value, here), edit penalties)
        return bill
      }
      :curve(:position, penalty) => penalties.add(cost_of(penalty.value, here))
      :curve(:slope, price) =>
        bill[stop] = settle(cost_of(price.value, here - positions[stop - 1]), edit penalties)
      :branch(:position) => {}
      :branch(:slope) => bill[stop] = settle(0, edit penalties)
    }

    stage = ledger.earlier(stage)
  }
}

// Returns a stop's charges, and clears the penalties for the stop before it.
fn settle(price: i128, edit penalties: Sum) -> Charges fails Problem {
  Charges { price, penalties: replace(edit penalties, Sum {}).total() }
}

fn cost_of(curve: Curve, position: Int) -> i128 {
  curve.cost_at(position) else panic("a trace obeys every limit")
}
