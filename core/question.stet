// One question to an explained plan, which is answered from four parts:
//
// 1. The *ledger* (ledger.stet) lists the plan's operations. It's all that lasts between questions.
// 2. *Extents* (extents.stet) go forward through the ledger, and find the positions or the slopes
//    that each stage can have, given the question's pins.
// 3. A *focus* (focus.stet) goes back through the extents from what's wanted of the last stage, and
//    finds the part of each curve that can matter.
// 4. A *replay* (replay.stet) goes forward again, and builds an ordinary plan from what the focus
//    keeps and the pins allow.
//
// Steps 2 and 3 only avoid work or an overflow, so most replays skip them and keep every curve
// whole. A trace is that of one replay of the whole ledger, which bill.stet then prices. A what-if
// curve (what_if.stet) replays the pieces of the plan around its place, and merges their costs.
import ./choices { choices_of, is_what_if }
import ./curve { Curve }
import ./extents { Extents }
import ./focus { Focus }
import ./interval { Interval }
import ./ledger { Ledger }
import ./pins { Pins }
import ./place { NoSuchPlace, Pin, Place }
import ./plan { Plan }
import ./problem { Problem }
import ./replay { has_best_routes_of, replay, replay_in, replay_is_lowest }
import ./scope { Scope }
import ./story { Story }
import ./what_if { costs_by_place }

pub type Question { ledger: read Ledger, pub readonly pins: Pins }

pub spec fn Question.story(self) -> Story { @ledger.story() }

// Fails if the plan lacks a pinned place, or one of the `places` that are asked about.
pub fn Question.new(ledger: Ledger, pins: [Pin], places: [Place] = []) -> Question
    fails NoSuchPlace {
  claim if succeeds {
    result.story() == ledger.story() and result.pins.all() == pins
  }

  ledger.check_places(places, pins)
  Question { ledger, pins: Pins.new(pins) }
}

// Returns the ordinary plan in which each pinned place allows only its pin.
pub fn Question.whole_plan(self) -> Plan fails Problem {
  claim if succeeds { has_best_routes_of(result.account(), @story(), @pins.all()) }
  claim if succeeds {
    choices_of(@story(), 0, @pins.all()).has_costs(result.costs.outline())
  }

  plan = replay(@ledger, @ledger.latest(), @pins)
  proof replay_is_lowest(plan.account(), @story(), @pins.all(), Scope.whole())
  plan
}

// The same, but it may leave out choices that aren't on a cheapest route.
pub fn Question.plan_near_lowest(self) -> Plan fails Problem {
  claim if succeeds { has_best_routes_of(result.account(), @story(), @pins.all()) }

  @focused_plan() else @whole_plan()
}

// The place has to be one that the question was made with.
pub fn Question.what_if(self, place: Place) -> Curve fails Problem {
  claim if succeeds { is_what_if(result.outline(), @story(), place, @pins.all()) }

  costs_by_place(@ledger, place, @pins)
}

// Replays only what can matter where the last stage's slope is 0, since after a pinned stop a whole
// plan would keep every bend of every price. Returns none if that wouldn't help, or overflows.
fn Question.focused_plan(self) -> Plan? fails Problem {
  claim if succeeds and result is some(plan) {
    has_best_routes_of(plan.account(), @story(), @pins.all())
  }

  if @pins.is_empty() or not @ledger.has_long_curves() { return none }

  last = @ledger.latest()
  slopes = Extents.new(@ledger, @pins, :slope)
  focus = Focus.new(@ledger, last, @pins, slopes, wanted: Interval { low: 0, high: 0 })

  // The limit on costs applies at a curve's outer bends, so one that's cut off can be past it when
  // the whole one isn't.
  focused = replay_in(focus, @ledger, last, @pins) catch :overflow { return none }
  proof replay_is_lowest(focused.account(), @story(), @pins.all(), focus.scope(last.at))
  focused
}
