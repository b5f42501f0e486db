// The places in a plan that can be pinned, or asked about.

pub type PlaceKind = stop | move

// A stop or a move. Route 0 is a plan's own, and its branches follow as a trace lists them.
pub data Place { kind: PlaceKind, number: Int, route: Int }

// Fixes a stop's position, or a move's amount.
pub data Pin { place: Place, value: Int }

// A question named a place that the plan doesn't have.
pub data NoSuchPlace { place: Place }

// Stop 0 is a route's start.
pub fn Place.stop(number: Int, route: Int = 0) -> Place { Place { kind: :stop, number, route } }

// Move k ends at stop k, so the first is move 1.
pub fn Place.move(number: Int, route: Int = 0) -> Place { Place { kind: :move, number, route } }

pub fn Place.pinned_at(self, value: Int) -> Pin { Pin { place: self, value } }

pub Place is Shown {
  fn text(self) -> Text { "{@kind.name} {@number} of route {@route}" }
}

pub NoSuchPlace is Shown {
  fn text(self) -> Text { "the plan has no {@place}" }
}

expect "{NoSuchPlace { place: Place.move(3, route: 1) }}" == "the plan has no move 3 of route 1"
