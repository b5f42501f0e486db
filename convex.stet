// Convex costs by position: a cost for every integer, stored only by where its slope changes.

pub module

import ./core/bill
import ./core/curve
import ./core/explained_plan
import ./core/interval
import ./core/place
import ./core/plan
import ./core/polyline
import ./core/problem
import ./core/trace

// A convex cost for each integer in a range, which may have no ends.
pub type Curve = curve.Curve

// The lowest cost of a curve, and all the positions that have it.
pub type Lowest = curve.Lowest

// A position where a curve's slope changes or its range ends.
pub type Bend = curve.Bend

// A curve that remembers its moves, so that the best choices can be traced back.
pub type Plan = plan.Plan

// A cheapest sequence of choices, and its cost.
pub type Trace = trace.Trace

// The positions that a merged plan went through, and the label that it was given.
pub type Route = trace.Route

// A plan that keeps every curve that it's given, so that it can explain its choices.
pub type ExplainedPlan = explained_plan.ExplainedPlan

// A trace, along with the charges at each stop of each route.
pub type ExplainedTrace = bill.ExplainedTrace

// The price of getting to a stop, and the sum of the penalties charged there.
pub type Charges = bill.Charges

// A stop or a move, in one of an explained plan's routes.
pub type Place = place.Place

// Whether a place is a stop or a move.
pub type PlaceKind = place.PlaceKind

// Fixes a stop's position, or a move's amount.
pub type Pin = place.Pin

// Why a question was refused, if it named a place that the plan doesn't have.
pub type NoSuchPlace = place.NoSuchPlace

// The integers from `low` to `high`, including both. An end that's none is open.
pub type Interval = interval.Interval

// Why an operation was refused. A refused operation changes nothing.
pub type Problem = problem.Problem

// Why points were refused, if the slope between two neighbors isn't a whole number.
pub type FractionalSlope = polyline.FractionalSlope

// The largest size of a slope, or of the position of a bend: 4 * 10^18.
pub const max_coordinate = problem.max_coordinate

// The largest size of the cost at a curve's first or last bend: 10^38.
pub const max_cost: i128 = problem.max_cost
