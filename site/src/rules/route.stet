// Finds a good line round a player's course, which has no marks. The birds don't sway the leader,
// so it tries each order of the lofts with the leader alone, which is quick.
import ./leader { Leader, Steering, gentle_bank }
import ./plane { Point, distance }

// The flock is led this near to each loft.
const passing_range = 70.0

// A leg that takes this many steps is going round its loft, and not to it.
const longest_leg = 600

// What a step at full bank costs, beside the 1 that any step does.
const turning_cost = 10.0

data Line { steerings: List<Steering> = [], cost: F64 = 0.0 }

// The steering for each step of the race, until every loft has been passed.
pub fn find_route(leader: Leader, lofts: [Point]) -> List<Steering> {
  (cheapest_line(leader, lofts, F64.infinity()) else panic("every line has a cost")).steerings
}

// It's none if no line round these lofts costs less than the budget.
fn cheapest_line(leader: Leader, lofts: [Point], budget: F64) -> Line? {
  if budget <= 0.0 { return none }
  if lofts.is_empty() { return Line {} }

  var best: Line? = none
  for loft in lofts.sorted_by(loft => distance(leader.position, loft)) {
    var ahead = leader
    leg = fly_to(edit ahead, loft)
    left = (best?.cost else budget) - leg.cost
    rest = cheapest_line(ahead, lofts.filter(other => other != loft), left) else continue
    best = Line { steerings: leg.steerings + rest.steerings, cost: leg.cost + rest.cost }
  }

  best
}

fn fly_to(edit leader: Leader, loft: Point) -> Line {
  var leg = Line {}
  while distance(leader.position, loft) > passing_range and leg.steerings.size < longest_leg {
    steering = Steering.bank(leader.bank_toward(loft).clamp(-gentle_bank, gentle_bank))
    leader.step(steering)
    leg.steerings.push(steering)
    leg.cost += 1.0 + turning_cost * leader.bank * leader.bank
  }

  leg
}
