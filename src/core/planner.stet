// Plans a trip. The search proposes compartments, the pump puts them in sequence, and Trip.check
// decides.
import ./barge { Barge }
import ./draft { Draft, Problem }
import ./fuel { BatchId, Kg }
import ./margin { MarginKg }
import ./pumping { Pump }
import ./safety
import ./search
import ./trip { Delivery, Load, Sequence, Trip }

pub const max_steps = 2_000

pub type NoPlan =
  | margin_too_wide
  | out_of_balance
  | no_compartment(order_id: Int)
  | too_little_room(batch_id: BatchId, most_kg: Int)
  | not_found
  | too_many_steps

// With `may_load` false, it plans only with the fuel that's aboard.
pub fn plan(trip: Trip, may_load: Bool, margin_kg: MarginKg = 0) -> Sequence {
  require not trip.orders.is_empty()
  claim if succeeds { safety.is_safe(trip, result) }
  claim if succeeds { safety.keeps_margin(trip.barge, result, margin_kg) }

  if margin_kg >= trip.barge.balance_limit_kg { fail NoPlan.margin_too_wide }
  if not trip.barge.is_balanced() { fail NoPlan.out_of_balance }

  // Loading onto another batch's cargo is the last resort. A cost wouldn't do for that, since the
  // search can't move an order to another pair of compartments without tipping the barge.
  sparing = Problem(trip, may_load, margin_kg, spares_cargo: true)
  sequence = solve(sparing) catch reason {
    problem = Problem(trip, may_load, margin_kg)
    if problem.fits == sparing.fits { fail reason }
    solve(problem)
  }

  checked = trip.check(sequence) catch _ { panic("the planner broke a rule") }
  if not margin.is_kept(trip.barge, sequence, margin_kg) { panic("the planner left no margin") }
  checked.sequence
}

fn solve(problem: Problem) -> Sequence {
  refuse_if_hopeless(problem)
  found = search.find(problem) else fail NoPlan.not_found
  put_in_sequence(problem, found) else find_shorter(problem)
}

// Spares the search where there's a simple reason, which also tells the scheduler more.
fn refuse_if_hopeless(problem: Problem) {
  orders = problem.trip.orders
  for position, order in orders {
    if problem.choices(position).is_empty() { fail NoPlan.no_compartment(order.id) }
  }

  for order in orders {
    batch_id = order.batch.id
    most_kg = List.filled_by(problem.fits.size, at => problem.most_kg(at, batch_id)).sum()
    if problem.ordered_kg(batch_id) > most_kg { fail NoPlan.too_little_room(batch_id, most_kg) }
  }
}

// The search can only put a bound on the steps, which would rule out some drafts that just fit. So
// it's given the limit only once it has gone over.
fn find_shorter(take problem: Problem) -> Sequence {
  problem.max_steps = max_steps
  found = search.find(problem) else fail NoPlan.too_many_steps
  put_in_sequence(problem, found) else panic("the draft's bound covers every step")
}

fn put_in_sequence(problem: Problem, found: Draft) -> Sequence? {
  trip = problem.trip
  narrowed = Barge { ..copy trip.barge, balance_limit_kg: problem.lean_limit_kg() }
  var pump = Pump(narrowed, max_steps), sequence = Sequence {}
  for stroke in try pump.run(:inward, found.shares.map(share => Kg(share.load_kg))) {
    batch = found.shares[stroke.at].batch else panic("a share with a load has a batch")
    sequence.loads.push(Load { at: stroke.at, batch, kg: stroke.kg })
  }

  for position, order in trip.orders {
    amounts = found.shares.map(share => Kg(share.kg_by_order[position]))
    for stroke in try pump.run(:outward, amounts) {
      sequence.deliveries.push(Delivery { at: stroke.at, order, kg: stroke.kg })
    }
  }

  sequence
}
