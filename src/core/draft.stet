// A choice of compartments for a trip's orders, which may still break the rules. It measures how
// badly, so that a search can mend it. Orders and compartments go by their positions in the trip.
import ./barge { Compartment }
import ./fit { Fit }
import ./fuel { Batch, BatchId, Kg, PositiveKg }
import ./trip { Trip }

// `fits[at][order]` is none if that compartment can't serve that order. With `max_steps`, a draft
// is at fault unless it's sure to take no more.
pub data Problem {
  trip: Trip,
  fits: List<List<Fit?>>,
  deliverable: List<List<Int>>,
  margin_kg: Kg,
  max_steps: Int? = none,
}

// With `spares_cargo`, nothing is loaded onto another batch's cargo.
pub fn Problem.new(
  take trip: Trip,
  may_load: Bool,
  margin_kg: Kg = 0,
  spares_cargo: Bool = false,
) -> Problem {
  require margin_kg < trip.barge.balance_limit_kg

  fits = trip.barge.compartments.map(compartment => trip.orders.map(order => {
    takes_load = may_load and not (spares_cargo and compartment.has_other_cargo(order.batch.id))
    some(fit.find(compartment, order.batch, order.max_sulfur_ppm, trip.marks, takes_load)) catch _ {
      none
    }
  }))

  deliverable = List.filled_by(fits.size, at => {
    fits[at].map(found => most_delivered_kg(trip.barge.compartments[at], found, margin_kg))
  })

  Problem { trip, fits, deliverable, margin_kg }
}

// The balance limit, less the margin.
pub fn Problem.lean_limit_kg(self) -> PositiveKg { @trip.barge.balance_limit_kg - @margin_kg }

// Returns the compartments that can serve an order.
pub fn Problem.choices(self, order: Size) -> List<Size> {
  var found = List<Size>()
  for at, fits in @fits {
    if fits[order] is not none { found.push(at) }
  }

  found
}

pub fn Problem.ordered_kg(self, batch_id: BatchId) -> Int {
  @trip.orders.sum(order => if order.batch.id == batch_id { order.kg } else { 0 })
}

// Returns the most that one compartment could deliver within an order's limit.
pub fn Problem.deliverable_kg(self, at: Size, order: Size) -> Int { @deliverable[at][order] }

fn most_delivered_kg(compartment: Compartment, found: Fit?, margin_kg: Kg) -> Int {
  loads = found else return 0
  aboard_kg = if loads.least_load_kg == 0 { compartment.pumpable_kg() } else { 0 }

  // If it's loaded at all, it keeps the margin both at the top and at the bottom.
  most_load_kg = min(loads.most_load_kg, compartment.room_kg() - margin_kg)
  if most_load_kg < loads.least_load_kg { return aboard_kg }
  max(aboard_kg, compartment.fuel.kg + most_load_kg - compartment.unpumpable_kg - margin_kg)
}

// Returns the most of a batch that one compartment could deliver.
pub fn Problem.most_kg(self, at: Size, batch_id: BatchId) -> Int {
  var most_kg = 0
  for position, order in @trip.orders {
    if order.batch.id == batch_id { most_kg = max(most_kg, @deliverable_kg(at, position)) }
  }

  most_kg
}

// One compartment's part in a draft.
pub data Share {
  kg_by_order: List<Int>,
  batch: Batch? = none,  // It's none if the compartment isn't used.
  load_kg: Int = 0,
  misplaced_kg: Int = 0,  // About how much has to move before the compartment keeps the rules.
  waste_kg: Int = 0,      // What the share costs, to choose among drafts that keep them.
  swing_kg: Int = 0,      // The most steps that it takes, times twice the lean limit.
}

// Drawing on one more compartment for a ship is worth it if it saves this much fuel.
const hookup_kg = 1_000

// A kilogram of imbalance at a stop costs this many times less than a kilogram of waste.
const waste_weight = 10

pub fn Problem.share(self, at: Size, take kg_by_order: List<Int>) -> Share {
  compartment = @trip.barge.compartments[at]
  largest = kg_by_order.find_max_by(kg => kg) else panic("a trip has orders")
  if kg_by_order[largest] == 0 { return Share { kg_by_order } }
  batch = @trip.orders[largest].batch
  drawn_kg = kg_by_order.sum()

  // The load covers what's drawn, and may also dilute the leftover. But it's never more than what's
  // drawn and the fill up to the pump's reach and the margin, since that would be fuel that nobody
  // ordered.
  needed_kg = drawn_kg + compartment.unpumpable_kg - compartment.fuel.kg
  allowed_kg = max(needed_kg + @margin_kg, drawn_kg)

  var load_kg = max(needed_kg, 0), misplaced_kg = 0, overflow_kg = 0, hookups = 0
  for order, kg in kg_by_order {
    if kg == 0 { continue }
    hookups += 1
    if @trip.orders[order].batch.id == batch.id and @fits[at][order] is some(loads) {
      load_kg = max(load_kg, min(loads.least_load_kg, allowed_kg))
      misplaced_kg += min(kg, max(loads.least_load_kg - allowed_kg, 0))
      overflow_kg = max(overflow_kg, drawn_kg - @deliverable_kg(at, order))
    } else {
      misplaced_kg += kg
    }
  }

  if load_kg > 0 { load_kg = max(load_kg, needed_kg + @margin_kg) }

  // Another batch's leftover counts twice, which outweighs the fuel that it saves loading.
  foreign_kg = if compartment.fuel.batch_id == batch.id { 0 } else { compartment.fuel.kg }
  waste_kg = load_kg + 2 * foreign_kg + hookups * hookup_kg

  // A load or a hookup accounts for two short steps at most: the one that finishes it, and one that
  // brings the barge back to a limit. Every other step swings it from one limit to the other.
  swing_kg =
    compartment.side.sign.abs() * (load_kg + drawn_kg) + 2 * (hookups + 1) * 2 * @lean_limit_kg()
  Share {
    kg_by_order,
    batch,
    load_kg,
    misplaced_kg: misplaced_kg + overflow_kg,
    waste_kg,
    swing_kg,
  }
}

// A barge that starts past its lean limit may stay there, until anything leans it that way. That's
// a load on its heavy side, or a delivery from the other.
type Tilt { sign: Int, loaded_kg: Int = 0, drawn_by_order: List<Int> }

// It keeps totals of its shares, so that replacing one costs no more than that share does.
pub type Draft {
  pub readonly shares: List<Share>,
  sailing_imbalance_kg: Int,
  imbalance_by_order: List<Int>,  // What each order's fuel adds to the imbalance while it's aboard.
  lean_limit_kg: Int,
  tilt: Tilt?,
  misplaced_kg: Int = 0,
  waste_kg: Int = 0,
  swing_kg: Int = 0,
  excess_swing_kg: Int = 0,
}

// Returns a draft in which nothing is drawn yet.
pub fn Draft.new(problem: Problem) -> Draft {
  trip = problem.trip
  (nothing, imbalance_kg) = (List.filled(trip.orders.size, 0), trip.barge.imbalance_kg())
  is_tilted = imbalance_kg.abs() > problem.lean_limit_kg()
  Draft {
    shares: trip.barge.compartments.map(_ => Share { kg_by_order: nothing }),
    sailing_imbalance_kg: imbalance_kg,
    imbalance_by_order: nothing,
    lean_limit_kg: problem.lean_limit_kg(),
    tilt: if is_tilted {
      Tilt { sign: imbalance_kg.sign(), drawn_by_order: nothing }
    } else {
      none
    },
  }
}

// Returns the share that was there.
pub fn Draft.put(edit self, problem: Problem, at: Size, take share: Share) -> Share {
  sign = problem.trip.barge.compartments[at].side.sign
  previous = @shares[at]
  for order, kg in share.kg_by_order {
    @imbalance_by_order[order] += sign * (kg - previous.kg_by_order[order])
  }

  if edit @tilt is some(tilt) {
    if sign == tilt.sign { tilt.loaded_kg += share.load_kg - previous.load_kg }
    if sign == -tilt.sign {
      for order, kg in share.kg_by_order {
        tilt.drawn_by_order[order] += kg - previous.kg_by_order[order]
      }
    }
  }

  @sailing_imbalance_kg += sign * (share.load_kg - previous.load_kg)
  @misplaced_kg += share.misplaced_kg - previous.misplaced_kg
  @waste_kg += share.waste_kg - previous.waste_kg
  @swing_kg += share.swing_kg - previous.swing_kg
  if problem.max_steps is some(steps) {
    @excess_swing_kg = max(@swing_kg - steps * 2 * @lean_limit_kg, 0)
  }

  replace(edit @shares[at], share)
}

// It's 0 for a draft that keeps the rules.
pub fn Draft.fault_kg(self) -> Int {
  @misplaced_kg + @excess_swing_kg + @imbalance_beyond(@lean_limit_kg) - @excused_kg()
}

// How much of the imbalance past the lean limit the barge began with, added up over the stops. If
// the barge is past that limit, the fault is at most what has leaned it that way.
fn Draft.excused_kg(self) -> Int {
  tilt = @tilt else return 0
  var imbalance_kg = @sailing_imbalance_kg, leaned_kg = tilt.loaded_kg
  var total = max(tilt.sign * imbalance_kg - @lean_limit_kg - leaned_kg, 0)
  for order, kg in @imbalance_by_order {
    imbalance_kg -= kg
    leaned_kg += tilt.drawn_by_order[order]
    total += max(tilt.sign * imbalance_kg - @lean_limit_kg - leaned_kg, 0)
  }

  total
}

// It's lower for a draft that loads less, mixes less, has fewer hookups and stays nearer to level.
pub fn Draft.cost(self) -> Int { waste_weight * @waste_kg + @imbalance_beyond(0) }

// Adds up how far the imbalance passes `limit_kg`, on sailing and after each ship.
fn Draft.imbalance_beyond(self, limit_kg: Int) -> Int {
  var imbalance_kg = @sailing_imbalance_kg
  var total = max(imbalance_kg.abs() - limit_kg, 0)
  for kg in @imbalance_by_order {
    imbalance_kg -= kg
    total += max(imbalance_kg.abs() - limit_kg, 0)
  }

  total
}
