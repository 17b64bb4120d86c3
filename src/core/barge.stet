// A barge's compartments, and the rules for pumping fuel in and out of them.
import json { Json }
import sql { Row }
import ./fuel { BatchId, Fuel, Kg, Mark, PositiveKg }

pub table Side | sign: Int {
  port         | -1
  center       | 0
  starboard    | 1
}

pub Side is Json
pub Side is Row

// Why some pumping isn't allowed.
pub table Hazard    | explanation: Literal {
  quarantined       | "the compartment holds incompatible batches, and has to be cleaned"
  incompatible      | "incompatible batches would share the compartment"
  over_capacity     | "the compartment can't hold that much"
  below_reach       | "the pump can't reach that much fuel"
  out_of_balance    | "the sides would differ by more than the balance limit"
  over_sulfur_limit | "a delivery would be over its order's sulfur limit"
  wrong_batch       | "a ship would get another batch than it ordered"
  wrong_amount      | "a ship would get another amount than it's owed"
  order_changed     | "an amendment on another plan has changed its steps"
}

pub Hazard is Json

pub data Compartment {
  side: Side,
  capacity_kg: PositiveKg,
  unpumpable_kg: Kg,  // What stays below the pump's reach.
  fuel: Fuel = Fuel {},
} where fuel.kg <= capacity_kg

pub Compartment is Row

pub fn Compartment.pumpable_kg(self) -> Kg { max(@fuel.kg - @unpumpable_kg, 0) }

pub fn Compartment.room_kg(self) -> Kg { @capacity_kg - @fuel.kg }

// The least of a batch to load before the fuel can be delivered as that batch. There has to be as
// much of it as the pump could reach of the rest, or a ship would mostly get fuel that it didn't
// order.
pub fn Compartment.to_outweigh_kg(self, batch_id: BatchId) -> Kg {
  if @fuel.batch_id != batch_id { return max(@pumpable_kg(), 1) }
  max(@fuel.foreign_kg - @unpumpable_kg - @fuel.kg_of(batch_id), 0)
}

pub fn Compartment.carries(self, batch_id: BatchId) -> Bool { @to_outweigh_kg(batch_id) == 0 }

// A little of other batches within reach, such as a margin leaves, isn't a cargo. That's up to a
// twentieth of the compartment, and this much at most.
const little_kg = 10_000

pub fn Compartment.has_other_cargo(self, batch_id: BatchId) -> Bool {
  @fuel.kg - @fuel.kg_of(batch_id) - @unpumpable_kg > min(@capacity_kg / 20, little_kg)
}

pub fn Compartment.fill(edit self, added: Fuel, marks: [Mark]) {
  claim if succeeds {
    identical(self, Compartment { ..old self, fuel: (old @fuel).mixed_with(added) })
  }

  claim if succeeds { not @fuel.has_clash(marks) }

  if @fuel.has_clash(marks) { fail Hazard.quarantined }
  if added.kg > @room_kg() { fail Hazard.over_capacity }
  mix = @fuel.mixed_with(added)
  if mix.has_clash(marks) { fail Hazard.incompatible }
  @fuel = mix
}

// Returns the fuel that was pumped out.
pub fn Compartment.draw(edit self, kg: PositiveKg, marks: [Mark]) -> Fuel {
  claim succeeds == (old @fuel.kg - kg >= @unpumpable_kg and not (old @fuel).has_clash(marks))
  claim if succeeds { identical(@fuel, (old @fuel).portion(old @fuel.kg - kg)) }

  if @fuel.has_clash(marks) { fail Hazard.quarantined }
  if kg > @pumpable_kg() { fail Hazard.below_reach }
  drawn = @fuel.portion(kg)
  @fuel = @fuel.portion(@fuel.kg - kg)
  drawn
}

pub data Barge { balance_limit_kg: PositiveKg, compartments: List<Compartment> }

// How much heavier the starboard side is. It's negative if the port side is heavier.
pub fn Barge.imbalance_kg(self) -> Int {
  claim result == @kg_on(:starboard) - @kg_on(:port)

  @compartments.sum(compartment => compartment.side.sign * compartment.fuel.kg)
}

pub spec fn Barge.kg_on(self, side: Side) -> Int {
  @compartments.sum(compartment => if compartment.side == side { compartment.fuel.kg } else { 0 })
}

pub fn Barge.is_balanced(self) -> Bool { @imbalance_kg().abs() <= @balance_limit_kg }

pub fn Barge.total_kg(self) -> Int { @compartments.sum(compartment => compartment.fuel.kg) }

// Returns the barge after a transfer between two positions in `compartments`. A barge that's
// already out of balance may be brought nearer to level, so that the crew can always start to mend
// it.
pub fn Barge.after_transfer(self, from: Size, to: Size, kg: PositiveKg, marks: [Mark]) -> Barge {
  require from < @compartments.size, to < @compartments.size, from != to
  spec source = @compartments[from]
  spec target = @compartments[to]
  claim if succeeds { result.total_kg() == @total_kg() }

  // Just those kilograms move, and only from within the pump's reach.
  claim if succeeds {
    result.compartments.size == @compartments.size
      and result.compartments[from].fuel.kg == source.fuel.kg - kg >= source.unpumpable_kg
      and result.compartments[to].fuel.kg == target.fuel.kg + kg <= target.capacity_kg
      and every at in 0..@compartments.size {
        at == from or at == to or identical(result.compartments[at], @compartments[at])
      }
  }

  claim if succeeds {
    result.imbalance_kg().abs() <= max(@balance_limit_kg, @imbalance_kg().abs())
  }

  // What moves and what stays each have at least the source's sulfur content.
  claim if succeeds {
    (result.compartments[to].fuel.sulfur_mg - target.fuel.sulfur_mg) * source.fuel.kg
        >= source.fuel.sulfur_mg * kg
      and result.compartments[from].fuel.sulfur_mg * source.fuel.kg
        >= source.fuel.sulfur_mg * (source.fuel.kg - kg)
  }

  // A measurement may yet find that it came short, so it's no part of the target's leftover.
  claim if succeeds { result.compartments[to].fuel.has_leftover_of(target.fuel) }

  // No sulfur and no trace goes missing, and nothing incompatible meets.
  claim if succeeds {
    result.compartments[from].fuel.sulfur_mg + result.compartments[to].fuel.sulfur_mg
      >= source.fuel.sulfur_mg + target.fuel.sulfur_mg
  }

  claim if succeeds {
    every id: BatchId {
      result.compartments[from].fuel.traces.has(id) == source.fuel.traces.has(id)
        and result.compartments[to].fuel.traces.has(id) == is_in_either(id, source, target)
    }
  }

  claim if succeeds {
    every mark in marks {
      not (is_in_either(mark.batch_id, source, target)
        and is_in_either(mark.other_id, source, target))
    }
  }

  // No fuel turns into another batch, beyond a kilogram of rounding.
  claim if succeeds {
    every id: BatchId {
      result.compartments[from].fuel.kg_of(id) + result.compartments[to].fuel.kg_of(id)
        <= source.fuel.kg_of(id) + target.fuel.kg_of(id) + 1
    }
  }

  var after = self
  var moved = after.compartments[from].draw(kg, marks)

  // A little fuel doesn't change what a larger cargo is delivered as.
  if kg < @compartments[to].pumpable_kg() {
    moved = moved.going_by(@compartments[to].fuel.batch_id)
  }

  after.compartments[to].fill(moved, marks)

  (before_kg, after_kg) = (@imbalance_kg(), after.imbalance_kg())
  if after_kg < min(before_kg, -@balance_limit_kg) or after_kg > max(before_kg, @balance_limit_kg) {
    fail Hazard.out_of_balance
  }

  after
}

spec fn is_in_either(id: BatchId, first: Compartment, second: Compartment) -> Bool {
  first.fuel.traces.has(id) or second.fuel.traces.has(id)
}
