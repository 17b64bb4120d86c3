// A trip's orders and pumping sequence, and the check that every sequence has to pass.
import ./barge { Barge, Hazard }
import ./fuel { Batch, BatchId, Fuel, Kg, Mark, PositiveKg, Ppm }
import ./safety
import ./trip_proof { agrees }

// `kg` is what the ship is still owed.
pub data Order { id: Int, batch: Batch, kg: PositiveKg, tolerance_kg: Kg = 0, max_sulfur_ppm: Ppm }

// The barge calls at the ships in the order of `orders`.
pub data Trip { barge: Barge, marks: List<Mark>, orders: List<Order> }

// In both of these, `at` is the compartment's position on the barge.
pub data Load { at: Size, batch: Batch, kg: PositiveKg }
pub data Delivery { at: Size, order: Order, kg: PositiveKg }

// One compartment is pumped at a time, and the barge loads everything before it sails.
pub data Sequence { loads: List<Load> = [], deliveries: List<Delivery> = [] }

pub fn pump_in(edit barge: Barge, load: Load, marks: [Mark]) {
  require load.at < barge.compartments.size
  claim if succeeds { trip_proof.is_pumped_in(old barge, barge, load, marks) }

  // A measurement may find that any of this batch's steps came short, and not only the last.
  claim if succeeds {
    (was, now) = ((old barge).compartments[load.at].fuel, barge.compartments[load.at].fuel)
    now.loaded_kg == load.kg + if was.batch_id == load.batch.id { was.loaded_kg } else { 0 }
  }

  barge.compartments[load.at].fill(Fuel.load_of(load.batch, load.kg), marks)
  if not barge.is_balanced() { fail Hazard.out_of_balance }
}

pub fn pump_out(edit barge: Barge, delivery: Delivery, marks: [Mark]) {
  require delivery.at < barge.compartments.size
  claim if succeeds { trip_proof.is_pumped_out(old barge, barge, delivery, marks) }

  is_the_batch = barge.compartments[delivery.at].carries(delivery.order.batch.id)
  drawn = barge.compartments[delivery.at].draw(delivery.kg, marks)
  if not is_the_batch { fail Hazard.wrong_batch }
  if not drawn.meets(delivery.order.max_sulfur_ppm) { fail Hazard.over_sulfur_limit }
  if not barge.is_balanced() { fail Hazard.out_of_balance }
}

// Only a sequence that has passed `check` can be saved as a plan.
pub check Checked { pub sequence: Sequence }

pub fn Trip.check(self, sequence: Sequence) -> Checked {
  claim if succeeds {
    result.sequence == sequence and safety.is_safe(self, sequence)
  }

  // The trip only has the marks and the sulfur of batches that are aboard or ordered.
  if not sequence.loads.all(load => @orders.any(order => order.batch == load.batch)) {
    fail Hazard.wrong_batch
  }

  var barge = copy @barge
  @load_all(edit barge, sequence.loads)

  // A load may take several steps, so it's only on sailing that it has to outweigh the leftover.
  for load in sequence.loads {
    if not barge.compartments[load.at].carries(load.batch.id) { fail Hazard.wrong_batch }
  }

  @deliver_all(edit barge, sequence.loads, sequence.deliveries)

  is_ordered = sequence.deliveries.all(delivery => @orders.has(delivery.order))
  is_complete = @orders.all(order => delivered_kg(sequence.deliveries, order) == order.kg)
  if not (is_ordered and is_complete) { fail Hazard.wrong_amount }
  Checked { sequence }
}

fn Trip.load_all(self, edit barge: Barge, loads: [Load]) {
  proved require agrees(barge, @barge, [], [])
  claim if succeeds { agrees(barge, @barge, loads, []) }
  claim if succeeds {
    every step in 0..loads.size { safety.is_safe_load(self, loads[..step + 1], loads[step]) }
  }

  for done, load in loads {
    // The barge matches the sums over the steps so far, so a test of one is a test of the other.
    invariant agrees(barge, @barge, loads[..done], [])

    spec before = barge
    pump_in(edit barge, load, @marks)
    proof trip_proof.after_load(self, before, barge, loads[..done], load)
  }
}

fn Trip.deliver_all(self, edit barge: Barge, loads: [Load], deliveries: [Delivery]) {
  proved require agrees(barge, @barge, loads, [])
  claim if succeeds {
    every step in 0..deliveries.size {
      safety.is_safe_delivery(self, loads, deliveries[..step + 1], deliveries[step])
    }
  }

  for done, delivery in deliveries {
    invariant agrees(barge, @barge, loads, deliveries[..done])  // As in load_all.

    spec before = barge
    pump_out(edit barge, delivery, @marks)
    proof trip_proof.after_delivery(self, before, barge, loads, deliveries[..done], delivery)
  }
}

fn delivered_kg(deliveries: [Delivery], order: Order) -> Int {
  deliveries.sum(delivery => if delivery.order == order { delivery.kg } else { 0 })
}
