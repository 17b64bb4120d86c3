// A trip's orders and pumping sequence, and the check that every sequence has to pass.
import ./barge { Barge, Hazard }
import ./fuel { Batch, BatchId, Fuel, Mark, PositiveKg, Ppm }

// `kg` is what the ship is still owed.
pub data Order { id: Int, batch: Batch, kg: PositiveKg, max_sulfur_ppm: Ppm }

// The barge calls at the ships in the order of `orders`.
pub data Trip { barge: Barge, marks: List<Mark>, orders: List<Order> }

// In both of these, `at` is the compartment's position on the barge.
pub data Load { at: Size, batch: Batch, kg: PositiveKg }
pub data Delivery { at: Size, order: Order, kg: PositiveKg }

// One compartment is pumped at a time, and the barge loads everything before it sails.
pub data Sequence { loads: List<Load> = [], deliveries: List<Delivery> = [] }

pub fn pump_in(edit barge: Barge, load: Load, marks: [Mark]) {
  require load.at < barge.compartments.size

  barge.compartments[load.at].fill(Fuel.of(load.batch, load.kg), marks)
  if not barge.is_balanced() { fail Hazard.out_of_balance }
}

// Returns the fuel that the ship gets.
pub fn pump_out(edit barge: Barge, delivery: Delivery, marks: [Mark]) -> Fuel {
  require delivery.at < barge.compartments.size

  drawn = barge.compartments[delivery.at].draw(delivery.kg, marks)
  if drawn.batch_id != delivery.order.batch.id { fail Hazard.wrong_batch }
  if not drawn.meets(delivery.order.max_sulfur_ppm) { fail Hazard.over_sulfur_limit }
  if not barge.is_balanced() { fail Hazard.out_of_balance }
  drawn
}

// Only a sequence that has passed `check` can be saved as a plan, or followed.
pub check Checked { pub sequence: Sequence }

pub fn Trip.check(self, take sequence: Sequence) -> Checked {
  var barge = copy @barge
  for load in sequence.loads { pump_in(edit barge, load, @marks) }
  for delivery in sequence.deliveries { _ = pump_out(edit barge, delivery, @marks) }

  is_ordered = sequence.deliveries.all(delivery => @orders.has(delivery.order))
  is_complete = @orders.all(order => delivered_kg(sequence.deliveries, order) == order.kg)
  if not (is_ordered and is_complete) { fail Hazard.wrong_amount }
  Checked { sequence }
}

fn delivered_kg(deliveries: [Delivery], order: Order) -> Int {
  deliveries.sum(delivery => if delivery.order == order { delivery.kg } else { 0 })
}
