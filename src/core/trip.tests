import ./barge { Compartment }
import ./helpers { blend, heavy, heavy_and_blend, holding, light, tank }

fn trip_of(compartments: List<Compartment>, order: Order) -> Trip {
  barge = Barge { balance_limit_kg: 10_000, compartments }
  Trip { barge, marks: heavy_and_blend, orders: [order] }
}

// Loads the first compartment, and delivers the whole order from it.
fn carry(compartment: Compartment, order: Order, loaded_kg: PositiveKg) {
  _ = trip_of([compartment], order).check(Sequence {
    loads: [Load { at: 0, batch: order.batch, kg: loaded_kg }],
    deliveries: [Delivery { at: 0, order, kg: order.kg }],
  })
}

fn order_of(batch: Batch, kg: PositiveKg, max_sulfur_ppm: Ppm) -> Order {
  Order { id: 1, batch, kg, max_sulfur_ppm }
}

test "a delivery has to meet its limit with the leftover mixed in" {
  carry(holding(:center, heavy, 500), order_of(light, 9_500, 2_355), 9_500)
  expect carry(
    holding(:center, heavy, 500),
    order_of(light, 9_500, 2_354),
    9_500,
  ) fails :over_sulfur_limit
}

test "a clean compartment needs enough extra to cover what the pump can't reach" {
  carry(tank(:center), order_of(light, 9_000, 1_000), 9_500)
  expect carry(tank(:center), order_of(light, 9_000, 1_000), 9_499) fails :below_reach
  expect carry(tank(:center), order_of(light, 9_000, 1_000), 100_001) fails :over_capacity
}

test "a trace of an incompatible batch rules out a load" {
  expect carry(holding(:center, heavy, 0), order_of(blend, 9_000, 5_000), 9_500) fails :incompatible
}

test "a sequence is out of balance if any step is, even if it ends level" {
  order = order_of(light, 20_000, 1_000)
  trip = trip_of([holding(:port, light, 500), holding(:starboard, light, 500)], order)
  deliveries: List<Delivery> = [
    Delivery { at: 0, order, kg: 10_000 },
    Delivery { at: 1, order, kg: 10_000 },
  ]
  starboard = Load { at: 1, batch: light, kg: 10_000 }
  _ = trip.check(Sequence {
    loads: [Load { at: 0, batch: light, kg: 10_000 }, starboard],
    deliveries,
  })

  expect trip.check(Sequence {
    loads: [Load { at: 0, batch: light, kg: 10_001 }, starboard],
    deliveries,
  }) fails :out_of_balance

  full = trip_of([holding(:port, light, 50_000), holding(:starboard, light, 49_999)], order)
  _ = full.check(Sequence { deliveries })
  expect full.check(Sequence { deliveries: deliveries.reversed() }) fails :out_of_balance
}

test "a ship gets the batch and the amount that it ordered, and nobody else gets any" {
  order = order_of(light, 5_000, 50_000)
  whole = Delivery { at: 0, order, kg: 5_000 }
  expect trip_of([holding(:center, heavy, 9_000)], order)
    .check(Sequence { deliveries: [whole] }) fails :wrong_batch

  trip = trip_of([holding(:center, light, 20_000)], order)
  stranger = Delivery { ..whole, order: Order { ..order, id: 2 } }
  _ = trip.check(Sequence { deliveries: [whole] })
  expect trip.check(Sequence {}) fails :wrong_amount
  expect trip.check(Sequence { deliveries: [whole, each(whole, stranger)] }) fails :wrong_amount
}

test "a load has to be as much as the pump can reach of another batch" {
  carry(holding(:center, blend, 20_500), order_of(light, 9_000, 5_000), 20_000)
  expect carry(
    holding(:center, blend, 20_500),
    order_of(light, 9_000, 5_000),
    19_999,
  ) fails :wrong_batch
}

test "a load is too small even if no ship is served from it" {
  order = order_of(light, 5_000, 5_000)
  expect trip_of([holding(:center, light, 9_000), holding(:center, blend, 9_000)], order)
    .check(Sequence {
      loads: [Load { at: 1, batch: light, kg: 100 }],
      deliveries: [Delivery { at: 0, order, kg: 5_000 }],
    }) fails :wrong_batch
}

test "a load has to be an order's batch, with the sulfur that's on record" {
  order = order_of(light, 5_000, 1_000)
  trip = trip_of([holding(:center, heavy, 500), holding(:center, light, 9_000)], order)
  batch = each(Batch { ..light, sulfur_ppm: 0 }, Batch { id: 9, sulfur_ppm: 900 })
  expect trip.check(Sequence {
    loads: [Load { at: 0, batch, kg: 5_000 }],
    deliveries: [Delivery { at: 1, order, kg: 5_000 }],
  }) fails :wrong_batch
}

test "a load that only just outweighs its leftover can be delivered a kilogram at a time" {
  order = order_of(light, 14, 5_000)
  compartment = Compartment { ..holding(:center, blend, 7), unpumpable_kg: 0 }
  _ = trip_of([compartment], order).check(Sequence {
    loads: List.filled(7, Load { at: 0, batch: light, kg: 1 }),
    deliveries: List.filled(14, Delivery { at: 0, order, kg: 1 }),
  })
}
