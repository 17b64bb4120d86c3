// Any number of loads and transfers may come short before the crew measures their compartment.
import ./barge { Barge }
import ./fuel { BatchId, Fuel, Ppm }
import ./helpers { Which, batches, heavy, measure, tank }
import ./trip { Load }

type Amount = Int where 0 <= it <= 2_000
type Booked = Int where 1 <= it <= 2_000
type Percent = Int where 0 <= it <= 100

// A transfer comes from a cargo with a little of the heavy batch in it, so its ppm isn't whole.
data Inflow { is_load: Bool, batch: Which, kg: Booked }

fn leftover(batch: Which, kg: Amount) -> Fuel { measure(Fuel {}, kg, batches[batch].id) }

fn id_of(named: Which?) -> BatchId? { named.map(which => batches[which].id) }

// Books the inflow, and returns its real ppm.
fn take_in(edit books: Fuel, inflow: Inflow) -> F64 {
  batch = batches[inflow.batch]
  cargo = Fuel.of(heavy, 1).mixed_with(Fuel.of(batch, 6_999))
  compartments = [books, cargo].map(fuel => tank(:center, fuel, 1_000_000))
  var barge = Barge { balance_limit_kg: 1, compartments }
  if inflow.is_load {
    trip.pump_in(edit barge, Load { at: 0, batch, kg: inflow.kg }, [])
  } else {
    barge = barge.after_transfer(1, 0, inflow.kg, [])
  }

  books = copy barge.compartments[0].fuel
  if inflow.is_load { F64(batch.sulfur_ppm) } else { F64(cargo.sulfur_mg) / 7_000.0 }
}

// The crew may first enter too much, and may name any batch.
type Mishap = short(Inflow, came: Percent) | measure(excess_kg: Amount, named: Which?)
type Mishaps = List<Mishap> where it.size <= 12

test "whichever came short, a measurement leaves the books with all of the sulfur that's there" (
  start: (Which, Amount),
  mishaps: Mishaps,
) {
  var books = leftover(start.0, start.1)
  var real_kg: Int = start.1, real_mg = F64(start.1 * batches[start.0].sulfur_ppm)
  for mishap in mishaps + [Mishap.measure(0, none)] {
    match mishap {
      :short(inflow, came) => {
        came_kg = inflow.kg * came / 100
        real_kg += came_kg
        real_mg += F64(came_kg) * take_in(edit books, inflow)
      }
      :measure(excess_kg, named) => {
        if excess_kg > 0 { books = measure(books, books.kg + excess_kg) }
        books = measure(books, real_kg, id_of(named))
        expect F64(books.sulfur_mg) >= real_mg - 0.01  // That allows for a float's error.
      }
    }
  }
}

// The rule in README.md, a kilogram at a time. It calls nothing of the core's.
data Model {
  kg: Int,
  sulfur_mg: F64,
  taken_ppm: List<F64> = [],
  held_up: Int = 0,  // How often it has kept sulfur only because that never falls.
}

fn Model.lose(edit self, missing_kg: Int) {
  if missing_kg == 0 { return }
  start_ppm = @sulfur_mg / F64(@kg)
  @taken_ppm.sort_by(ppm => -ppm)
  for _ in 0..missing_kg {
    @sulfur_mg -= @taken_ppm.pop() else (@sulfur_mg / F64(@kg))
    @kg -= 1
  }

  if @sulfur_mg < start_ppm * F64(@kg) - 0.01 { @held_up += 1 }
  @sulfur_mg = max(@sulfur_mg, start_ppm * F64(@kg))
}

type Event = take_in(Inflow) | lose(Percent) | draw(Percent) | sample(Ppm)
type Events = List<Event> where it.size <= 12

fn expect_as_modeled(start: (Which, Amount), events: Events) {
  var books = leftover(start.0, start.1)
  var model = Model { kg: start.1, sulfur_mg: F64(start.1 * batches[start.0].sulfur_ppm) }
  for event in events {
    match event {
      :take_in(inflow) => {
        ppm = take_in(edit books, inflow)
        model.kg += inflow.kg
        model.sulfur_mg += F64(inflow.kg) * ppm
        model.taken_ppm.grow_by(inflow.kg, ppm)
      }
      :lose(percent) => {
        model.lose(model.kg * percent / 100)
        books = measure(books, model.kg)
      }
      :draw(percent) => {
        var compartment = tank(:center, books, 1_000_000)
        kg = compartment.pumpable_kg() * percent / 100
        if kg == 0 { continue }
        _ = compartment.draw(kg, [])
        books = compartment.fuel
        model.taken_ppm.clear()
        model.lose(kg)
      }
      :sample(ppm) => {
        model = Model { kg: model.kg, sulfur_mg: F64(model.kg * ppm) }
        books = measure(books, model.kg, sulfur_ppm: ppm)
      }
    }

    // The books round up by a milligram at each event, and again for what's missing beyond the
    // intakes. An intake's rounding goes when it does, and may come out of sulfur that was held up.
    expect books.kg == model.kg
    expect -0.1 - F64(model.held_up)
      <= F64(books.sulfur_mg) - model.sulfur_mg
      <= F64(2 * events.size)
  }
}

test "what's missing comes off what was taken in since a draw or a sample, cleanest first" (
  start: (Which, Amount),
  events: Events,
) {
  expect_as_modeled(start, events)
}

fn transfer_of(batch: Which, kg: Booked) -> Event { :take_in(Inflow { is_load: false, batch, kg }) }

test "that includes a shortfall that's rounded twice, and one after the sulfur was held up" {
  expect_as_modeled((1, 507), [transfer_of(2, 3), :lose(2)])
  expect_as_modeled((1, 11), [transfer_of(1, 24), :lose(20), transfer_of(0, 1_672), :lose(1)])
}

type Inflows = List<Inflow> where it.size <= 6

test "a batch's new sulfur does the same just before a short measurement as just after it" (
  start: (Which, Amount),
  inflows: Inflows,
  retested: (Which, Ppm),
  left: Percent,
) {
  var books = leftover(start.0, start.1), entered = copy batches
  for inflow in inflows { _ = take_in(edit books, inflow) }

  (batch, sulfur_ppm, kg) = (batches[retested.0], retested.1, books.kg * left / 100)
  entered[retested.0].sulfur_ppm = sulfur_ppm
  before = measure(books.after_new_sulfur(batch, sulfur_ppm), kg, entered: entered)
  after = measure(books, kg).after_new_sulfur(batch, sulfur_ppm)
  expect before.sulfur_mg >= after.sulfur_mg and before.last_ppm() >= after.last_ppm()

  // A rise that would make some of the fuel more than all sulfur stops there.
  if heavy.sulfur_ppm + sulfur_ppm - batch.sulfur_ppm <= fuel.max_ppm { expect before == after }
}

type Entry = take_in(Inflow) | measure(left: Percent, named: Which?) | lower(Which, Percent)
type Entries = List<Entry> where it.size <= 12

test "no run of short loads, names and lowered batches makes fuel dirtier than all that went in" (
  start: (Which, Amount),
  entries: Entries,
) {
  var books = leftover(start.0, start.1), entered = copy batches
  var worst_ppm = F64(batches[start.0].sulfur_ppm)
  for entry in entries {
    match entry {
      :take_in(inflow) => worst_ppm = max(worst_ppm, take_in(edit books, inflow))
      :measure(left, named) => {
        books = measure(books, books.kg * left / 100, id_of(named), entered: entered)
        if named is some(which) { worst_ppm = max(worst_ppm, F64(entered[which].sulfur_ppm)) }
      }
      :lower(which, percent) => {
        sulfur_ppm = entered[which].sulfur_ppm * percent / 100
        books = books.after_new_sulfur(entered[which], sulfur_ppm)
        entered[which].sulfur_ppm = sulfur_ppm
      }
    }

    // The books round up by a milligram at each entry, and a name rounds up to a whole ppm.
    expect F64(books.sulfur_mg) <= worst_ppm.ceil() * F64(books.kg) + F64(entries.size)
  }
}
