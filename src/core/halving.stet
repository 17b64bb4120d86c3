// Drafts a trip by halving every order between the sides, which keeps the barge level however tight
// its balance limit is. The search's moves are slow to get there, since the first few only tip it.
import ./barge { Barge, Side }
import ./draft { Draft, Problem }

// Returns each compartment's place on its own side, from the largest down. Those that share a place
// make a pair.
pub fn ranks(barge: Barge) -> List<Size> {
  var found = List.filled(barge.compartments.size, Size(0))
  by_size = List
    .filled_by(found.size, at => at)
    .sorted_by(at => (-barge.compartments[at].capacity_kg, barge.compartments[at].unpumpable_kg))
  for side in Side.all {
    for rank, at in by_size.filter(at => barge.compartments[at].side == side) { found[at] = rank }
  }

  found
}

// `choices` has the compartments that each order may use, in the order that they're to be filled.
// The draft may still break a rule, if they have too little room or their leftovers differ.
pub fn halve(problem: Problem, choices: [List<Size>]) -> Draft {
  var amounts = problem.fits.map(fits => List.filled(fits.size, 0))
  var odd_side = Side.port
  for order, usable in choices {
    var left_kg: Int = problem.trip.orders[order].kg
    (port, starboard) = (on_side(problem, usable, :port), on_side(problem, usable, :starboard))
    room_kg = min(
      port.sum(at => spare_kg(problem, amounts, at, order)),
      starboard.sum(at => spare_kg(problem, amounts, at, order)),
    )

    half_kg = min(left_kg / 2, room_kg)
    for side in [port, starboard] { left_kg -= pour(problem, edit amounts, side, order, half_kg) }

    // The sides take turns at an odd kilogram, so that those don't add up.
    if left_kg == 1 {
      left_kg -= pour(problem, edit amounts, on_side(problem, usable, odd_side), order, 1)
      odd_side = if odd_side == :port { :starboard } else { :port }
    }

    left_kg -= pour(problem, edit amounts, on_side(problem, usable, :center), order, left_kg)
    left_kg -= pour(problem, edit amounts, usable, order, left_kg)
    amounts[usable[0]][order] += left_kg
  }

  var halved = Draft(problem)
  for at, kg_by_order in amounts { _ = halved.put(problem, at, problem.share(at, kg_by_order)) }
  halved
}

fn on_side(problem: Problem, positions: [Size], side: Side) -> List<Size> {
  positions.filter(at => problem.trip.barge.compartments[at].side == side)
}

// Puts up to `kg` of an order into these compartments, and returns how much of it fitted.
fn pour(
  problem: Problem,
  edit amounts: List<List<Int>>,
  positions: [Size],
  order: Size,
  kg: Int,
) -> Int {
  var poured_kg = 0
  for at in positions {
    part_kg = min(kg - poured_kg, spare_kg(problem, amounts, at, order))
    amounts[at][order] += part_kg
    poured_kg += part_kg
  }

  poured_kg
}

// How much more of an order a compartment could deliver.
fn spare_kg(problem: Problem, amounts: [List<Int>], at: Size, order: Size) -> Int {
  max(problem.deliverable_kg(at, order) - amounts[at].sum(), 0)
}
