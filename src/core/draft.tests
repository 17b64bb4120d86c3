import ./barge { Barge, Compartment }
import ./helpers { blend, heavy, holding, light, tank }
import ./trip { Order }

// The orders are for 10 t each: light at 2,355 ppm, light at 5,000 ppm and blend at 5,000 ppm.
fn problem_with(compartments: List<Compartment>) -> Problem {
  orders: List<Order> = [
    Order { id: 1, batch: light, kg: 10_000, max_sulfur_ppm: 2_355 },
    Order { id: 2, batch: light, kg: 10_000, max_sulfur_ppm: 5_000 },
    Order { id: 3, batch: blend, kg: 10_000, max_sulfur_ppm: 5_000 },
  ]
  Problem(Trip { barge: Barge { balance_limit_kg: 6_000, compartments }, marks: [], orders }, true)
}

test "a share loads what's drawn, less what's aboard and within reach" {
  problem = problem_with([tank(:port), holding(:port, light, 4_500), holding(:port, light, 50_000)])
  expect [0, 1, 2].map(at => problem.share(at, [10_000, 0, 0]).load_kg) == [10_500, 6_000, 0]
}

test "orders that share a compartment dilute its leftover together" {
  problem = problem_with([holding(:port, heavy, 500)])
  expect problem.share(0, [9_000, 0, 0]).misplaced_kg == 500
  expect problem.share(0, [9_000, 500, 0]).misplaced_kg == 0
}

test "a second batch and an overflow are misplaced" {
  problem = problem_with([tank(:port, capacity_kg: 15_000)])
  expect problem.share(0, [0, 10_000, 300]).misplaced_kg == 300
  expect problem.share(0, [10_000, 10_000, 0]).misplaced_kg == 5_500
}

test "a draft that sails level is at fault if a delivery tips it" {
  problem = problem_with([holding(:port, light, 500), holding(:starboard, light, 500)])
  var draft = Draft(problem)
  _ = draft.put(problem, 0, problem.share(0, [10_000, 0, 0]))
  _ = draft.put(problem, 1, problem.share(1, [0, 10_000, 0]))
  expect draft.fault_kg() == 4_000

  for at in 0..2 {
    _ = draft.put(problem, at, problem.share(at, [5_000, 5_000, 0]))
  }

  expect draft.fault_kg() == 0
}
