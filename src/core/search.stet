// Looks for a draft that keeps the rules, by simulated annealing. The problem is a kind of bin
// packing, so the search is bounded, and may miss a draft that exists. Its seed is fixed, so the
// same problem always gets the same answer.
import random { Rng }
import ./barge { Side }
import ./draft { Draft, Problem }
import ./fuel { BatchId }
import ./halving

type Goal = mend | polish

type Search {
  problem: Problem,
  anywhere: List<List<Size>>,  // The compartments that can serve each order.
  choices: List<List<Size>>,   // Those that it may be moved to for now.
  rng: Rng,
}

// A small trip is best served by many fresh starts, and a large one by a long attempt. So after the
// short attempts, each is twice as long as the last.
const short_attempts = 65
const long_attempts = 7
const polishing_moves = 60_000

// One short attempt in this many is followed by another, from orders that are halved.
const halving_period = 8
const deals_per_halving = 20

// Mending starts at a heat of the mean order divided by one of these, so that it suits orders of
// any size. The cool one lets little more than a small part of an order go astray, which keeps the
// draft's shape. The hot one now and then lets a large part, which can get it out of a dead end.
const cool_divisor = 80.0
const hot_divisor = 8.0

// Every order needs a compartment that can serve it.
pub fn find(take problem: Problem) -> Draft? {
  tested claim if result is some(found) { found.fault_kg() == 0 }

  var scattered = Search(problem, 1), halved = Search(problem, 2)
  short_moves = 2_000 + 4 * problem.fits.size * problem.trip.orders.size
  for attempt in 1..=short_attempts + long_attempts {
    moves = short_moves << max(attempt - short_attempts, 0)

    // Heat frees a small trip from a dead end, and keeps a large one from settling.
    is_hot = attempt % 2 == 1
    if scattered.attempt(scattered.scatter(), moves, is_hot) is some(found) { return found }

    if attempt % halving_period == 1 and attempt <= short_attempts {
      if halved.attempt(halved.halve(), moves, false) is some(found) { return found }
    }
  }

  none
}

fn Search.new(take problem: Problem, seed: Int) -> Search {
  anywhere = List.filled_by(problem.trip.orders.size, order => problem.choices(order))
  Search { problem, anywhere, choices: anywhere, rng: random.new(seed) }
}

// Mends a draft and polishes it, or returns none if it still breaks a rule.
fn Search.attempt(edit self, take found: Draft, moves: Int, is_hot: Bool) -> Draft? {
  mean_kg = F64(@problem.trip.orders.sum(order => order.kg)) / F64(@choices.size)

  // It first keeps each batch to the compartments that it was dealt.
  @anneal(edit found, :mend, moves, mean_kg / cool_divisor)
  @choices = @anywhere
  @anneal(edit found, :mend, moves, mean_kg / if is_hot { hot_divisor } else { cool_divisor })
  if found.fault_kg() > 0 { return none }

  @anneal(edit found, :polish, polishing_moves, mean_kg)
  found
}

// Goes through `positions`, and gives each compartment to the batch that's shortest of
// room on that side. Moves alone are slow to free a compartment that one batch has spread into and
// another needs. An order that's dealt nothing that it can use keeps all of its choices.
fn Search.deal(edit self, positions: [Size]) {
  batch_ids = Set.of(@problem.trip.orders.map(order => order.batch.id)).keys()
  var owners = Map<Int, BatchId>(), dealt_kg = Map<(BatchId, Side), Int>()
  for at in positions {
    side = @problem.trip.barge.compartments[at].side
    takers = batch_ids.filter(id => @problem.most_kg(at, id) > 0)
    owner = takers.min_by(
      id => F64((dealt_kg.get((id, side)) else 0) + 1) / F64(@problem.ordered_kg(id))
    ) else continue
    owners[at] = owner
    dealt_kg.get_or_insert((owner, side), 0) += @problem.most_kg(at, owner)
  }

  for position, order in @problem.trip.orders {
    dealt = @anywhere[position].filter(at => owners.get(at) == order.batch.id)
    @choices[position] = if dealt.is_empty() { @anywhere[position] } else { dealt }
  }
}

fn Search.shuffled(edit self) -> List<Size> {
  var positions = List.filled_by(@problem.fits.size, at => Size(at))
  @rng.shuffle(edit positions)
  positions
}

// Deals the compartments in pairs of like size, several times over, and halves the orders over the
// deal that leaves the least to mend.
fn Search.halve(edit self) -> Draft {
  ranks = halving.ranks(@problem.trip.barge)
  deals = List.filled_by(deals_per_halving, _ => {
    turns = @shuffled()
    @deal(List.filled_by(ranks.size, at => Size(at)).sorted_by(at => turns[ranks[at]]))
    choices = @choices.map(dealt => dealt.sorted_by(at => ranks[at]))
    (halving.halve(@problem, choices), choices)
  })

  (halved, choices) = deals.min_by(deal => deal.0.fault_kg()) else panic("there's a deal")
  @choices = choices
  halved
}

// Deals the compartments in a random order, and puts each order whole into one of them.
fn Search.scatter(edit self) -> Draft {
  @deal(@shuffled())
  var scattered = Draft(@problem)
  for order in 0..@choices.size {
    at = @choose(order)
    var amounts = scattered.shares[at].kg_by_order
    amounts[order] = @problem.trip.orders[order].kg
    _ = scattered.put(@problem, at, @problem.share(at, amounts))
  }

  scattered
}

fn Search.choose(edit self, order: Size) -> Size {
  @choices[order][@rng.below(@choices[order].size)]
}

// Makes random moves, and undoes those that make the draft worse by more than a tolerance. That
// falls from about `heat` to nothing. Polishing also undoes any move that breaks a rule.
fn Search.anneal(edit self, edit draft: Draft, goal: Goal, moves: Int, heat: F64) {
  var score = goal.score(draft)
  for done in 0..moves {
    if goal == :mend and score == 0 { return }
    move = @propose(draft) else continue
    from_before = draft.put(@problem, move.from, @problem.share(move.from, take move.from_amounts))
    to_before = draft.put(@problem, move.to, @problem.share(move.to, take move.to_amounts))

    tolerance = heat * (1.0 - F64(done) / F64(moves)).powi(4) * -(1.0 - @rng.float()).ln()
    new_score = goal.score(draft)
    if F64(new_score - score) <= tolerance and (goal == :mend or draft.fault_kg() == 0) {
      score = new_score
    } else {
      _ = draft.put(@problem, move.from, from_before)
      _ = draft.put(@problem, move.to, to_before)
    }
  }
}

fn Goal.score(self, draft: Draft) -> Int {
  match self {
    :mend => draft.fault_kg()
    :polish => draft.cost()
  }
}

// New amounts for two compartments. Each order's total stays as it was.
type Move { from: Size, to: Size, from_amounts: List<Int>, to_amounts: List<Int> }

fn Move.shift(edit self, order: Size, kg: Int) {
  @from_amounts[order] -= kg
  @to_amounts[order] += kg
}

// Of every ten moves, one is a trade, one empties a compartment, three are exchanges and the rest
// are shifts. The last two kinds move part of an order, and are the commonest since only they can
// close in on an exact fit. An exchange can do that between compartments that are full. The first
// two change a compartment's batch in one move, which is needed at times but usually undone.
const move_odds = 10
const trade_odds = 1
const emptying_odds = 1
const exchange_odds = 3

fn Search.propose(edit self, draft: Draft) -> Move? {
  order = @rng.below(@choices.size)
  from = @pick(draft.shares.size, at => draft.shares[at].kg_by_order[order] > 0)
    else panic("every order is somewhere")
  to = @choose(order)
  if from == to { return none }

  var move = Move {
    from,
    to,
    from_amounts: draft.shares[from].kg_by_order,
    to_amounts: draft.shares[to].kg_by_order,
  }

  roll = @rng.below(move_odds)
  if roll < trade_odds {
    // The compartments trade everything.
    swap(edit move.from_amounts, edit move.to_amounts)
  } else if roll < trade_odds + emptying_odds {
    // One is emptied into the other.
    for each_order in 0..@choices.size { move.shift(each_order, move.from_amounts[each_order]) }
  } else {
    // Some of one order shifts, and in an exchange as much of another shifts back.
    kg = @portion(move.from_amounts[order])
    if roll < trade_odds + emptying_odds + exchange_odds
        and @pick(@choices.size, other => other != order and move.to_amounts[other] > 0)
          is some(other) {
      move.shift(other, -min(kg, move.to_amounts[other]))
    }

    move.shift(order, kg)
  }

  move
}

// Returns a position below `count` that passes the test, looking from a random place.
fn Search.pick(edit self, count: Size, is_wanted: fn(Size) -> Bool) -> Size? {
  start = @rng.below(count)
  for offset in 0..count {
    at = (start + offset) % count
    if is_wanted(at) { return at }
  }

  none
}

// All of `kg`, half of it, or a part of any magnitude, so that a search can close in on an exact
// fit.
fn Search.portion(edit self, kg: Int) -> Int {
  match @rng.below(6) {
    0 | 1 => kg
    2 => kg.ceil_div(2)
    3 => @rng.between(1, kg)
    else => F64(kg).pow(@rng.float()).to_int_clamped(1, kg)
  }
}
