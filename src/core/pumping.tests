import ./barge { Side }
import ./helpers { tank }

fn pump_for(sides: [Side], balance_limit_kg: PositiveKg, max_strokes: Size) -> Pump {
  Pump(Barge { balance_limit_kg, compartments: sides.map(side => tank(side)) }, max_strokes)
}

test "the sides take turns, each for as long as the limit allows" {
  var pump = pump_for([:port, :starboard, :center], 10_000, 5)
  strokes = pump.run(:inward, [30_000, 30_000, 50_000]) else panic("five strokes are enough")
  expect strokes.map(stroke => (stroke.at, stroke.kg))
    == [(2, 50_000), (0, 10_000), (1, 20_000), (0, 20_000), (1, 10_000)]
  expect pump.run(:outward, [0, 0, 1]) is none
}

type Small = Int where 0 <= it <= 300
type Slack = Int where 1 <= it <= 40

test "any amounts that end in balance are pumped in full, and in balance" (
  shares: List<(Side, Small)>,
  slack: Slack,
  direction: Direction,
) {
  limit = max(slack, shares.sum(((side, kg)) => side.sign * kg).abs())
  var pump = pump_for(shares.map(share => share.0), limit, 100_000)
  var left: List<Kg> = shares.map(share => share.1), imbalance_kg = 0
  for stroke in pump.run(direction, left) else panic("there are strokes to spare") {
    left[stroke.at] -= stroke.kg
    imbalance_kg += shares[stroke.at].0.sign * stroke.kg
    expect imbalance_kg.abs() <= limit
  }

  expect left.all(kg => kg == 0)
}
