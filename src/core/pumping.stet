// Splits the loading, or one ship's delivery, into steps that keep the barge in balance.
import ./barge { Barge }
import ./fuel { Kg, PositiveKg }

pub table Direction | sign: Int {
  inward            | 1
  outward           | -1
}

pub data Stroke { at: Size, kg: PositiveKg }

// Follows the barge's balance from one stop to the next.
pub type Pump { barge: Barge, imbalance_kg: Int, strokes_left: Size }

pub fn Pump.new(take barge: Barge, max_strokes: Size) -> Pump {
  imbalance_kg = barge.imbalance_kg()
  Pump { barge, imbalance_kg, strokes_left: max_strokes }
}

// Pumps `amounts`, which has one for each compartment, or returns none if the strokes run out. The
// barge has to end within its limit on each side that any of them leans it to. One side then always
// has room, because if all that's left leans the same way, it all fits.
pub fn Pump.run(edit self, direction: Direction, amounts: [Kg]) -> List<Stroke>? {
  var left: List<Kg> = copy amounts, strokes = List<Stroke>()
  while left.any(kg => kg > 0) {
    if @strokes_left == 0 { return none }
    @strokes_left -= 1

    // Finish a compartment if one can be finished, and otherwise take the longest stroke.
    possible =
      List.filled_by(left.size, at => Stroke.of(at, min(left[at], @leeway_kg(direction, at))))
    stroke = possible.filter_map(each => each).max_by(each => (each.kg == left[each.at], each.kg))
      else panic("one side always has room")

    left[stroke.at] -= stroke.kg
    @imbalance_kg += @lean(direction, stroke.at) * stroke.kg
    strokes.push(stroke)
  }

  strokes
}

fn Stroke.of(at: Size, kg: Int) -> Stroke? { Stroke { at, kg: try PositiveKg.of(kg) } }

// What each kilogram that's pumped adds to the imbalance.
fn Pump.lean(self, direction: Direction, at: Size) -> Int {
  direction.sign * @barge.compartments[at].side.sign
}

fn Pump.leeway_kg(self, direction: Direction, at: Size) -> Int {
  lean = @lean(direction, at)
  if lean == 0 { fuel.max_kg } else { @barge.balance_limit_kg - lean * @imbalance_kg }
}
