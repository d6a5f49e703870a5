// Finds room for a label among the lines and dots that have been plotted.
import ./drawing { Spot }

pub const clearance = 0.3  // between a label and whatever is plotted

// A straight piece of a plotted line, or a dot if both its ends are the same. `radius` is half of
// its thickness.
pub data Stroke { from: Spot, to: Spot, radius: F64 }

// Returns the left and right ends of the part that comes close to the strip from `top` to `bottom`.
fn Stroke.span_in(self, top: F64, bottom: F64) -> (F64, F64)? {
  reach = @radius + clearance
  (from, to) = (@from, @to)
  low = max(min(from.y, to.y), top - reach)
  high = min(max(from.y, to.y), bottom + reach)
  if low > high { return none }

  (a, b) = if from.y == to.y { (from.x, to.x) } else { (@x_at(low), @x_at(high)) }
  (min(a, b) - reach, max(a, b) + reach)
}

fn Stroke.x_at(self, y: F64) -> F64 {
  @from.x + (@to.x - @from.x) * (y - @from.y) / (@to.y - @from.y)
}

// Returns how far to the right a rectangle has to move so that it covers none of the strokes.
pub fn shift_to_clear(all: [Stroke], top_left: Spot, bottom_right: Spot) -> F64 {
  spans = all.filter_map(stroke => stroke.span_in(top_left.y, bottom_right.y))
  var shift = 0.0
  for (left, right) in spans.sorted_by(span => span.0) {
    if left < bottom_right.x + shift { shift = max(shift, right - top_left.x) }
  }

  shift
}
