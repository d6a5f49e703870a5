// Spreads labels out along an axis, so that none of them overlap.

// Where a label would be centred along an axis, and how much room it needs on each side.
pub data Slot { at: F64, reach: F64 }

// Returns a centre for each label, near its own place, so that none overlap. They only pass `end`
// if they can't all fit before it.
pub fn spread(slots: [Slot], end: F64) -> List<F64> {
  // Halfway between pushing every label back and pushing every label on, a crowd stays centred.
  wanted = slots.map(slot => slot.at)
  back = pushed_back(slots, wanted, F64.infinity())
  on = pushed_on(slots, wanted, -F64.infinity())
  centred = List.filled_by(slots.size, i => (back[i] + on[i]) / 2.0)
  pushed_on(slots, pushed_back(slots, centred, end), 0.0)
}

fn pushed_back(slots: [Slot], take centres: List<F64>, end: F64) -> List<F64> {
  var limit = end
  for i, slot in reverse slots {
    centres[i] = min(centres[i], limit - slot.reach)
    limit = centres[i] - slot.reach
  }

  centres
}

fn pushed_on(slots: [Slot], take centres: List<F64>, start: F64) -> List<F64> {
  var limit = start
  for i, slot in slots {
    centres[i] = max(centres[i], limit + slot.reach)
    limit = centres[i] + slot.reach
  }

  centres
}
