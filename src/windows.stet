// Divides a warm-up into an opening, windows that double in length, and a closing stretch. The
// lengths for an ordinary warm-up are close to Stan's.

// The opening lets a chain find the bulk of the target, since draws on the way in say little about
// its scales. A descent has already done most of that.
const usual_opening = 75
const opening_after_descent = 15
const max_opening_percent = 15  // This leaves a short warm-up most of its draws.

// Fewer draws would give too noisy an estimate. This one only has to make the next window cheaper.
const first_window = 25

// The closing stretch gives the step size time to settle on the last scales. It takes at most a
// third of a short warm-up, and grows to a tenth of a long one.
const usual_closing = 50
const max_closing_divisor = 3
const min_closing_divisor = 10

// The draws from `start` up to but not including `end`.
pub data Window { start: Int, end: Int }

// The window that a draw is in, in a warm-up of this length. If there was a descent, `arrival` is
// the index after it, and the windows are fitted into what's left.
pub fn window_around(index: Size, length: Size, arrival: Size) -> Window? {
  left = length - arrival
  full_opening = if arrival == 0 { usual_opening } else { opening_after_descent }
  first_start = arrival + min(full_opening, left * max_opening_percent / 100)
  closing = max(min(usual_closing, left / max_closing_divisor), left / min_closing_divisor)
  last_end = length - closing
  if not (first_start <= index < last_end) or last_end - first_start < first_window { return none }

  var start = first_start, size = first_window

  // A window takes all that's left if the next one, which is twice as long, wouldn't fit.
  while start + size + 2 * size <= last_end {
    if index < start + size { return Window { start, end: start + size } }
    start += size
    size *= 2
  }

  Window { start, end: last_end }
}
