import random

test "a window has the repeated bytes, wherever it starts" {
  period = each(1, 3, max_window + 5)
  var rng = random.new(1)
  unit = rng.bytes(period)
  pattern = Pattern.repeating(unit)
  for start in [0, period - 1, 1_000_001] {
    expect pattern.window(start, max_window)
      == List.filled_by(max_window, i => unit[(start + i) % period])
    expect pattern.byte_at(start) == unit[start % period]
  }
}
