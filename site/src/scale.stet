// A chart's vertical scale, which always includes zero.

pub data Scale { low: Int, high: Int, step: Int } where low <= 0 < high and step > 0

pub fn Scale.fitting(values: [Int]) -> Scale {
  (low, highest) = (min(0, values.min() else 0), max(1, values.max() else 0))
  step = round_up((highest - low).ceil_div(5))
  Scale { low, high: highest.ceil_div(step) * step, step }
}

// Returns the first of 1, 2, 5, 10, 20, 50 and so on that's at least `least`.
fn round_up(least: Int) -> Int {
  var power = 1
  while power * 5 < least { power *= 10 }
  if least <= power { power } else if least <= power * 2 { power * 2 } else { power * 5 }
}

pub fn Scale.ticks(self) -> List<Int> {
  List.filled_by((@high - @low) / @step + 1, index => @high - index * @step)
}

// These two are percentages of the chart's height.
pub fn Scale.length(self, amount: Int) -> F64 { F64(amount) * 100.0 / F64(@high - @low) }
pub fn Scale.position(self, value: Int) -> F64 { @length(value - @low) }

pub fn abbreviate(value: Int) -> Text {
  (unit, suffix) = match value.abs() {
    0..=999 => (1.0, "")
    1_000..=999_999 => (1_000.0, "k")
    else => (1_000_000.0, "m")
  }

  digits = (F64(value) / unit).to_fixed(1)
  "{digits.strip_suffix(".0") else digits}{suffix}"
}

expect Scale.fitting([600, 2600]).ticks() == [3000, 2000, 1000, 0]
expect Scale.fitting([700, -2100]).ticks() == [1000, 0, -1000, -2000]
expect Scale.fitting([0, 0]).ticks() == [1, 0]
expect [500, 1500, -20_000, 2_000_000].map(abbreviate) == ["500", "1.5k", "-20k", "2m"]
