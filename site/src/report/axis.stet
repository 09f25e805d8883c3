// A chart's scale, which runs between round numbers.
import ./format { fixed }

pub data Tick { value: F64, label: Text }

pub type Axis { low: F64, high: F64, pub readonly ticks: List<Tick> }

pub fn covering(values: [F64]) -> Axis {
  var least = values.min() else 0.0, most = values.max() else 0.0

  // Anything this narrow is rounding, since a reading has only four decimals.
  if most - least < 1e-6 { (least, most) = (least.round() - 1.0, most.round() + 1.0) }

  step = round_step((most - least) / 7.0)
  (first, last) = ((least / step).floor(), (most / step).ceil())
  decimals = (-step.log10() - 0.01).ceil().to_int_clamped(0, 8)
  ticks = List.filled_by((last - first).to_int_clamped(1, 10) + 1, i => {
    value = (first + F64(i)) * step
    Tick { value, label: fixed(value, decimals) }
  })

  Axis { low: first * step, high: last * step, ticks }
}

// The first of 1, 2, 5, 10, 20 and so on, in both directions, that's at least this long.
fn round_step(shortest: F64) -> F64 {
  power = 10.0.pow(shortest.log10().floor())
  power * ([1.0, 2.0, 5.0].first_where(factor => power * factor >= shortest) else 10.0)
}

// How far along the axis a value is, as a percentage.
pub fn Axis.place(self, value: F64) -> F64 {
  ((value - @low) / (@high - @low) * 10_000.0).round() / 100.0
}

expect covering([2.0, 39.0]).ticks.map(tick => tick.label) == ["0", "10", "20", "30", "40"]

expect covering([-0.19, 0.19]).ticks.map(tick => tick.label)
  == ["-0.2", "-0.1", "0.0", "0.1", "0.2"]

expect covering([7.0]).place(7.0) == 50.0
