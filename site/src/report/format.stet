// How the report writes its numbers.
import /src/entry { Figure }
import ../analysis/precision

// `decimals` is the most that any reading has.
pub data Format { unit: Text, decimals: Size }

pub fn Format.new(unit: Str, readings: [Figure]) -> Format {
  Format { unit, decimals: precision.decimals(readings) }
}

pub fn Format.reading(self, reading: Figure) -> Text { fixed(F64(reading), @decimals) }

// A statistic gets one decimal more than the readings have.
pub fn Format.amount(self, value: F64) -> Text { "{fixed(value, @decimals + 1)} {@unit}" }

pub fn Format.rounds_to_zero(self, value: F64) -> Bool { @amount(value) == @amount(0.0) }

// How far above or below, as in "0.25 mm high".
pub fn Format.offset(self, value: F64) -> Text {
  if @rounds_to_zero(value) { return "Level" }
  "{@amount(value.abs())} {if value > 0.0 { "high" } else { "low" }}"
}

// A value that rounds to zero has no sign.
pub fn fixed(value: F64, decimals: Size) -> Text {
  text = value.to_fixed(decimals)
  if text.to_float() == 0.0 { value.abs().to_fixed(decimals) } else { text }
}

expect Format("mm", [12, 0.25, 3.5]).reading(12) == "12.00"
expect Format("mm", [12]).amount(-0.04) == "0.0 mm"
expect Format("mm", [12]).offset(-0.04) == "Level"
expect Format("g", [0.0001]).offset(-0.5) == "0.50000 g low"
