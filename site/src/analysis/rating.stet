// Koo and Li's bands for the intraclass correlation, which is the specimens' share.
import ./variation { Percent }

pub table Rating | title: Str {
  excellent      | "Excellent"
  good           | "Good"
  moderate       | "Moderate"
  poor           | "Poor"
}

pub fn of(people: Percent) -> Rating {
  if people < 10 { return :excellent }
  if people < 25 { return :good }
  if people < 50 { :moderate } else { :poor }
}

expect of(9.9) is :excellent and of(10) is :good and of(24.9) is :good
expect of(25) is :moderate and of(49.9) is :moderate and of(50) is :poor
