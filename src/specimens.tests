// Simulates a calorimeter, so that tests know the right answer.
import math { tau }
import ./fourier { Fit, Frame }
import ./points { NoiseFloor, Point, Settings }
import ./windows

// A sample on a modulated ramp, recorded with exotherms pointing down.
pub data Specimen {
  count: Size = 600,
  step: F64 = 1.0,            // s
  period: F64 = 60.0,         // s
  heating_rate: F64 = 0.05,   // K/s
  modulation: F64 = 0.5,      // K
  heat_capacity: F64 = 20.0,  // mJ/K
  reaction: F64 = 0.0,        // mW
}

pub fn Specimen.temperature(self, time: F64) -> F64 {
  25.0 + @heating_rate * time + @modulation * (tau * time / @period).sin()
}

pub fn Specimen.heat_flow(self, time: F64) -> F64 {
  rate = @heating_rate + @modulation * tau / @period * (tau * time / @period).cos()
  @heat_capacity * rate + @reaction
}

pub fn Specimen.csv(self) -> Text {
  var text = "time,temperature,heat_flow\n"
  for at in 0..@count {
    time = F64(at) * @step
    text.add("{time},{@temperature(time)},{@heat_flow(time)}\n")
  }

  text
}

// A point at 7 s with a total of 3 mW. It's heated at 0.5 K/s, so half of its heat capacity
// reverses.
pub fn point_at(temperature: F64, heat_capacity: F64?) -> Point {
  swing = if heat_capacity is none { 0.0 } else { 1.0 }
  modulated_point(temperature, swing, 0, (heat_capacity else 1.0) * tau / 4.0)
}

// Such a point with any amplitudes.
pub fn modulated_point(temperature: F64, swing: F64, floor: NoiseFloor, flow: F64 = 1.0) -> Point {
  window = windows.choose(List.filled_by(8, at => F64(at)), 4.0, 2)
  frame = Frame {
    first: 0,
    size: 8,
    temperature: Fit { mean: temperature, slope: 0.5, amplitude: swing },
    heat_flow: Fit { mean: 3.0, slope: 0.0, amplitude: flow },
    phase: 0.0,
  }

  points.split(frame, 7.0, Settings { window, exotherm: :down, noise_floor: floor })
}
