// Simulates a calorimeter, so that tests know the right answer.
import math { tau }
import ./fourier { Fit, Frame }
import ./points { NoiseFloor, Point, Settings }
import ./windows

// Writes a run. A time or a temperature may be given as text, where its spelling matters.
pub fn run_csv<T: Shown, U: Shown>(times: [T], temperatures: [U], heat_flows: [F64]) -> Text {
  var text = "time,temperature,heat_flow\n"
  for at, time in times { text.add("{time},{temperatures[at]},{heat_flows[at]}\n") }
  text
}

// A run with a sample each second, from 0.
pub fn run_by_second<U: Shown>(temperatures: [U], heat_flows: [F64]) -> Text {
  run_csv(List.filled_by(temperatures.size, at => at), temperatures, heat_flows)
}

// A run that stays at 20 degrees and 1 mW, for when only its times matter.
pub fn flat_run<T: Shown>(times: [T]) -> Text {
  run_csv(times, List.filled(times.size, 20.0), List.filled(times.size, 1.0))
}

// A sample on a modulated ramp, recorded with exotherms pointing down.
pub data Specimen {
  count: Size = 600,
  step: F64 = 1.0,            // s
  period: F64 = 60.0,         // s
  start: F64 = 25.0,          // degrees
  heating_rate: F64 = 0.05,   // K/s
  modulation: F64 = 0.5,      // K
  heat_capacity: F64 = 20.0,  // mJ/K
  reaction: F64 = 0.0,        // mW
}

// A specimen with a sample each second and a period of 4 s, whose rows can be worked out by hand.
// `total` is its mean heat flow.
pub fn wave(
  count: Size,
  start: F64 = 20.0,
  rate: F64 = 1.0,
  modulation: F64 = 1.0,
  heat_capacity: F64 = 1.0,
  total: F64 = 1.0,
) -> Specimen {
  reaction = total - heat_capacity * rate
  Specimen { count, period: 4.0, start, heating_rate: rate, modulation, heat_capacity, reaction }
}

pub fn Specimen.temperature(self, time: F64) -> F64 {
  @start + @heating_rate * time + @modulation * (tau * time / @period).sin()
}

pub fn Specimen.heat_flow(self, time: F64) -> F64 {
  rate = @heating_rate + @modulation * tau / @period * (tau * time / @period).cos()
  @heat_capacity * rate + @reaction
}

pub fn Specimen.times(self) -> List<F64> { List.filled_by(@count, at => F64(at) * @step) }

pub fn Specimen.temperatures(self) -> List<F64> { @times().map(time => @temperature(time)) }

pub fn Specimen.heat_flows(self) -> List<F64> { @times().map(time => @heat_flow(time)) }

pub fn Specimen.csv(self) -> Text { @csv_at(@times()) }

// The specimen's run if it's read at these times, which needn't be even.
pub fn Specimen.csv_at(self, times: [F64]) -> Text {
  run_csv(times, times.map(time => @temperature(time)), times.map(time => @heat_flow(time)))
}

// A standard that reads 2 mJ/K from 23.5 to 26.5 degrees, and its specific heats.
pub const sapphire = wave(11, heat_capacity: 2.0, total: 2.0).csv()
pub const sapphire_table = "temperature,specific_heat\n20,0.8\n30,1.0\n"

// A ramp of 0.5 K/s, which is modulated every 6 s.
pub fn six_second_run(count: Size) -> Text {
  swing = [0.0, 1.0, 1.0, 0.0, -1.0, -1.0]
  flow = [3.4, 2.2, -0.2, -1.4, -0.2, 2.2]
  run_by_second(
    List.filled_by(count, at => 20.0 + 0.5 * F64(at) + swing[at % 6]),
    List.filled_by(count, at => flow[at % 6]),
  )
}

// A point at 7 s with a total of 3 mW. It's heated at 0.5 K/s, so half of its heat capacity
// reverses.
pub fn point_at(temperature: F64, heat_capacity: F64?) -> Point {
  swing = if heat_capacity is none { 0.0 } else { 1.0 }
  modulated_point(temperature, swing, 0, (heat_capacity else 1.0) * tau / 4.0)
}

// Such a point with any amplitudes.
pub fn modulated_point(temperature: F64, swing: F64, floor: NoiseFloor, flow: F64 = 1.0) -> Point {
  window = windows.even_window(4, 4.0)
  frame = Frame {
    first: 0,
    size: 8,
    temperature: Fit { mean: temperature, slope: 0.5, amplitude: swing },
    heat_flow: Fit { mean: 3.0, slope: 0.0, amplitude: flow },
    phase: 0.0,
  }

  points.split(frame, 7.0, Settings { window, exotherm: :down, noise_floor: floor })
}
