import ./fourier { Fit }
import ./windows

// Two samples a second, and a period of a minute.
fn settings(exotherm: Exotherm = :down, noise_floor: NoiseFloor = 0) -> Settings {
  Settings { window: windows.even_window(120, 60.0), exotherm, noise_floor }
}

// Heating at 3 K/min, with a total heat flow of 0.25 mW.
fn frame(temperature_amplitude: F64, heat_flow_amplitude: F64) -> Frame {
  Frame {
    first: 0,
    size: 240,
    temperature: Fit { mean: 80.0, slope: 0.025, amplitude: temperature_amplitude },
    heat_flow: Fit { mean: 0.25, slope: 7.0, amplitude: heat_flow_amplitude },
    phase: 0.125,
  }
}

// 20 mJ/K, modulated by 0.5 K at 2 pi / 60 s, swings by 1.047198 mW. It takes up 1 mW at 3 K/min.
test "a point that was worked out by hand" {
  expect split(frame(0.5, tau / 6.0), 59.75, settings()) == Point {
    time: 59.75,
    temperature: 80,
    total: 0.25,
    reversing: 1,
    non_reversing: -0.75,
    heat_capacity: some(20),
    temperature_amplitude: 0.5,
    heat_flow_amplitude: 1.047198,
    phase: 0.125,
  }
}

test "the reversing part is negative on heating if exotherms point up" {
  point = split(frame(0.5, tau / 6.0), 0.0, settings(:up))
  expect point.reversing == -1 and point.non_reversing == 1.25 and point.heat_capacity == some(20)
}

test "the reversing part changes sign on cooling" {
  heating = frame(0.5, tau / 6.0)
  cooling = Frame { ..heating, temperature: Fit { ..heating.temperature, slope: -0.025 } }
  expect split(cooling, 0.0, settings(:down)).reversing == -1
  expect split(cooling, 0.0, settings(:up)).reversing == 1
}

test "with no temperature amplitude there's no heat capacity, and nothing reverses" {
  point = split(frame(each(0.0, 5e-324, 1e-14, 4.9e-7), each(0.0, 1.0)), 0.0, settings())
  expect point.heat_capacity is none and point.temperature_amplitude == 0
  expect point.reversing == 0 and point.non_reversing == 0.25
}

test "the smallest amplitude that's written still gives a heat capacity" {
  expect split(frame(1e-6, 1e-6), 0.0, settings()).heat_capacity == some(9.549297)
}

test "an amplitude has to be above the noise floor to give a heat capacity" {
  noisy = settings(noise_floor: 0.01)
  quiet = split(frame(0.01, 1.0), 0.0, noisy)
  expect quiet.heat_capacity is none and quiet.temperature_amplitude == 0.01
  expect split(frame(0.010001, 1.0), 0.0, noisy).heat_capacity is not none
}

test "a heat capacity that's too large to write is refused" {
  expect split(frame(1e-6, 1e12), 0.0, settings()) fails TooLarge { .. }
}
