// Simulates a calorimeter, so that tests know the right answer.
import math { tau }

// A sample on a modulated ramp, recorded with exotherms pointing down.
pub data Specimen {
  count: Size = 600,
  step: F64 = 1.0,            // s
  period: F64 = 60.0,         // s
  heating_rate: F64 = 0.05,   // K/s
  modulation: F64 = 0.5,      // K
  heat_capacity: F64 = 20.0,  // mJ/K
  reaction: F64 = 0.0,        // mW
}

pub fn Specimen.temperature(self, time: F64) -> F64 {
  25.0 + @heating_rate * time + @modulation * (tau * time / @period).sin()
}

pub fn Specimen.heat_flow(self, time: F64) -> F64 {
  rate = @heating_rate + @modulation * tau / @period * (tau * time / @period).cos()
  @heat_capacity * rate + @reaction
}

pub fn Specimen.csv(self) -> Text {
  var text = "time,temperature,heat_flow\n"
  for at in 0..@count {
    time = F64(at) * @step
    text.add("{time},{@temperature(time)},{@heat_flow(time)}\n")
  }

  text
}
