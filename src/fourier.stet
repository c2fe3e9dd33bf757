// A sliding-window Fourier analysis of temperature and heat flow. fourier.c answers the port.

// Up to this size, the Fourier sums can't overflow, and a mean can be written to six places.
pub const max_reading = 1e12

pub type Reading = F64 where it.abs() <= max_reading

// What one signal does within one window.
pub data Fit {
  mean: F64,
  slope: F64,      // of the trend under the modulation, per sample
  amplitude: F64,  // at the modulation's frequency, with the trend taken out
}

// When a sinusoid peaks, in cycles after the first sample that was fed, less any whole cycles.
pub type Phase = F64 where it.abs() <= 0.5

// The analysis of `size` samples, starting at sample number `first` of all that were fed.
pub data Frame {
  first: Size,
  size: Size,
  temperature: Fit,
  heat_flow: Fit,
  phase: Phase,  // of the sinusoid that has the temperature's amplitude
}

// Two samples can both land on a sinusoid's zeros.
pub const min_samples_per_period = 3

// It takes one period to find the trend, and another to measure the modulation around it.
pub const min_periods = 2

pub fn is_amplitude(value: F64) -> Bool { value.is_finite() and value >= 0.0 }

fn has_finite_trend(fit: Fit) -> Bool { fit.mean.is_finite() and fit.slope.is_finite() }

// The object in C, which remembers the latest window of samples. It's freed when it's dropped.
pub foreign type SlidingWindow

pub port Fourier {
  // Opens a window of `size` samples, in which the modulation repeats `periods` times.
  SlidingWindow.open(size: Size, periods: Size) -> SlidingWindow
    require periods >= min_periods, size % periods == 0, size / periods >= min_samples_per_period

  // Slides the window over the next samples. Returns a frame for each one that ends a full window.
  SlidingWindow.feed(edit self, temperatures: [Reading], heat_flows: [Reading]) -> List<Frame>
    require temperatures.size == heat_flows.size
    guarded claim every frame in result {
      is_amplitude(frame.temperature.amplitude) and is_amplitude(frame.heat_flow.amplitude)
    }
    guarded claim every frame in result {
      has_finite_trend(frame.temperature) and has_finite_trend(frame.heat_flow)
    }
}
