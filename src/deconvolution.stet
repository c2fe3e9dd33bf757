// Slides one Fourier object over a whole run, and makes a point of each window.
import ./averages { are_means, is_mean }
import ./fourier { Fourier, Frame, SlidingWindow }
import ./points { Point, Settings }
import ./runs { Run }
import ./windows

// Samples go to C in batches, since a call costs far more than a sample does.
const batch_size = 4096

// Whether `point` is for the frame's window, and has what C measured there.
spec fn is_point_of(point: Point, frame: Frame, run: Run, settings: Settings) -> Bool {
  last = frame.first + settings.window.size - 1
  clock_times = run.timeline.clock_times
  last < run.size()
    and points.is_written_as((clock_times[frame.first] + clock_times[last]) / 2.0, point.time)
    and points.has_measurements(point, frame)
    and points.follows_definitions(point, frame, settings)
    and points.has_right_sign(point.reversing, frame.temperature.slope, settings.exotherm)
}

pub fn deconvolve(run: Run, settings: Settings) -> List<Point> {
  spec window = settings.window

  // The window was chosen for this run's timeline.
  proved require window.size <= run.size()
  proved require windows.is_period_of(
    run.timeline.elapsed, window.period, window.samples_per_period,
  )
  proved require windows.spans_whole_periods(
    run.timeline.elapsed, window.period, window.periods, window.size,
  )

  // One object serves the whole run, and its window is the whole periods that were chosen.
  claim Fourier.open.calls.size == 1
  claim before Fourier.open(size, periods) {
    periods == window.periods and size == periods * window.samples_per_period
  }

  // C is fed the run's samples in order, with each signal in its own place.
  claim before Fourier.feed(_, temperatures, heat_flows) {
    start = Fourier.feed.calls.size * batch_size
    end = min(start + batch_size, run.size())
    start < end
      and identical(temperatures, run.temperatures[start..end])
      and identical(heat_flows, run.heat_flows[start..end])
  }

  // Every point comes from whole periods inside the run, and every such window makes a point.
  claim before points.split(frame, _, _) {
    frame.size == window.periods * window.samples_per_period
      and frame.first + frame.size <= run.size()
  }

  claim if succeeds { result.size == run.size() - window.size + 1 }

  // The points are in their windows' order, and each is made from C's frame for that window.
  claim if succeeds {
    every first, point in result {
      any Fourier.feed returned frames {
        any frame in frames {
          frame.first == first and is_point_of(point, frame, run, settings)
        }
      }
    }
  }

  claim if succeeds {
    every point in result { points.keeps_to_floor(point, settings.noise_floor) }
  }

  // Whatever C does, each point has its own window's averages.
  claim if succeeds {
    every first, point in result {
      is_mean(point.total, run.heat_flows[first..first + window.size])
        and is_mean(point.temperature, run.temperatures[first..first + window.size])
    }
  }

  size = settings.window.size
  clock_times = run.timeline.clock_times
  var sliding = SlidingWindow.open(size, settings.window.periods), curve = List<Point>()
  for start in 0..run.size() by batch_size {
    end = min(start + batch_size, run.size())
    for frame in sliding.feed(run.temperatures[start..end], run.heat_flows[start..end]) {
      if frame.first != curve.size or frame.size != size or frame.first + size > end {
        panic("each frame is the next window, and holds only samples that were fed")
      }

      middle = (clock_times[frame.first] + clock_times[frame.first + size - 1]) / 2.0
      curve.push(points.split(frame, middle, settings))
    }
  }

  if curve.size != run.size() - size + 1 { panic("every window gets a frame") }
  if not are_means(curve, run.heat_flows, size, point => point.total) {
    panic("each total is its window's mean heat flow")
  }

  if not are_means(curve, run.temperatures, size, point => point.temperature) {
    panic("each temperature is its window's mean")
  }

  curve
}
