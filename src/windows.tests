import ./runs { timeline_of }

// The clock starts at 1000 s, so that its times differ from the elapsed ones.
fn even_times(count: Size, step: F64) -> List<F64> {
  List.filled_by(count, at => 1000.0 + step * F64(at))
}

fn choose_at(clock_times: [F64], period: Seconds, periods: Periods) -> Window {
  choose(timeline_of(clock_times), period, periods)
}

// A window for tests that make their own frames.
pub fn even_window(samples_per_period: Size, period: Seconds, periods: Periods = 2) -> Window {
  choose_at(
    even_times(samples_per_period * periods, period / F64(samples_per_period)),
    period,
    periods,
  )
}

fn refusal(clock_times: [F64], period: Seconds, periods: Periods) -> Problem? {
  _ = choose_at(clock_times, period, periods) catch problem { return problem }
  none
}

test "a window is chosen just when it fits in the run" {
  (count, samples, periods) = (each(0..26), each(3, 4, 5, 12), each(2, 3, 5))
  step = each(0.1, 1.0, 7.0)
  window = choose_at(even_times(count, step), step * F64(samples), periods) catch problem {
    expect periods * samples > count
    expect problem
      == if count < samples { :shorter_than_a_period } else { :too_long(count / samples) }
    return
  }

  expect window.size == periods * samples and window.size <= count
}

test "a period has to be a whole number of samples, and at least three" {
  clock_times = even_times(2000, 1.0)
  expect refusal(clock_times, 60.5, 2) == :fractional_period(60.5)
  expect refusal(clock_times, 4.01, 2) == :fractional_period(4.01)
  expect refusal(clock_times, 600.3, 2) == :fractional_period(600.3)
  expect refusal(clock_times, 2.0, 2) == :too_few_samples(2.0)
  expect refusal(clock_times, 1e-300, 2) == :too_few_samples(1e-300)
}

test "rounded times and a clock that's slightly off are allowed" {
  expect choose_at(even_times(600, 1.0 / 3.0).map(time => time.round_to(2)), 20.0, 2).size == 120
  expect choose_at(even_times(2000, 0.10001), 60.0, 3).size == 1800
}

test "a period may miss a whole number of samples by 0.1%, up to a quarter of a sample" {
  clock_times = even_times(2000, 1.0)
  (samples, allowed, too_far) = each((10, 0.0099, 0.0101), (600, 0.249, 0.251))
  sign = each(1.0, -1.0)
  expect choose_at(clock_times, F64(samples) + sign * allowed, 2).samples_per_period == samples
  expect choose_at(clock_times, F64(samples) + sign * too_far, 2) fails :fractional_period(_)
}

test "one time that's off by over a quarter of a step is refused, wherever it is" {
  at = each(1..39)
  var clock_times = even_times(40, 1.0)
  clock_times[at] += 0.24
  expect choose_at(clock_times, 10.0, 2).size == 20
  clock_times[at] += 0.02
  expect choose_at(clock_times, 10.0, 2) fails :rate_drifts(_)
}

test "a sampling rate that's only right on average is refused" {
  clock_times = List.filled_by(41, at => F64(at) + 0.1 * F64((at - 20).abs()))
  expect refusal(clock_times, 10.0, 2) == :rate_drifts(clock_times[0])
}

// Each step is from 0.9 to 1.1 s, and each period is just 60 samples.
test "samples that bunch up in the same part of every period are refused" {
  clock_times = List.filled_by(601, at => F64(at) + 0.1 * F64((at % 60 - 30).abs()))
  expect choose_at(clock_times, 60.0, 2) fails :rate_drifts(_)
}

// With 1113 periods, this run's modulation of 0.5 K was once measured as 0.00005 K.
test "a period that's slightly off is refused in a window that's long enough for it to matter" {
  clock_times = even_times(12_000, 1.0)
  period = each(10.009, 9.991)
  expect choose_at(clock_times, period, 110).size == 1100
  expect choose_at(clock_times, period, each(112, 1113)) fails :window_slips(_, _)
}

test "a window that slips in just a part of the run is refused" {
  // The clock gains 2.3% for five periods, and is right on average.
  start = each(0, 470, 949)
  ticks = List.filled_by(1000, at => F64(at) + 0.023 * F64((at - start).clamp(0, 50)))
  clock_times = ticks.map(tick => tick * 999.0 / ticks[999])
  expect choose_at(clock_times, 10.0, 4).size == 40
  expect choose_at(clock_times, 10.0, 5) fails :window_slips(_, _)
}

// The clock gains 2% for 50 periods and loses it in the next 50, so only the window's ends agree.
test "a window that slips and then slips back is refused" {
  clock_times = List.filled_by(3001, at => F64(at) + 0.02 * F64((at % 1000 - 500).abs()))
  expect choose_at(clock_times, 10.0, 4).size == 40
  expect choose_at(clock_times, 10.0, 100) fails :window_wanders(_)
}

test "huge options are refused, and don't overflow" {
  expect choose_at(even_times(100, 1.0), 10.0, Int.max_value()) fails :too_long(10)
  expect choose_at(even_times(100, 1.0), 1e300, 2) fails :shorter_than_a_period
}
