test "drift is found just when two samples in reach have it, and is where it's said to be" (
  nudges: List<u8>,
) {
  reach = each(1, 2, 3, 7)
  var lags = List<F64>(), lag = 0.0
  for nudge in nudges {
    lag += F64(Int(nudge) % 3 - 1) / 8.0
    lags.push(lag)
  }

  times = List.filled_by(lags.size, at => 100.0 + 2.0 * F64(at) + lags[at])
  spreads = List.filled_by(lags.size, first => {
    near = lags[first..].first_items(reach + 1)
    (near.max() else never) - (near.min() else never)
  })

  match find_drift(times, 2.0, reach, 0.25) {
    some(first) => expect spreads[first] > 0.25
    none => expect spreads.all(spread => spread <= 0.25)
  }
}
