fn time_in(text: Str) -> WrittenTime {
  parse(text, Reading(text.to_float() else panic("it's a number")))
}

fn between(start: Str, end: Str) -> F64 { seconds_between(time_in(start), time_in(end)) }

test "times are subtracted as they're written, however they're spelled" {
  expect between("1.0", "1.4") == 0.4
  expect between("1.4", "1") == -0.4
  expect between("-.25", "+1.E-1") == 0.35
  expect between("1.7e+09", "001700000000.001000") == 0.001
  expect between("2e-0000000000000000000000001", "1") == 0.8
  expect between("-1e12", "1e12") == 2e12
  expect between("999999999999.99999999999999999999999", "1e12") == 1e-23
  expect between("1e-300", "1.5e-300") == 5e-301
  expect between("1e-300", "7") == 7.0
  expect between("0e99999999999999999999", "1e-99999999999999999999") == 0.0
}

test "digits beyond the 36th are dropped, on either side of the point" {
  many = "0".repeat(500)
  expect between("2.{many}9", "3{many}9e-501") == 1.0
  expect between("0.{many}25e501", "2.75") == 0.25
}

test "the time between two samples is the nearest float, wherever the clock starts" (
  start: Int,
  step: i32,
  places: u8,
) {
  exponent = -8 - Int(places)
  expect between("{start}e{exponent}", "{i128(start) + step}00e{exponent - 2}")
    == "{step}e{exponent}".to_float()
}
