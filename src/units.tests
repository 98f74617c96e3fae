import ./reporting/tables { Style }

// These two are the real code, put together as a report does. report.tests has the plain models.
fn printed_microseconds(picoseconds: Int) -> Text {
  Style.microseconds.text(to_nanoseconds(picoseconds))
}

fn printed_percent(part: Int, whole: Int) -> Text {
  Style.percent.text(to_tenths_of_percent(part, whole))
}

test "each unit is read exactly" {
  expect ["84B", "1.5kB", "2MB", "7.000B"].map(text => parse_size(text)) == [84, 1500, 2_000_000, 7]
  expect ["1bit/s", "67.2kbit/s", "100Mbit/s", "2.5Gbit/s"].map(text => parse_rate(text))
    == [1, 67_200, 100_000_000, 2_500_000_000]
  expect ["0s", "0.001ns", "4us", "1.25ms", "2s"].map(text => parse_time(text))
    == [0, 1, 4_000_000, 1_250_000_000, 2_000_000_000_000]
}

test "a number needs digits and a unit of the right kind" {
  text = each("", "84", "B", "-1B", "+1B", ".5kB", "5.kB", "1.2.3kB", "1e3B", "84b", "84us", "8é")
  expect parse_size(text) fails :not_a_number(:size)
}

test "nothing is rounded on the way in" {
  expect parse_size("1.5B") fails :not_whole(:size)
  expect parse_rate("1.0001kbit/s") fails :not_whole(:rate)
  expect parse_time("0.0005ns") fails :not_whole(:time)
}

test "the ranges are the ones that the messages give" {
  expect parse_size("1000MB") == max_bytes
  expect parse_rate("1000Gbit/s") == max_rate
  expect parse_time("864000s") == max_time
  expect parse_size(each("0B", "1000000001B", "99999999999999999999MB")) fails :out_of_range(:size)
  expect parse_rate(each("0bit/s", "1000.000000001Gbit/s")) fails :out_of_range(:rate)
  expect parse_time("864000.000000000001s") fails :out_of_range(:time)
}

test "a rate reads back as it's written" (rate: Rate) { expect parse_rate(rate_text(rate)) == rate }

expect [999, 1000, 67_200, 100_000_000].map(rate => rate_text(rate))
  == ["999bit/s", "1kbit/s", "67.2kbit/s", "100Mbit/s"]

test "a printed time is never early, and is less than a nanosecond late" (time: Time) {
  printed = parse_time("{printed_microseconds(time).replace(",", "")}us")
  expect time <= printed < time + 1000
}

expect printed_microseconds(1_234_000_001) == "1,234.001"
expect [0, 1, 3].map(part => printed_percent(part, 3)) == ["0.0%", "33.4%", "100.0%"]
