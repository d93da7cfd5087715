// Times of day as people write them.
import ./tour { Time }

// Reads a 24-hour time such as 9:05 or 14:30, up to 24:00. It may end in :00 seconds, which a
// spreadsheet adds.
pub fn parse(text: Str) -> Time? {
  (hour_digits, some(rest)) = text.cut(':') else return none
  (minute_digits, seconds) = rest.cut(':')
  if hour_digits.size > 2 or minute_digits.size != 2 { return none }
  if seconds is some(digits) and digits != "00" { return none }

  hour = try hour_digits.parse_digits(10)
  minute = try minute_digits.parse_digits(10)
  if minute >= 60 { return none }
  Time.of(hour * 60 + minute)
}

// Reads times with spaces between them, and returns them in order, each once.
pub fn parse_all(text: Str) -> List<Time>? {
  var times = List<Time>()
  for word in text.words() { times.push_unique(try parse(word)) }
  times.sorted()
}

pub fn text(time: Time) -> Text { "{(time / 60).zero_pad(2)}:{(time % 60).zero_pad(2)}" }

expect text(545) == "09:05"
expect parse(each("9:05", "09:05", "09:05:00")) == 545
expect parse(each("", "9", ":05", "9:5", "9:60", "24:01", "-1:00", "9:05pm", "9:05:30")) is none

test "every time reads back" {
  for time in 0..=24 * 60 { expect parse(text(time)) == time }
}
