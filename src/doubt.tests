import ./clock
import ./sample { corner, street }

fn time(text: Str) -> Time { clock.parse(text) else panic("the test's times are valid") }

fn doubted(start_time: Str, finish_by: Str, slots: Str) -> Text {
  tour = Tour { ..street([corner()]), start_time: time(start_time), finish_by: time(finish_by) }
  stop = Stop { interest: 1, visit_minutes: 10, slots: slots.words().map(word => time(word)) }
  doubtful_slots(tour, stop).map(slot => clock.text(slot)).join(" ")
}

test "a doubtful slot is from 1:00 to 7:59" {
  expect doubted("12:00", "24:00", "0:00 0:59 1:00 7:59 8:00 8:30 12:00 24:00") == "01:00 07:59"
}

test "a doubtful slot is before the start" {
  expect doubted("7:00", "20:00", "6:59 7:00 7:10") == "06:59"
  expect doubted("0:00", "24:00", "1:00 7:59") == ""
}

test "a doubtful slot would be within the day twelve hours later" {
  expect doubted("14:00", "16:00", "1:59 2:00 4:00 4:01") == "02:00 04:00"
  expect doubted("14:00", "14:00", "1:59 2:00 2:01") == "02:00"
}

test "there's no doubt about slots for another part of the day, or a stop with none" {
  expect doubted("18:00", "22:00", "8:00 9:30 23:00") == ""
  expect doubted("6:00", "11:00", "18:00 19:30") == ""
  expect doubted("12:00", "16:00", "") == ""
}
