// Reads a sheet whose columns are n, at and ok, and returns its rows or its mistake.
fn read(text: Str) -> Text {
  var rows = List<Text>()
  Sheet { name: "a.csv", text }.each_row(["n", "at", "ok"], row => {
    rows.push("{row.number("n", least: 1)} {row.times("at")} {row.is_yes("ok")}")
  }) catch mistake {
    return mistake.describe()
  }

  rows.join("; ")
}

test "a sheet is read as a person or a spreadsheet writes it" {
  expect read("n,at,ok\n1,2:00 1:00 2:00,yes\n4294967295,,\n")
    == "1 [60, 120] true; 4294967295 [] false"
  expect read("\u{feff}OK; At ;notes;N\r\n\r\nNo;0:01;\"a;b\"; 7 \r\n;;;\r\n") == "7 [1] false"
}

test "a blank row is ignored, wherever it is and however many cells it has" {
  blank = each(" ", ",", ",,", ",,,,")
  expect read("n,at,ok\n1,,yes\n{blank}\n") == "1 [] true"
  expect read("{blank}\nn,at,ok\n1,,yes\n") == "1 [] true"
}

test "extra columns are ignored, even if they have the same heading" {
  expect read("n,notes,at,ok,Notes\n1,a,,yes,b\n") == "1 [] true"
}

test "a mistake is named, with its line" {
  expect read("") == "a.csv: there's no column named n"
  expect read("n,att,ok\n") == "a.csv: there's no column named at"
  expect read("n,at,ok\n1,,\n\n1,,maybe\n") == `a.csv: line 4: ok must be yes or no, but is "maybe"`
  expect read("n,at,ok\n1,9:00 10,\n").starts_with("a.csv: line 2: at must be 24-hour times")
  expect read("n,at,ok\n1,,\n1,\n").starts_with("a.csv: line 3: ")
}

test "a number has to be whole and in range" {
  cell = each("", "0", "-1", "1.5", "ten", "4294967296", "99999999999999999999999")
  expect read("n,at,ok\n{cell},,no\n")
    == "a.csv: line 2: n must be a whole number from 1 to 4,294,967,295, but is \"{cell}\""
}
