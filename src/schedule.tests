fn days_in(source: Str) -> List<Text> {
  read(source).map(day => "{day.name}={day.numbers().keys().join("+")}")
}

test days_in {
  ""                                         => []
  "Tue 12 Jan: 4, 24a 7"                     => ["Tue 12 Jan=4+24A+7"]
  " Wed 9:30 : 3a 2,2 3A\r\n\r\nTravel:\r\n" => ["Wed 9:30=3A+2", "Travel="]
  "\u{feff}Mon:1\t2\u{a0}3,,\n \u{a0}\nMON: 1" => ["Mon=1+2+3", "MON=1"]
  "Mon: 1\rTue: 2\r"                         => ["Mon=1", "Tue=2"]
}

fn complaint(source: Str) -> Text? {
  check_numbers(read(source), Set.of(["2", "3A", "4", "5-1"])) catch e { return e.message }
  none
}

test "a line that isn't a new day is refused by its number" {
  (line, problem) = each(
    ("Tue 1, 2", "has no colon; write a day as in Tue 12 Jan: 4, 24A"),
    (" \t: 2", "has no name before its colon"),
    (" Mon :", "repeats the name \"Mon\" from line 1"),
  )
  expect complaint("Mon: 2\r\n\r\n{line}\r\n") == "line 3 of the schedule {problem}"
}

test "a number that the script doesn't have is quoted as it was typed" {
  expect complaint("Mon: 2 3a\nTue: 4 5-1") is none
  number = each("2-4", "3b", "3", "#2#", "02", "2;4")
  expect complaint("Mon: 2\n\nTue: 4, {number}")
    == "line 3 of the schedule has \"{number}\", which is on no scene or omitted notice"
}
