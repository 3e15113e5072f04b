// Reads the crew's schedule, which has a line such as "Tue 12 Jan: 4, 24a 7" for each day.
import unicode
import ./refusal { Refusal }

pub data Day {
  name: Text,
  position: Int,      // its line's number in the file
  typed: List<Text>,  // its scene numbers, as they were typed
}

pub fn read(source: Str) -> List<Day> {
  var days = List<Day>(), seen = Map<Text, Int>()
  for index, line in source.replace("\r\n", "\n").replace("\r", "\n").lines() {
    if unicode.trim(line).is_empty() { continue }
    day = read_day(line, index + 1)
    if seen.get(day.name) is some(first) {
      fail refusal(day.position, "repeats the name \"{day.name}\" from line {first}")
    }

    seen[day.name] = day.position
    days.push(day)
  }

  days
}

fn read_day(line: Str, position: Int) -> Day {
  (before, some(after)) = line.cut_last(':')
    else fail refusal(position, "has no colon; write a day as in Tue 12 Jan: 4, 24A")
  name = unicode.trim(before)
  if name.is_empty() { fail refusal(position, "has no name before its colon") }
  Day { name, position, typed: unicode.words(after.replace(",", " ")).map(number => "{number}") }
}

fn refusal(position: Int, problem: Str) -> Refusal {
  Refusal { message: "line {position} of the schedule {problem}" }
}

// Returns the day's scene numbers in capitals, in order and without repeats.
pub fn Day.numbers(self) -> Set<Text> { Set.of(@typed.map(number => number.upper_ascii())) }

// Refuses the first number that isn't among those of the marked draft.
pub fn check_numbers(days: [Day], known: Set<Text>) {
  for day in days {
    if day.typed.first_where(number => not known.has(number.upper_ascii())) is some(number) {
      fail refusal(day.position, "has \"{number}\", which is on no scene or omitted notice")
    }
  }
}
