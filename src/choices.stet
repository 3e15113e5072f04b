// Takes the numbers that the user chooses for new scenes.
import ./decision { Decision, is_one_to_one }
import ./refusal { Refusal }
import ./script { Script }

// The scene whose heading is on this line of the draft is new, and has this number.
pub data Choice { line: Int, number: Text }

// Reads 120=24C.
pub fn parse(text: Str) -> Choice? {
  (line, some(number)) = text.cut('=') else return none
  is_number =
    number.bytes.all(b => b.is_letter() or b.is_digit()) and number.bytes.any(b => b.is_digit())
  if not is_number { return none }
  Choice { line: try line.parse_digits(10), number: number.upper_ascii() }
}

pub spec fn are_unissued(chosen: Map<Size, Choice>, issued_numbers: [Text]) -> Bool {
  every _, choice in chosen { not issued_numbers.has(choice.number) }
}

// Settles each chosen scene as new, and returns its choice by its index among the draft's scenes.
pub fn resolve(
  choices: [Choice],
  edit settled: List<Decision?>,
  issued: Script,
  draft: Script,
) -> Map<Size, Choice> {
  proved require is_one_to_one(settled, issued.scenes.size)
  claim is_one_to_one(settled, issued.scenes.size)

  // Each choice goes to the scene on its line, which is then new.
  claim if succeeds {
    every choice in choices {
      any now in 0..draft.scenes.size {
        draft.scenes[now].position == choice.line
          and result.get(now) == choice
          and now < settled.size
          and settled[now] == :new
      }
    }
  }

  claim if succeeds { are_unissued(result, issued.numbers()) }

  issued_numbers = issued.numbers()
  var chosen = Map<Size, Choice>()
  for choice in choices {
    now = draft.scenes.find_where(scene => scene.position == choice.line)
      else fail choice.refused("there's no scene heading on that line of the draft")
    if chosen.has(now) { fail choice.refused("that line has another --number") }
    if settled[now] is not none { fail choice.refused("that line also has a --match") }
    if chosen.any((_, other) => other.number == choice.number) {
      fail choice.refused("that number is also chosen for another line")
    }

    if issued_numbers.has(choice.number) {
      fail choice.refused("that number was issued, so no new scene can have it, even after a cut")
    }

    settled[now] = :new
    chosen[now] = choice
  }

  chosen
}

pub fn Choice.refused(self, reason: Str) -> Refusal {
  Refusal { message: "--number {@line}={@number}: {reason}" }
}

expect parse("120=24c") == Choice { line: 120, number: "24C" }
expect parse("7=x1y2") == Choice { line: 7, number: "X1Y2" }
expect ["", "7", "7=", "=2", "x=2", "+7=2", "7 =2", "7=2=3"].all(text => parse(text) is none)
expect ["new", "2-4", "2.1", "#2#", "2 C", "2É", "２"].all(number => parse("7={number}") is none)
