// Puts uncertain matches to the user, and takes their answers.
import printf
import ./decision { Decision, is_one_to_one }
import ./doubts { Question }
import ./refusal { Refusal }
import ./script { Script }

// The scene whose heading is on this line of the draft is that issued scene, or a new one if none.
pub data Answer { line: Int, number: Text? }

const max_candidates_shown = 5

// Reads 120=24 or 120=new.
pub fn parse_answer(text: Str) -> Answer? {
  (line, some(typed)) = text.cut('=') else return none
  if typed.is_empty() { return none }
  number = typed.upper_ascii()
  Answer { line: try line.to_int(), number: if number == "NEW" { none } else { number } }
}

// Returns what the answers say about each of the draft's scenes.
pub fn resolve(answers: [Answer], issued: Script, draft: Script) -> List<Decision?> {
  claim if succeeds { is_one_to_one(result, issued.scenes.size) }

  undecided: Decision? = none
  var decisions = List.filled(draft.scenes.size, undecided)
  for answer in answers {
    now = draft.scenes.find_where(scene => scene.position == answer.line)
      else fail answer.refused("there's no scene heading on that line of the draft")
    if decisions[now] is not none { fail answer.refused("that line already has an answer") }
    decision = answer.decision(issued)
    if decision != :new and decisions.has(decision) {
      fail answer.refused("another line has been given that number")
    }

    decisions[now] = decision
  }

  decisions
}

fn Answer.decision(self, issued: Script) -> Decision {
  number = @number else return :new
  if issued.scenes.find_where(scene => scene.number == number) is some(was) { return :same_as(was) }
  if issued.numbers().has(number) {
    fail @refused("that scene was omitted in an earlier issue, and its number can't be used again")
  }

  fail @refused("the issued copy has no such scene")
}

fn Answer.refused(self, reason: Str) -> Refusal {
  Refusal { message: "--match {@line}={@number else "new"}: {reason}" }
}

pub fn describe(questions: [Question]) -> Text {
  var lines: List<Text> = [
    "{questions.size.with_noun("scene is", "scenes are")} uncertain, so nothing was written.",
  ]
  for question in questions {
    lines.push("")
    lines.append(describe_one(question))
  }

  lines.append(["", "Run the same command again, adding one --match for each."])
  lines.map(line => printf.replace_control_chars(line)).join("\n")
}

fn describe_one(question: Question) -> List<Text> {
  scene = question.scene
  tag = scene.number.map(number => " #{number}#") else ""
  var lines: List<Text> = ["Line {scene.position}: {scene.heading}{tag}"]
  for candidate in question.candidates.first_items(max_candidates_shown) {
    number = candidate.scene.number else panic("every issued scene has a number")
    lines.push(
      offer(scene.position, number, "{candidate.scene.heading} ({candidate.score}% alike)")
    )
  }

  hidden = question.candidates.size - max_candidates_shown
  if hidden > 0 {
    lines.push(offer(scene.position, "...", "another scene ({hidden} more could be)"))
  }

  lines.push(offer(scene.position, "new", "a new scene"))
  lines
}

fn offer(line: Int, answer: Str, meaning: Str) -> Text {
  "  --match {line}={answer.pad_end(4)} if it's {meaning}"
}

expect parse_answer("120=24a") == Answer { line: 120, number: "24A" }
expect parse_answer("120=new") == Answer { line: 120, number: none }
expect ["120", "120=", "=24", "x=24"].all(text => parse_answer(text) is none)
