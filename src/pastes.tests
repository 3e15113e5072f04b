// Pastes copies of scenes and headings into a draft, and sees that none takes another's number.
import ./choices { Choice }
import ./helpers { scene_numbers, summary_in }
import ./matching { Uncertain }
import ./questions { Answer }
import ./refusal { Refusal }
import ./revision
import ./samples { Sample, kitchen, numbered, roof, station, theatre }

const originals: List<Sample> = [kitchen, roof, station, theatre]
const white = numbered(originals)

type Wording = untouched | touched | grown | rewritten

fn Wording.of(self, scene: Sample) -> Sample {
  body: Text = match self {
    :untouched => scene.body
    :touched => "{scene.body} Oh."
    :grown => "{scene.body}\n\nCOOK\nCome in before you wake the gulls. The last train is at six."
    :rewritten => "BURGLAR\nHush!"
  }

  Sample { ..scene, body }
}

fn relocated(scene: Sample) -> Sample { Sample { ..scene, heading: "EXT. PIER - DAWN" } }

// A scene as it's typed, and the issued scene that it really is.
data Typed { text: Text, truth: Text? = none }

fn edited(wordings: [Wording]) -> List<Typed> {
  List.filled_by(originals.size, at => Typed {
    text: wordings[at].of(originals[at]).at("{at + 1}"),
    truth: "{at + 1}",
  })
}

fn text_of(draft: [Typed]) -> Text { draft.map(scene => scene.text).join("") }

fn line_of(draft: [Typed], at: Int) -> Int { text_of(draft[..at]).count("\n") + 1 }

// Answers each question that's raised, and expects each scene to have the number that it should.
fn check_truthfully(draft: [Typed], summary: Str = "", answers: [Answer] = []) {
  marked = revision.mark(white, text_of(draft) + summary, answers, again: true) catch Uncertain(e) {
    truth =
      List.filled_by(draft.size, at => Answer { line: line_of(draft, at), number: draft[at].truth })
    asked = truth.filter(answer => answer.line == e.questions[0].scene.position)
    return check_truthfully(draft, summary, answers + asked)
  }

  for at, number in scene_numbers(marked.text) {
    expect draft[at].truth == if scene_numbers(white).has(number) { some(number) } else { none }
  }

  expect revision.mark(white, marked.text, again: true).text == marked.text
}

// A copy may have no number, its original's, another scene's, or one that was never issued.
type Tag = bare | copied | borrowed | lettered | counted

fn Tag.on(self, scene: Sample, original: Int) -> Text {
  match self {
    :bare => scene.plain()
    :copied => scene.at("{original}")
    :borrowed => scene.at("{original % originals.size + 1}")
    :lettered => scene.at("{original}A")
    :counted => scene.at("{original + originals.size}")
  }
}

// Some of the scenes are pasted together.
data Paste { is_copied: [Bool; 4], at: u8, wording: Wording, is_relocated: Bool, tag: Tag }
type Pastes = List<Paste> where it.size <= 6

test "whatever is pasted, a scene under its own heading and number keeps that number" (
  wordings: [Wording; 4],
  pastes: Pastes,
) {
  var draft = edited(wordings)
  for paste in pastes {
    for which, original in originals {
      if not paste.is_copied[which] { continue }
      scene = paste.wording.of(if paste.is_relocated { relocated(original) } else { original })
      draft.insert(paste.at % (draft.size + 1), Typed { text: paste.tag.on(scene, which + 1) })
    }
  }

  check_truthfully(draft)
}

fn renumber(edit draft: List<Typed>) {
  for at in 0..draft.size {
    heading = draft[at].text.lines()[0]
    draft[at].text = "{heading.cut_text(" #").0} #{at + 1}#{draft[at].text[heading.size..]}"
  }
}

// A scene that's both relocated and rewritten can't be recognized, so it isn't rewritten here.
type Recognizable = Wording where it != :rewritten

test "whatever comes to stand under a confirmed heading, the confirmed scene keeps its number" (
  wording: Recognizable,
  places: (u8, u8),
  newcomer: Wording,
  is_relocated: (Bool, Bool),
  is_renumbered: Bool,
) {
  var draft = edited([Wording.untouched; 4])
  which = places.0 % originals.size
  (original, number) = (originals[which], "{which + 1}")
  confirmed = if is_relocated.0 { relocated(original) } else { original }
  draft[which].text = wording.of(confirmed).plain()
  first = revision.mark(white, text_of(draft), [Answer { line: line_of(draft, which), number }])

  draft[which].text = wording.of(if is_relocated.1 { confirmed } else { original }).plain()
  at = if is_renumbered { which } else { places.1 % (draft.size + 1) }
  draft.insert(at, Typed { text: newcomer.of(confirmed).at(number) })
  if is_renumbered { renumber(edit draft) }
  check_truthfully(draft, summary_in(first.text))
}

// One of the new scenes that carry 2A, and what --number says of it.
data Carrier { heading: Heading, choice: Chosen }
type Chosen = nothing | same | another
type Carriers = List<Carrier> where 2 <= it.size <= 3

table Heading | text: Str {
  listed      | "INT. ATTIC - DUSK"
  shortened   | "INT. ATTIC"
  extended    | "INT. ATTIC - DUSK (LATER)"
  overtyped   | "EXT. PIER - DAWN"
}

test "a number that a run gave isn't taken by a copy of its heading, wherever that stands" (
  carriers: Carriers,
  was_chosen: Bool,
) {
  attic = Sample { heading: Heading.listed.text, body: "MAID\nDust." }
  top = [Typed { text: numbered(originals[..2]) }]
  bottom = white[top[0].text.size..]
  first_choices: List<Choice> = if was_chosen {
    [Choice { line: line_of(top, 1), number: "2A" }]
  } else {
    []
  }

  first = revision.mark(white, text_of(top) + attic.plain() + bottom, numbers: first_choices)

  var draft: List<Typed> = copy top, numbers = List<Choice>(), rivals = List<Int>()
  for at, carrier in carriers {
    line = line_of(draft, draft.size)
    draft.push(Typed { text: Sample { ..attic, heading: carrier.heading.text }.at("2A") })
    if carrier.choice == :same { numbers.push(Choice { line, number: "2A" }) }
    if carrier.choice == :another {
      numbers.push(Choice { line, number: "9{at}" })
    } else {
      rivals.push(at)
    }
  }

  listed = rivals.filter(at => carriers[at].heading == :listed or rivals.size == 1)
  chosen = rivals.filter(at => carriers[at].choice == :same)
  owners = Set.of(if listed.size == 1 { listed + chosen } else { chosen }).keys()
  text = text_of(draft) + bottom + summary_in(first.text)
  marked = revision.mark(white, text, numbers: numbers, again: true) catch Refusal(e) {
    expect owners.size != min(rivals.size, 1)
    expect e.message.contains("leave the number on only one") == owners.is_empty()
    return
  }

  expect owners.size == min(rivals.size, 1)
  expect scene_numbers(marked.text)[2..].find("2A") == owners.first()
}
