// Compares the report for generated revisions and schedules with a model that knows who is where.
import ./questions { Answer }

table Person | cue: Str     | typed: Str    | mention: Str   | near_miss: Str {
  porter     | "2ND PORTER" | "@2nd Porter" | "2nd porter"   | "22nd Porter"
  jo         | "JO"         | "@Jo ^"       | "Jo's"         | "Joan"
  mara       | "MARA"       | "MARA (O.S.)" | "MARA,"        | "mara"
  ash        | "MRS. ASH"   | "@mrs.  Ash"  | "Mrs.\nAsh"    | "Mrs. Ashby"
  ming       | "小明"       | "@小明"       | "这时小明来了" | "小小的明天"
}

type Beat =
  | speaks(Person)
  | duet(Person, Person)
  | voice_over(Person)
  | mentioned(Person)
  | not_mentioned(Person)

fn Beat.text(self) -> Text {
  match self {
    :speaks(person) => "{person.typed}\nWhere are Jo, Mara and Mrs. Ash?"
    :duet(first, second) => "{first.cue} AND {second.cue}\n~La la la"
    :voice_over(person) =>
      "{if person == :ming { "@" } else { "" }}{person.cue} (V.O.)\nI remember."
    :mentioned(person) => "We see {person.mention} far off."
    :not_mentioned(person) => "We see {person.near_miss} far off. [[{person.cue}?]]"
  }
}

fn Beat.is_sung_or_said_by(self, person: Person) -> Bool {
  match self {
    :speaks(who) => who == person
    :duet(first, second) => person == first or person == second
    :voice_over(_) | :mentioned(_) | :not_mentioned(_) => false
  }
}

type Beats = List<Beat> where it.size <= 3

type Fate =
  | kept(Beats)
  | rewritten(Beats, Beats)
  | moved(Beats)
  | cut(Beats)
  | added(Beats)
  | long_gone

// `number` is the one in the marked draft. `was` or `now` is none if that copy lacks the scene.
data Model { number: Text, was: List<Beat>?, now: List<Beat>? }

fn scene_text(id: Int, tag: Str, beats: [Beat]) -> Text {
  "INT. ROOM {id}{tag}\n\n" + beats.map(beat => "{beat.text()}\n\n").join("")
}

// Both copies begin with scene 0, so that neither is empty.
fn revise(fates: [Fate], is_opening_changed: Bool) -> (Text, Revision, List<Model>) {
  var issued = scene_text(0, " #0#", []), models = List<Model>()
  var draft = (if is_opening_changed { "Jo whistles.\n\n" } else { "" }) + issued
  var answers: List<Answer> = [Answer { line: draft.count("\n") - 1, number: "0" }]
  for at, fate in fates {
    (was, now): (List<Beat>?, List<Beat>?) = match fate {
      :kept(beats) | :moved(beats) => (beats, beats)
      :rewritten(before, after) => (before, after)
      :cut(beats) => (beats, none)
      :added(beats) => (none, beats)
      :long_gone => (none, none)
    }

    models.push(Model { number: "{at + 1}", was, now })
    if was is some(beats) { issued += scene_text(at + 1, " #{at + 1}#", beats) }
    if fate == :long_gone { issued += ".OMITTED #{at + 1}#\n\n" }
  }

  for at in List.filled_by(fates.size, at => at).sorted_by(at => fates[at] is :moved(_)) {
    beats = models[at].now else continue
    number: Text? = if models[at].was is none { none } else { models[at].number }
    answers.push(Answer { line: draft.count("\n") + 1, number })
    draft += scene_text(at + 1, "", beats)
  }

  marked = revision.mark(issued, draft, answers)
  for at, edit model in models {
    if marked.text.cut_text("INT. ROOM {at + 1} #").1 is some(rest) {
      model.number = rest.cut('#').0
    }
  }

  (issued, marked, models)
}

fn is_in(person: Person, scene: [Beat]?, all: [Model]) -> Bool {
  beats = scene else return false
  is_heard = all
    .flat_map(model => (model.was else []) + (model.now else []))
    .any(beat => beat.is_sung_or_said_by(person) or beat == :voice_over(person))
  beats.any(beat => beat.is_sung_or_said_by(person) or (is_heard and beat == :mentioned(person)))
}

fn is_about(item: Str, model: Model) -> Bool {
  ["Changed", "Moved", "Added", "Omitted"].any(verb => item.starts_with("{verb} {model.number}:"))
}

fn expected_for(day: [Model], all: [Model], items: [Text]) -> List<Text> {
  var said = items.filter(item => day.any(model => is_about(item, model)))
  var gone = List<Text>(), added = List<Text>(), dropped = List<Text>()
  for model in day {
    if model.was is none and model.now is none { gone.push_unique(model.number) }
  }

  for person in Person.all {
    was_in = day.any(model => is_in(person, model.was, all))
    is_now_in = day.any(model => is_in(person, model.now, all))
    if is_now_in and not was_in { added.push(person.cue) }
    if was_in and not is_now_in { dropped.push(person.cue) }
  }

  if not gone.is_empty() { said.push("Already omitted: {gone.join(", ")}") }
  if not day.is_empty() and day.all(model => model.now is none) {
    said.push("Nothing left to shoot.")
  }

  if not added.is_empty() { said.push("Cast added: {added.join(", ")}") }
  if not dropped.is_empty() { said.push("Cast dropped: {dropped.join(", ")}") }
  said
}

type Plan = List<List<u8>> where it.size <= 4

test "the report agrees with a model" (fates: [Fate; 5], plan: Plan, is_opening_changed: Bool) {
  (issued, marked, models) = revise(fates, is_opening_changed)
  days = plan.map(picks => picks.map(pick => models[pick % 5]))
  var typed = "", expected: List<Text> = ["", "SCHEDULE"]
  for at, day in days {
    typed += "Day {9 - at}: {day.map(model => model.number.lower_ascii()).join(", ")}\n"
    said = expected_for(day, models, marked.items)
    if not said.is_empty() { expected += ["Day {9 - at}:"] + said.map(line => "  {line}") }
  }

  if expected.size == 2 { expected.push("No day is affected.") }
  left = marked.items.filter(item => {
    item != "No changes."
      and not item.starts_with("Confirmed")
      and not days.any(day => day.any(model => is_about(item, model)))
  })

  if not left.is_empty() { expected += ["On no day:"] + left.map(line => "  {line}") }
  expect lines(schedule.read(typed), issued, marked) == expected
}
