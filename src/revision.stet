// Marks a draft against the last issued copy. This is the whole job, apart from the files.
import ./audit
import ./changes { Changes }
import ./choices { Choice }
import ./document { Document }
import ./endings
import ./last_run { LastRun, Verb }
import ./layout { Entry }
import ./marking
import ./matching { Decision, Earlier }
import ./mixups
import ./questions { Answer }
import ./refusal { Refusal }
import ./script { Scene, Script }
import ./summary
import ./wrapping

pub data Revision {
  text: Text,  // the marked draft
  title: Text,
  items: List<Text>,
  news: List<News>,         // the items that begin with Changed, Moved, Added or Omitted
  is_repeat: Bool = false,  // The draft had already been marked as this revision.
}

// A line of the summary, and its scene's number. The text before the first scene has none.
pub data News { number: Text?, text: Text }

pub fn mark(
  issued_text: Str,
  draft_text: Str,
  answers: [Answer] = [],
  numbers: [Choice] = [],
  label: Str? = none,
  again: Bool = false,  // The draft's revision hasn't gone out, so it may be marked over.
  clean: Bool = false,  // The draft was written in a copy with no summary.
) -> Revision {
  claim if succeeds {
    last matching.decide returned matched
      and audit.passes(issued_text, draft_text, matched, result.text, numbers)
  }

  // The draft's summary is never replaced by another of the same number, unless that's asked for.
  claim before summary.block(written, _, _) {
    last document.read(source, _) returned found
      and source == draft_text
      and (again or not (found.summary is some(had) and had.revision == written))
  }

  // A copy with no summary isn't marked against one that has a summary, unless that's asked for.
  claim before matching.decide(_, _, _, _) {
    last document.read_issued(first) returned was
      and last document.read(second, _) returned now
      and first == issued_text
      and second == draft_text
      and (clean or was.summary is none or now.summary is not none)
  }

  // The heading on each chosen line is a new scene, and it alone has the chosen number.
  claim before marking.render(typed, order, _, _) {
    every choice in numbers {
      any now in 0..typed.script.scenes.size {
        typed.script.scenes[now].position == choice.line
          and layout.is_only_holder(now, choice.number, order)
      }
    }
  }

  var issued = document.read_issued(issued_text), draft = document.read(draft_text, "the draft")
  endings.set_aside(edit issued.script, edit draft.script)
  mixups.check(issued, draft, again, clean)

  // This waits until the files seem to be the right ones, so that nobody mends a locked copy.
  document.check_for_buried_heading(draft)

  number = issued.next_revision()
  earlier = earlier_items(draft, number)
  var settled = questions.resolve(answers, issued.script, draft.script)
  chosen = choices.resolve(numbers, edit settled, issued.script, draft.script)
  previous = last_run.read(earlier, draft.script)
  recalled = recall_answers(edit settled, previous, chosen, issued.script, draft.script)
  job = Job { issued: issued.script, draft, number, label, settled, chosen, previous }
  is_repeat = not earlier.is_empty()
  decisions = matching.decide(issued.script, draft.script, settled, Earlier {
    recalled,
    added: previous.added,
    is_unchanged: is_repeat and job.is_already_done(draft_text),
  })

  marked = job.finish(decisions)
  if not audit.passes(issued_text, draft_text, decisions, marked.text, numbers) {
    panic("marking this draft would damage its words or its numbers, so nothing was written")
  }

  Revision { ..marked, is_repeat }
}

// All that the marked draft depends on, apart from the matches.
type Job {
  issued: read Script,
  draft: read Document,
  number: Int,
  label: Str?,
  settled: [Decision?],
  chosen: read Map<Size, Choice>,
  previous: read LastRun,
}
  claim choices.are_unissued(@chosen, @issued.numbers())

fn Job.finish(self, decisions: [Decision]) -> Revision {
  entries = layout.arrange(@issued, @draft.script, decisions, @previous, @chosen)
  report = Report(@issued, @draft.script, entries)
  items = report.items() + confirmations(@settled, entries, @draft.script)
  title = "REVISION {@number} SUMMARY" + (@label.map(name => ": {name}") else "")
  text = marking.render(@draft, entries, report.starred, summary.block(@number, title, items))
  Revision { text, title, items, news: report.news }
}

// Would the draft come out just as it is, if each scene were the one that its number says?
fn Job.is_already_done(self, draft_text: Str) -> Bool {
  scenes = @draft.script.scenes
  decisions = List.filled_by(scenes.size, now => @settled[now] else by_number(scenes[now], @issued))
  marked = @finish(decisions) catch Refusal(_) { return false }
  marked.text == draft_text
}

fn by_number(scene: Scene, issued: Script) -> Decision {
  was = issued.scenes.find_where(each => each.number == scene.number) else return :new
  :same_as(was)
}

// Returns what the draft's summary says, if the draft has already been marked as this revision.
fn earlier_items(draft: Document, number: Int) -> List<Text> {
  if draft.summary is some(found) and found.revision == number { found.items } else { [] }
}

// The summary records each answer, so that marking the same draft again doesn't ask again.
fn confirmations(settled: [Decision?], entries: [Entry], draft: Script) -> List<Text> {
  var items = List<Text>()
  for entry in entries {
    if entry.role is :kept(_, now) | :moved(_, now) | :added(now) and settled[now] is not none {
      items.push(item(:confirmed, entry.number, draft.scenes[now]))
    }
  }

  items
}

// A recorded answer stands for a scene with that number and heading, unless a new answer differs or
// it's an issued number that several scenes carry. Returns the scenes whose answers were recalled.
fn recall_answers(
  edit settled: List<Decision?>,
  previous: LastRun,
  chosen: Map<Size, Choice>,
  issued: Script,
  draft: Script,
) -> Set<Size> {
  proved require matching.is_one_to_one(settled, issued.scenes.size)
  claim matching.is_one_to_one(settled, issued.scenes.size)
  claim settled.size == (old settled).size
  claim every now, answer in old settled { answer is none or settled[now] == answer }

  var recalled = Set<Size>()
  for now in previous.confirmed {
    number = draft.scenes[now].number
    if settled[now] is not none { continue }
    if issued.scenes.find_where(each => each.number == number) is some(was) {
      is_shared = draft.scenes.count(each => each.number == number) > 1
      if is_shared or settled.has(:same_as(was)) { continue }
      settled[now] = :same_as(was)
    } else {
      goes_to_copy = chosen.any(
        (other, choice) => choice.number == number and draft.scenes[other].number == number
      )
      if goes_to_copy { continue }
      settled[now] = :new
    }

    recalled.add(now)
  }

  recalled
}

// All that changed: the lines to star, and what the summary has to say.
type Report { starred: Set<Int> = Set(), news: List<News> = [] }

fn Report.new(issued: Script, draft: Script, entries: [Entry]) -> Report {
  var report = Report {}
  opening = changes.between(issued.opening(), draft.opening())
  if not opening.is_empty() { report.add(none, "Changed before the first scene", opening) }
  for entry in entries { report.add_entry(entry, issued, draft) }
  report
}

fn Report.items(self) -> List<Text> {
  if @news.is_empty() { ["No changes."] } else { @news.map(each => each.text) }
}

fn Report.add_entry(edit self, entry: Entry, issued: Script, draft: Script) {
  // A scene that was only rewrapped earns no star, even if it moved or its heading changed.
  claim if entry.role is :kept(was, now) | :moved(was, now)
      and endings.bodies(issued, issued.scenes[was], draft, draft.scenes[now]) is (first, second)
      and wrapping.is_only_change(first, second) {
    @starred == old @starred
  }

  match entry.role {
    :added(now) => {
      scene = draft.scenes[now]
      @add(entry.number, item(:added, entry.number, scene), Changes {
        starred: changes.compare([], draft.body(scene)).starred,
      })
    }
    :kept(was, now) | :moved(was, now) => {
      (before, after) = (issued.scenes[was], draft.scenes[now])
      found = changes.compare_scenes(issued, before, draft, after)
      if entry.role is :moved(_, _) {
        @add(entry.number, item(:moved, entry.number, after), found)
      } else if not found.is_empty() {
        @add(entry.number, item(:changed, entry.number, after), found)
      }
    }
    :notice | :missing_notice => {
      // A scene that an earlier revision omitted isn't news.
      scene = issued.scenes.first_where(each => each.number == entry.number) else return
      @add(entry.number, item(:omitted, entry.number, scene), Changes {})
    }
  }
}

fn item(verb: Verb, number: Str, scene: Scene) -> Text { "{verb.text} {number}: {scene.heading}" }

fn Report.add(edit self, number: Str?, subject: Str, found: Changes) {
  @starred.add_all(found.starred)
  var details = List<Text>()
  if found.former_heading is some(heading) { details.push("was {heading}") }
  if not found.starred.is_empty() {
    details.push("{found.starred.size.with_noun("line", "lines")} starred")
  }

  for speaker, cuts in found.cut_speeches.group_by(name => name) {
    details.push(
      if speaker.is_empty() {
        "{cuts.size.with_noun("verse", "verses")} cut"
      } else {
        "{cuts.size.with_noun("speech", "speeches")} of {speaker} cut"
      }
    )
  }

  if found.is_action_changed { details.push("action changed") }
  text: Text = if details.is_empty() { subject } else { "{subject} ({details.join("; ")})" }
  @news.push(News { number, text })
}
