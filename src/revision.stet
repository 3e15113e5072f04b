// Marks a draft against the last issued copy. This is the whole job, apart from the files.
import ./audit
import ./choices { Choice }
import ./decision { Decision }
import ./document { Document }
import ./findings { Findings, News }
import ./last_run { LastRun }
import ./layout
import ./marking
import ./matching
import ./mixups
import ./questions { Answer }
import ./refusal { Refusal }
import ./script { Scene, Script }
import ./summary
import ./summary_items
import ./versions { Versions }

pub data Revision {
  text: Text,  // the marked draft
  title: Text,
  items: List<Text>,
  news: List<News>,  // the items that begin with Changed, Moved, Added or Omitted
  is_repeat: Bool,   // The draft had already been marked as this revision.
}

pub fn mark(
  issued_text: Str,
  draft_text: Str,
  answers: [Answer] = [],
  numbers: [Choice] = [],
  label: Str? = none,
  again: Bool = false,  // The draft's revision hasn't gone out, so it may be marked over.
  clean: Bool = false,  // The draft was written in a copy with no summary.
) -> Revision {
  claim if succeeds {
    last matching.decide returned matched
      and audit.passes(issued_text, draft_text, matched, result.text, numbers)
  }

  // The draft's summary is never replaced by another of the same number, unless that's asked for.
  claim before summary.block(written, _, _) {
    last document.read(source, _) returned found
      and source == draft_text
      and (again or not (found.summary is some(had) and had.revision == written))
  }

  // A copy with no summary isn't marked against one that has a summary, unless that's asked for.
  claim before matching.decide {
    last document.read_issued(first) returned was
      and last document.read(second, _) returned now
      and first == issued_text
      and second == draft_text
      and (clean or was.summary is none or now.summary is not none)
  }

  // The heading on each chosen line is a new scene, and it alone has the chosen number.
  claim before marking.render(typed, order, _, _) {
    every choice in numbers {
      any now in 0..typed.script.scenes.size {
        typed.script.scenes[now].position == choice.line
          and layout.is_only_holder(now, choice.number, order)
      }
    }
  }

  issued = document.read_issued(issued_text)
  draft = document.read(draft_text, "the draft")
  mixups.check(issued, draft, again, clean)

  // This waits until the files seem to be the right ones, so that nobody mends a locked copy.
  document.check_for_buried_heading(draft)

  var settled = questions.resolve(answers, issued.script, draft.script)
  chosen = choices.resolve(numbers, edit settled, issued.script, draft.script)
  previous = last_run.recall(edit settled, chosen, issued, draft)
  revision = issued.next_revision()
  both = Versions(issued.script, draft.script)
  marker = Marker { both, draft, revision, label, settled, chosen, previous }
  decisions = matching.decide(both, settled, previous, marker.last_matches(draft_text))
  marked = marker.mark_with(decisions)
  if not audit.passes(issued_text, draft_text, decisions, marked.text, numbers) {
    panic("marking this draft would damage its words or its numbers, so nothing was written")
  }

  marked
}

// Marks the draft for any given matches, and holds all else that the result depends on. So a draft
// can be marked on trial, to see whether it has changed since the last run, before it's matched.
type Marker {
  both: Versions,
  draft: read Document,
  revision: Int,
  label: Str?,
  settled: [Decision?],
  chosen: read Map<Size, Choice>,
  previous: read LastRun,
}
  claim choices.are_unissued(@chosen, @both.issued.numbers())

fn Marker.mark_with(self, decisions: [Decision]) -> Revision {
  entries = layout.arrange(@both, decisions, @previous, @chosen)
  found = Findings(@both, entries)
  items = found.items() + findings.confirmations(@settled, entries, @draft.script)
  title = summary_items.title(@revision, @label)
  text = marking.render(@draft, entries, found.starred, summary.block(@revision, title, items))
  Revision { text, title, items, news: found.news, is_repeat: @previous.happened }
}

// Returns the matches that the draft's numbers stand for, if the draft has been marked before and
// those would give it back just as it is.
fn Marker.last_matches(self, draft_text: Str) -> List<Decision>? {
  if not @previous.happened { return none }
  (issued, scenes) = (@both.issued, @both.draft.scenes[..])
  decisions = List.filled_by(scenes.size, now => @settled[now] else by_number(scenes[now], issued))
  marked = @mark_with(decisions) catch Refusal(_) { return none }
  if marked.text == draft_text { decisions } else { none }
}

fn by_number(scene: Scene, issued: Script) -> Decision {
  was = issued.scenes.find_where(each => each.number == scene.number) else return :new
  :same_as(was)
}
