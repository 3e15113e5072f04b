// Goes through the running order, and gathers the lines to star and what the summary has to say.
import ./changes { Changes }
import ./decision { Decision }
import ./layout { Entry }
import ./script { Scene, Script }
import ./summary_items { Verb }
import ./versions { Versions }
import ./wrapping

// An item of the summary, and its scene's number. The text before the first scene has none.
pub data News { number: Text?, text: Text }

// `starred` holds lines' positions.
pub data Findings { starred: Set<Int> = Set(), news: List<News> = [] }

pub fn Findings.new(both: Versions, entries: [Entry]) -> Findings {
  opening = changes.before_first_scene(both)
  var findings = Findings { starred: opening.starred }
  if not opening.is_empty() {
    findings.news.push(News { number: none, text: summary_items.about_opening(opening) })
  }

  for entry in entries { findings.add_entry(entry, both) }
  findings
}

pub fn Findings.items(self) -> List<Text> {
  if @news.is_empty() { [summary_items.no_changes] } else { @news.map(each => each.text) }
}

fn Findings.add_entry(edit self, entry: Entry, both: Versions) {
  // A scene that was only rewrapped earns no star, even if it moved or its heading changed.
  claim if entry.role is :kept(was, now) | :moved(was, now)
      and both.bodies(both.issued.scenes[was], both.draft.scenes[now]) is (first, second)
      and wrapping.is_only_change(first, second) {
    @starred == old @starred
  }

  match entry.role {
    :added(now) => {
      scene = both.draft.scenes[now]
      @add(:added, entry.number, scene, changes.in_new_scene(both, scene))
    }
    :kept(was, now) | :moved(was, now) => {
      (before, after) = (both.issued.scenes[was], both.draft.scenes[now])
      found = changes.in_matched_scene(both, before, after)
      if entry.role is :moved(_, _) {
        @add(:moved, entry.number, after, found)
      } else if not found.is_empty() {
        @add(:changed, entry.number, after, found)
      }
    }
    :notice | :missing_notice => {
      // A scene that an earlier revision omitted isn't news.
      scene = both.issued.scenes.first_where(each => each.number == entry.number) else return
      @add(:omitted, entry.number, scene, Changes {})
    }
  }
}

fn Findings.add(edit self, verb: Verb, number: Str, scene: Scene, found: Changes) {
  @starred.add_all(found.starred)
  @news.push(News { number, text: summary_items.about_scene(verb, number, scene, found) })
}

// The summary records each answer, so that marking the same draft again doesn't ask again.
pub fn confirmations(settled: [Decision?], entries: [Entry], draft: Script) -> List<Text> {
  var items = List<Text>()
  for entry in entries {
    if entry.role is :kept(_, now) | :moved(_, now) | :added(now) and settled[now] is not none {
      items.push(summary_items.about_scene(:confirmed, entry.number, draft.scenes[now]))
    }
  }

  items
}
