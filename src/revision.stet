// Marks a draft against the last issued copy. This is the whole job, apart from the files.
import ./changes
import ./document
import ./layout
import ./marking
import ./matching { Decision }

pub fn mark(issued_text: Str, draft_text: Str) -> Text {
  issued = document.read_issued(issued_text)
  draft = document.read(draft_text, "the draft")
  (was, now) = (issued.script, draft.script)
  no_answer: Decision? = none
  decisions = matching.decide(was, now, List.filled(now.scenes.size, no_answer))
  entries = layout.arrange(was, now, decisions)

  var starred = changes.compare(was.opening(), now.opening()).starred
  for entry in entries {
    if entry.role is :kept(before, after) | :moved(before, after) {
      starred.add_all(
        changes.compare(was.body(was.scenes[before]), now.body(now.scenes[after])).starred
      )
    } else if entry.role is :added(after) {
      starred.add_all(changes.compare([], now.body(now.scenes[after])).starred)
    }
  }

  marking.render(draft, entries, starred)
}
