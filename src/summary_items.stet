// Words the revision summary's items, and reads them back when the draft is marked again.
import ./changes { Changes }
import ./script { Scene, Script }

// Each item about a scene begins with one of these.
pub table Verb | text: Str {
  changed      | "Changed"
  moved        | "Moved"
  added        | "Added"
  omitted      | "Omitted"
  confirmed    | "Confirmed by hand"
}

pub const no_changes = "No changes."

// This ends a count of stars, and `has_heading` tells one from a heading's own parentheses by it.
const starred = "starred"

pub fn title(revision: Int, label: Str?) -> Text {
  "REVISION {revision} SUMMARY" + (label.map(name => ": {name}") else "")
}

pub fn about_opening(found: Changes) -> Text { "Changed before the first scene" + details(found) }

pub fn about_scene(verb: Verb, number: Str, scene: Scene, found: Changes = Changes {}) -> Text {
  "{verb.text} {number}: {scene.heading}" + details(found)
}

fn details(found: Changes) -> Text {
  var said = List<Text>()
  if found.former_heading is some(heading) { said.push("was {heading}") }
  if not found.starred.is_empty() {
    said.push("{found.starred.size.with_noun("line", "lines")} {starred}")
  }

  for speaker, cuts in found.cut_speeches.group_by(name => name) {
    said.push(
      if speaker.is_empty() {
        "{cuts.size.with_noun("verse", "verses")} cut"
      } else {
        "{cuts.size.with_noun("speech", "speeches")} of {speaker} cut"
      }
    )
  }

  if found.is_action_changed { said.push("action changed") }
  if said.is_empty() { "" } else { " ({said.join("; ")})" }
}

// The numbers that follow a verb, and the indexes of the draft's scenes that have both such a
// number and the heading that's given for it.
pub data Listed { numbers: List<Text>, scenes: Set<Size> }

// The other verbs can't be read back, since their items have more details than a count of stars.
pub fn listed_as(verb: Verb, items: [Text], draft: Script) -> Listed {
  require verb is :added | :confirmed

  // Spaces are left out, since the summary may have been rewrapped.
  summary = unspaced(items.join(""))
  by_number = listings(verb, summary)
  var scenes = Set<Size>()
  for now, scene in draft.scenes {
    number = scene.number else continue
    found = by_number.get(number) else continue
    if found.any(listing => has_heading(listing, scene.heading)) { scenes.add(now) }
  }

  Listed { numbers: by_number.keys(), scenes }
}

fn unspaced(text: Str) -> Text { text.words().list().join("") }

// For each number that follows the verb, returns the rest of the summary from its heading on.
fn listings(verb: Verb, summary: Str) -> Map<Text, List<Str>> {
  var found = Map<Text, List<Str>>(), rest = summary
  while rest.cut_text(unspaced(verb.text)) is (_, some(after)) {
    if after.cut(':') is (number, some(listing)) { found.get_or_insert(number, []).push(listing) }
    rest = after
  }

  found
}

// Only a count of stars can stand between a heading and the next item.
fn has_heading(listing: Str, heading: Str) -> Bool {
  var rest = listing.strip_prefix(unspaced(heading)) else return false
  if rest.strip_prefix("(")?.cut(')') is some((inside, some(after))) and inside.ends_with(starred) {
    rest = after
  }

  rest.is_empty() or Verb.all.any(verb => rest.starts_with(unspaced(verb.text)))
}
