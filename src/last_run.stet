// Reads back what the summary of a marked draft says about that draft's scenes.
import ./script { Script }

// Each of the summary's lines about a scene begins with one of these.
pub table Verb | text: Str {
  changed      | "Changed"
  moved        | "Moved"
  added        | "Added"
  omitted      | "Omitted"
  confirmed    | "Confirmed by hand"
}

// A scene is given by its index in the draft. It's listed if a line has its number and its heading.
pub data LastRun {
  lettered: List<Text> = [],  // the numbers that new scenes were given, chosen or not
  added: Set<Size> = Set(),
  confirmed: Set<Size> = Set(),
}

pub fn read(items: [Text], draft: Script) -> LastRun {
  // Spaces are left out, since the summary may have been rewrapped.
  summary = unspaced(items.join(""))
  additions = listings(:added, summary)
  LastRun {
    lettered: additions.keys(),
    added: listed_scenes(additions, draft),
    confirmed: listed_scenes(listings(:confirmed, summary), draft),
  }
}

fn unspaced(text: Str) -> Text { text.words().list().join("") }

// For each number that follows the verb, returns the rest of the summary from its heading on.
fn listings(verb: Verb, summary: Str) -> Map<Text, List<Str>> {
  var found = Map<Text, List<Str>>(), rest = summary
  while rest.cut_text(unspaced(verb.text)) is (_, some(after)) {
    if after.cut(':') is (number, some(listing)) { found.get_or_insert(number, []).push(listing) }
    rest = after
  }

  found
}

fn listed_scenes(by_number: Map<Text, List<Str>>, draft: Script) -> Set<Size> {
  var listed = Set<Size>()
  for now, scene in draft.scenes {
    number = scene.number else continue
    found = by_number.get(number) else continue
    if found.any(listing => has_heading(listing, scene.heading)) { listed.add(now) }
  }

  listed
}

// Only a count of stars can stand between a heading and the next line.
fn has_heading(listing: Str, heading: Str) -> Bool {
  var rest = listing.strip_prefix(unspaced(heading)) else return false
  if rest.strip_prefix("(")?.cut(')') is some((details, some(after)))
      and details.ends_with("starred") {
    rest = after
  }

  rest.is_empty() or Verb.all.any(verb => rest.starts_with(unspaced(verb.text)))
}
