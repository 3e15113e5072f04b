// Reads back what the summary of a marked draft says about that draft's scenes.
import ./script { Script }
import ./summary_items

// A scene is given by its index in the draft. It's listed if a line has its number and its heading.
pub data LastRun {
  lettered: List<Text> = [],  // the numbers that new scenes were given, chosen or not
  added: Set<Size> = Set(),
  confirmed: Set<Size> = Set(),
}

pub fn read(items: [Text], draft: Script) -> LastRun {
  added = summary_items.listed_as(:added, items, draft)
  LastRun {
    lettered: added.numbers,
    added: added.scenes,
    confirmed: summary_items.listed_as(:confirmed, items, draft).scenes,
  }
}
