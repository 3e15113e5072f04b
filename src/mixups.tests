// Names the wrong files, as somebody might who has every issued copy in one folder.
import ./helpers { Numbered, numbered_lines }
import ./revision

type Edit = insert(u8) | cut(u8)
type Steps = List<(Edit, u8)> where it.size <= 8

// Each scene is a heading and one paragraph. No two have a word in common, so nothing is uncertain.
const white = "INT. HALL #1#\n\nRain.\n\nINT. YARD #2#\n\nSnow.\n\n"

// The writer works in the last issued copy, and never cuts its only scene.
fn Edit.apply(self, issued: Str, new_id: Int) -> Text {
  var paragraphs: List<Text> = issued.split_text("\n\n").map(each => "{each}")
  headings =
    List.filled_by(paragraphs.size, at => at).filter(at => paragraphs[at].starts_with("INT. "))
  match self {
    :insert(after) => {
      paragraphs.insert(headings[after % headings.size] + 2, "INT. ROOM{new_id}\n\nw{new_id}")
    }
    :cut(which) => if headings.size > 1 {
      at = headings[which % headings.size]
      paragraphs.remove_range(at, at + 2)
    }
  }

  paragraphs.join("\n\n")
}

test "whichever issued copy is named, a number that went out is never dropped or reused" (
  steps: Steps,
) {
  var copies: List<Text> = [white]
  for id, (change, choice) in steps {
    (last, named) = (copies[copies.size - 1], copies[choice % copies.size])
    draft = change.apply(last, id)
    marked = revision.mark(named, draft) catch Refusal(_) {
      expect named != last
      revision.mark(last, draft)
    }

    now = Map.of(numbered_lines(marked.text), line => (line.number, line.title))
    for Numbered { title, number } in numbered_lines(last) {
      expect now.get(number) == title or now.get(number) == ".OMITTED"
    }

    copies.push(marked.text)
  }
}

test "whichever two issued copies are named, in either order, neither is marked" (
  changes: [Edit; 4],
) {
  var copies: List<Text> = [white]
  for id, change in changes {
    last = copies[copies.size - 1]
    copies.push(revision.mark(last, change.apply(last, id)).text)
  }

  for first in copies {
    for second in copies {
      if first != second { expect revision.mark(first, second) fails Refusal { .. } }
    }
  }
}
