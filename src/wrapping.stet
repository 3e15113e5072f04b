// Tells whether a scene was only rewrapped, without asking which of its lines are dialogue.
import ./script { Line }
import ./words

data Typed { word: Str, is_sung: Bool }

pub fn is_only_change(issued: [Line], draft: [Line]) -> Bool {
  unwrapped(issued) == unwrapped(draft)
}

// Returns each paragraph's words. A song's verses are one paragraph.
fn unwrapped(lines: [Line]) -> List<List<Typed>> {
  var paragraphs = List<List<Typed>>()
  for run in lines.split_where(line => line.kind is :blank | :heading | :notice) {
    paragraph = run.flat_map(line => words_on(line))
    first = paragraph.first() else continue
    if first.is_sung and edit paragraphs.last() is some(above) and above[above.size - 1].is_sung {
      above.extend(paragraph)
    } else {
      paragraphs.push(paragraph)
    }
  }

  paragraphs
}

fn words_on(line: Line) -> List<Typed> {
  if line.kind is :unprinted | :title_page { return [] }
  is_sung = line.printed.starts_with(words.lyric_mark)
  line.printed.trim_prefix(words.lyric_mark).words().map(word => Typed { word, is_sung })
}
