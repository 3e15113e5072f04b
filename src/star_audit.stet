// Checks the stars in the marked text, in the cases that leave no room for judgment.
// It uses nothing that compared the scenes.
import ./script { Line }
import ./words

// Takes one scene's lines in each copy, and the positions of the marked text's starred lines.
// A new scene has no issued lines.
pub fn passes(issued: [Line], marked: [Line], starred: Set<Int>) -> Bool {
  has_star = marked.any(line => starred.has(line.position))
  if wording(issued) == wording(marked) { return not has_star }

  known = Set.of(issued.flat_map(line => words.split(line.printed)) + [words.lyric_mark])
  marked.all(line => match line.kind {
    :cue | :speech =>
      starred.has(line.position) or words.split(line.printed).all(word => known.has(word))
    // A parenthetical in a song may be read as action.
    :action => true
    :blank | :unprinted | :title_page | :heading | :notice => not starred.has(line.position)
  })
}

type Token = plain(Str) | sung(Str) | gap

// Returns all that rewrapping leaves alone: the words, which are sung, and where paragraphs end.
// A gap between two lyrics is only wrapping.
fn wording(lines: [Line]) -> List<Token> {
  var tokens = List<Token>(), follows_gap = false
  for line in lines {
    if line.kind is :unprinted | :title_page { continue }
    if line.kind is :blank | :heading | :notice {
      follows_gap = true
      continue
    }

    is_sung = line.printed.starts_with(words.lyric_mark)
    for word in line.printed.trim_prefix(words.lyric_mark).words() {
      if follows_gap and tokens.last() is some(last) and not (is_sung and last is :sung(_)) {
        tokens.push(:gap)
      }

      follows_gap = false
      tokens.push(if is_sung { :sung(word) } else { :plain(word) })
    }
  }

  tokens
}
