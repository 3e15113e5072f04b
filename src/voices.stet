// Reads the name above a speech, in two ways.
//
// Stars and the summary go by its `label`, which stays as it's typed and may stand for several
// people, as in "1 speech of JO & MARA cut". A day's cast needs the people themselves, so `read`
// parts a shared name and drops what isn't part of anyone's, such as emphasis.
import unicode
import ./script { Line }

// Returns the name in capitals, without an extension such as (V.O.) or the mark for dual dialogue.
pub fn label(cue: Line) -> Text {
  require cue.kind == :cue

  unicode.upper(
    cue.printed.trim_prefix("@").cut('(').0.trim().trim_suffix("^").words().list().join(" ")
  )
}

// `name` is in capitals, with single spaces.
pub data Voice { name: Text, is_voice_over: Bool }

// One person's piece of a cue. `extension` is whatever it has in parentheses.
data Share { name: Text = "", extension: Text = "" }

pub fn read(cue: Str) -> List<Voice> {
  var found = List<Voice>(), is_voice_over = false
  for share in reverse shares(cue) {
    // Whoever has no extension shares the next one, as in JO & MARA (V.O.).
    if not share.extension.is_empty() { is_voice_over = says_voice_over(share.extension) }
    bare = unicode.trim_where(share.name, c => c is ' ' | '*' | '_')
    if not bare.is_empty() {
      found.push(Voice { name: unicode.words(bare).join(" "), is_voice_over })
    }
  }

  found.reversed()
}

fn shares(cue: Str) -> List<Share> {
  spaced = unicode.nfc(unicode.upper(cue)).replace("(", " (").replace(")", ") ")
  joined = unicode.words(spaced).map(word => if word == "AND" { "&" } else { word }).join(" ")
  var found = List<Share>(), current = Share {}, depth = 0
  for c in joined.chars {
    if c == '(' { depth += 1 }
    if depth > 0 {
      current.extension.push_char(c)
      if c == ')' { depth -= 1 }
    } else if c is '/' | '&' | ',' {
      found.push(replace(edit current, Share {}))
    } else if c is not ('@' | '^') {
      current.name.push_char(c)
    }
  }

  found + [current]
}

fn says_voice_over(extension: Str) -> Bool {
  runs =
    unicode.split_where(extension, c => not unicode.is_letter(c)).filter(run => not run.is_empty())
  runs.has("VO") or " {runs.join(" ")} ".contains(" V O ")
}
