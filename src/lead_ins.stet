// Reads what stands straight above a lyric in the same way in both copies of a scene, since a line
// break can make action look like a name or a parenthetical.
import ./parentheticals
import ./script { Line }
import ./voices
import ./words

// `asides` has the positions of the lines that make up a parenthetical straight above a lyric.
pub data SceneLines { lines: List<Line>, asides: Set<Int> }

// The printed lines of a paragraph, above its first lyric. Lines are given by their positions.
data LeadIn { wording: List<Text>, lines: List<Int>, aside: List<Int>, sense: Sense }

// How it reads as it's wrapped: whose name it begins with, and how many of its words are action.
data Sense { speaker: Text?, action_size: Int }

// If both copies have a lead-in, but not always in the same sense, it's all action.
pub fn read_both(issued: [Line], draft: [Line]) -> (SceneLines, SceneLines) {
  (was, now) = (find(issued), find(draft))
  shared = wordings(was).intersection(wordings(now))
  var disputed = Set<List<Text>>()
  for wording, equal in (was + now).group_by(each => each.wording) {
    if shared.has(wording) and equal.any(each => each.sense != equal[0].sense) {
      disputed.add(wording)
    }
  }

  (read(issued, was, disputed), read(draft, now, disputed))
}

fn wordings(found: [LeadIn]) -> Set<List<Text>> { Set.of(found.map(each => each.wording)) }

fn find(lines: [Line]) -> List<LeadIn> {
  var found = List<LeadIn>()
  for run in lines.split_where(line => line.kind is :blank | :heading | :notice) {
    lyric = run.find_where(line => line.printed.starts_with(words.lyric_mark)) else continue
    above = run[..lyric].filter(line => line.kind is not (:unprinted | :title_page))
    if not above.is_empty() { found.push(LeadIn(above)) }
  }

  found
}

fn LeadIn.new(lines: [Line]) -> LeadIn {
  aside = parentheticals.start_of_last(lines) else lines.size
  LeadIn {
    wording: words_on(lines),
    lines: lines.map(line => line.position),
    aside: lines[aside..].map(line => line.position),
    sense: Sense {
      speaker: if lines[0].kind == :cue { voices.label(lines[0]) } else { none },
      action_size: words_on(lines[..aside].filter(line => line.kind == :action)).size,
    },
  }
}

fn words_on(lines: [Line]) -> List<Text> { lines.flat_map(line => words.split(line.printed)) }

fn read(lines: [Line], found: [LeadIn], disputed: Set<List<Text>>) -> SceneLines {
  var action = Set<Int>(), asides = Set<Int>()
  for each in found {
    if disputed.has(each.wording) { action.extend(each.lines) } else { asides.extend(each.aside) }
  }

  var scene = SceneLines { lines, asides }
  for edit line in scene.lines {
    if action.has(line.position) { line.kind = :action }
  }

  scene
}
