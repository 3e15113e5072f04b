// Makes small edits to generated speeches, and compares the whole marked text with a model's.
import ./helpers { above_summary }
import ./margin
import ./questions { Answer }
import ./revision { Revision }
import ./samples { kitchen, roof }
import ./summary

// One line as it is in each copy, if it's there.
data Row { was: Text?, now: Text?, is_starred: Bool, follows_cut: Bool = false }

fn changed(was: Str, now: Str) -> Row { Row { was, now, is_starred: was != now } }

type Inner = Int where 1 <= it <= 5

// These leave each line a word of its own. One that's just "la" could have come from anywhere.
type Few = Int where 1 <= it <= 4
type Break = Int where 2 <= it <= 5
type Place = Int where 0 <= it <= 6

table Punctuation | was: Str | now: Str {
  added           | ""       | ","
  removed         | "!"      | ""
  replaced        | "."      | "?"
  dashed          | ""       | "—"
  undashed        | " -"     | ""
}

type Touch =
  | keep
  | cut_middle(from: Inner, count: Few)
  | punctuate(Place, Punctuation)
  | shout(Place)
  | respace
  | wrap(Break)

// What becomes of a parenthetical above the line. Each case has its own word, since either of two
// equal lines may be read as the one that stands.
type Aside = absent | kept | added | reworded | removed

data Line { touch: Touch, aside: Aside }

// Every other word is the same in all lines, so a neighbor often has the word that was cut.
fn Line.lines(self, id: Str, tilde: Str) -> List<Row> {
  var was: List<Text> = ["la", "a{id}", "la", "b{id}", "la", "c{id}", "la"], now = copy was
  match @touch {
    :keep => {}
    :cut_middle(from, count) => now.remove_range(from, min(from + count, 6))
    :punctuate(at, mark) => {
      was[at] += mark.was
      now[at] += mark.now
    }
    :shout(at) => now[at] = now[at].upper_ascii()
    :respace => now[1] += "\t "
    :wrap(at) => return [
      Row { was: tilde + was.join(" "), now: tilde + now[..at].join(" "), is_starred: false },
      Row { was: none, now: tilde + now[at..].join(" "), is_starred: false },
    ]
  }

  is_starred = @touch is not (:keep | :respace)
  [Row { was: tilde + was.join(" "), now: tilde + now.join(" "), is_starred }]
}

fn Line.rows(self, id: Str, tilde: Str) -> List<Row> {
  var rows = @lines(id, tilde)
  match @aside {
    :absent => {}
    :kept => rows.insert(0, changed("(softly)", "(softly)"))
    :added => rows.insert(0, Row { was: none, now: "(slowly)", is_starred: true })
    :reworded => rows.insert(0, changed("(warmly)", "(loudly)"))
    :removed => {
      rows[0].follows_cut = true
      rows.insert(0, Row { was: "(gently)", now: none, is_starred: false })
    }
  }

  rows
}

type Speaker = jo | mara | porter
type Cue = kept | recast | extended | unextended | continued

data Speech { speaker: Speaker, cue: Cue, is_sung: Bool, first: Line, more: List<Line> }

fn Speech.rows(self, id: Int) -> List<Row> {
  name = @speaker.name.upper_ascii()
  var rows: List<Row> = [
    match @cue {
      :kept => changed(name, name)
      :recast => changed(name, "UNDERSTUDY")
      :extended => changed(name, "{name} (V.O.)")
      :unextended => changed("{name} (V.O.)", name)
      :continued => Row { was: name, now: "{name} (CONT'D)", is_starred: false }
    },
  ]

  for at, line in [@first] + @more.first_items(3) {
    rows.append(line.rows("{id}x{at}", if @is_sung { "~" } else { "" }))
  }

  if @cue == :recast {
    for edit row in rows { row.is_starred = true }
  }

  rows + [changed("", "")]
}

fn starred(line: Str) -> Text { line + margin.star_after(line) }

// What's above the first speech, once it's marked.
const top = ".OMITTED #1#\n\n{roof.heading} #2#\n\n"

// The last issue's summary and stars, and a cut scene, all shift the lines that are to be starred.
fn mark_rows(rows: [Row], newline: Str = "\n") -> Revision {
  above = "{roof.heading} #2#\n\n" + summary.block(1, "REVISION 1", ["No changes."]).join("\n")
  var issued = kitchen.at("1") + above + "\n", draft = above + "\n {margin.star}\n"
  for at, row in rows {
    if row.was is some(line) {
      issued += (if at == 0 { starred(line) } else { line }) + "\n"
    }

    if row.now is some(line) { draft += line + "\n" }
  }

  revision.mark(issued, draft.replace("\n", newline), [Answer { line: 1, number: "2" }])
}

fn check_speeches(speeches: [Speech], newline: Str) {
  rows = List.filled_by(speeches.size, id => speeches[id].rows(id)).flat_map(each => each)
  marked = mark_rows(rows, newline)
  written = marked.text.lines()
  var expected: Text = top, is_above_starred = false
  for row in rows {
    line = row.now else continue

    // The line below a cut has its star, unless a change just above the cut has taken it.
    shows_cut = row.follows_cut
      and (not is_above_starred or written[expected.count("\n")].ends_with(margin.star))
    expected += (if row.is_starred or shows_cut { starred(line) } else { line }) + "\n"
    is_above_starred = row.is_starred
  }

  expect above_summary(marked.text) == expected.replace("\n", newline)
  count = expected.count(margin.star)
  expect if count == 0 {
    marked.items.all(item => not item.starts_with("Changed"))
  } else {
    marked.items[1].starts_with("Changed 2: {roof.heading} ({count} line")
  }
}

test "a small edit stars its own line and no other" (speeches: List<Speech>, is_windows: Bool) {
  check_speeches(speeches, if is_windows { "\r\n" } else { "\n" })
}

// Among other edits, it wouldn't show if one were taken for rewrapping.
test "a mark of punctuation earns a star when it's the scene's only change" {
  touch = Touch.punctuate(each(0, 3, 6), each(Punctuation.all))
  first = Line { touch, aside: :absent }
  check_speeches(
    [Speech { speaker: :jo, cue: :kept, is_sung: each(false, true), first, more: [] }],
    "\n",
  )
}

test "a speech that only changes speaker is starred, and no other is" (
  casting: List<(Speaker, Speaker)>,
  is_sung: Bool,
) {
  var rows = List<Row>()
  for id, (was, now) in casting {
    rows.push(changed("@{was.name}", "@{now.name}"))
    rows.append(Line { touch: :keep, aside: :absent }.rows("{id}", if is_sung { "~" } else { "" }))
    rows.push(changed("", ""))
  }

  written = mark_rows(rows).text.trim_prefix(top).lines()
  for id, (was, now) in casting {
    (name, line) = (written[3 * id], written[3 * id + 1])
    expect line.ends_with(margin.star) == (was != now)

    // If a character gains one speech and loses another, that may read as rewording under one name.
    is_traded = casting.any(((from, to)) => from == now and to != now)
    if was == now or not is_traded { expect name.ends_with(margin.star) == (was != now) }
  }
}

test "a line that's cut to its two common words is starred, whatever changes beside it" (
  above: Line,
  aside: Aside,
  below: Line,
  is_sung: Bool,
) {
  mark = if is_sung { "~" } else { "" }
  rows = [changed("JO", "JO")]
    + above.rows("0", mark)
    + Line { touch: :keep, aside }.rows("1", mark).map(row => {
      if row.now?.contains("a1") == true { Row { ..row, now: "{mark}la la" } } else { row }
    })
    + below.rows("2", mark)
  expect mark_rows(rows).text.contains("\n{starred("{mark}la la")}\n")
}
