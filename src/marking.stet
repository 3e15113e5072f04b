// Writes the draft out again with its numbers, notices, stars and summary.
import ./document { Document }
import ./layout { Entry }
import ./margin
import ./script

// `entries` are in running order, and `starred` holds lines' positions.
pub fn render(draft: Document, entries: [Entry], starred: Set<Int>, summary: [Text]) -> Text {
  lines = draft.script.lines
  by_line = entries.sorted_by(entry => entry.line)
  var out = "", remaining = by_line[..]
  for index in 0..=lines.size {
    var mark = ""
    while remaining.first() is some(entry) and entry.line == index {
      tag = " #{entry.number}#"
      if entry.role == :missing_notice {
        end_paragraph(edit out, draft.newline)
        out += script.notice_text + tag + draft.newline.repeat(2)
      } else {
        mark = tag
      }

      remaining = remaining[1..]
    }

    line = lines.get(index) else break
    if starred.has(line.position) { mark = margin.star_after(line.text) }
    out += line.text + mark + line.rest
  }

  end_paragraph(edit out, draft.newline)
  draft.prefix + out + summary.join(draft.newline) + draft.newline
}

fn end_paragraph(edit out: Text, newline: Str) {
  while not (out.is_empty() or out.ends_with("\n\n") or out.ends_with("\n\r\n")) { out += newline }
}
