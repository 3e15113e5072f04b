// Tells a speech's parentheticals from the words that are spoken or sung.
import ./script { Line }

// Returns the positions of their lines. One may be wrapped, but it has to close within its speech,
// and have its lines to itself.
pub fn find(lines: [Line]) -> Set<Int> {
  var found = Set<Int>(), unclosed = List<Int>(), depth = 0
  for line in lines {
    if line.kind == :unprinted { continue }
    after = if line.kind == :speech { depth_after(line.printed, depth) } else { none }
    depth = after else 0
    if after is not none { unclosed.push(line.position) }
    if after == 0 { found.extend(unclosed) }
    if depth == 0 { unclosed.clear() }
  }

  found
}

// Returns how many parentheses are open at the line's end, or none if it has anything outside them
// but emphasis or a star typed by hand.
fn depth_after(printed: Str, before: Int) -> Int? {
  if before == 0 and not printed.has('(') { return none }
  var depth = before
  for c in printed.chars {
    if c == '(' {
      depth += 1
    } else if depth > 0 {
      if c == ')' { depth -= 1 }
    } else if not (c.is_space() or c is '*' | '_') {
      return none
    }
  }

  depth
}
