// Tells parentheticals from the words around them, in two ways.
//
// `find` is strict, since a line that it takes for one can hide a scene heading below it. It only
// looks at speech. `start_of_last` has to look at action too, which is how Fountain reads a
// parenthetical after a gap in a song. It goes by the outer marks alone, so it takes
// "(beat) Go. (sighs)" for one, and `find` doesn't.
import ./script { Line }

// Returns the positions of their lines. One may be wrapped, but it has to close within its speech,
// and have its lines to itself.
pub fn find(lines: [Line]) -> Set<Int> {
  var found = Set<Int>(), unclosed = List<Int>(), depth = 0
  for line in lines {
    if line.kind == :unprinted { continue }
    after = if line.kind == :speech { depth_after(line.printed, depth) } else { none }
    depth = after else 0
    if after is not none { unclosed.push(line.position) }
    if after == 0 { found.extend(unclosed) }
    if depth == 0 { unclosed.clear() }
  }

  found
}

// Returns the index of the line that opens a parenthetical, if these lines end in one.
pub fn start_of_last(lines: [Line]) -> Size? {
  if not (try lines.last()).printed.ends_with(")") { return none }
  lines.find_last_where(line => line.printed.starts_with("("))
}

// Returns how many parentheses are open at the line's end, or none if it has anything outside them
// but emphasis or a star typed by hand.
fn depth_after(printed: Str, before: Int) -> Int? {
  if before == 0 and not printed.has('(') { return none }
  var depth = before
  for c in printed.chars {
    if c == '(' {
      depth += 1
    } else if depth > 0 {
      if c == ')' { depth -= 1 }
    } else if not (c.is_space() or c is '*' | '_') {
      return none
    }
  }

  depth
}
