// Finds the draft's lines that haven't changed, however they're wrapped.
//
// Where words or lines repeat, a diff has many equally short answers, and most of them spread a
// change over lines that didn't have it. This picks the one that needs the fewest stars.
import diff

// What an item is the first of. A passage that's cut whole needs no star.
pub type Start = nothing | line | passage

// Trying every line at every issued item would take quadratic time. So a line is looked for near
// where a plain diff puts it: as far off as that diff has changes, within these bounds.
const min_reach = 100
const max_tries = 10_000_000

// Costs are compared field by field, so the later fields only break ties.
data Cost {
  // What the changed lines weigh, and one for each cut between two that are kept.
  stars: Int = 0,
  // What may turn out to need another star: an issued line or passage that's lost with no star of
  // its own, or a change that begins or ends in the middle of an issued line.
  doubts: Int = 0,
  // The draft's lines that don't stand exactly as issued.
  altered: Int = 0,
  // Two for a break between passages that has moved, and one for stars that begin partway through a
  // passage. This keeps stars in the verse that changed, when the next one has the same lines.
  seams: Int = 0,
  // The lines that are kept on the other side of some action.
  strays: Int = 0,
}

Cost is Ordered

// One way to account for the rest of the draft. `first_kept` is an index into `Search.kept`.
data Reading { cost: Cost, first_kept: Size? }

// The cheapest readings from one of the draft's lines on, for each issued item from `start`.
data Row { start: Int, readings: List<Reading?> }

// The draft's items in start..end.
data Span { start: Size, end: Size }

// A line that's found at the issued item `was`, and the next such line in its reading.
data Kept { line: Span, was: Size, next: Size? }

type Search { was: [Start], now: [Start], allows_rewrapping: Bool = true, kept: List<Kept> = [] }

// Returns a diff in which each of the draft's lines is either all the same or all added.
// `rough` is a plain diff of the two lists, and `is_same` takes an index into each. So does
// `is_stray`, which says whether a line that starts there is on the other side of some action.
// `weight` says how many stars it takes to change the draft's line that starts at an index.
pub fn by_lines(
  was: [Start],
  now: [Start],
  rough: [diff.ItemChange],
  is_same: fn(Int, Int) -> Bool,
  is_stray: fn(Int, Int) -> Bool,
  weight: fn(Int) -> Size,
) -> List<diff.ItemChange> {
  lines = lines_of(now)
  var search = Search { was, now }

  // An echo above and below a line could pass for that line, split around a copy of itself.
  search.allows_rewrapping = not search.only_adds(lines, is_same)

  places = rough_places(rough) + [was.size, was.size]
  changed = rough.count(step => step is not :same(_, _))
  reach = min_reach + min(changed, max_tries / (lines.size + 1))

  // An empty line at the end gives a cut there something to come before.
  var row = Row { start: was.size, readings: [Reading { cost: Cost {}, first_kept: none }] }
  for line in reverse lines + [Span { start: now.size, end: now.size }] {
    low = if line.start == 0 { 0 } else { max(places[line.start] - reach, 0) }
    high = min(places[line.end] + reach, was.size)
    stars = if line.size() > 0 { weight(line.start) } else { 1 }
    row = search.row_above(row, line, stars, low, high, is_same, is_stray)
  }

  search.edits(row.at(0) else panic("starring every line is always a reading"))
}

fn lines_of(starts: [Start]) -> List<Span> {
  var lines = List<Span>(), start = 0
  for end in 1..=starts.size {
    if start_at(starts, end) != :nothing {
      lines.push(Span { start: replace(edit start, end), end })
    }
  }

  lines
}

fn start_at(starts: [Start], at: Int) -> Start {
  if at == starts.size { :passage } else { starts[at] }
}

// Returns how many of the issued items a diff has passed when it reaches each of the draft's.
pub fn rough_places(edits: [diff.ItemChange]) -> List<Int> {
  var places = List<Int>(), passed = 0
  for step in edits {
    if step is not :removed(_) { places.push(passed) }
    if step is not :added(_) { passed += 1 }
  }

  places
}

// Does every issued line stand exactly as it was, in order?
fn Search.only_adds(self, lines: [Span], is_same: fn(Int, Int) -> Bool) -> Bool {
  var at = 0
  for line in lines {
    if @has_words_at(line, at, is_same) and @is_one_line(at, at + line.size()) { at += line.size() }
  }

  at == @was.size
}

fn Span.size(self) -> Int { @end - @start }

fn Search.has_words_at(self, line: Span, at: Int, is_same: fn(Int, Int) -> Bool) -> Bool {
  at + line.size() <= @was.size
    and every offset in 0..line.size() { is_same(at + offset, line.start + offset) }
}

fn Search.is_one_line(self, start: Int, end: Int) -> Bool {
  every at in start..=end {
    (start_at(@was, at) != :nothing) == (at == start or at == end)
  }
}

// Extends the readings of the lines below to this one. Of two that cost the same, it takes the one
// that keeps the line, and keeps it earlier.
fn Search.row_above(
  edit self,
  below: Row,
  line: Span,
  weight: Size,
  low: Int,
  high: Int,
  is_same: fn(Int, Int) -> Bool,
  is_stray: fn(Int, Int) -> Bool,
) -> Row {
  var readings = List<Reading?>()
  var kept_later: Reading? = none      // the line is kept further on, after a cut
  var after_passages: Reading? = none  // the same, when just whole passages are cut
  var replacing: Reading? = none       // the line is starred, and replaces issued words
  var skipping: Reading? = none        // the same, when it has already replaced an issued line
  var stands_next = false              // the line can be kept where the next issued one starts
  for at in reverse low..=high {
    start = start_at(@was, at)
    skip = Cost { doubts: one_if(start != :nothing) }
    edge = Cost { doubts: one_if(start == :nothing) }

    ends_here = plus(below.at(at), edge)
    replacing = cheaper(ends_here, if start == :nothing { replacing } else { skipping })
    skipping = cheaper(ends_here, plus(skipping, skip))

    var kept = if @has_words_at(line, at, is_same) { @keep(line, at, below) } else { none }
    if kept is not none and line.size() > 0 and is_stray(at, line.start) {
      kept = plus(kept, Cost { strays: 1 })
    }

    var best = cheaper(kept, plus(kept_later, Cost { stars: 1 }))
    if start == :passage {
      best = cheaper(best, plus(after_passages, skip))
      after_passages = cheaper(kept, plus(after_passages, skip))
    }

    // Starring a line that stands wouldn't spare the shortened one above it.
    if start != :nothing { stands_next = kept is not none }
    stars = weight + one_if(start == :nothing and stands_next)
    readings.push(cheaper(best, plus(replacing, Cost { ..edge, stars, altered: 1 })))
    kept_later = cheaper(kept, plus(kept_later, skip))
  }

  Row { start: low, readings: readings.reversed() }
}

fn Search.keep(edit self, line: Span, at: Int, below: Row) -> Reading? {
  rest = try below.at(at + line.size())
  is_rewrapped = not @is_one_line(at, at + line.size())
  if is_rewrapped and not @allows_rewrapping { return none }
  moves_break = (start_at(@was, at) == :passage) != (start_at(@now, line.start) == :passage)
  splits_passage = start_at(@now, line.end) != :passage
    and rest.first_kept is some(next)
    and @kept[next].line.start > line.end
  cost = Cost {
    altered: one_if(is_rewrapped),
    seams: 2 * one_if(moves_break) + one_if(splits_passage),
  }

  @kept.push(Kept { line, was: at, next: rest.first_kept })
  plus(Reading { ..rest, first_kept: @kept.size - 1 }, cost)
}

fn one_if(condition: Bool) -> Int {
  if condition { 1 } else { 0 }
}

fn Row.at(self, at: Int) -> Reading? { try @readings.get(at - @start) }

fn cheaper(one: Reading?, other: Reading?) -> Reading? {
  first = one else return other
  if other is some(second) and second.cost < first.cost { second } else { first }
}

fn plus(reading: Reading?, extra: Cost) -> Reading? {
  Reading { cost, first_kept } = try reading
  Reading {
    cost: Cost {
      stars: cost.stars + extra.stars,
      doubts: cost.doubts + extra.doubts,
      altered: cost.altered + extra.altered,
      seams: cost.seams + extra.seams,
      strays: cost.strays + extra.strays,
    },
    first_kept,
  }
}

// The last line that a reading keeps is the empty one, so this reaches the end of both lists.
fn Search.edits(self, reading: Reading) -> List<diff.ItemChange> {
  var edits = List<diff.ItemChange>(), was = 0, now = 0, next = reading.first_kept
  while next is some(index) {
    kept = @kept[index]
    for at in was..kept.was { edits.push(:removed(at)) }
    for at in now..kept.line.start { edits.push(:added(at)) }
    for offset in 0..kept.line.size() {
      edits.push(:same(kept.was + offset, kept.line.start + offset))
    }

    (was, now, next) = (kept.was + kept.line.size(), kept.line.end, kept.next)
  }

  edits
}
