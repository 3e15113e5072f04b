// The stretches in which two lists differ, whether they hold paragraphs, speeches or words.
import diff

// A run of the issued items, and the run of the draft's that took its place. Either may be empty.
pub data Hunk { was_start: Int, was_end: Int, now_start: Int, now_end: Int }

// Returns each run of a diff's changes. `was` and `now` say where the lists that it compared begin.
pub fn find(edits: [diff.ItemChange], was: Int = 0, now: Int = 0) -> List<Hunk> {
  var found = List<Hunk>(), hunk = Hunk.empty_at(was, now)
  for step in edits {
    match step {
      :removed(_) => hunk.was_end += 1
      :added(_) => hunk.now_end += 1
      :same(_, _) =>
        found.push(replace(edit hunk, Hunk.empty_at(hunk.was_end + 1, hunk.now_end + 1)))
    }
  }

  found.push(hunk)
  found.filter(each => not each.is_empty())
}

pub fn Hunk.empty_at(was: Int, now: Int) -> Hunk {
  Hunk { was_start: was, was_end: was, now_start: now, now_end: now }
}

pub fn Hunk.removes(self) -> Bool { @was_start < @was_end }
pub fn Hunk.adds(self) -> Bool { @now_start < @now_end }
pub fn Hunk.is_empty(self) -> Bool { not @removes() and not @adds() }

pub fn Hunk.removed<T>(self, was: [T]) -> [T] { was[@was_start..@was_end] }
pub fn Hunk.added<T>(self, now: [T]) -> [T] { now[@now_start..@now_end] }
