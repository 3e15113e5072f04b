// What speaks for or against a match: how alike two scenes are, and the number on the draft's one.
//
// `now` is the index of a scene in the draft, and `was` that of an issued one.
import ./likeness { Likeness }
import ./script { Scene }

// How far the numbers on the draft's headings can be believed. Writers copy and overtype headings,
// and their software may renumber the whole script.
pub table Trust | heeds_numbers: Bool {
  unjudged      | false  // This is for the trial that judges them.
  believed      | true
  doubted       | true  // Some scene seems to be under a wrong number.
  renumbered    | false
}

pub const sure_score = 65  // A match needs this score,
pub const sure_lead = 15   // and this much more than any rival on either side.

// A scene with this score resembles the other, whatever else they share.
const resembling_score = 30

pub data Clues { issued: [Scene], draft: [Scene], likeness: [List<Likeness>], trust: Trust }

// A number that's believed is worth just enough to tell twins apart.
pub fn Clues.score(self, now: Size, was: Size) -> Int {
  bonus = if @trust == :believed and @has_same_number(now, was) { sure_lead } else { 0 }
  Int(@likeness[now][was].score) + bonus
}

pub fn Clues.resembles(self, now: Size, was: Size) -> Bool {
  alike = @likeness[now][was]
  alike.score >= resembling_score or alike.shares_passage or alike.shares_setting
}

pub fn Clues.has_same_number(self, now: Size, was: Size) -> Bool {
  @draft[now].number is not none and @draft[now].number == @issued[was].number
}

pub fn Clues.has_other_number(self, now: Size, was: Size) -> Bool {
  @draft[now].number is not none and @draft[now].number != @issued[was].number
}

// Does it have the issued scene's number, in a draft whose numbers count?
pub fn Clues.keeps_number(self, now: Size, was: Size) -> Bool {
  @trust.heeds_numbers and @has_same_number(now, was)
}
