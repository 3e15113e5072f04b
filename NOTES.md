# Notes

## Open questions
- **Which file format?** The spec names none. Scripts are read as Fountain, the plain-text
  screenplay format, which has scene numbers (`#24A#`) and lyrics (`~`).
- **Does changed action earn a star?** The spec says "changed lines" once, and then "changed dialogue
  and lyrics". Only dialogue and lyrics are starred. The summary names scenes whose action changed.
- **Does a moved scene keep its number?** Some productions omit it and letter it afresh. The spec
  says that numbers can't change, so it keeps its number, out of order, and the summary says so.
- **May a scene that was omitted in an earlier issue come back under its old number?** The issued
  copy no longer has its text, so nothing shows that it's the same scene. It gets a new number.
- **Is a line "shortened" if it also took in words that wrapped?** It isn't an issued line with words
  taken off, so it's treated as any other cut: new words beside the cut can take its star.
- **Is it still rewrapping if Fountain then reads the line differently?** A break within a speaker's
  name, or before a tilde in action, may earn stars if that paragraph has another change. So may one in
  reworded action straight above a lyric. Action that's left with INT. BARN - DAY on a line of its own
  gains a scene.
- **What moved, when two verses swap around a line of action?** One verse is taken to have stayed. So
  the other is starred, and the summary says that the action changed.
- **Should a move among like scenes be raised?** Under one heading and without numbers, a cut song and
  a new reprise are read as one scene that moved. Two reprises that trade their only differing words
  trade numbers. The summary says "Moved", but nothing is asked. Asking would also raise true moves.
- **Is the marked text printed as it is, or through a Fountain program?** A star goes at the end of its
  line, even after a parenthetical or a duet's `^`. Such a program may then not recognize those.

## Rules that must always hold
1. A scene keeps the number that it was issued with, and no two scenes get the same one.
2. An issued number is never given to another scene, even after a cut. A scene under a different
   heading gets one only if the writer left that number on it, or somebody confirmed the match. Only a
   heading or a notice protects a number: a range such as #24A-24C#, a number in the boneyard and a cut
   recorded by hand in words that aren't refused don't.
3. Every issued number is still in the script, once: on its scene or on an omitted notice.
4. Nothing is written while a scene's match is uncertain.
5. Every line with new words in dialogue or lyrics is starred, and adding or rewording a line stars no
   other, apart from README.md's limit on a replaced word that wraps. Rewrapping alone, verse breaks
   included, never earns a star.
6. The writer's words stay exactly as typed.
7. The issued copy is never changed, and the draft is never left half marked. Swapped files are refused,
   unless both have the same revision's summary, neither has one, or an option says to go on.
8. A line of dialogue or lyrics that's shortened by a cut is starred, whatever happens to its neighbors.
9. Rewrapping a song, or changing only the action within it, never stars a lyric.
10. The summary calls nothing cut that only moved within its scene.
11. A revision's summary is never replaced by another of the same number without `--again`.

## Other rules
Matching
- Likeness is 25% location, 15% speakers and 60% wording. A match is sure at 65%, if it leads every
  rival by 15 points. An unchanged scene needs only to lead, and twins can be told by their neighbors.
- A twin's place doesn't tell which it is if scenes were cut or added on both sides of it, with no
  matched scene between.
- A number on a draft's heading adds 15 points, unless some scene is plainly under a wrong number.
  One or two such scenes are raised. Three mean that the draft was renumbered, and its numbers are
  ignored. Twins that are told only by their places are raised, and don't count toward the three.
- A sure match is still raised if the headings differ, unless the draft's carries that scene's number
  and its numbers aren't ignored. Other scenes are judged as if that match stood, so answering it can
  raise another question.
- Headings are compared whole, so (FLASHBACK) makes one differ, and so does I/E for INT./EXT.
- An unmatched scene is raised if a missing one is 30% like it, shares half of either's wording, or
  had its heading or its number. Otherwise it's new, and any number that the writer gave it is replaced.
- A scene in the `/* boneyard */` is cut. Comments, sections, synopses and the title page aren't
  compared.
- A line in capitals that begins with INT. or EXT. is a heading even with no blank line above it,
  except within a speech, where it needs a number. Without one it's speech in the issued copy. The draft
  is refused, unless it's straight below a name or a parenthetical. A comment between them doesn't count.
- For that, a parenthetical may be wrapped, but has to close and have its lines to itself. So
  `(beat) Go. (sighs)` is dialogue.

Numbers
- After 24 come 24A to 24Z, with I and O, and then 24AA. That holds at the script's end too. A1 comes
  before 1, and A24A between 24 and 24A. Letters are written in capitals.
- What's between two `#` at a heading's end is its number, unless it's joined to a word and has no
  digit, as in C#-F#.
- Either copy is refused if a paragraph's first line ends in a number with a digit, such as #24A#, and
  isn't a heading or a notice. A `!` in front says that it's action.
- A cut recorded by hand is refused even if Fountain reads it as a name, a section or a synopsis, as in
  `#2A OMITTED`. A lyric never is, and nor are dialogue, comments and the title page.
- A new scene in a cut scene's place comes after its notice, and is lettered from it.
- The notices are the record of cut numbers, so one that's deleted from the draft is put back.
- A notice in the draft is refused if it's repeated, has no number or names a scene that's still
  there. Text below a notice belongs to the scene above it.
- A heading on the line where a comment ends is refused if a notice has to go above it.
- When a draft is marked again, its new scenes keep the letters that they were given. If one is
  deleted before the issue, its letter is free again after the next run.

Stars
- A star stands in column 64, after a no-break space. Only such stars are cleared for the next
  revision. An asterisk typed by hand stays, and isn't compared if it stands alone.
- On a line that ends inside a comment, the star goes before the comment.
- A comment doesn't part a word. A blank line in one ends a speech only if the comment has its lines to
  itself, or a heading comes next.
- Case, punctuation, parentheticals, the speaker, and spoken against sung all count as changes.
  Spacing and (CONT'D) don't.
- A line may be rewrapped at a space, a dash or a slash, after an ellipsis, or anywhere in a language
  that's written without spaces. A break or a space within any other word changes it.
- All of a new scene's speeches are starred. A scene that only moved gets no stars.
- A new speech is starred whole, with its name. A reworded one has no star on its name. Of a
  character's speeches, the one most like the issued one is the reworded one, or else the first. If the
  same characters still speak in the same order, each speech is taken as reworded in its place, unless
  that needs more stars. One that's reworded and also moves past an unchanged paragraph is new.
- When a speech is split, the second name is starred, but not the words that stand, provided that the
  piece has most of a line of them, or they're half of the piece.
- Where a speech's edit can be read in several ways, the reading with the fewest stars is taken, and
  then the one that leaves most lines exactly as issued. Of two equal lines, the second is the added one.
- If a speech has two equal lines and loses one amid other changes, the one that stands may be starred.
- If a character gains a speech from another, and loses one or much of one, the gained one may be read as
  theirs reworded or split. Its changed lines are starred, but its name may not be.
- A line is only looked for near where a word diff puts it. So a speech of thousands of lines, with
  hundreds of words changed, may get a star on a line that stands.
- A line that's left of an issued one is starred if the word next to it, at either end, went and didn't
  wrap. That's in addition to any star that the next rule gives. A word hasn't wrapped if the neighbor
  had it anyway, or if it turns up beyond new words without the word that followed it and most of the
  rest. A lone word beyond new ones has to be half of its line.
- A line counts as left of an issued one if it could be, though it could also have wrapped from two.
- A cut within a speech stars the line where the words were, or the nearest one that's left. A speech
  that's cut whole has no line to star, so the summary reports it. It reports a verse that's cut whole
  too, unless a new verse or as many new lyrics stand in its place.
- A song runs on through blank lines and action, until there's another name. Action ends a verse, as a
  blank line does. The singer's name covers every verse, so changing it stars them all. A verse that
  only loses its name, as when somebody speaks above it, isn't starred.
- In a song, a line with no tilde below a blank line is action, unless it's a parenthetical straight
  above a lyric. If rewrapping changes how the words above a lyric read, they're action in both copies.
- Action that moves past a lyric has changed, unless that lyric was mostly rewritten.

The summary
- It covers one revision, and replaces the one before. Its number is the issued copy's plus one.
- A verse or speech isn't cut if its scene gains it elsewhere, word for word and from the same speaker,
  even joined to another speech, but not on a line that has new words. Each gained copy accounts for one
  that's lost. If it took the place of another, that one is reported as cut.
- A draft is refused if its summary has been typed in, or is from any revision but this one or the
  issued one.
