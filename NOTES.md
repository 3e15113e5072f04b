# Notes

## Rules that must always hold
Their only exceptions are the limits in README.md.

1. **Numbers.** A scene keeps the number that it was issued with, and no other scene ever gets that number,
   even after a cut or by `--number`. Every number of the issued copy is still in the script, on its scene or
   on an omitted notice, and no number appears twice. A scene under a different heading gets an issued number
   only if the writer left it there, or somebody confirmed the match. One under its issued heading and number
   never loses that to another, unless the user says so or the draft was renumbered.
2. **Chosen numbers.** In a run that succeeds, each scene that `--number` names has exactly that number, on
   its heading, in the summary and in the schedule's report.
3. **Questions.** Nothing is written while a scene's match is uncertain.
4. **Stars.** Every line of dialogue or lyrics that has new words, or is shortened by a cut, is starred,
   whatever happens to its neighbors. Adding or rewording a line stars no other. Rewrapping alone, verse
   breaks included, never earns a star, and nor does changing only the action within a song.
5. **Words.** The writer's words stay exactly as typed.
6. **Files.** Only the draft is ever changed, and it's never left half marked. A refused run changes nothing.
   A draft that's marked with a schedule is byte for byte what it would be without.
7. **Marking again.** A revision's summary is never replaced by another of the same number without `--again`.
   Marking an unchanged, marked draft with `--again` and the same label asks nothing and changes nothing.
8. **Moves.** The summary calls nothing cut that only moved within its scene.
9. **The report.** Each Changed, Moved, Added and Omitted line is reported under every day that lists its
   scene, or under "On no day" if none does, and nowhere else.

## Other rules

### Reading a script
- Any Unicode space that indents a line is read as a plain space, and left as typed.
- A scene in the `/* boneyard */` is cut. Comments, sections, synopses and the title page aren't compared.
- What's between two `#` at a heading's end is its number, unless it's joined to a word and has no digit, as
  in C#-F#. Numbers are read in either case, and written in capitals.
- A line in capitals that begins with `INT. ` or `EXT. ` is a heading even with no blank line above it. Within
  a speech it needs a number. Without one it's speech in the issued copy, and the draft is refused unless it's
  straight below a name or a parenthetical. A comment between them doesn't count. That parenthetical may be
  wrapped, but has to close and have its lines to itself, so `(beat) Go. (sighs)` is dialogue.

### Refusals
- A dry run is refused just as a real one is. `--again` and `--clean` are harmless where they aren't needed.
- Refusals come before any question about a match, apart from those that depend on the matches: a wrong or
  hidden notice, a number that new scenes share, a chosen number that another scene or a notice keeps, and a
  scheduled number that's on no scene or notice of the marked draft.
- A draft is refused if its summary has been typed in, or is from any revision but this one or the issued one.
  Indenting it with anything but ASCII white space counts as typing.
- A cut is recorded by hand if a paragraph's first line is in capitals, has the word OMITTED and a digit, and
  is neither a heading nor a notice. It's refused even if Fountain reads it as a name, a section or a synopsis,
  as in `#2A OMITTED`. A lyric never is, and nor are dialogue, comments and the title page.
- Either copy is refused if a paragraph's first line ends in a number with a digit, such as #24A#, and isn't a
  heading or a notice. A `!` in front says that it's action.
- A notice in the draft is refused if it's repeated, has no number or names a scene that's still there.
- A heading on the line where a comment ends is refused if a notice has to go above it.
- `--number` is refused for a value of another form, or a line that has no heading, or also has a `--match` or
  another `--number`. Its LINE is digits alone. It's refused for a number that's chosen twice, or that another
  scene or a notice of the draft keeps, even a notice that the writer typed.
- A schedule is refused if it can't be read or is the same file as the draft, or if a line has no colon, no
  name or an earlier line's name.

### Matching
- Likeness is 25% location, 15% speakers and 60% wording. A match is sure at 65%, if it leads every rival by
  15 points. An unchanged scene needs only to lead.
- Twins can be told by their neighbors, unless scenes were cut or added on both sides of one, with no matched
  scene between.
- A number on a draft's heading adds 15 points, unless some scene is plainly under a wrong number. One or two
  such scenes are raised. Three mean that the draft was renumbered, and its numbers are ignored. Twins that are
  told only by their places are raised, and don't count toward the three. Nor does a copy whose original still
  has its heading and number, unless it alone has another scene's number.
- A scene resembles an issued one if it has its heading, is 30% like it, or shares half of either's wording.
- An unmatched scene is raised if it resembles a missing one, or has its number. Otherwise it's new, and any
  number that the writer gave it is replaced.
- Headings are compared whole, apart from case, spacing and punctuation. So (FLASHBACK) makes one differ, and so
  does I/E for INT./EXT. While a match is raised for its heading, other scenes are judged as if it stood, so
  answering it can raise another question.
- Unanswered scenes that share an issued number and resemble that scene are each raised, even in a renumbered
  draft, unless `--match` assigns that number.

### New numbers and notices
- After 24 come 24A to 24Z, with I and O, and then 24AA. That holds at the script's end too. A1 comes before 1,
  and A24A between 24 and 24A.
- New scenes are lettered around a chosen number as around an issued one, and pass over it. So 101A follows a
  chosen 101, A25C comes between 25 and 25C, and A24F between 24C and 24F. Numbers are compared as text.
- A moved scene keeps its number, out of order, and the summary says so.
- A new scene in a cut scene's place comes after its notice, and is lettered from it.
- The notices are the record of cut numbers, so one that's deleted from the draft is put back.

### Marking a draft again
- A marked draft counts as unchanged if going by its numbers would give it back byte for byte. A match then
  needs no lead over its rivals.
- The summary lists a scene, as added or as confirmed, if it has the scene's number and its whole heading. Only
  spacing may differ. An earlier answer goes to whichever scene is listed.
- That answer is asked again if another scene resembles the issued one, and is neither matched, answered nor
  listed as added. Its scene and each rival are then raised, even if one is a sure match.
- New scenes keep the numbers that their headings still carry. If one is deleted before the issue, its number is
  free again after the next run, or at once for `--number`.
- `--number` can take the number that an earlier run gave to another new scene only if that scene has gone, or
  gets another in the same run. So two can trade.
- If several new scenes carry a number that the last run gave, any that `--number` gives another is left out,
  even if it's listed. If one remains, it keeps the number. Otherwise the only one that's listed keeps it, and
  `--number` can't take it away. Failing that, `--number` has to choose, or the draft is refused.

### Stars
- Changed action earns no star. The summary names its scene.
- A star stands in column 64, after a no-break space. Only such stars are cleared for the next revision, and
  only while they stand alone. An asterisk typed by hand stays, and isn't compared if it stands alone.
- On a line that ends inside a comment, the star goes before the comment.
- A comment doesn't part a word. A blank line in one ends a speech only if the comment has its lines to itself,
  or a heading comes next.
- Case, punctuation, parentheticals, the speaker, and spoken against sung all count as changes. Spacing doesn't,
  and nor does (CONT'D) if it has its parentheses to itself.
- A line may be rewrapped at a space, a dash or a slash, after an ellipsis, or anywhere in a language that's
  written without spaces. A break or a space within any other word changes it.
- All of a new scene's speeches are starred. A scene that only moved gets no stars.
- Of a character's speeches, the one most like the issued one is the reworded one, or else the first. If the
  same characters still speak in the same order, each speech is taken as reworded in its place, unless that
  needs more stars. One that's reworded and also moves past any unchanged paragraph is new.
- When a speech is split, the second name is starred, but not the words that stand, provided that the piece has
  most of a line of them, or they're half of the piece.
- Where a speech's edit can be read in several ways, the reading with the fewest stars is taken, and then the one
  that leaves most lines exactly as issued. Of two equal lines, the second is the added one.
- A line that's left of an issued one is starred if the word next to it, at either end, went and didn't wrap. It
  counts as left of one if it could be, though it could also have wrapped from two. A word hasn't wrapped if the
  neighbor had it anyway, or if it turns up beyond new words without the word that followed it and most of the
  rest. A lone word beyond new ones has to be half of its line.
- A cut within a speech also stars the line where the words were, or the nearest one that's left.
- A song runs on through blank lines and action, until there's another name. Action ends a verse, as a blank
  line does. The singer's name covers every verse, so changing it stars them all. A verse that only loses its
  name, as when somebody speaks above it, isn't starred.
- In a song, a line with no tilde below a blank line is action, unless it's a parenthetical straight above a
  lyric. If rewrapping changes how the words above a lyric read, they're action in both copies.
- Action that moves past a lyric has changed, unless that lyric was mostly rewritten. If two verses swap around
  a line of action, one is taken to have stayed, so the other is starred and the action has changed.

### Closing paragraphs
- A closing paragraph is `FADE OUT.`, `FADE TO BLACK.` or `THE END`, with or without a period, or begins with `>`.
  Case and punctuation count, but spacing, wrapping and comments don't. So `The End` and `**THE END**` aren't
  closing paragraphs, and nor is one that a comment joins to the words above it.
- They're compared from the last one back, notices and summaries aside, up to the first that differs. Those that
  both copies share are no change to any scene, and don't count toward likeness. A name in one counts for cast
  only in a scene that has that paragraph in both copies.
- A cut last scene's notice goes above the shared ones, but a notice that's already in the draft stays put.

### The summary
- It covers one revision, and its number is the issued copy's plus one.
- A speech that's cut whole has no line to star, so the summary reports it. It reports a verse that's cut whole
  too, unless a new verse or as many new lyrics stand in its place.
- A verse or speech isn't cut if its scene gains it elsewhere, word for word and from the same speaker, even
  joined to another speech, but not on a line that has new words. Each gained copy accounts for one that's
  lost. If it took the place of another, that one is reported as cut.

### The schedule
- A day's name runs to the last colon. Names are compared exactly once they're trimmed, so `Mon` and `MON` are
  two days.
- A day may have no scenes, and a scene may be on several days.
- Any white space parts numbers. A line may end in LF, CR LF or CR, and a byte-order mark is skipped.

### Cast
- Names and action are told apart as they are for stars. So a parenthetical in a song isn't searched, and action
  that rewrapping has left looking like a speech is still action.
- A name with only a parenthetical below it counts as speaking. Speaking before the first scene doesn't.
- A shared name counts for each person in it. It's parted by `/`, `&`, a comma, or AND with spaces around it.
  Emphasis or an asterisk around a name isn't part of it.
- (V.O.) may be in either case, lack its periods, share its parentheses as in (V.O., CONT'D), or open the line
  below the name, if there's no space in its parentheses. In a shared name it covers those before it, back to
  any other parentheses. So JO is in the scene with `MARA (V.O.) & JO`, and neither is with `JO & MARA (V.O.)`.
- Names that differ only in spacing, such as MRS.ASH and MRS. ASH, or among `'`, `’` and `‘`, are one person.
  The first spelling is printed, and the issued copy's comes before the draft's.
- In action, those apostrophes, Turkish dotted and dotless i, and Greek accents make no difference. So ALİ and
  ALI are two people, as are ΜΑΡΙΑ and ΜΑΡΊΑ, but action that names one counts for both. A Greek breathing or
  diaeresis counts as an accent.
- A name counts in action as whole words. A word ends at a space, a punctuation mark or a symbol, so `Jo-Ann`
  counts for JO. A name needs its punctuation, so `Mrs Ash` doesn't count for MRS. ASH. It can't run over a
  blank line.
- A name counts in either case if it can't begin with a capital. That's so if it begins with a digit, as
  2ND PORTER does, or with a mark, or a letter of an alphabet that gives names none, such as Hebrew or Georgian.
- If such a name has any Chinese, Japanese, Thai, Lao, Khmer, Burmese or Tibetan in it, it counts wherever it
  appears, so `12号` counts for 2号, unless 12号 is a part. A Korean name counts within a word too, since
  particles are joined to it.
- A name doesn't count before the ending `'t`, as in `Don't`, or where it lies within a longer part's name that
  counts there, as MARA does in `Young Mara`. Names that only overlap both count, as MRS. ASH and ASH TREE do in
  `Mrs. Ash Tree`.
