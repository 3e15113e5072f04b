# Notes

## Rules that must always hold
1. A scene keeps the number that it was issued with, and no two scenes get the same one. But a scene
   that comes back after an issue omitted it gets a new number, and so does one whose unnumbered heading
   is read as speech. Without numbers, like scenes under one heading may trade theirs, and a split
   scene's may go to its second half.
2. An issued number is never given to another scene, even after a cut, and even by `--number`. A scene
   under a different heading gets one only if the writer left that number on it, or somebody confirmed the
   match. But without numbers, a new reprise under a cut song's heading is read as that scene.
3. Every issued number is still in the script, once: on its scene or on an omitted notice. This rule and
   the last cover the numbers on the headings and notices of the copy that's named as ISSUED. They don't
   cover those within a range, in the boneyard, or in a cut recorded by hand that isn't refused. An old
   issued copy can't be told if the draft is clean, or was made from that copy. A notice with anything but a
   comment after its number is read as a new scene, so that number is then printed twice.
4. Nothing is written while a scene's match is uncertain. A split, or a move among like scenes under one
   heading, as in rules 1 and 2, doesn't count as uncertain.
5. Every line with new words in dialogue or lyrics is starred, and adding or rewording a line stars no
   other, apart from README.md's limit on a replaced word that wraps, and the limits under Stars on
   equal lines, traded speeches and very long ones. Rewrapping alone, verse breaks included, never earns
   a star, unless Fountain then reads a line differently, as README.md lists, or the break is in Tibetan or
   between two quotations in Chinese. Here and in rule 8, what's spoken below a name with small letters is
   dialogue only if the name has `@`. A reworded speech is starred whole if its name differs by an asterisk,
   a no-break space or the encoding of an accent.
6. The writer's words stay exactly as typed. But an editor's save in the last instant before the draft
   is replaced can be lost, and a lone asterisk that's set off by a no-break space is taken for a star.
7. The issued copy is never changed, and the draft is never left half marked. But swapped files can't be
   told if both have the same revision's summary, or neither has one.
8. A line of dialogue or lyrics that's shortened by a cut is starred, whatever happens to its neighbors,
   unless one gains the very words that were cut. If the line also took in words that wrapped, it doesn't
   count as shortened, and new words beside the cut can take its star.
9. Rewrapping a song, or changing only the action within it, never stars a lyric, apart from rule 5's
   limits on rewrapping.
10. The summary calls nothing cut that only moved within its scene. A speech that's also reworded may be
    called cut.
11. A revision's summary is never replaced by another of the same number without `--again`.
12. A refused run changes neither file.
13. With a schedule, each Changed, Moved, Added and Omitted line is reported under every day that lists
    its scene, or under "On no day" if none does, and nowhere else.
14. The schedule is never changed, and a draft that's marked with one is byte for byte what it would be
    without.
15. In a run that succeeds, each scene named by `--number` has exactly that number, on its heading, in the
    summary and in the schedule's report. A later run keeps it only while the heading and the summary have
    it, so renumbering loses it.
16. A scene under its issued heading and number never loses that number to another, unless the user says
    so or the draft was renumbered.
17. Marking an unchanged, marked draft with `--again` and the same label asks nothing and changes nothing.

## Other rules
Matching
- Likeness is 25% location, 15% speakers and 60% wording. A match is sure at 65%, if it leads every
  rival by 15 points. An unchanged scene needs only to lead, and twins can be told by their neighbors.
- A twin's place doesn't tell which it is if scenes were cut or added on both sides of it, with no
  matched scene between.
- A number on a draft's heading adds 15 points, unless some scene is plainly under a wrong number.
  One or two such scenes are raised. Three mean that the draft was renumbered, and its numbers are
  ignored. Twins that are told only by their places are raised, and don't count toward the three. Nor
  does a copy whose original still has its heading and number, unless it alone has another scene's number.
- A sure match is still raised if the headings differ, unless the draft's carries that scene's number
  and its numbers aren't ignored. Other scenes are judged as if that match stood, so answering it can
  raise another question.
- Headings are compared whole, so (FLASHBACK) makes one differ, and so does I/E for INT./EXT.
- An unmatched scene is raised if it resembles a missing one, or has its number. Otherwise it's new, and
  any number that the writer gave it is replaced.
- A marked draft counts as unchanged if going by its numbers would give it back byte for byte. A match then
  needs no lead over its rivals. After any other edit, a reprise that the last run lettered may be raised.
- The summary lists a scene, as added or as confirmed, if it has the scene's number and its whole heading.
  Only spacing may differ. An earlier answer goes to whichever scene is listed, so it can still go astray
  if the one that it was given for no longer resembles the issued scene, or is matched to another.
- When an earlier answer is asked again, its scene and each rival are raised, even if one is a sure match.
- Scenes that share an issued number and resemble that scene are raised even in a renumbered draft.
- A scene in the `/* boneyard */` is cut. Comments, sections, synopses and the title page aren't
  compared.
- A line in capitals that begins with INT. or EXT. is a heading even with no blank line above it,
  except within a speech, where it needs a number. Without one it's speech in the issued copy. The draft
  is refused, unless it's straight below a name or a parenthetical. A comment between them doesn't count.
- For that, a parenthetical may be wrapped, but has to close and have its lines to itself. So
  `(beat) Go. (sighs)` is dialogue.

Numbers
- After 24 come 24A to 24Z, with I and O, and then 24AA. That holds at the script's end too. A1 comes
  before 1, and A24A between 24 and 24A. Letters are written in capitals.
- A moved scene keeps its number, out of order, and the summary says so.
- What's between two `#` at a heading's end is its number, unless it's joined to a word and has no
  digit, as in C#-F#.
- Either copy is refused if a paragraph's first line ends in a number with a digit, such as #24A#, and
  isn't a heading or a notice. A `!` in front says that it's action.
- A cut recorded by hand is refused even if Fountain reads it as a name, a section or a synopsis, as in
  `#2A OMITTED`. A lyric never is, and nor are dialogue, comments and the title page.
- A new scene in a cut scene's place comes after its notice, and is lettered from it.
- The notices are the record of cut numbers, so one that's deleted from the draft is put back.
- A notice in the draft is refused if it's repeated, has no number or names a scene that's still
  there. Text below a notice belongs to the scene above it.
- A heading on the line where a comment ends is refused if a notice has to go above it.
- When a draft is marked again, its new scenes keep the letters that their headings still carry. If one is
  deleted before the issue, its letter is free again after the next run, or at once for `--number`.
- New scenes are lettered around a chosen number as around an issued one. So 101A follows a chosen 101,
  and A24F comes between 24C and 24F.
- A chosen number is compared as text, so 04 isn't 4. Its LINE is digits alone.
- `--number` can take the number that an earlier run gave to another new scene only if that scene has
  gone, or gets another in the same run. So two can trade. A number on a notice that the writer typed
  can't be chosen. These two refusals come after the questions about matches, as does that of a number
  that new scenes share. The other refusals of `--number` come before them.
- Of new scenes that share a number, one that `--number` gives another is left out, even if it's the one
  that the summary lists. If one remains, it keeps the number. `--number` can't take it from the only one
  that's listed.

Stars
- Changed action earns no star. The summary names its scene.
- A star stands in column 64, after a no-break space. Only such stars are cleared for the next
  revision, and only while they stand alone. An asterisk typed by hand stays, and isn't compared if it
  stands alone, apart from rule 5's limit on one beside a name.
- On a line that ends inside a comment, the star goes before the comment.
- A comment doesn't part a word. A blank line in one ends a speech only if the comment has its lines to
  itself, or a heading comes next.
- Case, punctuation, parentheticals, the speaker, and spoken against sung all count as changes.
  Spacing doesn't, and nor does (CONT'D) if it has its parentheses to itself.
- A line may be rewrapped at a space, a dash or a slash, after an ellipsis, or anywhere in a language
  that's written without spaces, apart from rule 5's limits. A break or a space within any other word
  changes it.
- All of a new scene's speeches are starred. A scene that only moved gets no stars.
- A new speech is starred whole, with its name. A reworded one has no star on its name. Of a
  character's speeches, the one most like the issued one is the reworded one, or else the first. If the
  same characters still speak in the same order, each speech is taken as reworded in its place, unless
  that needs more stars. One that's reworded and also moves past an unchanged paragraph is new.
- When a speech is split, the second name is starred, but not the words that stand, provided that the
  piece has most of a line of them, or they're half of the piece.
- Where a speech's edit can be read in several ways, the reading with the fewest stars is taken, and
  then the one that leaves most lines exactly as issued. Of two equal lines, the second is the added one.
- If a speech has two equal lines and loses one amid other changes, the one that stands may be starred.
- If a character gains a speech from another, and loses one or much of one, the gained one may be read as
  theirs reworded or split. Its changed lines are starred, but its name may not be.
- A line is only looked for near where a word diff puts it. So a speech of thousands of lines, with
  hundreds of words changed, may get a star on a line that stands.
- A line that's left of an issued one is starred if the word next to it, at either end, went and didn't
  wrap. That's in addition to any star that the next rule gives. A word hasn't wrapped if the neighbor
  had it anyway, or if it turns up beyond new words without the word that followed it and most of the
  rest. A lone word beyond new ones has to be half of its line.
- A line counts as left of an issued one if it could be, though it could also have wrapped from two.
- A cut within a speech stars the line where the words were, or the nearest one that's left. A speech
  that's cut whole has no line to star, so the summary reports it. It reports a verse that's cut whole
  too, unless a new verse or as many new lyrics stand in its place.
- A song runs on through blank lines and action, until there's another name. Action ends a verse, as a
  blank line does. The singer's name covers every verse, so changing it stars them all. A verse that
  only loses its name, as when somebody speaks above it, isn't starred.
- In a song, a line with no tilde below a blank line is action, unless it's a parenthetical straight
  above a lyric. If rewrapping changes how the words above a lyric read, they're action in both copies.
- Action that moves past a lyric has changed, unless that lyric was mostly rewritten. If two verses swap
  around a line of action, one is taken to have stayed, so the other is starred and the action has changed.

Closing paragraphs
- They're compared from the last one back, up to the first that differs. Case and punctuation count, but
  spacing, wrapping and comments don't. So `The End` and `**THE END**` aren't closing paragraphs, and nor is
  one that a comment joins to the words above it.
- Those that both copies share don't count toward likeness. A name in one counts for cast only in a scene
  that has that paragraph in both copies.

The summary
- It covers one revision, and replaces the one before. Its number is the issued copy's plus one.
- A verse or speech isn't cut if its scene gains it elsewhere, word for word and from the same speaker,
  even joined to another speech, but not on a line that has new words. Each gained copy accounts for one
  that's lost. If it took the place of another, that one is reported as cut.
- A draft is refused if its summary has been typed in, or is from any revision but this one or the
  issued one. Indenting it with anything but ASCII white space counts as typing.

The schedule
- Days' names are compared exactly once they're trimmed, so `Mon` and `MON` are two days.
- Any white space parts numbers. A line may end in LF, CR LF or CR, and a byte-order mark is skipped.
- A schedule that's the same file as the draft is refused.

Cast
- Names and action are told apart as they are for stars. So a parenthetical in a song isn't searched,
  and action that rewrapping has left looking like a speech is still action.
- A name with only a parenthetical below it counts as speaking. Speaking before the first scene doesn't.
- (V.O.) may be in either case, lack its periods, share its parentheses as in (V.O., CONT'D), or open the
  line below the name, if there's no space in its parentheses. In a shared name it covers those before it, back
  to any other parentheses. So JO is in the scene with `MARA (V.O.) & JO`, and neither is with `JO & MARA (V.O.)`.
- AND parts a shared name only with spaces around it. Emphasis or an asterisk around a name isn't part
  of it.
- Names that differ only in spacing, such as MRS.ASH and MRS. ASH, or among `'`, `’` and `‘`, are one person.
  The first spelling is printed, and the issued copy's comes before the draft's.
- ALİ and ALI are two people, and so are ΜΑΡΙΑ and ΜΑΡΊΑ, but action that names one counts for both. A Greek
  breathing or diaeresis counts as an accent.
- In action, a word ends at a space, a punctuation mark or a symbol, so `Jo-Ann` counts for JO. A name
  needs its punctuation, so `Mrs Ash` doesn't count for MRS. ASH. It can't run over a blank line.
- A name can't begin with a capital if it begins with a digit, a mark, or a letter of an alphabet that gives
  names none, such as Hebrew or Georgian. It counts in action as whole words, in either case.
- If such a name has any Chinese, Japanese, Thai, Lao, Khmer, Burmese or Tibetan in it, it counts wherever it
  appears, so `12号` counts for 2号, unless 12号 is a part. A Korean name counts within a word too, since
  particles are joined to it.
- Names that only overlap both count, as MRS. ASH and ASH TREE do in `Mrs. Ash Tree`.
