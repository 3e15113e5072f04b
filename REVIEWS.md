# Reviews

Bugs 1, 2, 3, 5 and 7 below have been fixed. The owner has let the other bugs and the questions stand, and
README.md gives them as limits.

## 8 January 2027, at 2e143f0

I tried the built program on `--number` and its refusals, edits and renumbering between two markings, names
in several alphabets, and most of the gaps that README.md names. I also tried links, pipes, files cut short
and four runs at once. In 7,000 runs on odd markup, nothing panicked and no second marking changed a draft.
In 3,000 rewrapped scenes with one new word, every star was right. 5,000 new scenes, 1,500 twins and a line
of 200,000 words each took under two seconds. I saw none of the writer's words lost.

### Bugs, worst first

**1. With `--again`, an earlier answer gives an issued number to another scene, without a question.**
The issued copy has these five scenes:

| Heading | Text |
|-|-|
| `INT. KITCHEN - DAY #1#` | JO says `The kettle has boiled twice today.` |
| `EXT. ROOF - DAY #2#` | MARA says `Come in before you wake the gulls.` |
| `INT. OFFICE - DAY #3#` | PORTER says `No singles to Margate. Only returns.` |
| `EXT. PLATFORM - DAY #4#` | COMPANY sings `~All aboard, all aboard` |
| `EXT. BEACH - DAY #5#` | `Waves break on the empty sand.` |

- Input: in the draft, change the second heading to `EXT. ROOF - NIGHT`, and mark it with `--match 6=2`.
  Above that scene, add another `EXT. ROOF - NIGHT`, with just `A burglar prises up the skylight.` Renumber
  the headings 1 to 6, as a writer's software may, and mark it with `--again`.
- Right answer: MARA's scene keeps 2, or it's raised, as it is if the summary is deleted first. SPEC.md says
  that an issued number is never reused, and NOTES.md that a renumbered draft's numbers are ignored. Nobody
  confirmed the burglar's scene, which has none of scene 2's speakers or lines.
- What it did: exit 0. The burglar's scene is saved as `#2#` and called `Confirmed by hand 2`. MARA's is
  `Added 2A`, with her unchanged speech starred.
- It needs no renumbering. Typing a new scene under the confirmed heading, and putting the old text under
  its issued heading with no number, does the same. Yet the old scene is then 100% alike.

**2. With `--again`, a scene loses its chosen number, without a warning.**
- Input: mark a copy of example/draft.fountain against example/white.fountain with `--number 22=25C`. Above
  the attic, add `EXT. PIER - DAY #25C#` and `Gulls fight over chips.`, as when a heading is copied and
  overtyped. Mark it with `--again` and the schedule `Wed: 25C`.
- Right answer: the attic keeps 25C, or the run stops. The ticket and README.md say that it keeps its number
  unless `--number` gives it another. Its heading is untouched, and the summary says
  `Confirmed by hand 25C: INT. ATTIC - NIGHT`. NOTES.md's "the first keeps it" goes against both.
- What it did: exit 0. Wednesday has `Added 25C: EXT. PIER - DAY`, and the attic is 25D, on no day.
- Renumbering loses it too. Add a scene after 2 in bug 1's issued copy, choose 2C, renumber the headings
  1 to 6 and use `--again`. The scene becomes 2A.

**3. A part is dropped from a day whose action still names them.**
- Input: `O'HARA` speaks in scene 1. Scene 2's action is `O’Hara sweeps.`, with a curly apostrophe. The draft
  cuts scene 1, and the schedule is `Mon: 1 2`.
- Right answer: nobody is dropped, since scene 2's action has the name, beginning with a capital.
- What it did: `Cast dropped: O'HARA`. It does the same for the Turkish `ALİ` and `Ali`, and the Greek
  `ΜΑΡΙΑ` and `Μαρία`, though that's how those names are written in capitals.

**4. A voice-over is called to the set.**
- Input: add the three lines `JO`, `(V.O., CONT'D)` and `~La la` to scene 25 of example/white.fountain. The
  schedule is `Tue: 25`.
- Right answer: no change of cast. NOTES.md says that (V.O.) may share its parentheses, and may open the line
  below the name. Each works alone.
- What it did: `Cast added: JO`.

### For the owner to decide

These look deliberate or follow Fountain, but could hurt. Each exits with 0, unless it says otherwise.

Numbers
- A chosen 25C becomes 25A if the summary or the heading's number is deleted. The program itself says to
  delete a summary that has been typed in, and doesn't mention this. Should it warn?
- A schedule that lists a scene before it's written is refused with 2, though the last ticket says that's
  common. Should the other days still be reported?
- `--number` on the wrong line omits a scene that still carries its issued number, as `14=24C` does to 24 in
  the example. And `02` can be chosen beside scene 2. Should either be refused?
- A cut number is reused if it's recorded as `2A Omitted` or in the boneyard, and 2B can be chosen below
  `.OMITTED #2A-2C#`. With no choice, the new scene there is numbered `2A-2D`. Should a range be refused?
- A new, unnumbered reprise under a cut song's heading takes its number as "Moved", even when every other
  heading has its number. Should it be raised?
- The wrong files pass. Swapped copies with no summary put stars in the locked one. An old issued copy and a
  clean draft gave 2A to another scene. An issued copy cut short after scene 3 turned the draft's 4 and 5 into
  3A and 3B. Should replacing a number that the issued copy lacks be raised?
- A new scene gets no number, and joins the one above, if its heading is `**INT. ATTIC - NIGHT**` or
  `25C INT. ATTIC - NIGHT`, or is `INT./EXT. CAR - DAY` straight below dialogue. Should these be refused?

Stars
- Changed dialogue under `McCOY` or `JO and MARA` gets no star, and is called "action changed". Fountain
  wants `@` before such a name, which README.md doesn't mention. Should they count as names?
- A speech that goes from JO to MARA, who loses her own, has no star on her name. Breaking `OLD PORTER` over
  two lines and changing one word stars the whole speech, and drops him from the day. Are those acceptable?

Cast
- `von Trapp` in action doesn't count for VON TRAPP, nor `小明` for `@小明（唱）` or `@小明、小红`, so each is
  dropped from a day that needs them. A dancer who never speaks is never reported. Should they count?

## 8 January 2027, a second review, at fb77c44

The code is the same, so bugs 1 to 4 stand, and the numbers below follow on. I tried the built program on
scenes that are copied, split or merged, on stars and notices typed by hand, on what an editor may do to old
stars, and on Unicode spaces and line breaks in Chinese and Tibetan. In 12,000 scenes with up to three mixed
edits, no changed line lacked its star and no cut went unreported. Nothing panicked in those, or in 20,000
rearranged scripts. Rewriting or shuffling a scene of 1,500 speeches took under a second.

### Bugs, worst first

Each uses example/white.fountain as the issued copy, and an edited copy of it as the draft, unless it says
otherwise. Each exits with 0 and asks nothing.

**5. A pasted copy of a scene takes its issued number, if the original is edited too.**
- Input: paste all of scene 24, with its `#24#`, at the end of the script as a reprise. In the original,
  change `Morning` to `Monday`. The schedule is `Tue: 24`.
- Right answer: the original keeps 24 and the copy is 26A, or they're raised. The original still has its
  heading, its number and its place. SPEC.md says that an issued number is never reused, and that uncertain
  matches are raised. NOTES.md's rule 1 lets like scenes trade only "without numbers". README.md's warning
  about a scene "typed under an old scene's number" doesn't say that it can oust the old scene itself.
- What it did: the original is saved as `#23A#`, wholly starred and on no day. The copy is `Moved 24`, so
  Tuesday's crew is sent to shoot the reprise. It's right if the word isn't changed, or the copy has no number.
- A copy under another heading does it too. Make its heading `EXT. BOARDING HOUSE ROOF - DAWN #24#`, and leave
  the lyric alone. End the original with a speech by MARA: `Come in before you wake the gulls.` and
  `The last train leaves at six.`

**6. An omitted notice with a star or a remark after it becomes a new scene.**
- Input: replace scene 25 with `.OMITTED #25# *`, typing the asterisk by hand. The schedule is `Tue: 25`.
- Right answer: 25 is omitted and nothing is added, or the draft is refused, as it is for `OMITTED #25# *`.
  README.md says that a cut recorded by hand is refused, and NOTES.md that a lone asterisk isn't compared.
- What it did: it saves both `.OMITTED #25#` and `.OMITTED #25# * #25A#`, and reports
  `Added 25A: OMITTED #25# *` as a scene on no day. `.OMITTED #25# (see 26)` does the same, even when the
  notice is one that an earlier revision wrote.
- A heading that ends in `#24# *` is raised, but after `--match 14=24` it's saved with `#24# * #24#`.

**7. A heading or a lyric is missed if it's indented by a no-break or a full-width space.**
- Input: in example/draft.fountain, put U+00A0 or U+3000 before `INT. ATTIC - NIGHT`, as pasting from mail or
  typing in Chinese may. The schedule is `Mon: 24`.
- Right answer: `Added 25A`, as with a plain space, or a refusal. SPEC.md says that new scenes are lettered,
  and a no-break space looks like a plain one. A line of just U+00A0 does count as blank.
- What it did: the attic gets no number and is in neither the summary nor the report. Its speech joins scene
  24, and Monday has `Cast added: MARA`.
- Below scene 24's song, add a blank line and `~Pack up the teapot` with either space before it. The new lyric
  gets no star, and is called "action changed". With a plain space it's starred.

**8. An asterisk typed beside a name stars unchanged lines, and reports a cut that wasn't made.**
- Input: in scene 23, change the name above MARA's speech to `MARA *`, and `twice` to `thrice`.
- Right answer: `1 line starred`. NOTES.md says that a lone asterisk isn't compared, and that rewording a line
  stars no other. The asterisk alone gives `No changes.`, and the word alone gives one star.
- What it did: `3 lines starred; 1 speech of MARA cut`. It happens too if only the issued copy has the asterisk,
  or if the name differs only by a no-break space in `MRS ASH`, or by how the accent in `ZOË` is encoded.

**9. Rewrapping alone earns stars in Tibetan, and between two quotations in Chinese.**
- Input: in both copies, make JO's speech in scene 23 `“好。”“走吧。”`. In the draft, break the line between
  `”` and `“`. Or make it `བཀྲ་ཤིས་བདེ་ལེགས།`, and break it after `ཤིས་`.
- Right answer: `No changes.` SPEC.md says that rewrapping never earns a star, and NOTES.md allows a break
  "anywhere in a language that's written without spaces". Its rules on cast count Tibetan as one.
- What it did: `2 lines starred`.

### For the owner to decide

These look deliberate or follow Fountain, but could hurt. Each exits with 0.

Numbers
- In a draft without numbers, or a renumbered one, a scene that's split under one heading may give its number
  to the second half. A cutaway after scene 23's first paragraph gave A23, B23 and 23, where a crew would expect
  23, 23A and 23B. Should a split be raised?
- If scene 25's heading is overtyped with `.OMITTED #25#` and its text is left, the text joins 24, and PORTER is
  added to that day. `INT. TICKET OFFICE - DAY - OMITTED #25#` is only "Changed", and keeps its cast. A mistyped
  `.OMITTED #52#`, for a number that was never issued, gives `No changes.` Should these be refused?

Stars and the summary
- If an editor turns no-break spaces into plain ones, the last revision's stars all stay in the margin, even
  under `No changes.` So does a star that the writer types straight after, or closes up to its line. They look
  just like new ones. Should it warn?
- A speech that moves past another and has one word changed is reported as "1 speech of PORTER cut", though
  nearly all of it is still there. Is that acceptable?
- Changing `JO (O.S.)` to `JO (O.S., CONT'D)` earns a star, though (CONT'D) by itself doesn't. Should it?
- `--again` without `--label` drops the earlier label, such as Blue, from the summary. Should it be kept?

Cast
- Two stray spaces on the blank line above JO's speech in scene 23 give "1 speech of JO cut" and
  `Cast dropped: JO`. A shot such as `CLOSE ON THE SKYLIGHT`, typed straight above action, is added to the cast,
  and whoever only that action names is dropped. Should README.md warn of these?
- `PORTERS 1 & 2` is read as "PORTERS 1" and "2", and action that says `2 trunks` then gives `Cast added: 2`.
  Should a bare number count as a name?
