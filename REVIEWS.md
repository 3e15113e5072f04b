# Reviews

## 8 January 2027, at 2e143f0

I tried the built program on `--number` and its refusals, edits and renumbering between two markings, names
in several alphabets, and most of the gaps that README.md names. I also tried links, pipes, files cut short
and four runs at once. In 7,000 runs on odd markup, nothing panicked and no second marking changed a draft.
In 3,000 rewrapped scenes with one new word, every star was right. 5,000 new scenes, 1,500 twins and a line
of 200,000 words each took under two seconds. I saw none of the writer's words lost.

### Bugs, worst first

**1. With `--again`, an earlier answer gives an issued number to another scene, without a question.**
The issued copy has these five scenes:

| Heading | Text |
|-|-|
| `INT. KITCHEN - DAY #1#` | JO says `The kettle has boiled twice today.` |
| `EXT. ROOF - DAY #2#` | MARA says `Come in before you wake the gulls.` |
| `INT. OFFICE - DAY #3#` | PORTER says `No singles to Margate. Only returns.` |
| `EXT. PLATFORM - DAY #4#` | COMPANY sings `~All aboard, all aboard` |
| `EXT. BEACH - DAY #5#` | `Waves break on the empty sand.` |

- Input: in the draft, change the second heading to `EXT. ROOF - NIGHT`, and mark it with `--match 6=2`.
  Above that scene, add another `EXT. ROOF - NIGHT`, with just `A burglar prises up the skylight.` Renumber
  the headings 1 to 6, as a writer's software may, and mark it with `--again`.
- Right answer: MARA's scene keeps 2, or it's raised, as it is if the summary is deleted first. SPEC.md says
  that an issued number is never reused, and NOTES.md that a renumbered draft's numbers are ignored. Nobody
  confirmed the burglar's scene, which has none of scene 2's speakers or lines.
- What it did: exit 0. The burglar's scene is saved as `#2#` and called `Confirmed by hand 2`. MARA's is
  `Added 2A`, with her unchanged speech starred.
- It needs no renumbering. Typing a new scene under the confirmed heading, and putting the old text under
  its issued heading with no number, does the same. Yet the old scene is then 100% alike.

**2. With `--again`, a scene loses its chosen number, without a warning.**
- Input: mark a copy of example/draft.fountain against example/white.fountain with `--number 22=25C`. Above
  the attic, add `EXT. PIER - DAY #25C#` and `Gulls fight over chips.`, as when a heading is copied and
  overtyped. Mark it with `--again` and the schedule `Wed: 25C`.
- Right answer: the attic keeps 25C, or the run stops. The ticket and README.md say that it keeps its number
  unless `--number` gives it another. Its heading is untouched, and the summary says
  `Confirmed by hand 25C: INT. ATTIC - NIGHT`. NOTES.md's "the first keeps it" goes against both.
- What it did: exit 0. Wednesday has `Added 25C: EXT. PIER - DAY`, and the attic is 25D, on no day.
- Renumbering loses it too. Add a scene after 2 in bug 1's issued copy, choose 2C, renumber the headings
  1 to 6 and use `--again`. The scene becomes 2A.

**3. A part is dropped from a day whose action still names them.**
- Input: `O'HARA` speaks in scene 1. Scene 2's action is `O’Hara sweeps.`, with a curly apostrophe. The draft
  cuts scene 1, and the schedule is `Mon: 1 2`.
- Right answer: nobody is dropped, since scene 2's action has the name, beginning with a capital.
- What it did: `Cast dropped: O'HARA`. It does the same for the Turkish `ALİ` and `Ali`, and the Greek
  `ΜΑΡΙΑ` and `Μαρία`, though that's how those names are written in capitals.

**4. A voice-over is called to the set.**
- Input: add the three lines `JO`, `(V.O., CONT'D)` and `~La la` to scene 25 of example/white.fountain. The
  schedule is `Tue: 25`.
- Right answer: no change of cast. NOTES.md says that (V.O.) may share its parentheses, and may open the line
  below the name. Each works alone.
- What it did: `Cast added: JO`.

### For the owner to decide

These look deliberate or follow Fountain, but could hurt. Each exits with 0, unless it says otherwise.

Numbers
- A chosen 25C becomes 25A if the summary or the heading's number is deleted. The program itself says to
  delete a summary that has been typed in, and doesn't mention this. Should it warn?
- A schedule that lists a scene before it's written is refused with 2, though the last ticket says that's
  common. Should the other days still be reported?
- `--number` on the wrong line omits a scene that still carries its issued number, as `14=24C` does to 24 in
  the example. And `02` can be chosen beside scene 2. Should either be refused?
- A cut number is reused if it's recorded as `2A Omitted` or in the boneyard, and 2B can be chosen below
  `.OMITTED #2A-2C#`. With no choice, the new scene there is numbered `2A-2D`. Should a range be refused?
- A new, unnumbered reprise under a cut song's heading takes its number as "Moved", even when every other
  heading has its number. Should it be raised?
- The wrong files pass. Swapped copies with no summary put stars in the locked one. An old issued copy and a
  clean draft gave 2A to another scene. An issued copy cut short after scene 3 turned the draft's 4 and 5 into
  3A and 3B. Should replacing a number that the issued copy lacks be raised?
- A new scene gets no number, and joins the one above, if its heading is `**INT. ATTIC - NIGHT**` or
  `25C INT. ATTIC - NIGHT`, or is `INT./EXT. CAR - DAY` straight below dialogue. Should these be refused?

Stars
- Changed dialogue under `McCOY` or `JO and MARA` gets no star, and is called "action changed". Fountain
  wants `@` before such a name, which README.md doesn't mention. Should they count as names?
- A speech that goes from JO to MARA, who loses her own, has no star on her name. Breaking `OLD PORTER` over
  two lines and changing one word stars the whole speech, and drops him from the day. Are those acceptable?

Cast
- `von Trapp` in action doesn't count for VON TRAPP, nor `小明` for `@小明（唱）` or `@小明、小红`, so each is
  dropped from a day that needs them. A dancer who never speaks is never reported. Should they count?
