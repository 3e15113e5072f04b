# Notes

## Open questions
- **Which file format?** The spec names none. Scripts are read as Fountain, the plain-text
  screenplay format, which has scene numbers (`#24A#`) and lyrics (`~`).
- **Does changed action earn a star?** The spec says "changed lines" once, and then "changed dialogue
  and lyrics". Only dialogue and lyrics are starred. The summary names scenes whose action changed.
- **Does a moved scene keep its number?** Some productions omit it and letter it afresh. The spec
  says that numbers can't change, so it keeps its number, out of order, and the summary says so.
- **May a scene that was omitted in an earlier issue come back under its old number?** The issued
  copy no longer has its text, so nothing shows that it's the same scene. It gets a new number.

## Rules that must always hold
1. A scene keeps the number that it was issued with.
2. An issued number is never given to another scene, even after a cut.
3. Every issued number is still in the script, once: on its scene or on an omitted notice.
4. Nothing is written while a scene's match is uncertain.
5. Changed dialogue and lyrics are starred, and rewrapping alone never earns a star.
6. The writer's words stay exactly as typed.
7. The issued copy is never changed, and the draft is never left half marked.
