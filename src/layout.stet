// Works out the revised script's running order: its scenes and omitted notices, with their numbers.
import diff
import ./choices { Choice }
import ./decision { Decision }
import ./last_run { LastRun }
import ./numbers
import ./refusal { Refusal }
import ./script { Line, Script }
import ./versions { Versions }

// `was` is the index of an issued scene, and `now` that of a scene in the draft.
pub type Role =
  | kept(was: Size, now: Size)
  | moved(was: Size, now: Size)
  | added(now: Size)
  | notice          // an omitted notice that the draft already has
  | missing_notice  // one that has to be inserted

// `line` is the index of the entry's line in the draft, or of the line that it's inserted before.
pub data Entry { role: Role, line: Size, number: Text }
data Slot { role: Role, line: Size, number: Text? }

// Is it the role of the draft's scene `now`, given what was decided about it?
spec fn is_role_of(role: Role, now: Int, decision: Decision) -> Bool {
  match role {
    :kept(was, scene) | :moved(was, scene) => scene == now and decision == :same_as(was)
    :added(scene) => scene == now and decision == :new
    :notice | :missing_notice => false
  }
}

// A matched scene has the number that it was issued with, and a new one has none that was issued.
spec fn may_have(role: Role, number: Text?, issued: Script, issued_numbers: [Text]) -> Bool {
  match role {
    :kept(was, _) | :moved(was, _) => was < issued.scenes.size
      and (issued.scenes[was].number is none or number == issued.scenes[was].number)
    :added(_) => not (number is some(given) and issued_numbers.has(given))
    :notice | :missing_notice => true
  }
}

// Does the new scene `now` have that number, while no other scene or notice does?
pub spec fn is_only_holder(now: Int, number: Text, entries: [Entry]) -> Bool {
  (any entry in entries { entry.number == number }) and every entry in entries {
    (entry.number == number) == is_role_of(entry.role, now, :new)
  }
}

// Somebody may have seen the numbers that the previous run gave to this draft's new scenes, so this
// run gives them only to headings that still carry them, or by choice.
// `chosen` has the user's choices, by the index of the scene in the draft.
pub fn arrange(
  both: Versions,
  decisions: [Decision],
  previous: LastRun = LastRun {},
  chosen: Map<Size, Choice> = Map(),
) -> List<Entry> {
  proved require choices.are_unissued(chosen, both.issued.numbers())

  // Each of the draft's scenes has an entry on its heading's line, as the scene it was matched to.
  claim if succeeds {
    every now, scene in both.draft.scenes {
      any entry in result {
        entry.line == scene.start and is_role_of(entry.role, now, decisions[now])
      }
    }
  }

  claim if succeeds {
    every entry in result {
      may_have(entry.role, entry.number, both.issued, both.issued.numbers())
    }
  }

  // No issued number is dropped.
  claim if succeeds {
    every number in both.issued.numbers() {
      any entry in result { entry.number == number }
    }
  }

  // A new scene has the number that was chosen for it, and nothing else has.
  claim if succeeds {
    every now in 0..both.draft.scenes.size {
      if decisions[now] == :new and chosen.get(now) is some(choice) {
        is_only_holder(now, choice.number, result)
      }
    }
  }

  (issued, draft) = (both.issued, both.draft)
  kept = kept_numbers(issued, draft, decisions, previous, chosen)
  present = draft_slots(issued, draft, decisions, kept, chosen)
  check_choices(present, chosen, draft)
  check_notices(present, draft)
  slots = with_missing_notices(present, both)
  filled = numbers.fill(slots.map(slot => slot.number), issued.numbers() + previous.lettered)
  List.filled_by(slots.size, at => Entry {
    role: slots[at].role,
    line: slots[at].line,
    number: filled[at],
  })
}

spec fn follows_choice(slot: Slot, chosen: Map<Size, Choice>) -> Bool {
  if slot.role is :added(now) and chosen.get(now) is some(choice) { slot.number == choice.number }
}

fn draft_slots(
  issued: Script,
  draft: Script,
  decisions: [Decision],
  kept: Map<Size, Text>,
  chosen: Map<Size, Choice>,
) -> List<Slot> {
  proved require every _, number in kept { not issued.numbers().has(number) }
  proved require choices.are_unissued(chosen, issued.numbers())
  claim draft.scenes.size <= decisions.size
  claim every now, scene in draft.scenes {
    any slot in result {
      slot.line == scene.start and is_role_of(slot.role, now, decisions[now])
    }
  }

  claim every slot in result { may_have(slot.role, slot.number, issued, issued.numbers()) }
  claim every slot in result { follows_choice(slot, chosen) }

  in_place = scenes_in_place(decisions)
  var slots = List<Slot>()
  for now, scene in draft.scenes {
    invariant every slot in slots { may_have(slot.role, slot.number, issued, issued.numbers()) }

    slots.push(match decisions[now] {
      :new => Slot {
        role: :added(now),
        line: scene.start,
        number: chosen.get(now)?.number else kept.get(now),
      }
      :same_as(was) => Slot {
        role: if in_place.has(was) { :kept(was, now) } else { :moved(was, now) },
        line: scene.start,
        number: issued.scenes[was].number,
      }
    })
  }

  for index, line in draft.lines {
    invariant every slot in slots { follows_choice(slot, chosen) }

    if line.kind == :notice {
      slots.push(Slot { role: :notice, line: index, number: line.number })
    }
  }

  slots.sorted_by(slot => slot.line)
}

// Returns the numbers that new scenes keep from the previous run. If one is also chosen for another
// scene, the two clash and it's refused.
fn kept_numbers(
  issued: Script,
  draft: Script,
  decisions: [Decision],
  previous: LastRun,
  chosen: Map<Size, Choice>,
) -> Map<Size, Text> {
  claim if succeeds {
    every _, number in result { not issued.numbers().has(number) }
  }

  var carriers = Map<Text, List<Size>>(), kept = Map<Size, Text>()
  for now, scene in draft.scenes {
    number = scene.number else continue
    gets_another = chosen.get(now) is some(choice) and choice.number != number
    if decisions[now] == :new and not gets_another { carriers.get_or_insert(number, []).push(now) }
  }

  for number in Set.of(previous.lettered).difference(Set.of(issued.numbers())) {
    rivals = carriers.get(number) else continue
    keeper = only(rivals)
      else only(rivals.filter(now => previous.added.has(now)))
      else only(rivals.filter(now => chosen.has(now)))
      else fail shared_number(number, rivals.map(now => draft.scenes[now].position))
    kept[keeper] = number
  }

  kept
}

fn only(scenes: [Size]) -> Size? {
  if scenes is [one] { one } else { none }
}

fn shared_number(number: Str, positions: [Int]) -> Refusal {
  lines = positions.map(position => "{position}").join(" and ")
  Refusal {
    message: "lines {lines} of the draft are new scenes with the number {number}; "
      + "leave the number on only one, or choose with --number",
  }
}

// Returns the most issued scenes that are still in their old order. The rest count as moved.
fn scenes_in_place(decisions: [Decision]) -> Set<Size> {
  var order = List<Size>(), in_place = Set<Size>()
  for decision in decisions {
    if decision is :same_as(was) { order.push(was) }
  }

  for step in diff.items(order.sorted(), order) {
    if step is :same(_, at) { in_place.add(order[at]) }
  }

  in_place
}

// Which scenes keep their numbers from the last run isn't known until they've been matched.
fn check_choices(slots: [Slot], chosen: Map<Size, Choice>, draft: Script) {
  claim if succeeds {
    every now, choice in chosen {
      every slot in slots { slot.number != choice.number or slot.role == :added(now) }
    }
  }

  for now, choice in chosen {
    other = slots.first_where(slot => slot.number == choice.number and slot.role != :added(now))
      else continue
    fail choice.refused("line {draft.lines[other.line].position} of the draft keeps that number")
  }
}

// The writer may have typed a notice, so one that's wrong is refused and never deleted.
fn check_notices(slots: [Slot], draft: Script) {
  for slot in slots {
    if slot.role != :notice { continue }
    position = draft.lines[slot.line].position
    number = slot.number else fail Refusal {
      message: "the omitted notice on line {position} of the draft has no scene number",
    }

    if slots.first_where(other => other.line != slot.line and other.number == number)
        is some(other) {
      fail Refusal {
        message: "line {position} of the draft omits scene {number}, which is also on line "
          + "{draft.lines[other.line].position}; delete one of them",
      }
    }
  }
}

spec fn is_missing_notice(slot: Slot, issued_numbers: [Text]) -> Bool {
  slot.role == :missing_notice and slot.number is some(number) and issued_numbers.has(number)
}

// A missing notice goes straight after whatever it followed in the issued copy, leaving aside
// scenes that have moved away. So a new scene in its place comes after it, and is lettered from it.
// But its line is never below the closing paragraphs, even if it follows a notice that is.
fn with_missing_notices(slots: [Slot], both: Versions) -> List<Slot> {
  claim if succeeds {
    every slot in slots { result.has(slot) }
  }

  claim if succeeds {
    every slot in result {
      is_missing_notice(slot, both.issued.numbers()) or slots.has(slot)
    }
  }

  claim if succeeds {
    every number in both.issued.numbers() {
      any slot in result { slot.number == number }
    }
  }

  var missing = List.filled(slots.size + 1, List<Text>()), gap = 0
  for number in both.issued.numbers() {
    invariant every cut in missing {
      every each in cut { both.issued.numbers().has(each) }
    }

    match slots.find_where(slot => slot.number == number) {
      none => missing[gap].push(number)
      some(at) => if slots[at].role is not :moved(_, _) { gap = at + 1 }
    }
  }

  prove every number in both.issued.numbers() {
    (any slot in slots { slot.number == number }) or any cut in missing { cut.has(number) }
  }

  (lines, ending) = (both.draft.lines[..], both.draft_ending)
  var all = List<Slot>()
  for at, cut in missing {
    invariant every earlier in missing[..at] {
      every number in earlier {
        any slot in all { slot.number == number }
      }
    }

    line = above_outline(lines, min(slots.get(at)?.line else ending, ending))
    if not cut.is_empty() and lines.get(line) is some(next) and next.starts_in_comment {
      fail Refusal {
        message: "a comment ends on line {next.position} of the draft, where it would hide an "
          + "omitted notice; start the heading on a new line",
      }
    }

    for number in cut { all.push(Slot { role: :missing_notice, line, number }) }
    if slots.get(at) is some(slot) { all.push(slot) }
  }

  all
}

// Steps back over the section titles and synopses that introduce the scene at `index`.
fn above_outline(lines: [Line], index: Size) -> Size {
  var top = index
  for at in reverse 0..index {
    if lines[at].kind == :blank { continue }
    if lines[at].starts_in_comment { break }
    if lines[at].kind != :unprinted or lines[at].printed != lines[at].text { break }
    top = at
  }

  top
}
