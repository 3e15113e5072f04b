// Letters new scenes. Numbers are always held in capitals, so 24a and 24A are the same one.

const letters = ascii_set_where(c => c is 'A'..='Z')

// Gives a number to each slot that has none. `slots` are the scenes and notices, in script order.
pub fn fill(slots: [Text?], issued: [Text]) -> List<Text> {
  claim result.size == slots.size

  // Whatever has a number keeps it.
  claim every at in 0..slots.size {
    if slots[at] is some(number) { result[at] == number }
  }

  // A new scene never gets an issued number, or one that anything else in the script has.
  claim every at in 0..slots.size {
    if slots[at] is none { not issued.has(result[at]) }
  }

  claim every at in 0..slots.size {
    every other in 0..at {
      if slots[at] is none or slots[other] is none { result[at] != result[other] }
    }
  }

  var numbers = List<Text>()
  for at, slot in slots {
    invariant every done in 0..at {
      if slots[done] is some(kept) { numbers[done] == kept } else { not slots.has(numbers[done]) }
    }

    if slot is some(number) {
      numbers.push(number)
      continue
    }

    var series = series_between(numbers.last(), first_number(slots[at..]))
    var candidate = series.advance()
    while issued.has(candidate) or slots.has(candidate) or numbers.has(candidate) {
      candidate = series.advance()
    }

    numbers.push(candidate)
  }

  numbers
}

fn first_number(slots: [Text?]) -> Text? {
  for slot in slots {
    if slot is not none { return slot }
  }

  none
}

// The numbers that could go in one gap, best first. Only `counter` differs between them.
type Series { before: Text = "", counter: Text = "", after: Text = "" }

fn series_between(previous: Str?, next: Str?) -> Series {
  // Where no letter fits behind the previous number, one goes in front of the next: A1 comes
  // before 1, and A24A between 24 and 24A.
  if next is some(later) and (previous is none or previous.map(stem) == stem(later)) {
    counter = (previous else "").strip_suffix(later) else ""
    return Series { counter: if stem(counter).is_empty() { counter } else { "" }, after: later }
  }

  earlier = previous else ""
  size = earlier.bytes.find_last_where(byte => not letters.has(byte)).map(at => at + 1) else 0
  Series { before: earlier[..size], counter: earlier[size..] }
}

fn stem(number: Str) -> Str { number.trim_chars(letters) }

// Counts A to Z, and then AA, AB and so on.
fn Series.advance(edit self) -> Text {
  @counter = if @counter.bytes.find_last_where(byte => byte != 'Z') is some(at) {
    "{@counter[..at]}{Char(@counter[at] + 1)}" + "A".repeat(@counter.size - at - 1)
  } else {
    "A".repeat(@counter.size + 1)
  }

  @before + @counter + @after
}
