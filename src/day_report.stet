// Reports what a revision does to each day of the schedule.
import ./cast { Casts }
import ./document
import ./findings { News }
import ./revision { Revision }
import ./schedule { Day }

// What there is to say about one day.
data Block {
  name: Text,
  news: List<News>,
  already_omitted: List<Text>,
  is_all_omitted: Bool,
  cast_added: List<Text>,
  cast_dropped: List<Text>,
}

// There's a block for every day, even one with nothing to say.
data Report { blocks: List<Block>, on_no_day: List<News> }

// Returns what's printed below the summary. It refuses a number that the marked draft doesn't have.
pub fn lines(days: [Day], issued_text: Str, marked: Revision) -> List<Text> {
  script = document.read(marked.text, "the marked draft").script
  issued = document.read_issued(issued_text).script
  schedule.check_numbers(days, Set.of(script.numbers()))
  notices = script.lines.filter(line => line.kind == :notice).filter_map(line => line.number)
  casts = cast.find(issued, script)
  Report(days, marked.news, Set.of(notices), casts).lines()
}

spec fn lists(day: Day, news: News) -> Bool {
  news.number is some(number) and day.numbers().has(number)
}

fn Report.new(days: [Day], news: [News], omitted: Set<Text>, casts: Casts) -> Report {
  claim result.blocks.size == days.size

  // A line is under every day that lists its scene, and under no other.
  claim every at, day in days {
    result.blocks[at].name == day.name and every each: News {
      result.blocks[at].news.has(each) == (news.has(each) and lists(day, each))
    }
  }

  claim every each: News {
    result.on_no_day.has(each) == (news.has(each) and not any day in days { lists(day, each) })
  }

  // Whatever the schedule says, no change goes unreported.
  claim every each in news {
    result.on_no_day.has(each) or any block in result.blocks { block.news.has(each) }
  }

  scheduled = all_numbers(days)
  Report {
    blocks: days.map(day => Block(day, news, omitted, casts)),
    on_no_day: news.filter(each => not is_among(each, scheduled)),
  }
}

fn all_numbers(days: [Day]) -> Set<Text> {
  claim every number: Text {
    result.has(number) == any day in days { day.numbers().has(number) }
  }

  var numbers = Set<Text>()
  for day in days { numbers.add_all(day.numbers()) }
  numbers
}

fn is_among(news: News, numbers: Set<Text>) -> Bool {
  news.number is some(number) and numbers.has(number)
}

spec fn is_needed(name: Text, numbers: Set<Text>, scenes: Map<Text, Set<Text>>) -> Bool {
  any number in numbers { scenes.get(number) is some(names) and names.has(name) }
}

fn Block.new(day: Day, news: [News], omitted: Set<Text>, casts: Casts) -> Block {
  claim result.name == day.name
  claim every each: News {
    result.news.has(each) == (news.has(each) and lists(day, each))
  }

  // The cast is compared over the whole day, so nobody is dropped from a day that still needs them.
  claim every name: Text {
    result.cast_dropped.has(name)
      == (is_needed(name, day.numbers(), casts.issued)
        and not is_needed(name, day.numbers(), casts.marked))
  }

  claim every name: Text {
    result.cast_added.has(name)
      == (is_needed(name, day.numbers(), casts.marked)
        and not is_needed(name, day.numbers(), casts.issued))
  }

  // A day isn't called off while it has a scene to shoot.
  claim if result.is_all_omitted {
    every number in day.numbers() { omitted.has(number) }
  }

  numbers = day.numbers()
  own = news.filter(each => is_among(each, numbers))
  reported = Set.of(own.filter_map(each => each.number))
  (was, now) = (everyone_in(numbers, casts.issued), everyone_in(numbers, casts.marked))
  Block {
    name: day.name,
    news: own,
    already_omitted: numbers.keys()
      .filter(number => omitted.has(number) and not reported.has(number)),
    is_all_omitted: not numbers.is_empty() and omitted.has_all(numbers),
    cast_added: now.difference(was).keys().sorted(),
    cast_dropped: was.difference(now).keys().sorted(),
  }
}

fn everyone_in(numbers: Set<Text>, scenes: Map<Text, Set<Text>>) -> Set<Text> {
  claim every name: Text { result.has(name) == is_needed(name, numbers, scenes) }

  var everyone = Set<Text>()
  for number in numbers {
    if scenes.get(number) is some(names) { everyone.add_all(names) }
  }

  everyone
}

fn Report.lines(self) -> List<Text> {
  var days = @blocks.flat_map(block => titled(block.name, block.lines()))
  if days.is_empty() { days.push("No day is affected.") }
  ["", "SCHEDULE"] + days + titled("On no day", @on_no_day.map(each => each.text))
}

fn Block.lines(self) -> List<Text> {
  var said = @news.map(each => each.text) + listed("Already omitted", @already_omitted)
  if @is_all_omitted { said.push("Nothing left to shoot.") }
  said + listed("Cast added", @cast_added) + listed("Cast dropped", @cast_dropped)
}

fn titled(title: Str, body: [Text]) -> List<Text> {
  if body.is_empty() { [] } else { ["{title}:"] + body.map(line => "  {line}") }
}

fn listed(label: Str, items: [Text]) -> List<Text> {
  if items.is_empty() { [] } else { ["{label}: {items.join(", ")}"] }
}
