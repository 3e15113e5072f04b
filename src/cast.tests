import ./document

fn script_of(text: Str) -> Script { document.read_issued(text).script }

fn listed(casts: Map<Text, Set<Text>>) -> Text {
  casts.map((_, names) => names.keys().sorted().join("+")).join("|")
}

fn scenes(bodies: [Str]) -> Text {
  List.filled_by(bodies.size, at => "INT. HALL #{at + 1}#\n\n{bodies[at]}\n\n").join("")
}

// Returns the cast of each scene in the issued copy, and then in the marked one.
fn casts_of(issued: [Str], marked: [Str]) -> (Text, Text) {
  found = find(script_of(scenes(issued)), script_of(scenes(marked)))
  (listed(found.issued), listed(found.marked))
}

fn cast_of(body: Str) -> Text { casts_of([body], [body]).1 }

test cast_of {
  "JO\nHello.\n\nMARA (O.S.)\n~La la\n\nJO (CONT'D)\nWell?" => "JO+MARA"
  "JO (V.O.)\nHello.\n\nMARA (V.O.)\n~La la\n\nJO\nWell?"   => "JO"
  "JO\n(V.O.)\nHello.\n\nMARA\n(nods)"                      => "MARA"
  "MARY-JANE [[or Jo?]]\nHello."                            => "MARY-JANE"
  "/*\nJO\nHello.\n*/\n\nBANG!\n\n~La la"                   => ""
  ".OMITTED #9#\n\nJO\nHello."                              => "JO"
}

test "spacing doesn't make somebody else" {
  expect casts_of(["MRS. ASH\nHello."], ["@Mrs.Ash\nHello."]) == ("MRS. ASH", "MRS. ASH")
}

test "action that's rewrapped to look like a speech brings nobody in" {
  (was, now) = each(
    ("BANG! She turns.", "BANG!\nShe turns."),
    ("~One\n\nBANG! She turns.\n~Two", "~One\n\nBANG!\nShe turns.\n~Two"),
  )
  expect casts_of(["{was}\n\nJO\nHello."], ["{now}\n\nJO\nGoodbye."]) == ("JO", "JO")
  expect casts_of(["{now}\n\nJO\nHello."], ["{was}\n\nJO\nGoodbye."]) == ("JO", "JO")
}

const offstage = "JO, MRS. ASH, ASH TREE, JOANNA, MARY-JANE, ÉMILE & 2ND PORTER (V.O.)\nHello."

// Returns who is in a scene, of those who are only heard in another.
fn seen_in(body: Str) -> Text {
  casts_of([offstage, body], [offstage, body]).1.trim_prefix("|")
}

test "action names somebody with whole words that begin with a capital" {
  (action, expected) = each(
    ("Jo's coat.", "JO"),
    ("Enter JO.", "JO"),
    ("!“Jo’s”", "JO"),
    ("Jo-Ann waits.", "JO"),
    ("> _Jo_ and Mrs. *Ash* <", "JO+MRS. ASH"),
    ("Joan, jo, jO, Jo2, Joë, Joe\u{308} and a BanJo.", ""),
    ("He gives Jo Anna's coat.", "JO"),
    ("Mrs. ash and E\u{301}mile.", "MRS. ASH+ÉMILE"),
    ("The Mrs. Ash Tree.", "ASH TREE+MRS. ASH"),
    ("mrs. Ash, Mrs Ash, Mrs. Ashby and émile.", ""),
    ("A HORSE and the 2ND PORTER pass.", "2ND PORTER"),
  )
  expect seen_in(action) == expected
}

fn is_named(name: Str, action: Str) -> Bool {
  not cast_of("@{name} (V.O.)\nHello.\n\n!{action}").is_empty()
}

test "a name that can't begin with a capital counts as whole words in either case" {
  (name, mention, near_miss) = each(
    ("2ND PORTER", "The 2nd Porter's cap.", "The 22nd Porter and the 2nd Porters."),
    ("2nd Porter", "Enter the 2nd\nporter.", "The 2nd\n\nporter."),
    ("#1 FAN", "Her #1 fan waits.", "Her #1 fancy, and 1 fan."),
    ("'Arry", "Enter 'arry.", "Enter Harry."),
    ("דן", "דן נכנס.", "ירדן נכנס."),
    ("राम", "राम आता है।", "रामू आता है।"),
    ("ნინო", "შემოდის ნინო.", "ნინოწმინდა."),
  )
  expect is_named(name, mention) and not is_named(name, near_miss)
}

test "a name in a language without spaces counts wherever it appears" {
  (name, mention, near_miss) = each(
    ("小明", "这时小明走进来。", "他很小，明天再来。"),
    ("小明", "这时*小\n明*走进来。", "很小\n\n明天"),
    ("路人A", "路人ab走过。", "路人b走过。"),
    ("2号", "12号进来。", "21号进来。"),
    ("さくら", "そこへさくらが来る。", "さくが来る。"),
    ("ﾏﾘ", "ｿｺﾍﾏﾘｶﾞｸﾙ", "ﾘﾏ"),
    ("สมชาย", "แล้วสมชายเดินมา", "ผู้ชายเดินมา"),
  )
  expect is_named(name, mention) and not is_named(name, near_miss)
}

test "a name that can begin with a capital needs one in any language" {
  expect is_named("A子", "そこへA子が来る。") and not is_named("A子", "そこへa子が来る。")
  expect is_named("Вера", "Входит Вера.") and not is_named("Вера", "Его вера.")
  expect not is_named("Flint", "A \u{fb02}int.")
}

test "a name may wrap, but not into another paragraph" {
  expect seen_in("Enter Mrs.\r\n  Ash and Mary-\nJane.") == "MARY-JANE+MRS. ASH"
  expect seen_in("Enter Mrs.\n[[who?]]\nAsh and J[[oh]]o.") == "JO+MRS. ASH"
  expect seen_in("Enter Mrs.\n\nAsh falls.") == ""
  expect seen_in("~One\n\nEnter Mrs.\n~Two\n\nAsh falls.\n~Three") == ""
}

test "only action is searched" {
  expect seen_in("Rain. [[Jo?]] /* Jo */\n\n# Jo\n\n= Jo sings.\n\n.JO'S ROOM #7#") == "|"
  expect seen_in("BOB\n(to Jo)\nJo!\n~Oh, Jo\n\n(to Jo)\n~My Jo") == "BOB"
  expect seen_in("BOB\n~One\n\nJo spins.\n\n~Two") == "BOB+JO"
}

test "a part is known from any scene of either copy, but not from before the first" {
  expect casts_of(["Jo waits.", "JO\nHello."], ["Jo waits."]) == ("JO|JO", "JO")
  expect casts_of(["Jo waits."], ["Jo waits.", "JO\nHello."]) == ("JO", "JO|JO")
  early = script_of("JO\nHello.\n\n" + scenes(["Jo waits."]))
  expect listed(find(early, early).marked) == ""
}

test "each spelling of a name is looked for" {
  expect casts_of(["JO ANN\nHi.", "Jo Ann waits."], ["JOANN\nHi.", "Joann waits."])
    == ("JO ANN|JO ANN", "JO ANN|JO ANN")
}

test "an apostrophe, a Turkish i or a Greek accent doesn't hide a part" {
  (speeches, action) =
    ("O'HARA\nHi.\n\nALİ\nHi.\n\nΜΑΡΙΑ\nHi.", "O’Hara sweeps. Ali and Μαρία wait.")
  expect casts_of([action, speeches], [action]).1 == "ALİ+O'HARA+ΜΑΡΙΑ"
  expect casts_of(["O’HARA\nHi."], ["O'HARA\nHi."]) == ("O’HARA", "O’HARA")
}

// The ways to write one letter, parted by spaces. No two rows are the same letter.
table Letter | capital: Str   | small: Str {
  i          | "I İ I\u{307}" | "i ı i\u{307}"
  acute_i    | "Í"            | "í i\u{301}"
  z          | "Z"            | "z"
  dotted_z   | "Ż"            | "ż z\u{307}"
  o          | "O"            | "o"
  elided     | "D'H D’H D‘H"  | "d'h d’h d‘h"
  alpha      | "Α Ά Ἄ"        | "α ά α\u{301} ᾶ ὰ"
  iota       | "Ι Ί Ϊ"        | "ι ί ϊ ΐ"
  sigma      | "Σ"            | "σ ς"
  cyrillic   | "И"            | "и"
  short      | "Й"            | "й"
}

fn form_in(forms: Str, which: u8) -> Str {
  all = forms.words().list()
  all[which % all.size]
}

type Spelling = List<(Letter, u8, u8)> where 1 <= it.size <= 3

test "action names just the parts that have its letters, however they're written" (
  name: Spelling,
  other: Spelling,
) {
  cues = [name, other].map(
    each => each.map(((letter, form, _)) => form_in(letter.capital, form)).join("")
  )
  mention = form_in(name[0].0.capital, name[0].2)
    + name[1..].map(((letter, _, form)) => form_in(letter.small, form)).join("")
  expect is_named(cues[0], "Enter {mention}.")
  expect is_named(cues[1], "Enter {mention}.")
    == (name.map(each => each.0) == other.map(each => each.0))
}

test "parts that differ by a dot or an accent are two people, and action counts for both" {
  bodies = ["ALİ & ALI\nHi.\n\nΜΑΡΙΑ & ΜΑΡΊΑ\nHi.", "Ali and Μαρία wait."]
  expect casts_of(bodies, bodies).1 == "ALI+ALİ+ΜΑΡΊΑ+ΜΑΡΙΑ|ALI+ALİ+ΜΑΡΊΑ+ΜΑΡΙΑ"
}

test "a part isn't called by Don't, or by a longer part's name" {
  heard = "DON, MARA & YOUNG MARA (V.O.)\nHi.\n\n"
  expect cast_of("{heard}Don't look down. YOUNG MARA runs.") == "YOUNG MARA"
  expect cast_of("{heard}Young Mara hands Mara the key to Don's trunk.") == "DON+MARA+YOUNG MARA"
}

const parts = "DON, MARA, YOUNG MARA, YOUNG DON, MARA'S AUNT, MARA DON, VAN'T HOFF, 小明, 王小明, 2号, 12号, A, 路人A"

table Phrase   | text: Str           | called: Str {
  alone        | "Mara"              | "MARA"
  owning       | "Don’s"             | "DON"
  negative     | "Don't"             | ""
  shouted      | "*DON’T*!"          | ""
  quoted       | "Don 'T' Smith"     | "DON"
  archaic      | "Don'tis"           | "DON"
  dutch        | "Van’t Hoff"        | "VAN'T HOFF"
  younger      | "Young\nMara's"     | "YOUNG MARA"
  described    | "young Mara"        | "MARA"
  relative     | "Mara's aunt"       | "MARA'S AUNT"
  overlapping  | "Young Mara's Aunt" | "YOUNG MARA+MARA'S AUNT"
  both_negated | "Young Don't"       | ""
  one_negated  | "Mara don't"        | "MARA"
  given        | "这时小明走"        | "小明"
  surnamed     | "这时王小明走"      | "王小明"
  numbered     | "12号"              | "12号"
  lettered     | "路人A"             | "路人A"
}

test "a paragraph calls just those whom its phrases call" (phrases: List<Phrase>) {
  action = phrases.map(phrase => phrase.text).join(", then ")
  called = Set.of(phrases.flat_map(phrase => phrase.called.split('+').list())).keys()
  expect cast_of("@{parts} (V.O.)\nHi.\n\n!{action}")
    == called.filter(name => not name.is_empty()).sorted().join("+")
}
