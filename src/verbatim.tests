import ./summary

const block = summary.block(1, "REVISION 1", ["Added 1A: INT. BARN"]).join("\n") + "\n"

test keeps_words {
  // A heading's number may change.
  "INT. HALL", "INT. HALL #1#\n"                         => true
  "int. hall#24a# \r\n", "int. hall #24A# \r\n"          => true
  "*/ .DREAM #new# [[#2#]]\n", "*/ .DREAM #3# [[#2#]]\n" => true
  "omitted #2a#\n", "omitted #2A#\n"                     => true

  // Nothing else is a number.
  "Interior is #1#\n", "Interior is #2#\n"               => false
  "...and #1#\n", "...and #2#\n"                         => false
  "Go.\n", "Go. #2#\n"                                   => false
  "INT. ROOM #4\n", "INT. ROOM #2#\n"                    => false
  "INT. ROOM #4# - DAY\n", "INT. ROOM #2# - DAY\n"       => false
  ".SONG #in F#\n", ".SONG #2#\n"                        => false
  ".SONG IN C#-F#\n", ".SONG IN C #2#\n"                 => false
  "INT. HALL #1#\n", "INT. HALL\n"                       => false

  // Stars come and go.
  "Go.\t\n", "Go.   {star}\t\n"                          => true
  "a   {star} b {star}[[c]]\n {star}\n", "a b[[c]]\n"    => true
  "  {star} a\n", "  a\n"                                => true

  // The writer's asterisks don't.
  "Go.   *\n", "Go.\n"                                   => false
  "note{star}\n", "note\n"                               => false
  "so {star}very*\n", "sovery*\n"                        => false
  "a {star} b\n", "ab\n"                                 => false

  // A notice and its gaps may be added, and no other line.
  "a\nb\n", "a\n\n.OMITTED #2#\n\nb\n\n"                 => true
  "a\nb\n", "a\n\nb\n"                                   => false
  "a\n\nb\n", "a\nb\n"                                   => false
  "a\n", "a\n.OMITTED\n"                                 => false
  "a\nb\n", "b\na\n"                                     => false

  // Line endings and a byte-order mark stay.
  "\u{feff}a\r\nb", "\u{feff}a\r\nb\r\n"                 => true
  "a\r\nb\n", "a\nb\n"                                   => false
  "\u{feff}a\n", "a\n"                                   => false
}

test "a summary may be replaced, but not what's typed in it or beside it" {
  expect keeps_words("a\n{block}b\n", "a\nb\n\n{block}")
  expect keeps_words("a\n" + block.replace("1A: ", "1A:\r\n "), "a\n{block}")
  typed_in = each(
    block.replace("BARN", "BARN (ask Bob)"),
    block.replace("revision 1]]", "revision 1]] Ask Bob [[now]]"),
    block.trim() + " The End",
    block + "The End\n",
    "The End " + block,
  )
  expect not keeps_words("a\n{typed_in}", "a\n{block}")
}
