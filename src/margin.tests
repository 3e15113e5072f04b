test "stars line up, whatever the line is made of" {
  text = each("Hello.", "Déjà vu", "歌おう", "\t\tIndented")
  expect width(text + star_after(text)) == 64
}

expect star_after("la ".repeat(30) + "la") == " {star}"

test "taking a star out gives back the line as typed" {
  text = each("Hello.", "  so *very*", "a footnote *", "*   *   *", "la".repeat(50))
  ending = each("", "\n", "  \r\n")
  expect without_stars(text + star_after(text) + ending) == text + ending
}

test "a star that rewrapping has moved is still taken out" {
  expect without_stars("one    {star} two {star}\n") == "one two\n"
  expect without_stars("  {star} two\n") == "  two\n"
  expect without_stars("  {star}\n") is none
}

expect without_stars("one   {star}[[why?]]") == "one[[why?]]"
expect without_stars("INT. HALL {star}/**/") == "INT. HALL/**/"
expect without_stars("INT {star}#1#") == "INT#1#"

test "the writer's asterisks stay" {
  line = each("Hello.        *\n", "so \u{a0}*very* nice", "note\u{a0}*", "  \n")
  expect without_stars(line) == line
}
