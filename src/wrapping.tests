import ./helpers { parsed }

fn is_rewrapped(issued: Str, draft: Str) -> Bool {
  is_only_change(parsed(issued).lines, parsed(draft).lines)
}

test is_rewrapped {
  "JO\na b\nc", "\n JO\r\na\nb  c [[d]]\n\n"      => true
  "JO\n~a b\n\n~c", "JO\n~a\n\n~ b c"             => true
  "a\n\nb", "a\n\n# Act Two\n\n.OMITTED #2#\n\nb" => true
  "JO\na b", "JO\na B"                            => false
  "JO\na b", "JO\nab"                             => false
  "JO\na b", "JO\nb a"                            => false
  "JO\n~a\n~b", "JO\n~a\nb"                       => false
  "JO\na\n\nMARA\nb", "JO\na\nMARA\nb"            => false
  "JO\na\n~b", "JO\na\n\n~b"                      => false
  "JO\n~a\nb", "JO\n~a\n\nb"                      => false
}
