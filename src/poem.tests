fn numbers(text: Str) -> List<List<Int>> {
  check(text, 2, :castilian).stanzas.map(stanza => stanza.map(line => line.number))
}

test "blank lines, ornaments and remarks part the stanzas, and lines keep their numbers" {
  expect numbers("\u{feff}# Título 1\n\nsol\r\nluz\n \n\nmar\n* * *\npaz\n  # fin\nfe")
    == [[3, 4], [7], [9], [11]]
  expect numbers("").is_empty()
}
