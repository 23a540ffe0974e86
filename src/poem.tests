fn checked(text: Str, wanted: Str) -> Poem {
  check(text, lengths.parse(wanted) else panic("not a list of lengths"), :castilian, :full)
}

fn numbers(text: Str) -> List<List<Int>> {
  checked(text, "2").stanzas.map(stanza => stanza.map(line => line.number))
}

test "blank lines, ornaments and remarks part the stanzas, and lines keep their numbers" {
  expect numbers("\u{feff}# Título 1\n\nsol\r\nluz\n \n\nmar\n* * *\npaz\n  # fin\nfe")
    == [[3, 4], [7], [9], [11]]
  expect numbers("").is_empty()
}

test "a list of lengths goes round, and starts again in each stanza" {
  stanzas = checked("sol\n7\nmar\n\nluz\npaz", "7,5").stanzas
  expect stanzas.map(stanza => stanza.map(line => line.measure.total())) == [[7, 5, 7], [7, 5]]
}

test "a word processor's line break ends a line, and a title too" {
  expect numbers("# Salve\u{2028}sol\u{2028}luz\n\nmar\u{b}paz") == [[2, 3], [5, 6]]
  expect numbers("# Salve\rsol\rluz\r\rmar\r") == [[2, 3], [5]]
}

expect numbers("sol\n\u{c}luz\u{c}\nmar") == [[1, 2, 3]]

table Row | text: Str {
  title   | "# Salve"
  blank   | " "
  stars   | "* * *"
  fitting | "mi alma"
  marked  | "mi | alma"
  rhyming | "en calma"
  accents | "Mari\u{301}a"
  number  | "7"
}

// Unicode's line ends, and a CR LF that has been converted twice.
table LineEnd | text: Str {
  lf          | "\n"
  cr_lf       | "\r\n"
  cr_cr_lf    | "\r\r\n"
  cr          | "\r"
  manual      | "\u{b}"
  new_page    | "\u{c}"
  next_line   | "\u{85}"
  line        | "\u{2028}"
  paragraph   | "\u{2029}"
}

test "a poem is checked alike whatever its lines end in" (rows: List<(Row, LineEnd)>) {
  plain = rows.map(((row, _)) => "{row.text}\n").join("")
  saved = rows.map(((row, end)) => "{row.text}{end.text}").join("")
  expect checked(saved, "2,3") == checked(plain, "2,3")
}

test "a title is still a title after the byte order mark of a second file" {
  expect numbers("\u{feff}# Salve\nsol\n\n\u{feff}# Saeta\nluz\n") == [[2], [5]]
}

// All that's found, but for the text, since a line that doesn't fit is shown as it was written.
fn findings(text: Str) -> List<List<CheckedLine>> {
  checked(text, "2,3").stanzas.map(stanza => {
    stanza.map(line => CheckedLine { ..line, finding: scan.Finding { ..line.finding, text: "" } })
  })
}

test "an invisible character changes nothing, wherever it is in a line" {
  row = each(Row.all).text
  chars = row.char_list()
  at = each(0..chars.size + 1)
  invisible = each("\u{feff}", "\u{200b}", "\u{200e}", "\u{ad}")
  changed = "{words.text_of(chars[..at])}{invisible}{words.text_of(chars[at..])}"
  expect findings("alma\n{changed}\nmía") == findings("alma\n{row}\nmía")
}
