fn texts(line: Str) -> List<Text> { split(line).words.map(word => text_of(word.letters)) }

fn marks_between(line: Str) -> List<Mark?> {
  split(line).words[1..].map(word => word.space_before.mark)
}

test "blanks, punctuation and the marks between words all end a word" {
  expect texts("¡Oh  Señor!,\tmi_alma‿es|tuya") == ["Oh", "Señor", "mi", "alma", "es", "tuya"]
  expect texts("blanco-azul\u{a0}'pa'lante' to'") == ["blanco", "azul", "pa'lante", "to"]
}

test "a mark between words may have blanks and punctuation around it" {
  expect marks_between(each("mi_alma", "mi _ alma", "mi,‿¡alma", "mi ~ alma")) == [some(Mark.join)]
  expect marks_between(each("mi|alma", "mi, | alma", "mi || alma", "mi· alma"))
    == [some(Mark.split)]
  expect marks_between("mi, alma") == [none]
}

test "punctuation is kept, and blanks and marks become one space" {
  line = split("«ay,_  ¡alma!» |")
  expect line.words.map(word => word.space_before.text) == ["«", ", ¡"]
  expect line.ending.text == "!» " and line.ending.mark == some(:split)
}

test "a mark inside a word is kept by its place" {
  word = split("po~e·ta").words[0]
  expect text_of(word.letters) == "poeta" and word.text == "po~e·ta"
  expect word.marks.map(inner => (inner.before_letter, inner.mark)) == [(2, :join), (3, :split)]
}

test "accents are composed, and invisible characters are dropped" {
  expect texts("Mari\u{301}a pu\u{ad}ra\u{200b}") == ["María", "pura"]
}

test "what can't be read aloud by rule is refused" {
  expect split("los 7 dolores") fails Problem.unknown_character('7')
  expect split("tú & yo") fails Problem.unknown_character('&')
  expect split("mi / alma") fails Problem.unknown_character('/')
  expect split("voilà") fails Problem.unknown_character('à')
  expect split("mi _| alma") fails Problem.two_marks("alma")
}

expect is_blank("") and is_blank(" \t") and is_blank("* * *")
expect not is_blank("y") and not is_blank("1") and not is_blank("|")

test "two bars that touch are a cut" {
  line = split("|| a | b | | c,||¡d ||| e |||| f || , || g |\u{200b}|")
  expect line.words.map(word => word.space_before.cuts) == [1, 0, 0, 1, 1, 2, 2]
  expect line.ending.cuts == 1
}
