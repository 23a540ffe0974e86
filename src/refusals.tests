import ./verse { Verse }

expect Verse.read("el Sr. cura") fails Problem.no_vowel("Sr")
expect Verse.read("|") fails Problem.no_words

test "the first word to write out is named as it's written, whatever marks are in it" {
  expect Verse.read("Pío XII y el Sr. cura") fails Problem.numeral("XII")
  expect Verse.read("el siglo XX y el XIX") fails Problem.no_vowel("XX")
  expect Verse.read("el_alma de Pío X~II") fails Problem.numeral("X~II")
  expect Verse.read("Pío XII y la Hdad.") fails Problem.numeral("XII")
  expect Verse.read("la Av·da. de Pío XII") fails Problem.abbreviation("Av·da")
  expect Verse.read("los Srs. y las Sras.") fails Problem.no_vowel("Srs")
}

const listed = """
  Ntro Ntra Sra Sres Srta Sto Sta Stmo Stma Smo Sma Hdad Hno Hna Dña Dra
  Avda Pza Ud Rvdo Rvdmo Excmo Excma Ilmo Ilma Fco etc
  """.words()
  .list()

test "each abbreviation is refused, in any mix of capitals, and with an s or a full stop" {
  plural = each("", "s")
  for short in listed {
    letters = "{short}{plural}".char_list()
    for capitals in 0..1 << letters.size {
      word = words.text_of(List.filled_by(letters.size, at => {
        is_capital = ((capitals >> at) & 1) == 1
        if is_capital { unicode.upper_char(letters[at]) } else { unicode.lower_char(letters[at]) }
      }))

      expect Verse.read("a {word} va") fails Problem.abbreviation(word)
      expect Verse.read("a {word}.") fails Problem.abbreviation(word)
    }
  }
}

test "a word that's only like an abbreviation is counted" {
  expect Verse.read(
    each("Stabat", "esta", "drama", "laúd", "stá", "Udes", "Stass", "Sre", "Dna")
  ) succeeds
}
