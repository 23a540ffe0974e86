import unicode
import ./verse { Verse }
import ./words

fn is_weak(text: Str) -> Bool { is_unstressed(Verse.read(text).last_word()) }

const listed = """
  el la lo los las al del a ante con contra de desde en entre hacia hasta
  para por sin sobre tras me te se le les nos os mi mis tu tus su sus y e o u
  ni que si pero sino mas pues aunque porque como cuando donde quien tan
  """.words()
  .list()

test "each listed word is unstressed, whatever its capitals and inner marks" {
  expect unstressed_words.size == listed.size
  for word in listed { expect is_weak(word) and is_weak(word.upper_ascii()) }
  expect is_weak(each("Don·de", "qui~en", "ha·ci·a"))
}

test "a word that's spelled any other way is stressed" {
  expect not is_weak(each("él", "tú", "más", "dónde", "hacía", "un", "no", "oh", "mï", "qu'el"))
}

// Each of the lines is written with its stressed vowels as capitals.
fn expect_stresses(lines: [Str]) {
  for line in lines {
    spelled = Verse.read(unicode.lower(line)).spelled
    capitals = words.split(line).words.flat_map(word => {
      vowels = spelling.read(word.letters)?.vowels else panic("no vowel")
      vowels.map(vowel => not unicode.is_lower(word.letters[vowel.at]))
    })

    expect in_line(spelled) == capitals
  }
}

test "every word but the unstressed ones has its stress, and so has the last" {
  expect_stresses(["nO me muEve mi diOs para querErte", "y nO sÉ dE", "para pAra", "lÁgrima"])
}

test "a word in -mente also has the stress of the part before" {
  expect_stresses(["etErnamEnte", "ÚnicamEnte frÍamEnte cortÉsmEnte", "vIlmEnte felIzmEnte"])
  expect_stresses(["mEnte", "clEmEnte", "cÓlmente", "demEnte lamEnte", "vehemEntemEnte"])
}
