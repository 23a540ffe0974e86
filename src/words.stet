// Splits a line into its words, and the punctuation and marks around and inside them.
import unicode
import ./meter { Mark }
import ./spelling

// Why a line can't be counted. Each text is the place to look at.
pub type Problem =
  | unknown_character(Char)
  | no_vowel(Text)
  | no_words
  | two_marks(Text)
  | nothing_to_join(Text)
  | nothing_to_separate(Text)

pub fn Problem.message(self) -> Text {
  match self {
    :unknown_character(c) if c.is_digit() => "write the number in words"
    :unknown_character(c) => "\"{c}\" isn't a Spanish letter, a mark or punctuation"
    :no_vowel(word) => "\"{word}\" has no vowel, so write it in full"
    :no_words => "there are no words"
    :two_marks(place) => "there are two marks in one place at \"{place}\""
    :nothing_to_join(place) => "the join at \"{place}\" isn't between two vowels"
    :nothing_to_separate(place) => "the separation in \"{place}\" isn't between two syllables"
  }
}

// What stands between two words, or at an end of the line.
pub data Space {
  text: Text,  // the punctuation, with a single space for each run of blanks and marks
  mark: Mark?,
}

pub fn Space.has_punctuation(self) -> Bool { not @text.is_blank() }

pub data InnerMark { before_letter: Size, mark: Mark }

pub data Word {
  space_before: Space,
  text: Text,           // as written, with its marks
  letters: List<Char>,  // as written, without them
  marks: List<InnerMark>,
}

pub data Words { words: List<Word>, ending: Space }

table mark_of(c: Char) -> Mark? {
  '_' or '‿' or '~' => :join
  '|' or '·'        => :split
  _                 => none
}

fn may_be_inside_word(c: Char) -> Bool { spelling.is_letter(c) or c is '~' | '·' | '\'' | '’' }

// Signs that are read aloud, such as & and %, aren't here. Nor is /, which may be meant as a mark.
const punctuation = ".,;:¡!¿?…-‐‑–—―()[]«»‹›\"“”„'‘’*".char_list()

// Word processors leave invisible characters, and may store an accent apart from its letter.
fn visible_chars(line: Str) -> List<Char> {
  unicode.nfc(line).char_list().filter(c => not unicode.is_default_ignorable(c))
}

// Is the line empty, or only an ornament such as "* * *"?
pub fn is_blank(line: Str) -> Bool {
  visible_chars(line).all(c => c.is_space() or punctuation.has(c))
}

pub fn split(line: Str) -> Words {
  chars = visible_chars(line)
  var words = List<Word>(), rest = chars[..]
  while rest.find_where(c => spelling.is_letter(c)) is some(start) {
    var end = start + 1
    while end < rest.size and may_be_inside_word(rest[end]) { end += 1 }
    while not spelling.is_letter(rest[end - 1]) { end -= 1 }
    words.push(read_word(rest[..start], rest[start..end]))
    rest = rest[end..]
  }

  ending = read_space(rest, words.last()?.text else text_of(rest))
  Words { words, ending }
}

pub fn text_of(chars: [Char]) -> Text {
  var text = ""
  for c in chars { text.push_char(c) }
  text
}

fn read_space(chars: [Char], place: Str) -> Space {
  var space = Space { text: "", mark: none }
  for c in chars {
    if punctuation.has(c) {
      space.text.push_char(c)
      continue
    }

    if mark_of(c) is some(mark) {
      if space.mark is some(other) and other != mark { fail Problem.two_marks(place) }
      space.mark = mark
    } else if not c.is_space() {
      fail Problem.unknown_character(c)
    }

    if not space.text.ends_with(" ") { space.text.add(" ") }
  }

  space
}

fn read_word(before: [Char], chars: [Char]) -> Word {
  text = text_of(chars)
  var word = Word { space_before: read_space(before, text), text, letters: [], marks: [] }
  for c in chars {
    if mark_of(c) is some(mark) {
      word.marks.push(InnerMark { before_letter: word.letters.size, mark })
    } else {
      word.letters.push(c)
    }
  }

  word
}
