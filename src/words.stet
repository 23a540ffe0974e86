// Splits a line into its words, and the punctuation and marks around and inside them.
import unicode
import ./meter { Mark }
import ./spelling

// Why a line can't be counted. Each text is the place to look at.
pub type Problem =
  | unknown_character(Char)
  | no_vowel(Text)
  | numeral(Text)
  | abbreviation(Text)
  | no_words
  | two_marks(Text)
  | nothing_to_join(Text)
  | nothing_to_separate(Text)
  | misplaced_cut

pub fn Problem.message(self) -> Text {
  match self {
    :unknown_character(c) if c.is_digit() => "write the number in words"
    :unknown_character(c) => "\"{c}\" isn't a Spanish letter, a mark or punctuation"
    :no_vowel(word) => "\"{word}\" has no vowel, so write it in full"
    :numeral(word) => "\"{word}\" is a Roman numeral, so write it in words"
    :abbreviation(word) => "\"{word}\" is an abbreviation, so write it in full"
    :no_words => "there are no words"
    :two_marks(place) => "there are two marks in one place at \"{place}\""
    :nothing_to_join(place) => "the join at \"{place}\" isn't between two vowels"
    :nothing_to_separate(place) => "the separation in \"{place}\" isn't between two syllables"
    :misplaced_cut => "a line has one ||, between two words"
  }
}

// What stands between two words, or at an end of the line.
pub data Space {
  text: Text,  // the punctuation, with a single space for each run of blanks and marks
  mark: Mark?,
  cuts: Size = 0,                                  // how many times || is written in it
  source: ProofOnly<List<Char>> = proof_only([]),  // the characters that it was read from
}

pub fn Space.has_punctuation(self) -> Bool { not @text.is_blank() }

pub data InnerMark { before_letter: Size, mark: Mark }

// A word as the poet wrote it.
pub data WrittenWord {
  space_before: Space,
  text: Text,           // as written, with its marks
  letters: List<Char>,  // as written, without them
  marks: List<InnerMark>,
  source: ProofOnly<List<Char>>,  // the characters that it was read from
}

pub data Words { words: List<WrittenWord>, ending: Space }

table mark_of(c: Char) -> Mark? {
  '_' or '‿' or '~' => :join
  '|' or '·'        => :split
  _                 => none
}

fn may_be_inside_word(c: Char) -> Bool { spelling.is_letter(c) or c is '~' | '·' | '\'' | '’' }

// Signs that are read aloud, such as & and %, aren't here. Nor is /, which may be meant as a mark.
const punctuation = ".,;:¡!¿?…-‐‑–—―()[]«»‹›\"“”„'‘’*".char_list()

// Word processors leave invisible characters, and may store an accent apart from its letter.
fn visible_chars(line: Str) -> List<Char> {
  visible = line.char_list().filter(c => not unicode.is_default_ignorable(c))
  unicode.nfc(text_of(visible)).char_list()
}

// A title, a signature or a remark begins with #.
pub fn is_remark(line: Str) -> Bool {
  visible_chars(line).first_where(c => not c.is_space()) is some('#')
}

// Is the line empty, or only an ornament such as "* * *"?
pub fn is_blank(line: Str) -> Bool {
  visible_chars(line).all(c => c.is_space() or punctuation.has(c))
}

// The space hides no letter, and has a mark just if one is written in it.
spec fn is_read_space(space: Space) -> Bool {
  not space.source.any(c => spelling.is_letter(c)) and every mark: Mark {
    (space.mark == some(mark)) == space.source.any(c => mark_of(c) == some(mark))
  }
}

spec fn letters_in(chars: [Char]) -> [Char] { chars.filter(c => mark_of(c) is none) }

spec fn is_mark_at(at: Int, chars: [Char], inner: InnerMark) -> Bool {
  0 <= at < chars.size
    and mark_of(chars[at]) == some(inner.mark)
    and inner.before_letter == letters_in(chars[..at]).size
}

// They're all the marks among the characters, each with the letter that it stands before.
spec fn are_marks_in(marks: [InnerMark], chars: [Char]) -> Bool {
  (every inner in marks {
    any at in 0..chars.size { is_mark_at(at, chars, inner) }
  })
    and every at, c in chars {
      mark_of(c) is none or any inner in marks { is_mark_at(at, chars, inner) }
    }
}

spec fn is_read_word(word: WrittenWord) -> Bool {
  is_read_space(word.space_before)
    and word.letters == letters_in(word.source)
    and are_marks_in(word.marks, word.source)
}

spec fn source_of(words: [WrittenWord]) -> [Char] {
  words.flat_map(word => word.space_before.source + word.source)
}

// There's nothing but letters, blanks and punctuation.
spec fn is_ordinary(chars: [Char]) -> Bool {
  every c in chars { spelling.is_letter(c) or c.is_space() or punctuation.has(c) }
}

pub fn split(line: Str) -> Words {
  claim if is_ordinary(visible_chars(line)) { succeeds }

  // Every character is in a word or a space, in order, and so is every letter and every mark.
  claim if succeeds {
    source_of(result.words) + result.ending.source == visible_chars(line)
      and is_read_space(result.ending)
      and every word in result.words { is_read_word(word) }
  }

  // Words are parted just where there's a character that can't be inside one.
  claim if succeeds {
    every index, word in result.words {
      word.source.all(c => may_be_inside_word(c))
        and (index == 0 or word.space_before.source.any(c => not may_be_inside_word(c)))
    }
  }

  chars = visible_chars(line)
  var words = List<WrittenWord>(), rest = chars[..]
  while rest.find_where(c => spelling.is_letter(c)) is some(start) {
    invariant source_of(words) + rest == chars

    invariant words.is_empty() or every at, c in rest {
      if spelling.is_letter(c) {
        any before in 0..at { not may_be_inside_word(rest[before]) }
      }
    }

    var end = start + 1
    while end < rest.size and may_be_inside_word(rest[end]) {
      invariant start < end <= rest.size and every at in start..end { may_be_inside_word(rest[at]) }

      end += 1
    }

    spec stop = end
    while not spelling.is_letter(rest[end - 1]) {
      invariant start < end <= stop and every at in end..stop { not spelling.is_letter(rest[at]) }

      end -= 1
    }

    words.push(read_word(rest[..start], rest[start..end]))
    rest = rest[end..]
  }

  ending = read_space(rest, words.last()?.text else text_of(rest))
  Words { words, ending }
}

pub fn text_of(chars: [Char]) -> Text {
  var text = ""
  for c in chars { text.push_char(c) }
  text
}

fn read_space(chars: [Char], place: Str) -> Space {
  proved require not chars.any(c => spelling.is_letter(c))
  claim if succeeds { result.source == chars and is_read_space(result) }
  claim if is_ordinary(chars) { succeeds }

  var space = Space { text: "", mark: none, source: proof_only(chars) }
  for c in chars {
    if punctuation.has(c) {
      space.text.push_char(c)
      continue
    }

    if mark_of(c) is some(mark) {
      if space.mark is some(other) and other != mark { fail Problem.two_marks(place) }
      space.mark = mark
    } else if not c.is_space() {
      fail Problem.unknown_character(c)
    }

    if not space.text.ends_with(" ") { space.text.add(" ") }
  }

  if space.mark is some(:split) { space.cuts = text_of(chars).count("||") }
  space
}

fn read_word(before: [Char], chars: [Char]) -> WrittenWord {
  proved require not before.any(c => spelling.is_letter(c))
  claim if succeeds {
    result.space_before.source == before and result.source == chars and is_read_word(result)
  }

  claim if is_ordinary(before) { succeeds }

  text = text_of(chars)
  space_before = read_space(before, text)
  var word = WrittenWord { space_before, text, letters: [], marks: [], source: proof_only(chars) }
  for at, c in chars {
    invariant word.letters == letters_in(chars[..at])
    invariant every inner in word.marks {
      any done in 0..at { is_mark_at(done, chars, inner) }
    }

    invariant every done in 0..at {
      mark_of(chars[done]) is none or any inner in word.marks { is_mark_at(done, chars, inner) }
    }

    if mark_of(c) is some(mark) {
      word.marks.push(InnerMark { before_letter: word.letters.size, mark })
    } else {
      word.letters.push(c)
    }
  }

  word
}
