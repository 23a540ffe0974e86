// Why each line gets the roles that were found for it, whichever stanza it's in.
part of poem

// `given` is `lines`, with nothing changed but their roles.
spec fn have_roles(
  given: [CheckedLine],
  lines: [CheckedLine],
  rhymes: [Role],
  assonances: [Role],
) -> Bool {
  given.size == lines.size <= min(rhymes.size, assonances.size) and every at, line in lines {
    identical(given[at], CheckedLine { ..line, rhyme: rhymes[at], assonance: assonances[at] })
  }
}

proof fn last_words_in_order(stanzas: [List<CheckedLine>]) {
  claim stanzas.flat_map(stanza => stanza.map(line => line.finding.last_word))
    == all_lines(stanzas).map(line => line.finding.last_word)

  if stanzas.size > 0 { last_words_in_order(stanzas[..stanzas.size - 1]) }
}

spec fn differ_only_in_roles(given: [CheckedLine], lines: [CheckedLine]) -> Bool {
  given.size == lines.size and every at, line in lines {
    identical(given[at], CheckedLine {
      ..line,
      rhyme: given[at].rhyme,
      assonance: given[at].assonance,
    })
  }
}
