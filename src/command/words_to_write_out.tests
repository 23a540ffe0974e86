// What the command says of numerals, abbreviations and words with no vowel.
import server/scenarios
import ../main { expect_report }

test "a line with a Roman numeral isn't counted, and the others are" with scenarios {
  poem = """
    viva el Papa Pío XII
    que bendijo su corona
    desde el siglo XVI
    es del barrio la patrona
    en el año MCMLIV
    """
  report = """
    line  count      rhyme  reading
       1  UNCOUNTED  ?      viva el Papa Pío XII
                              can't be counted: "XII" is a Roman numeral, so write it in words
       2  8          a      que ben·di·jo su co·ro·na
       3  UNCOUNTED  ?      desde el siglo XVI
                              can't be counted: "XVI" is a Roman numeral, so write it in words
       4  8          a      es del ba·rrio la pa·tro·na
       5  UNCOUNTED  ?      en el año MCMLIV
                              can't be counted: "MCMLIV" is a Roman numeral, so write it in words

    Rhyme: ?a?a?
    Lines that fit: 2 of 5
    """
  expect_report("-n 8", poem, report, exit_code: 1)
}

test "MI and DI are words, and so is VI in a line of capitals" with scenarios {
  poem = """
    YO TE VI PASAR, SEÑOR
    la bendijo Pablo VI
    Vi tu cara de dolor
    MI Señor, DI que me quieres
    MIL veces rezaba el CID
    """
  report = """
    line  count      rhyme  reading
       1  8 (7+1)    a      YO TE VI PA·SAR, SE·ÑOR
       2  UNCOUNTED  ?      la bendijo Pablo VI
                              can't be counted: "VI" is a Roman numeral, so write it in words
       3  8 (7+1)    a      Vi tu ca·ra de do·lor
       4  8          -      MI Se·ñor, DI que me quie·res
       5  8 (7+1)    -      MIL ve·ces re·za·ba‿el CID

    Rhyme: a?a--
    Lines that fit: 4 of 5
    """
  expect_report("-n 8", poem, report, exit_code: 1)
}

test "a numeral keeps its place in the list of lengths, and a title may have one" with scenarios {
  poem = """
    # Siglo XVII, Ntra. Sra.
    I
    la Macarena
    va llorando de noche
    con tanta pena
    """
  report = """
    line  count      rhyme  reading
       2  UNCOUNTED  ?      I
                              can't be counted: "I" is a Roman numeral, so write it in words
       3  5          a      la Ma·ca·re·na
       4  7          -      va llo·ran·do de no·che
       5  5          a      con tan·ta pe·na

    Rhyme: ?a-a
    Lines that fit: 3 of 4
    """
  expect_report("-n 7,5", poem, report, exit_code: 1)
}

test "a line with an abbreviation isn't counted, in capitals or with an s added" with scenarios {
  poem = """
    Ntra. Sra. del Carmen
    Nuestra Señora del Carmen
    el STMO Cristo vive
    los hnos. van delante
    Stabat Mater cantaban
    """
  report = """
    line  count      rhyme  reading
       1  UNCOUNTED  ?      Ntra. Sra. del Carmen
                              can't be counted: "Ntra" is an abbreviation, so write it in full
       2  8          -      Nues·tra Se·ño·ra del Car·men
       3  UNCOUNTED  ?      el STMO Cristo vive
                              can't be counted: "STMO" is an abbreviation, so write it in full
       4  UNCOUNTED  ?      los hnos. van delante
                              can't be counted: "hnos" is an abbreviation, so write it in full
       5  TOO SHORT  -      Stabat Mater cantaban
                              too short for 8: it counts 7, and at most 7 if forced

    Rhyme: ?-??-
    Lines that fit: 1 of 5
    """
  expect_report("-n 8", poem, report, exit_code: 1)
}

test "of several words to write out, the first is named" with scenarios {
  poem = """
    Sr. de Sta. Marina
    Sta. Cruz del siglo XX
    en el siglo XX, etc.
    Alfonso XI·I y la Hdad.
    """
  report = """
    line  count      rhyme  reading
       1  UNCOUNTED  ?      Sr. de Sta. Marina
                              can't be counted: "Sr" has no vowel, so write it in full
       2  UNCOUNTED  ?      Sta. Cruz del siglo XX
                              can't be counted: "Sta" is an abbreviation, so write it in full
       3  UNCOUNTED  ?      en el siglo XX, etc.
                              can't be counted: "XX" has no vowel, so write it in full
       4  UNCOUNTED  ?      Alfonso XI·I y la Hdad.
                              can't be counted: "XI·I" is a Roman numeral, so write it in words

    Rhyme: ????
    Lines that fit: 0 of 4
    """
  expect_report("-n 8", poem, report, exit_code: 1)
}
