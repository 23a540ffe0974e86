// The command's counts and readings, and how it obeys the poet's marks.
import server/scenarios
import ../main { expect_report }

test "lines that don't fit are shown as written, and the others are still counted" with scenarios {
  poem = "Virgen purísima\nreza por mi alma\n\nMadre  mía\nMadre de los Dolores\nlos 7 dolores\n"
  report = """
    line  count      rhyme  reading
       1  5 (6-1)    -      Vir·gen pu·rí·si·ma
       2  5          -      re·za por mi‿al·ma

       4  TOO SHORT  -      Madre  mía
                              too short for 5: it counts 4, and at most 4 if forced
       5  TOO LONG   -      Madre de los Dolores
                              too long for 5: it counts 7, and at least 7 if forced
       6  UNCOUNTED  ?      los 7 dolores
                              can't be counted: write the number in words

    Rhyme: -- --?
    Assonance: a- a-?
    Lines that fit: 2 of 5
    """
  expect_report("-n 5", poem, report, exit_code: 1)
}

test "a y before hüir or hu·ir is a glide, but not before huir" with scenarios {
  poem = """
    ya no puedo verte y hüir
    no puedo verte y hüir
    no puedo verte y hu·ir
    ya no puedo verte y huir
    """
  report = """
    line  count      rhyme  reading
       1  8 (7+1)    a      ya no pue·do ver·te‿y‿hü·ir
                              forced join: verte‿y
       2  8 (7+1)    a      no pue·do ver·te | y‿hü·ir
       3  8 (7+1)    a      no pue·do ver·te | y‿hu·ir
       4  8 (7+1)    a      ya no pue·do ver·te‿y | huir

    Rhyme: aaaa
    Lines that fit: 4 of 4
    """
  expect_report("-n 8", poem, report)
}

test "a break beside the silent u of gu or qu isn't counted, but others among consonants are"
    with scenarios {
  poem = """
    cuando llegu·e la mañana
    aq·uí te espera Triana
    cuando lle·gue la mañana
    ruega por nos·otros, Madre
    te canto con vergü·enza
    """
  report = """
    line  count      rhyme  reading
       1  UNCOUNTED  ?      cuando llegu·e la mañana
                              can't be counted: the separation in "llegu·e" isn't between two syllables
       2  UNCOUNTED  ?      aq·uí te espera Triana
                              can't be counted: the separation in "aq·uí" isn't between two syllables
       3  8          -      cuan·do lle·gue la ma·ña·na
       4  8          -      rue·ga por nos·o·tros, Ma·dre
       5  8          -      te can·to con ver·gü·en·za

    Rhyme: ??---
    Lines that fit: 3 of 5
    """
  expect_report("-n 8", poem, report, exit_code: 1)
}

test "a list of lengths starts again after an ornament or a blank line" with scenarios {
  poem = """
    # Noche oscura
    En una noche oscura,
    con ansias, en amores inflamada,
    ¡oh dichosa ventura!,
    salí sin ser notada,
    estando ya mi casa sosegada.
    * * *
    A oscuras y segura,
    por la secreta escala, disfrazada,

    ¡oh dichosa ventura!,
    """
  report = """
    line  count      rhyme  reading
       2  7          a      En u·na no·che‿os·cu·ra,
       3  11         B      con an·sias, en a·mo·res in·fla·ma·da,
       4  7          a      ¡oh di·cho·sa ven·tu·ra!,
       5  7          b      sa·lí sin ser no·ta·da,
       6  11         B      es·tan·do ya mi ca·sa so·se·ga·da.

       8  7          a      A‿os·cu·ras y se·gu·ra,
       9  11         B      por la se·cre·ta‿es·ca·la, dis·fra·za·da,

      11  7          a      ¡oh di·cho·sa ven·tu·ra!,

    Rhyme: aBabB aB a
    Lines that fit: 8 of 8
    """
  expect_report("-n 7,11,7,7,11", poem, report)
}

test "the count stops one syllable after the last stress, wherever that is" with scenarios {
  poem = """
    Madre, tu amor entrégamelo
    reza ya, Virgen purísima
    de tus bendiciones cólmente
    yo te quiero únicamente
    yo te canto y no sé de
    """
  report = """
    line  count      rhyme  reading
       1  8 (10-2)   -      Ma·dre, tu | a·mor en·tré·ga·me·lo
                              hiatus: tu | amor
       2  8 (9-1)    -      re·za ya, Vir·gen pu·rí·si·ma
       3  8 (9-1)    -      de tus ben·di·cio·nes cól·men·te
       4  8          -      yo te quie·ro‿ú·ni·ca·men·te
       5  8 (7+1)    -      yo te can·to‿y no sé de

    Rhyme: -----
    Lines that fit: 5 of 5
    """
  expect_report("-n 8", poem, report)
}

test "a mark that can't be obeyed, or a sign that isn't Spanish, is named" with scenarios {
  poem = """
    te llevo siempre en el_alma
    vuelvo de noche a tu ca~sa
    mi _| alma te espera en vela
    los 7 dolores tuyos
    mi / alma te espera en vela
    mï alma te espera en vela
    """
  report = """
    line  count      rhyme  reading
       1  UNCOUNTED  ?      te llevo siempre en el_alma
                              can't be counted: the join at "alma" isn't between two vowels
       2  UNCOUNTED  ?      vuelvo de noche a tu ca~sa
                              can't be counted: the join at "ca~sa" isn't between two vowels
       3  UNCOUNTED  ?      mi _| alma te espera en vela
                              can't be counted: there are two marks in one place at "alma"
       4  UNCOUNTED  ?      los 7 dolores tuyos
                              can't be counted: write the number in words
       5  UNCOUNTED  ?      mi / alma te espera en vela
                              can't be counted: "/" isn't a Spanish letter, a mark or punctuation
       6  8          -      mï | al·ma te‿es·pe·ra‿en ve·la

    Rhyme: ?????-
    Lines that fit: 1 of 6
    """
  expect_report("-n 8", poem, report, exit_code: 1)
}

test "a closed vowel between more open ones parts on one side, which a mark can choose"
    with scenarios {
  poem = """
    cuando la tarde ya caía
    blanca o azul tu bandera
    blanca_o azul tu bandera
    muy alto vuela tu nombre
    qu'el alma te quiere bien
    """
  report = """
    line  count      rhyme  reading
       1  8          -      cuan·do la tar·de ya ca~í·a
                              synaeresis: ca~ía
       2  8          a      blan·ca | o‿a·zul tu ban·de·ra
       3  8          a      blan·ca‿o | a·zul tu ban·de·ra
       4  8          -      muy | al·to vue·la tu nom·bre
       5  8 (7+1)    -      qu'el al·ma te quie·re bien

    Rhyme: -aa--
    Lines that fit: 5 of 5
    """
  expect_report("-n 8", poem, report)
}
