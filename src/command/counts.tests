// The command's counts and readings, and how it obeys the poet's marks.
import server/scenarios
import ../main { expect_report }

test "lines that don't fit are shown as written, and the others are still counted" with scenarios {
  poem = "Virgen purísima\nreza por mi alma\n\nMadre  mía\nMadre de los Dolores\nlos 7 dolores\n"
  report = """
    line  count      rhyme  reading
       1  5 (6-1)    -      Vir·gen pu·rí·si·ma
       2  5          -      re·za por mi‿al·ma

       4  TOO SHORT  -      Madre  mía
                              too short for 5: it counts 4, and at most 4 if forced
       5  TOO LONG   -      Madre de los Dolores
                              too long for 5: it counts 7, and at least 7 if forced
       6  UNCOUNTED  ?      los 7 dolores
                              can't be counted: write the number in words

    Rhyme: -- --?
    Assonance: a- a-?
    Lines that fit: 2 of 5
    """
  expect_report("-n 5", poem, report, exit_code: 1)
}

test "a y before hüir or hu·ir is a glide, but not before huir" with scenarios {
  poem = """
    ya no puedo verte y hüir
    no puedo verte y hüir
    no puedo verte y hu·ir
    ya no puedo verte y huir
    """
  report = """
    line  count      rhyme  reading
       1  8 (7+1)    a      ya no pue·do ver·te‿y‿hü·ir
                              forced join: verte‿y
       2  8 (7+1)    a      no pue·do ver·te | y‿hü·ir
       3  8 (7+1)    a      no pue·do ver·te | y‿hu·ir
       4  8 (7+1)    a      ya no pue·do ver·te‿y | huir

    Rhyme: aaaa
    Lines that fit: 4 of 4
    """
  expect_report("-n 8", poem, report)
}

test "a break beside the silent u of gu or qu isn't counted, but others among consonants are"
    with scenarios {
  poem = """
    cuando llegu·e la mañana
    aq·uí te espera Triana
    cuando lle·gue la mañana
    ruega por nos·otros, Madre
    te canto con vergü·enza
    """
  report = """
    line  count      rhyme  reading
       1  UNCOUNTED  ?      cuando llegu·e la mañana
                              can't be counted: the separation in "llegu·e" isn't between two syllables
       2  UNCOUNTED  ?      aq·uí te espera Triana
                              can't be counted: the separation in "aq·uí" isn't between two syllables
       3  8          -      cuan·do lle·gue la ma·ña·na
       4  8          -      rue·ga por nos·o·tros, Ma·dre
       5  8          -      te can·to con ver·gü·en·za

    Rhyme: ??---
    Lines that fit: 3 of 5
    """
  expect_report("-n 8", poem, report, exit_code: 1)
}
