// What the command prints for a line in halves.
import server/scenarios
import ../main { expect_report, run_on }

test "an alexandrine is cut in two, and each half has its own ending" with scenarios {
  poem = """
    La princesa está triste... ¿Qué tendrá la princesa?
    Los suspiros se escapan de su boca de fresa,
    que ha perdido la risa, que ha perdido el color.
    La princesa está pálida en su silla de oro,
    mi soliloquio es plática con ese buen amigo
    Virgen del Gran Dolor, Madre del Redentor
    Y cuando llegue el día del último viaje,
    """
  report = """
    line  count      rhyme  reading
       1  7+7        A      La prin·ce·sa‿es·tá tris·te... || ¿Qué ten·drá la prin·ce·sa?
       2  7+7        A      Los sus·pi·ros se‿es·ca·pan || de su bo·ca de fre·sa,
       3  7+7        B      que‿ha per·di·do la ri·sa, || que‿ha per·di·do‿el co·lor.
       4  7+7        -      La prin·ce·sa‿es·tá pá·li·da || en su si·lla de | o·ro,
                              hiatus: de | oro
       5  7+7        -      mi so·li·lo·quio‿es plá·ti·ca || con e·se buen a·mi·go
       6  7+7        B      Vir·gen del Gran Do·lor, || Ma·dre del Re·den·tor
       7  7+7        -      Y cuan·do lle·gue‿el dí·a || del úl·ti·mo vi·a·je,
                              diaeresis: vi·aje

    Rhyme: AAB--B-
    Lines that fit: 7 of 7
    """
  expect_report("-n 7+7", poem, report)
}

test "a cut may be weak, and the poet's marks fix it or rule it out" with scenarios {
  poem = """
    y un huerto claro donde madura el limonero;
    y un huerto claro donde || madura el limonero;
    quien habla solo espera hablar a Dios un día;
    quien habla solo espera_hablar a Dios un día;
    La princesa || está triste... ¿Qué tendrá la princesa?
    mi | alma te saluda, | Señora de Sevilla
    """
  report = """
    line  count      rhyme  reading
       1  7+7        A      y‿un huer·to cla·ro don·de || ma·du·ra‿el li·mo·ne·ro;
                              weak cut: donde || madura
       2  7+7        A      y‿un huer·to cla·ro don·de || ma·du·ra‿el li·mo·ne·ro;
       3  7+7        B      quien ha·bla so·lo‿es·pe·ra || ha·blar a Dios un dí·a;
       4  NO FIT     B      quien habla solo espera_hablar a Dios un día;
                              not 7+7: it counts 5+9, cut after "solo"
       5  NO FIT     -      La princesa || está triste... ¿Qué tendrá la princesa?
                              not 7+7: it counts 4+11, cut after "princesa"
       6  7+7        -      mi | al·ma te sa·lu·da, || Se·ño·ra de Se·vi·lla

    Rhyme: AABB--
    Assonance: AABB-B
    Lines that fit: 4 of 6
    """
  expect_report("-n 7+7", poem, report, exit_code: 1)
}

test "a line with no cut that fits, or with a misplaced ||, says so" with scenarios {
  poem = """
    Los suspiros se escapan de su boquita de fresa,
    Macarena
    La princesa || no ríe, || la princesa no siente;
    la princesa persigue por el cielo de Oriente ||
    la bendijo en su trono nuestro Papa Pío XII
    """
  report = """
    line  count      rhyme  reading
       1  NO FIT     -      Los suspiros se escapan de su boquita de fresa,
                              not 7+7: it counts 7+8, cut after "escapan"
       2  NO FIT     -      Macarena
                              not 7+7: it has no place for a cut
       3  UNCOUNTED  ?      La princesa || no ríe, || la princesa no siente;
                              can't be counted: a line has one ||, between two words
       4  UNCOUNTED  ?      la princesa persigue por el cielo de Oriente ||
                              can't be counted: a line has one ||, between two words
       5  UNCOUNTED  ?      la bendijo en su trono nuestro Papa Pío XII
                              can't be counted: "XII" is a Roman numeral, so write it in words

    Rhyme: --???
    Assonance: AA???
    Lines that fit: 0 of 5
    """
  expect_report("-n 7+7", poem, report, exit_code: 1)
}

test "halves and whole lengths mix in a list, and capitals go by the total" with scenarios {
  poem = """
    Bajo tu manto me recogieron
    todos se fueron
    yo te bajara con mi cantar
    junto a la mar

    Virgen purísima, flor de Sevilla
    mi || alma brilla
    """
  report = """
    line  count      rhyme  reading
       1  5+5        A      Ba·jo tu man·to || me re·co·gie·ron
       2  5          a      to·dos se fue·ron
       3  5+5        B      yo te ba·ja·ra || con mi can·tar
       4  5 (4+1)    b      jun·to‿a la mar

       6  5+5        C      Vir·gen pu·rí·si·ma, || flor de Se·vi·lla
       7  5          c      mi | al·ma bri·lla

    Rhyme: AaBb Cc
    Lines that fit: 6 of 6
    """
  expect_report("-n 5+5,5", poem, report)
}

test "halves of the greatest length don't overflow" with scenarios {
  most = Int.max_value()
  outcome = run_on("-n {most}+{most}", "el sol\nun sol\n")
  expect outcome.exit_code == 1 and outcome.stdout.contains("\nRhyme: AA\n")
}
