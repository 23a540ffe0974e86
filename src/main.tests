// These tests run the real main on a simulated machine.
import server/scenarios { CommandResult, run_command, start_command }

const saeta = """
  # La saeta
  ¡Oh, la saeta, el cantar
  al Cristo de los gitanos,
  siempre con sangre en las manos,
  siempre por desenclavar!
  """

fn with_tool(scene: fn()) {
  scenarios.run(main, autostart: false, files: [("saeta", saeta)], scene)
}

// Gives the tool the poem on standard input.
pub fn run_on(arguments: Str, poem: [u8]) -> CommandResult {
  var outcome = CommandResult {}
  with_tool(() => { outcome = run_command(arguments, input: poem) })
  outcome
}

// `report` is all that's printed, but for its last line end.
pub fn expect_report(arguments: Str, poem: Str, report: Str, exit_code: Int = 0) {
  expect run_on(arguments, poem) == CommandResult { exit_code, stdout: "{report}\n" }
}

test "a poem that fits, from a file or from standard input" with scenarios {
  stdout = """
    line  count      rhyme  reading
       2  8 (7+1)    a      ¡Oh, la sa·e·ta,‿el can·tar
       3  8          b      al Cris·to de los gi·ta·nos,
       4  8          b      siem·pre con san·gre‿en las ma·nos,
       5  8 (7+1)    a      siem·pre por de·sen·cla·var!

    Rhyme: abba
    Lines that fit: 4 of 4

    """
  with_tool(() => {
    expect run_command("-n 8 saeta") == CommandResult { stdout }
    expect run_command(each("--length 8", "-n 8 -"), input: saeta) == CommandResult { stdout }
  })
}

test "lines that don't fit are shown as written, and the others are still counted" with scenarios {
  poem = "Virgen purísima\nreza por mi alma\n\nMadre  mía\nMadre de los Dolores\nlos 7 dolores\n"
  report = """
    line  count      rhyme  reading
       1  5 (6-1)    -      Vir·gen pu·rí·si·ma
       2  5          -      re·za por mi‿al·ma

       4  TOO SHORT  -      Madre  mía
                              too short for 5: it counts 4, and at most 4 if forced
       5  TOO LONG   -      Madre de los Dolores
                              too long for 5: it counts 7, and at least 7 if forced
       6  UNCOUNTED  ?      los 7 dolores
                              can't be counted: write the number in words

    Rhyme: -- --?
    Assonance: a- a-?
    Lines that fit: 2 of 5
    """
  expect_report("-n 5", poem, report, exit_code: 1)
}

test "a synaeresis before -mente weighs what it would without that ending" with scenarios {
  poem = """
    el poeta miró fríamente el mar
    el poeta miró fría nieve y mar
    miró fríamente la luz del altar
    """
  report = """
    line  count      rhyme  reading
       1  11 (10+1)  A      el po~eta miró fríamente el mar
                              synaeresis: po~eta
       2  11 (10+1)  A      el po~eta miró fría nieve y mar
                              synaeresis: po~eta
       3  11 (10+1)  A      miró frí~amente la luz del altar
                              synaeresis: frí~amente

    Rhyme: AAA
    Lines that fit: 3 of 3
    """
  expect_report("-n 11 --brief", poem, report)
}

test "a hiatus or a diaeresis is milder at the stress before -mente" with scenarios {
  poem = """
    te amaba íntimamente
    yo te amaba hondamente
    te amaba suavemente
    te amaba eternamente
    """
  report = """
    line  count      rhyme  reading
       1  8          a      te amaba | íntimamente
                              hiatus: amaba | íntimamente
       2  8          a      yo te amaba | hondamente
                              hiatus: amaba | hondamente
       3  8          a      te amaba su·avemente
                              diaeresis: su·avemente
       4  8          a      te | amaba eternamente
                              hiatus: te | amaba

    Rhyme: aaaa
    Lines that fit: 4 of 4
    """
  expect_report("-n 8 --brief", poem, report)
}

test "--rhythm weighs a word in -mente in the same way" with scenarios {
  poem = """
    el poeta miró fríamente el mar
    y te cantará eternamente el pueblo
    """
  report = """
    line  count      rhyme  reading
       1  11 (10+1)  -      el po~eta miró fríamente el mar
                              synaeresis: po~eta
       2  11         -      y te cantará eternamente el pueblo

    Rhyme: --
    Lines that fit: 2 of 2
    """
  expect_report("-n 11 --rhythm --brief", poem, report)
}

test "cuando and guarda are only parted if nothing milder fits, or the poet says so"
    with scenarios {
  poem = """
    cuando te espera el pueblo
    guarda tu hermoso manto
    Triana te espera en vela
    cuando llegue la noche
    cu·ando te espera el pueblo
    """
  report = """
    line  count      rhyme  reading
       1  8          a      cuando te | espera el pueblo
                              hiatus: te | espera
       2  8          -      guarda tu | hermoso manto
                              hiatus: tu | hermoso
       3  8          -      Tri·ana te espera en vela
                              diaeresis: Tri·ana
       4  8          -      cu·ando llegue la noche
                              diaeresis: cu·ando
       5  8          a      cu·ando te espera el pueblo

    Rhyme: a---a
    Lines that fit: 5 of 5
    """
  expect_report("-n 8 --brief", poem, report)
}

test "a y before hüir or hu·ir is a glide, but not before huir" with scenarios {
  poem = """
    ya no puedo verte y hüir
    no puedo verte y hüir
    no puedo verte y hu·ir
    ya no puedo verte y huir
    """
  report = """
    line  count      rhyme  reading
       1  8 (7+1)    a      ya no pue·do ver·te‿y‿hü·ir
                              forced join: verte‿y
       2  8 (7+1)    a      no pue·do ver·te | y‿hü·ir
       3  8 (7+1)    a      no pue·do ver·te | y‿hu·ir
       4  8 (7+1)    a      ya no pue·do ver·te‿y | huir

    Rhyme: aaaa
    Lines that fit: 4 of 4
    """
  expect_report("-n 8", poem, report)
}

test "a break beside the silent u of gu or qu isn't counted, but others among consonants are"
    with scenarios {
  poem = """
    cuando llegu·e la mañana
    aq·uí te espera Triana
    cuando lle·gue la mañana
    ruega por nos·otros, Madre
    te canto con vergü·enza
    """
  report = """
    line  count      rhyme  reading
       1  UNCOUNTED  ?      cuando llegu·e la mañana
                              can't be counted: the separation in "llegu·e" isn't between two syllables
       2  UNCOUNTED  ?      aq·uí te espera Triana
                              can't be counted: the separation in "aq·uí" isn't between two syllables
       3  8          -      cuan·do lle·gue la ma·ña·na
       4  8          -      rue·ga por nos·o·tros, Ma·dre
       5  8          -      te can·to con ver·gü·en·za

    Rhyme: ??---
    Lines that fit: 3 of 5
    """
  expect_report("-n 8", poem, report, exit_code: 1)
}

test "a poem can't send commands to the terminal" with scenarios {
  output = run_on("-n 8", "sol\t\u{1b}[2J").stdout
  expect output.contains("sol\t\u{fffd}[2J") and not output.contains("\u{1b}")
}

fn refusal(message: Str) -> CommandResult {
  CommandResult { exit_code: 2, stderr: "verso: {message}\n" }
}

test "input that isn't a poem is refused" with scenarios {
  with_tool(() => {
    expect run_command("-n 8 x") == refusal("\"x\": no such file or folder")
    expect run_command("-n 8", input: "# Título\n\n") == refusal("there are no lines of verse")
    expect run_command("-n 8", input: ['d', 0xed, 'a'])
      == refusal("the poem has to be saved as UTF-8 text")
  })
}

test "the length is required, and is at least 1" with scenarios {
  with_tool(() => {
    refused = run_command(each("saeta", "-n 0 saeta", "-n ocho saeta"))
    expect refused.exit_code == 2 and refused.stdout == "" and refused.stderr.contains("--length")
  })
}

test "a length has at most two halves, each from 1 up" with scenarios {
  refused = run_on("-n {each("7+7+7", "7+", "+7", "7+0")}", "La princesa no ríe\n")
  expect refused.exit_code == 2 and refused.stdout == "" and refused.stderr.contains("--length")
}

test "a reader that goes away ends the tool with 141" with scenarios {
  with_tool(() => {
    process = start_command("-n 8 saeta")
    process.close_output()
    expect process.wait_for_exit(1m) == 141
  })
}
