// These tests run the real main on a simulated machine.
import server/scenarios { CommandResult, run_command, start_command }

const saeta = """
  # La saeta
  ¡Oh, la saeta, el cantar
  al Cristo de los gitanos,
  siempre con sangre en las manos,
  siempre por desenclavar!
  """

fn with_tool(scene: fn()) {
  scenarios.run(main, autostart: false, files: [("saeta", saeta)], scene)
}

test "a poem that fits, from a file or from standard input" with scenarios {
  stdout = """
    line  count      reading
       2  8 (7+1)    ¡Oh, la sa·e·ta,‿el can·tar
       3  8          al Cris·to de los gi·ta·nos,
       4  8          siem·pre con san·gre‿en las ma·nos,
       5  8 (7+1)    siem·pre por de·sen·cla·var!

    Lines that fit: 4 of 4

    """
  with_tool(() => {
    expect run_command("-n 8 saeta") == CommandResult { stdout }
    expect run_command(each("--length 8", "-n 8 -"), input: saeta) == CommandResult { stdout }
  })
}

test "lines that don't fit are shown as written, and the others are still counted" with scenarios {
  input = "Virgen purísima\nreza por mi alma\n\nMadre  mía\nMadre de los Dolores\nlos 7 dolores\n"
  stdout = """
    line  count      reading
       1  5 (6-1)    Vir·gen pu·rí·si·ma
       2  5          re·za por mi‿al·ma

       4  TOO SHORT  Madre  mía
                       too short for 5: it counts 4, and at most 4 if forced
       5  TOO LONG   Madre de los Dolores
                       too long for 5: it counts 7, and at least 7 if forced
       6  UNCOUNTED  los 7 dolores
                       can't be counted: write the number in words

    Lines that fit: 2 of 5

    """
  with_tool(() => {
    expect run_command("-n 5", input: input) == CommandResult { exit_code: 1, stdout }
  })
}

test "a poem can't send commands to the terminal" with scenarios {
  with_tool(() => {
    output = run_command("-n 8", input: "sol\t\u{1b}[2J").stdout
    expect output.contains("sol\t\u{fffd}[2J") and not output.contains("\u{1b}")
  })
}

fn refusal(message: Str) -> CommandResult {
  CommandResult { exit_code: 2, stderr: "verso: {message}\n" }
}

test "input that isn't a poem is refused" with scenarios {
  with_tool(() => {
    expect run_command("-n 8 x") == refusal("\"x\": no such file or folder")
    expect run_command("-n 8", input: "# Título\n\n") == refusal("there are no lines of verse")
    expect run_command("-n 8", input: ['d', 0xed, 'a'])
      == refusal("the poem has to be saved as UTF-8 text")
  })
}

test "the length is required, and is at least 1" with scenarios {
  with_tool(() => {
    refused = run_command(each("saeta", "-n 0 saeta", "-n ocho saeta"))
    expect refused.exit_code == 2 and refused.stdout == "" and refused.stderr.contains("--length")
  })
}

test "a reader that goes away ends the tool with 141" with scenarios {
  with_tool(() => {
    process = start_command("-n 8 saeta")
    process.close_output()
    expect process.wait_for_exit(1m) == 141
  })
}
