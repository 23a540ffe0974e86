// These tests run the real main on a simulated machine, and try its options, input and output. The
// tests in command/ use the helpers here to try what it says of a poem, a subject to a file.
import server/scenarios { CommandResult, run_command, start_command }

const saeta = """
  # La saeta
  ¡Oh, la saeta, el cantar
  al Cristo de los gitanos,
  siempre con sangre en las manos,
  siempre por desenclavar!
  """

fn with_tool(scene: fn()) {
  scenarios.run(main, autostart: false, files: [("saeta", saeta)], scene)
}

// Gives the tool the poem on standard input.
pub fn run_on(arguments: Str, poem: [u8]) -> CommandResult {
  var outcome = CommandResult {}
  with_tool(() => { outcome = run_command(arguments, input: poem) })
  outcome
}

// `report` is all that's printed, but for its last line end.
pub fn expect_report(arguments: Str, poem: Str, report: Str, exit_code: Int = 0) {
  expect run_on(arguments, poem) == CommandResult { exit_code, stdout: "{report}\n" }
}

test "a poem that fits, from a file or from standard input" with scenarios {
  stdout = """
    line  count      rhyme  reading
       2  8 (7+1)    a      ¡Oh, la sa·e·ta,‿el can·tar
       3  8          b      al Cris·to de los gi·ta·nos,
       4  8          b      siem·pre con san·gre‿en las ma·nos,
       5  8 (7+1)    a      siem·pre por de·sen·cla·var!

    Rhyme: abba
    Lines that fit: 4 of 4

    """
  with_tool(() => {
    expect run_command("-n 8 saeta") == CommandResult { stdout }
    expect run_command(each("--length 8", "-n 8 -"), input: saeta) == CommandResult { stdout }
  })
}

test "a poem can't send commands to the terminal" with scenarios {
  output = run_on("-n 8", "sol\t\u{1b}[2J").stdout
  expect output.contains("sol\t\u{fffd}[2J") and not output.contains("\u{1b}")
}

fn refusal(message: Str) -> CommandResult {
  CommandResult { exit_code: 2, stderr: "verso: {message}\n" }
}

test "input that isn't a poem is refused" with scenarios {
  with_tool(() => {
    expect run_command("-n 8 x") == refusal("\"x\": no such file or folder")
    expect run_command("-n 8", input: each("# Título\n\n", "# Salve\n\n* * *\n"))
      == refusal("there are no lines of verse")
    expect run_command("-n 8", input: ['d', 0xed, 'a'])
      == refusal("the poem has to be saved as UTF-8 text")
  })
}

test "the length is required, and is at least 1" with scenarios {
  with_tool(() => {
    refused = run_command(each("saeta", "-n 0 saeta", "-n ocho saeta"))
    expect refused.exit_code == 2 and refused.stdout == "" and refused.stderr.contains("--length")
  })
}

test "a length has at most two halves, each from 1 up" with scenarios {
  refused = run_on("-n {each("7+7+7", "7+", "+7", "7+0")}", "La princesa no ríe\n")
  expect refused.exit_code == 2 and refused.stdout == "" and refused.stderr.contains("--length")
}

test "a reader that goes away ends the tool with 141" with scenarios {
  with_tool(() => {
    process = start_command("-n 8 saeta")
    process.close_output()
    expect process.wait_for_exit(1m) == 141
  })
}
