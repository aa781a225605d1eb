// These tests run the real main on a simulated machine.
import server/scenarios { CommandResult, run_command, start_command }

const pair = `record Pair<A, B> { first: A, second: B }`

const pair_formulas = """
  record Pair<A, B>
    align = max(align(A), align(B))
    .first = 0  // constant
    .second = round(size(A), align(B))
    size = round(.second + size(B), align)

  """

fn with_tool(scene: fn()) {
  scenarios.run(main, autostart: false, files: [("pair", pair)], scene)
}

fn refused(exit_code: u8, message: Str) -> CommandResult {
  CommandResult { exit_code, stderr: "offsets: {message}\n" }
}

test "derive reads a file or standard input" with scenarios {
  with_tool(() => {
    expect run_command("derive pair") == CommandResult { stdout: pair_formulas }
    expect run_command("derive", input: pair) == CommandResult { stdout: pair_formulas }
    expect run_command("derive -", input: pair) == CommandResult { stdout: pair_formulas }
    expect run_command("derive", input: "") == CommandResult {}
  })
}

test "each kind of failure has its own exit code" with scenarios {
  with_tool(() => {
    expect run_command("derive", input: "record") == refused(1, "line 1, column 7: expected a name")
    expect run_command("derive x") == refused(2, "\"x\": no such file or folder")
    expect run_command("frobnicate").exit_code == 2
    huge = `type Huge: size 9223372036854775807, align 1 record R { a: Huge, b: u8 }`
    expect run_command("derive", input: huge)
      == refused(3, "line 1, column 53: overflow: R always needs more than 2^63 - 1 bytes")
  })
}

test "output that's lost is reported" with scenarios {
  with_tool(() => {
    process = start_command("derive pair")
    process.close_output()
    expect process.wait_for_exit(1m) == 4
  })
}
