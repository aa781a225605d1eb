// offsets derive [FILE]
// offsets eval FILE RECORD [SIZE:ALIGN...]
import cli
import io
import system
import ./commands

const byte_order_mark = "\u{feff}"

// Derives formulas for the offsets in generic records.
type Command =
  | derive(file: cli.FileOrDash?)  // print each record's calculation
  // run one, given a SIZE:ALIGN for each parameter
  | eval(file: cli.FileOrDash, record: Text, shapes: List<Text>)

Command is cli.Cli

table Failure     | exit_code: u8 {
  bad_declaration | 1
  bad_command     | 2
  overflow        | 3
  lost_output     | 4
}

fn run(command: Command) -> Text {
  match command {
    :derive(file) => commands.list_formulas(read_declarations(file?.path()))
    :eval(file, record, shapes) =>
      commands.list_layout(read_declarations(file.path()), record, shapes)
  }
}

// A byte that isn't UTF-8 is harmless in a comment, and a syntax error anywhere else.
// Comments and the positions in messages only know line feeds, so each line ending becomes one.
fn read_declarations(path: Path?) -> Text {
  text = io.reader_or_stdin(path).read_all().utf8_lossy()
  text.trim_prefix(byte_order_mark).replace("\r\n", "\n").replace("\r", "\n")
}

fn report(failure: Failure, message: Str) -> u8 {
  io.report(failure.exit_code, "offsets: {system.unquoted_line(message)}")
}

// Returns the exit code.
fn print(output: Str) -> u8 {
  io.write_stdout(output) catch e { return report(:lost_output, "the output is incomplete: {e}") }

  0
}

fn main() -> u8 {
  command = cli.read<Command>("offsets", prints_help: false) catch e {
    if e.reason is not :help { return cli.report(e) }
    return print(e.help.map(line => "{line}\n").join(""))
  }

  output = run(command) catch e {
    return match e {
      io.Error(reason) => report(:bad_command, "{reason}")
      commands.Refusal(:bad_declaration(message)) => report(:bad_declaration, message)
      commands.Refusal(:bad_argument(message)) => report(:bad_command, message)
      commands.Refusal(:overflow(message)) => report(:overflow, message)
    }
  }

  print(output)
}
