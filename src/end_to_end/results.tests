// Helps to check how a command ended.
import server/scenarios { CommandResult, checkpoint, run_command }

// Runs a command that has to be refused before any call, and returns how it ended.
pub fn run_refused(command: Str) -> CommandResult {
  since = checkpoint()
  run = run_command(command)
  expect run.exit_code == 2 and run.stdout == "" and since.outgoing_calls("GET").is_empty()
  run
}

// Returns the words of a gateway's row in the table of totals.
pub fn totals(run: CommandResult, gateway: Str) -> Text {
  row = run.stdout.lines().last_where(line => line.starts_with("{gateway}  ")) else ""
  row.words().list()[1..].join(" ")
}

pub fn short_form(exit_code: Int, news: Str) -> CommandResult {
  CommandResult { exit_code, stdout: "10:00 WAT: {news}\n" }
}
