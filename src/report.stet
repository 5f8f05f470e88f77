// Puts what was found into words.
import printf
import unicode
import ./feed { Feeds, Gateway }
import ./period { Period }

pub type Report { span: Period, feeds: read Feeds }

pub fn Report.new(span: Period, feeds: Feeds) -> Report { Report { span, feeds } }

pub fn Report.text(self) -> Text {
  sections = [@heading(), @totals(), @notes()].filter(lines => not lines.is_empty())

  // Names and codes come from the gateways, so they mustn't be able to steer the terminal.
  sections
    .map(lines => lines.map(line => "{printf.replace_control_chars(line)}\n").join(""))
    .join("\n")
}

fn Report.heading(self) -> List<Text> {
  start = "{period.date_text(@span.start)} {period.time_text(@span.start)}"
  end = "{period.date_text(@span.end)} {period.time_text(@span.end)}"
  var lines: List<Text> = ["Payments from {start} to {end} WAT"]
  for gateway in Gateway.all {
    source = @feeds.of(gateway)
    if source.problem is some(problem) {
      lines.push("INCOMPLETE: couldn't read all of {source.name}'s counts: {problem}")
    }
  }

  lines
}

fn Report.totals(self) -> List<Text> {
  var rows: List<List<Text>> = [
    ["", "attempts", "succeeded", "failed: customer", "failed: fault", "pending"],
  ]
  for gateway in Gateway.all {
    source = @feeds.of(gateway)
    total = source.ledger.total(@span)
    counts = [total.attempts(), total.succeeded, total.mistakes, total.faults, total.pending]
    var row: List<Text> = [source.name]
    for count in counts { row.push(count.with_commas()) }
    rows.push(row)
  }

  unicode.format_table(rows, [:left, :right, :right, :right, :right, :right])
    .lines()
    .map(line => Text(line))
}

fn Report.notes(self) -> List<Text> {
  var notes = List<Text>()
  for gateway in Gateway.all {
    source = @feeds.of(gateway)
    if not source.unknown_codes.is_empty() {
      codes = source.unknown_codes.keys().sorted().join(", ")
      notes.push("{source.name} sent unknown codes, which count as faults: {codes}.")
    }
  }

  notes.map(note => "Note: {note}")
}
