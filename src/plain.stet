// The summary for a pipe or a file: a line whenever a test's row changes, and then the totals.
import io
import printf
import tasks
import ./lease { Lease }
import ./session { Session }
import ./summary { Row }

type Printed { rows: Map<Text, Row> = Map(), totals: Text = "", warnings: List<Text> = [] }

// Runs until the task is canceled.
pub fn run(edit session: Session, edit lease: Lease) {
  var printed = Printed {}
  while not tasks.is_canceled() {
    lease.renew()
    if session.advance() {
      lines = printed.update(session.rows(), session.warnings())
      io.write_stdout(lines.map(line => "{printf.replace_control_chars(line)}\n").join(""))
    }

    session.wait()
  }
}

// Returns the lines that bring the reader up to date.
fn Printed.update(edit self, rows: [Row], warnings: List<Text>) -> List<Text> {
  var lines = warnings.filter(text => not @warnings.has(text)).map(text => "warning: {text}")
  for row in rows {
    if @rows.get(row.name) == row { continue }
    detail = if row.detail.is_empty() { "" } else { " ({row.detail})" }
    lines.push("{row.status.label}: {row.name}{detail}")
  }

  totals = summary.totals(rows)
  if totals != @totals { lines.push("total: {totals}") }
  self = Printed { rows: Map.of(rows, row => (copy row.name, copy row)), totals, warnings }
  lines
}
