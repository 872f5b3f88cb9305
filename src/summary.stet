// What's shown of each test.
import ./glance
import ./record { Record, Status }

pub data Row { name: Text, status: Status, is_running: Bool, detail: Text }

// A result that depends on a `stirred` listing, or a path that's on loan, is held back until that
// has been judged.
pub fn row(name: Str, record: Record, stirred: [Text] = []) -> Row {
  claim result.name == name
  claim result.status
    == if stirred.any(path => record.inputs.has(path)) {
      Status.out_of_date
    } else {
      record.status()
    }

  status = record.status()
  if status is not :out_of_date
      and stirred.first_where(path => record.inputs.has(path)) is some(path) {
    return Row {
      name,
      status: :out_of_date,
      is_running: false,
      detail: "{glance.bare(path)} changed",
    }
  }

  Row { name, status, is_running: record.is_running, detail: detail(record) }
}

fn detail(record: Record) -> Text {
  if record.is_running { return "running" }
  if record.first_change() is some(path) { return "{glance.bare(path)} changed" }
  if record.outcome is none { return "not run yet" }
  record.failure()?.reason else ""
}

pub fn totals(rows: [Row]) -> Text {
  Status.all.map(status => "{rows.count(row => row.status == status)} {status.label}").join(", ")
}
