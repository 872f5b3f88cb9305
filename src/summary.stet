// What's shown of each test.
import ./glance
import ./record { Record, Status }

pub data Row { name: Text, status: Status, is_running: Bool, detail: Text }

pub fn row(name: Str, record: Record) -> Row {
  claim result.name == name and result.status == record.status()

  Row { name, status: record.status(), is_running: record.is_running, detail: detail(record) }
}

fn detail(record: Record) -> Text {
  if record.is_running { return "running" }
  if record.first_change() is some(path) { return "{glance.bare(path)} changed" }
  if record.outcome is none { return "not run yet" }
  record.failure()?.reason else ""
}

pub fn totals(rows: [Row]) -> Text {
  Status.all.map(status => "{rows.count(row => row.status == status)} {status.label}").join(", ")
}
