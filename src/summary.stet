// What's shown of each test.
import ./glance
import ./record { Record, Status }

pub data Row { name: Text, status: Status, is_running: Bool, detail: Text }

// A result that depends on a `stirred` listing, or on a path that's `on_loan`, is held back until
// that has been judged.
pub fn row(name: Str, record: Record, stirred: [Text] = [], on_loan: [Text] = []) -> Row {
  claim result.name == name
  claim result.status
    == if stirred.any(path => record.inputs.has(path))
        or on_loan.any(path => record.inputs.has(path)) {
          Status.out_of_date
        } else {
          record.status()
        }

  status = record.status()
  if status is not :out_of_date
      and (first_input(record, on_loan) else first_input(record, stirred)) is some(path) {
    return Row {
      name,
      status: :out_of_date,
      is_running: false,
      detail: "{glance.bare(path)} changed",
    }
  }

  Row { name, status, is_running: record.is_running, detail: detail(record) }
}

fn first_input(record: Record, paths: [Text]) -> Text? {
  paths.first_where(path => record.inputs.has(path))
}

// A repeat can't come before another test's scratch file has gone, which may take as long as that
// test does. A pass has to wait for it, but a failure is worth seeing meanwhile.
pub fn row_before_repeat(name: Str, record: Record) -> Row {
  claim result.name == name and result.status is not :passing

  failure = record.failure() else return Row {
    name,
    status: :out_of_date,
    is_running: false,
    detail: "waiting for another test",
  }

  Row { name, status: :failing, is_running: false, detail: failure.reason }
}

fn detail(record: Record) -> Text {
  if record.is_running { return "running" }
  if record.first_change() is some(path) { return "{glance.bare(path)} changed" }
  if record.outcome is none { return "not run yet" }
  record.failure()?.reason else ""
}

pub fn totals(rows: [Row]) -> Text {
  Status.all.map(status => "{rows.count(row => row.status == status)} {status.label}").join(", ")
}
