fn sample() -> View {
  var view = View.new()
  rows = [
    Row { name: "lexer", status: :passing, is_running: false, detail: "" },
    Row { name: "types", status: :out_of_date, is_running: false, detail: "a changed" },
    Row { name: "eval", status: :out_of_date, is_running: true, detail: "running" },
    Row { name: "parser", status: :failing, is_running: false, detail: "exit code 1" },
  ]
  view.update(rows, [])
  view
}

fn View.lines(self, height: Int, output: Str = "") -> List<Text> {
  @frame((50, height), output).text().lines().map(line => copy line.trim_end())
}

test "failures are at the top, with the end of the first one's output below" {
  view = sample()
  expect view.chosen_failure() == "parser"
  expect view.lines(11, "one\ntwo\nthree\nfour\n") == [
    "1 failing, 2 out of date, 1 passing",
    "",
    "failing      parser  exit code 1",
    "out of date  eval    running",
    "out of date  types   a changed",
    "passing      lexer",
    "── parser {"─".repeat(40)}",
    "two",
    "three",
    "four",
    "↑↓ choose  r rerun failures  q quit",
  ]
}

test "a short screen scrolls to the cursor" {
  var view = sample()
  view.move_cursor(100)
  expect view.chosen_failure() is none
  expect view.lines(5)[2..] == [
    "out of date  types  a changed",
    "passing      lexer",
    "↑↓ choose  r rerun failures  q quit  (4 of 4)",
  ]
}

type Height = Int where 1 <= it <= 12

test "the totals show at any size" (rows: List<Row>, height: Height, distance: i8, output: Text) {
  var view = View.new()
  view.update(rows, ["a warning"])
  view.move_cursor(distance)
  expect view.lines(height, output)[0] == summary.totals(rows)
}

test "a failure's colors are left out" {
  expect sample().lines(11, "got \u{1b}[1;31m3\u{1b}[m, é\u{1b}[")[7] == "got 3, é"
}
