// Lays out the summary for a terminal: the totals, a row for each test, and a failure's output.
import extra/tui { Frame, Style }
import ./record { Status }
import ./summary { Row }

const color_numbers = ascii_set("0123456789;")

pub type View {
  rows: List<Row> = [],
  warnings: List<Text> = [],
  // The cursor stays at its height as rows move, so by default it's on the first failure.
  cursor: Size = 0,
}

pub fn View.new() -> View { View {} }

// Failures come first, and then the tests that are running, so that they show on a short screen.
pub fn View.update(edit self, rows: [Row], take warnings: List<Text>) {
  @rows = rows.sorted_by(row => (Int(row.status), not row.is_running))
  @warnings = warnings
  @move_cursor(0)
}

pub fn View.move_cursor(edit self, distance: Int) {
  @cursor = (@cursor + distance).clamp(0, max(@rows.size - 1, 0))
}

// Returns the name of the test under the cursor, if it's failing.
pub fn View.chosen_failure(self) -> Text? {
  row = try @rows.get(@cursor)
  if row.status is :failing { row.name } else { none }
}

// `output` is the end of what the chosen failure printed.
pub fn View.frame(self, size: (Int, Int), output: Str) -> Frame {
  (columns, height) = size
  var frame = Frame.new(size)
  worst = @rows.first().map(row => style_of(row.status)) else Style {}
  frame.put(0, 0, summary.totals(@rows), Style { ..worst, bold: true })
  for index, text in @warnings { frame.put(0, 1 + index, text, Style { color: :magenta }) }

  // The output gets half of the room, or more if the tests don't need theirs.
  top = 2 + @warnings.size
  room = max(height - top - 1, 0)
  lines = without_colors(output).trim_end().lines().map(line => copy line)
  output_height = if lines.is_empty() {
    0
  } else {
    min(lines.size + 1, max(room / 2, room - @rows.size))
  }

  shown = @put_rows(edit frame, top, room - output_height)
  if output_height > 0 and @chosen_failure() is some(name) {
    frame.put(0, top + shown, "── {name} {"─".repeat(columns)}", Style { dim: true })
    for index, line in lines.last_items(output_height - 1) {
      frame.put(0, top + shown + 1 + index, line, Style {})
    }
  }

  position = if shown < @rows.size { "  ({@cursor + 1} of {@rows.size})" } else { "" }
  if height > top {
    frame.put(0, height - 1, "↑↓ choose  r rerun failures  q quit{position}", Style { dim: true })
  }

  frame
}

// Scrolls far enough to show the cursor. Returns how many rows it drew.
fn View.put_rows(self, edit frame: Frame, top: Int, room: Int) -> Int {
  scrolled = max(@cursor + 1 - room, 0)
  visible = @rows[min(scrolled, @rows.size)..].first_items(room)
  name_width = visible.map(row => tui.display_width(row.name)).max() else 0
  for index, row in visible {
    frame.put(0, top + index, row.status.label, style_of(row.status))
    frame.put(13, top + index, row.name, Style { reverse: scrolled + index == @cursor })
    frame.put(15 + name_width, top + index, row.detail, Style { dim: not row.is_running })
  }

  visible.size
}

// Some commands color their output even when it goes to a pipe, and the codes would show as text.
fn without_colors(text: Str) -> Text {
  var plain = "", rest = text
  while rest.cut_text("\u{1b}[") is (before, some(sequence)) {
    plain.add(before)
    rest = sequence[sequence.skip(0, color_numbers)..].trim_prefix("m")
  }

  plain + rest
}

table style_of(status: Status) -> Style {
  :failing     => Style { color: :red }
  :out_of_date => Style { color: :yellow }
  :passing     => Style { color: :green }
}
