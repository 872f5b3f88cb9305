// The list of tests, which has a line such as `parser: ./check parser` for each.
import io

data Test { name: Text, command: Text }

pub data Invalid { line_number: Int, problem: Problem }

pub table Problem | message: LogLine {
  malformed       | "expected NAME: COMMAND"
  repeated_name   | "an earlier test has the same name"
}

Invalid is Shown {
  fn text(self) -> LogLine { "line {@line_number} of the list: {@problem.message}" }
}

// Returns each test's command by its name, in the order of the lines.
pub fn read(list: Path) -> Map<Text, Text> {
  // A pipe would be empty the next time that it's read.
  if io.stat(list) is some(found) and found.kind is not :file { fail io.error(list, :not_file) }
  parse(io.read_text(list))
}

fn parse(text: Str) -> Map<Text, Text> {
  var commands = Map<Text, Text>()
  for index, line in text.lines() {
    if line.is_blank() or line.trim().starts_with("#") { continue }
    line_number = index + 1
    Test { name, command } = parse_line(line) else fail Invalid { line_number, problem: :malformed }
    if commands.has(name) { fail Invalid { line_number, problem: :repeated_name } }
    commands[name] = command
  }

  commands
}

// A name ends at a colon and a space, so that it can be `parser::empty_input`.
fn parse_line(line: Str) -> Test? {
  (name, some(command)) = line.cut_text(": ") else return none
  if name.is_blank() or command.is_blank() { return none }
  Test { name: name.trim(), command: command.trim() }
}
