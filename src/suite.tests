test "tests keep their order, and blank lines and comments are skipped" {
  commands = parse("# Fast ones first\nb: ./check b\n\n  a::empty :  echo a: b # c \r\n")
  expect commands.keys() == ["b", "a::empty"]
  expect commands.values() == ["./check b", "echo a: b # c"]
}

test "a line needs a name and a command" {
  line = each("a", "a:", "a:  ", ": true", "a:true")
  expect parse("ok: true\n{line}") fails Invalid { line_number: 2, problem: :malformed }
}

expect parse("").is_empty()
expect parse("a: true\n\na: false") fails Invalid { line_number: 3, problem: :repeated_name }
