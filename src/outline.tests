test "a line is split into words, and its comment is dropped" {
  [line] = parse("\n  resist[4]: i8 or -1 \"a #b\" # why\r\n") else panic("expected one line")
  expect line.number == 2
  expect line.words == ["resist", "[", "4", "]", ":", "i8", "or", "-1", "\"a #b\""]
}

test "braces nest" {
  c = Line { number: 4, words: ["c"], block: [] }
  b = Line { number: 3, words: ["b"], block: [c] }
  expect parse("x\na \{\nb \{\nc \{\n}\n}\n}\ny") == [
    Line { number: 1, words: ["x"], block: none },
    Line { number: 2, words: ["a"], block: [b] },
    Line { number: 8, words: ["y"], block: none },
  ]
}

test "a mistake has its line" {
  expect parse("a\n}") fails LayoutError { line: 2, message: "this `}` closes nothing" }
  expect parse("a \{\nb") fails LayoutError { line: 1, message: "this block is never closed" }
  expect parse("magic \"é") fails LayoutError { line: 1, message: "a quote is open" }
  expect parse("a = é") fails LayoutError { line: 1, message: "can't make sense of `= é`" }
  expect parse("a \{\n".repeat(40)) fails LayoutError { line: 33, .. }
}
