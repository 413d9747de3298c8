// Splits a layout description into lines of words, nested by their braces. layout_parser gives the
// words their meaning.

pub data LayoutError { line: Int, message: Text }

// A line that ends in `{` has a block, which is the lines up to the matching `}`.
pub data Line { number: Int, words: List<Text>, block: List<Line>? }

const max_nesting = 32
const word_bytes = ascii_set_where(c => c is 'a'..='z' | 'A'..='Z' | '0'..='9' | '_' | '-')

pub fn Line.error(self, message: Str) -> LayoutError { LayoutError { line: @number, message } }

pub fn Line.inner_lines(self) -> [Line] fails LayoutError {
  if @block is some(lines) { return lines }
  fail @error("expected `\{` at the end of the line")
}

pub fn parse(text: Str) -> List<Line> fails LayoutError {
  // `lines` is the innermost open block. `open` has each open line, and the lines before it.
  var lines = List<Line>(), open = List<(Line, List<Line>)>()
  for index, source in text.trim_prefix("\u{feff}").lines() {
    var line = Line { number: index + 1, words: split_words(source, index + 1), block: none }
    match line.words {
      [] => {}
      ["}"] => {
        (opener, earlier) = open.pop() else fail line.error("this `}` closes nothing")
        block = replace(edit lines, earlier)
        lines.push(Line { ..opener, block })
      }
      [_, .., "\{"] => {
        if open.size == max_nesting { fail line.error("blocks nest more than {max_nesting} deep") }
        line.words.pop()
        open.push((line, lines.take()))
      }
      else => lines.push(line)
    }
  }

  if open.last() is some((opener, _)) { fail opener.error("this block is never closed") }
  lines
}

// A word is a name, a number, a quoted text with its quotes, or one mark of punctuation.
fn split_words(source: Str, line: Int) -> List<Text> fails LayoutError {
  var words = List<Text>(), rest = source.trim_start()
  while not rest.is_empty() and rest[0] != '#' {
    size = match rest[0] {
      ':' | '[' | ']' | '{' | '}' => 1
      '"' => 2 + (rest[1..].find('"') else fail LayoutError { line, message: "a quote is open" })
      else => rest.skip(0, word_bytes)
    }

    if size == 0 {
      fail LayoutError { line, message: "can't make sense of `{rest}`" }
    }

    words.push(rest[..size])
    rest = rest[size..].trim_start()
  }

  words
}
