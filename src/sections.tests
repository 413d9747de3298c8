// Draws files of a few small sections, most of them empty.
import ./fixtures { short_layout }

type Alignment = Int where 1 <= it <= 8
type Position = Int where 0 <= it <= 48
type Part { alignment: Alignment, is_empty: Bool, offset: Position? }
type Parts = List<Part> where 1 <= it.size <= 4

// The header is padded to this size, so that it's the same whichever offsets it has.
const header_size = 9

fn Part.size(self) -> Size {
  if @is_empty { 0 } else { 2 }
}

fn located(parts: [Part], file_size: Size) -> List<Span> {
  var numbers = "", pools = "", file = List<u8>()
  for index, part in parts {
    numbers.add("size of p{index}: u8; ")
    pools.add("pool p{index} align {part.alignment}; ")
    file.push(u8(part.size()))
    if part.offset is some(offset) {
      numbers.add("offset of p{index}: u8; ")
      file.push(u8(offset))
    }
  }

  layout = short_layout("endian big; header ({numbers}pad {header_size - file.size}) {pools}")
  file.grow_to(file_size, 0)
  locate(layout, file)
}

// Where the header and each part would be if every offset were taken at its word.
fn stated_spans(parts: [Part]) -> List<Span> {
  var spans: List<Span> = [Span { start: 0, end: header_size }]
  for index, part in parts {
    start = part.offset else spans[index].end.round_up(part.alignment)
    spans.push(Span { start, end: start + part.size() })
  }

  spans
}

fn filled(spans: [Span]) -> List<Span> { spans.filter(span => span.size() > 0) }

type Spelling = no_offset | real_offset | zero_if_empty
type Spelled = List<(Alignment, Bool, Spelling)> where 1 <= it.size <= 4

test "the sections are the same however the empty ones are spelled" (spelled: Spelled) {
  var parts = spelled.map(((alignment, is_empty, _)) => Part { alignment, is_empty, offset: none })
  spans = stated_spans(parts)
  for index, (_, is_empty, spelling) in spelled {
    if spelling is :no_offset { continue }
    start = if spelling is :zero_if_empty and is_empty { 0 } else { spans[index + 1].start }
    parts[index].offset = start
  }

  last_byte = filled(spans).last() else panic("the header has bytes")
  for file_size in last_byte.end..=spans[parts.size].end {
    expect located(parts, file_size) == spans
  }
}

test "a file is accepted if it has each section where its header says, in any order" (
  parts: Parts,
) {
  spans = stated_spans(parts)
  used = filled(spans).flat_map(span => List.filled_by(span.size(), i => span.start + i))
  if Set.of(used).size < used.size { return }
  file_size = spans.map(span => span.end).max() else panic("there's a header")
  expect filled(located(parts, file_size)) == filled(spans)
}
