// Finds a file's sections, and checks that its header's counts, sizes and offsets add up.
import ./layout { Layout, Section }

pub data Damaged { message: Text }

pub data Span { start: Size, end: Size } where start <= end

pub fn Span.size(self) -> Size { @end - @start }

// Returns a span for each of the layout's sections.
pub fn locate(layout: Layout, file: [u8]) -> List<Span> fails Damaged {
  header = layout.sections[0]
  if file.size < header.shape.size { fail Damaged { message: "it's shorter than its header" } }
  if header.role is :header(some(slot)) and slot.load(file) != file.size {
    fail Damaged { message: "it has {file.size} bytes, but its header says {slot.load(file)}" }
  }

  var spans: List<Span> = [Span { start: 0, end: header.shape.size }]
  for section in layout.sections[1..] {
    start = match section.offset {
      some(slot) => i128(slot.load(file))
      none => i128(spans[spans.size - 1].end.round_up(section.alignment))
    }

    // Only a pool at the end of the file can leave its size unsaid.
    end = start + (stated_size(section, file) else max(file.size - start, 0))
    if end > file.size {
      fail Damaged { message: "{section.name} would end at byte {end}, past the end of the file" }
    }

    span = Span { start: Int(start), end: Int(end) }
    if spans.find_where(other => max(other.start, span.start) < min(other.end, span.end))
        is some(at) {
      fail Damaged { message: "{section.name} overlaps {layout.sections[at].name}" }
    }

    spans.push(span)
  }

  spans
}

fn stated_size(section: Section, file: [u8]) -> i128? fails Damaged {
  record_size = section.shape.size
  by_count = section.count.map(slot => i128(slot.load(file)) * record_size)
  size = section.size.map(slot => i128(slot.load(file))) else by_count else return none
  if by_count is some(expected) and size != expected {
    fail Damaged { message: "the size of {section.name} is {size}, but its count needs {expected}" }
  }

  if size % record_size != 0 {
    fail Damaged { message: "the size of {section.name} isn't a whole number of records" }
  }

  size
}
