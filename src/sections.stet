// Finds a file's sections, and checks that its header's counts, sizes and offsets add up.
import ./layout { Layout, Section }
import ./slot { Slot }

pub data Damaged { message: Text }

pub data Span { start: Size, end: Size } where start <= end

pub fn Span.size(self) -> Size { @end - @start }

// Returns a span for each of the layout's sections.
pub fn locate(layout: Layout, file: [u8]) -> List<Span> fails Damaged {
  claim if succeeds {
    result.size == layout.sections.size and describes_file(result, layout, file)
  }

  header = layout.sections[0]
  if file.size < header.shape.size { fail Damaged { message: "it's shorter than its header" } }
  if header.role is :header(some(slot)) and slot.load(file) != file.size {
    fail Damaged { message: "it has {file.size} bytes, but its header says {slot.load(file)}" }
  }

  var spans: List<Span> = [Span { start: 0, end: header.shape.size }]
  for at, section in layout.sections[1..] {
    invariant spans.size == at + 1 and describes_file(spans, layout, file)

    start = match section.offset {
      some(slot) => i128(slot.load(file))
      none => i128(spans[spans.size - 1].end.round_up(section.alignment))
    }

    // Only a pool at the end of the file can leave its size unsaid.
    end = start + (stated_size(section, file) else max(file.size - start, 0))
    if end > file.size {
      fail Damaged { message: "{section.name} would end at byte {end}, past the end of the file" }
    }

    span = Span { start: Int(start), end: Int(end) }
    if spans.find_where(each => max(each.start, span.start) < min(each.end, span.end))
        is some(other) {
      fail Damaged { message: "{section.name} overlaps {layout.sections[other].name}" }
    }

    spans.push(span)
  }

  spans
}

fn stated_size(section: Section, file: [u8]) -> i128? fails Damaged {
  record_size = section.shape.size
  by_count = section.count.map(slot => i128(slot.load(file)) * record_size)
  size = section.size.map(slot => i128(slot.load(file))) else by_count else return none
  if by_count is some(expected) and size != expected {
    fail Damaged { message: "the size of {section.name} is {size}, but its count needs {expected}" }
  }

  if size % record_size != 0 {
    fail Damaged { message: "the size of {section.name} isn't a whole number of records" }
  }

  size
}

// Whether the header's numbers agree exactly with the spans, which are apart and inside the file.
pub spec fn describes_file(spans: [Span], layout: Layout, file: [u8]) -> Bool {
  0 < spans.size <= layout.sections.size
    and (if layout.sections[0].role is :header(slot) {
      states(slot, file, file.size)
    } else {
      true
    })
    and every at, span in spans {
      span.end <= file.size
        and (at == 0 or describes_section(span, layout.sections[at], file))
        and every other in spans[..at] {
          other.end <= span.start
            or span.end <= other.start
            or other.start == other.end
            or span.start == span.end
        }
    }
}

pub spec fn describes_section(span: Span, section: Section, file: [u8]) -> Bool {
  size = span.end - span.start
  states(section.offset, file, span.start)
    and states(section.size, file, size)
    and ((section.count is none and section.size is none)
      or (section.shape.size > 0
        and size % section.shape.size == 0
        and states(section.count, file, size / section.shape.size)))
}

// Whether the file has this number in a slot, if the layout has that slot.
pub spec fn states(slot: Slot?, file: [u8], number: Int) -> Bool {
  slot is not some(place) or place.number_in(file) == number
}
