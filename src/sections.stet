// Finds a file's sections, and checks that its header's counts, sizes and offsets add up.
import ./layout { Layout, Section, Shape }
import ./slot { Slot }

pub data Damaged { message: Text }

pub data Span { start: Size, end: Size } where start <= end

pub fn Span.size(self) -> Size { @end - @start }

// Returns a span for each of the layout's sections. An empty one may lie past the end of the file.
pub fn locate(layout: Layout, file: [u8]) -> List<Span> fails Damaged {
  claim if succeeds {
    result.size == layout.sections.size and describes_file(result, layout, file)
  }

  // The file lacks nothing but the padding that aligns its last, empty sections.
  claim if succeeds {
    every span in result {
      span.end <= file.size or ends_padding(span.start, result, layout, file)
    }
  }

  header = layout.sections[0]
  if file.size < header.shape.size { fail Damaged { message: "it's shorter than its header" } }
  if header.role is :header(some(slot)) and slot.load(file) != file.size {
    fail Damaged { message: "it has {file.size} bytes, but its header says {slot.load(file)}" }
  }

  var spans: List<Span> = [Span { start: 0, end: header.shape.size }]
  for at, section in layout.sections[1..] {
    invariant spans.size == at + 1 and describes_file(spans, layout, file)

    span = find_span(section, spans[at].end, file)
    if spans.find_where(each => max(each.start, span.start) < min(each.end, span.end))
        is some(other) {
      fail Damaged { message: "{section.name} overlaps {layout.sections[other].name}" }
    }

    spans.push(span)
  }

  // The sections may be in any order, so this has to wait until they've all been found.
  for at, span in spans {
    if span.end > file.size and not is_after_padding(span.start, spans, layout, file) {
      fail past_the_end(layout.sections[at], span.end)
    }
  }

  spans
}

fn find_span(section: Section, previous_end: Size, file: [u8]) -> Span fails Damaged {
  size = stated_size(section, file)
  next = i128(previous_end.round_up(section.alignment))
  is_empty = if size is some(stated) { stated == 0 } else { next >= file.size }
  start = match section.offset.map(slot => i128(slot.load(file))) {
    some(offset) if offset > 0 or not is_empty => offset
    else => next
  }

  // Only a pool at the end of the file can leave its size unsaid.
  end = start + (size else max(file.size - start, 0))
  if end > max(start, file.size) or Size.of(end) is none { fail past_the_end(section, end) }
  Span { start: Int(start), end: Int(end) }
}

// Whether what's missing before a position past the end is padding, for a section that starts
// there.
fn is_after_padding(position: Size, spans: [Span], layout: Layout, file: [u8]) -> Bool {
  claim if result { ends_padding(position, spans, layout, file) }

  var gap_start = file.size
  for span in spans {
    invariant gap_start == file.size
      or (gap_start < position and any other in spans { other.end == gap_start })

    if gap_start < span.end < position { gap_start = span.end }
  }

  for at, span in spans {
    alignment = layout.sections[at].alignment
    if span.start == position and position <= gap_start.round_up(alignment) { return true }
  }

  false
}

fn past_the_end(section: Section, end: i128) -> Damaged {
  Damaged { message: "{section.name} would end at byte {end}, past the end of the file" }
}

fn stated_size(section: Section, file: [u8]) -> i128? fails Damaged {
  record_size = section.shape.size
  by_count = section.count.map(slot => i128(slot.load(file)) * record_size)
  size = section.size.map(slot => i128(slot.load(file))) else by_count else return none
  if by_count is some(expected) and size != expected {
    fail Damaged { message: "the size of {section.name} is {size}, but its count needs {expected}" }
  }

  if size % record_size != 0 {
    fail Damaged { message: "the size of {section.name} isn't a whole number of records" }
  }

  size
}

// Whether it's only zeros, and more of them than a file with no records needs. A crash can leave
// such a file, which may still read as empty tables and some padding.
pub fn is_zeroed(layout: Layout, file: [u8]) -> Bool {
  file.all(byte => byte == 0) and file.size > size_without_records(layout)
}

fn size_without_records(layout: Layout) -> Size {
  header = layout.sections[0].shape
  var size: Size = header.size
  for at, section in layout.sections {
    if at > 0 {
      size = size.round_up(section.alignment) + Int(needs_closing_zero(header, at))
    }
  }

  size
}

// Whether a record of only zeros has a text that ends with a zero in that pool. All such texts have
// the same offset, so one byte does for them.
fn needs_closing_zero(shape: Shape, pool: Size) -> Bool {
  shape.fields.any(field => match field.kind {
    :string(storage, _) => storage.ends_with_zero()
      and storage.link() is some(link)
      and link.target == pool
      and link.null != 0
    :union(_, _, cases) => cases.any(case => case.tag == 0 and needs_closing_zero(case.shape, pool))
    :number(_, _) | :bits(_, _, _) | :reference(_, _) | :list(_, _, _) => false
  })
}

// Whether the header's numbers agree exactly with the spans, which are apart, and are inside the
// file unless they're empty.
pub spec fn describes_file(spans: [Span], layout: Layout, file: [u8]) -> Bool {
  0 < spans.size <= layout.sections.size
    and (if layout.sections[0].role is :header(slot) {
      states(slot, file, file.size)
    } else {
      true
    })
    and every at, span in spans {
      (span.end <= file.size or span.start == span.end)
        and (at == 0 or describes_section(span, spans[at - 1], layout.sections[at], file))
        and every other in spans[..at] {
          other.end <= span.start
            or span.end <= other.start
            or other.start == other.end
            or span.start == span.end
        }
    }
}

// A section follows the previous one if it has no offset, or is empty and has the offset 0.
pub spec fn describes_section(span: Span, previous: Span, section: Section, file: [u8]) -> Bool {
  size = span.end - span.start
  follows = section.offset is none or (size == 0 and states(section.offset, file, 0))
  (if follows {
    span.start == aligned(previous.end, section)
  } else {
    states(section.offset, file, span.start)
  })
    and states(section.size, file, size)
    and ((section.count is none and section.size is none)
      or (section.shape.size > 0
        and size % section.shape.size == 0
        and states(section.count, file, size / section.shape.size)))
}

// Whether a section starts here, no further out than it would be aligned after the end of the file
// or after an earlier section.
spec fn ends_padding(position: Int, spans: [Span], layout: Layout, file: [u8]) -> Bool {
  any at, span in spans {
    span.start == position
      and layout.sections.get(at) is some(section)
      and (position <= aligned(file.size, section)
        or any other in spans { other.end < position <= aligned(other.end, section) })
  }
}

spec fn aligned(position: Int, section: Section) -> Int {
  position.ceil_div(section.alignment) * section.alignment
}

// Whether the file has this number in a slot, if the layout has that slot.
pub spec fn states(slot: Slot?, file: [u8], number: Int) -> Bool {
  slot is not some(place) or place.number_in(file) == number
}
