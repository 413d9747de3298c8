import ./choices { Refusal }
import ./fixtures { hex, merged, nested_layout }

const chain =
  "endian big; header (count of t: u8) table t (key id: u8; price: u8; next: u8 key of t or 0)"

test "a record that one side removed and the other refers to is kept, whichever side it was" {
  (original, removed, linked) = ("02 010500 020600", "01 010500", "02 010502 020600")
  expect merged(chain, original, removed, linked)
    == (hex(linked), ["t[2]: ours removed it, but t[1].next refers to it; kept the record"])
  expect merged(chain, original, linked, removed)
    == (hex(linked), ["t[2]: theirs removed it, but t[1].next refers to it; kept the record"])
}

test "removing a record along with the references to it is no conflict" {
  expect merged(chain, "02 010502 020600", "01 010500", "02 010902 020600")
    == (hex("01 010900"), [])
}

test "a record that's brought back brings back what it refers to, even in a circle" {
  expect merged(chain, "03 010002 020001 030001", "00", "04 010002 020001 030001 040002")
    == (
      hex("03 010002 020001 040002"),
      [
        "t[1]: ours removed it, but t[2].next refers to it; kept the record",
        "t[2]: ours removed it, but t[4].next refers to it; kept the record",
        "t[2]: ours removed it, but t[1].next refers to it; kept the record",
      ],
    )
}

test "a record that's kept for its change brings back what it refers to" {
  expect merged(chain, "02 010502 020600", "00", "02 010902 020600")
    == (
      hex("02 010902 020600"),
      [
        "t[1]: ours removed it, but theirs changed price from 5 to 9; kept the record",
        "t[2]: ours removed it, but t[1].next refers to it; kept the record",
      ],
    )
}

test "a reference that loses a conflict doesn't bring its record back, but says that it's removed" {
  expect merged(chain, "02 010500 020600", "01 010501", "02 010502 020600")
    == (
      hex("01 010501"),
      [
        "t[1].next: both changed it from none, ours to t[1] and theirs to t[2] (but ours removed t[2]); kept ours",
      ],
    )
}

test "references are found inside lists and unions, and in other tables" {
  nested = nested_layout(room: 2)
  expect merged(nested, "02 00 00000000 'xy", "00 00 00000000", "02 02 01010101 'xy")
    == (
      hex("01 02 01000100 'y"),
      [`t["y"]: ours removed it, but header.a refers to it; kept the record`],
    )
}

test "an original value's references are followed inside lists and unions, and to other tables" {
  nested = nested_layout(room: 1)
  (original, ours) = ("02 01 0101 'xy", "00 00 0000")
  expect merged(nested, original, ours, "02 01 0000 'xy", "header: original").0
    == hex("01 01 0100 'y")
  expect merged(nested, original, ours, "01 01 0000 'x", "header: original") fails Refusal {
    line: 1,
    reason: `the original value of header.a refers to t["y"], which both sides removed`,
  }
}
