// Each letter is a record.
fn table_of(letters: Str) -> Table {
  order = letters.bytes.map(letter => Key(letter))
  Table { order, is_present: List.filled_by(128, key => order.has(key)) }
}

// Ends in `!` if there's a conflict.
fn merged(original: Str, ours: Str, theirs: Str) -> Text {
  copies = Copies { original: table_of(original), ours: table_of(ours), theirs: table_of(theirs) }
  order = merge(copies, Merged(copies).is_kept)
  order.keys.map(key => "{Char(u8(key))}").join("") + if order.is_conflict { "!" } else { "" }
}

test merged {
  "", "", ""             => ""
  "", "xy", "z"          => "xyz"
  "abc", "abcx", "abcy"  => "abcxy"
  "abc", "abxc", "yabzc" => "yabxzc"
  "abc", "ac", "abyc"    => "ayc"
  "abc", "abcx", "abcx"  => "abcx"
  "abc", "cab", "abyc"   => "caby"
  "abc", "axbc", "cba"   => "cbax"
  "abc", "cba", "cba"    => "cba"
  "abc", "bac", "acb"    => "bac!"
  "ab", "xab", "abx"     => "xab!"
}

type Letter = a | b | c | d | e

fn distinct(letters: [Letter]) -> Text { Set.of(letters).map(letter => "{letter.name}").join("") }

test "each record is placed once, and one side's order is kept if the other changed nothing" (
  first: List<Letter>,
  second: List<Letter>,
  third: List<Letter>,
) {
  (original, ours, theirs) = (distinct(first), distinct(second), distinct(third))
  expect merged(original, ours, original) == ours
  expect merged(original, original, theirs) == theirs

  placed = merged(original, ours, theirs)
  for letter in "abcde".bytes {
    is_kept = if original.has(letter) {
      ours.has(letter) and theirs.has(letter)
    } else {
      ours.has(letter) or theirs.has(letter)
    }

    expect placed.bytes.count(each => each == letter) == Int(is_kept)
  }
}
