// Each letter is a record. A capital is one that's been changed, so it's kept even if it's removed.
fn table_of(letters: Str) -> Table {
  order = letters.bytes.map(letter => Key(letter.lower_ascii()))
  changes = List.filled_by(128, key => u64(Int(letters.bytes.has(u8(key)))))
  Table { order, is_present: List.filled_by(128, key => order.has(key)), columns: [changes] }
}

// Ends in `!` if there's a conflict.
fn merged(original: Str, ours: Str, theirs: Str) -> Text {
  copies = Copies { original: table_of(original), ours: table_of(ours), theirs: table_of(theirs) }
  order = merge(copies, Merged(copies).is_kept)
  order.keys.map(key => "{Char(u8(key))}").join("") + if order.is_conflict { "!" } else { "" }
}

test merged {
  "", "", ""             => ""
  "", "xy", "z"          => "xyz"
  "abc", "abcx", "abcy"  => "abcxy"
  "abc", "abxc", "yabzc" => "yabxzc"
  "abc", "ac", "abyc"    => "ayc"
  "abc", "abcx", "abcx"  => "abcx"
  "abc", "cab", "abyc"   => "caby"
  "abc", "axbc", "cba"   => "cbax"
  "abc", "cba", "cba"    => "cba"
  "abc", "bac", "acb"    => "bac!"
  "ab", "xab", "abx"     => "xab!"
  "abc", "Bc", "Ac"      => "abc"
  "abcd", "BD", "AC"     => "abcd"
  "abc", "Bxc", "Ayc"    => "aybxc"
  "ab", "xB", "yA"       => "xyab"
  "abc", "AC", "yB"      => "aybc"
  "abc", "C", "Aby"      => "ayc"

  // Unless each side removed a record that's kept, ours come first.
  "ab", "bx", "Ay"       => "xay"
  "ab", "A", "yb"        => "ay"

  // So they do if either side moved a record, or both added one.
  "abcd", "Bdc", "Acd"   => "badc"
  "abc", "Bcx", "Acx"    => "bacx"
}

// What became of one record, in a table where nobody moved any.
type Fate = stays | our_new | their_new | only_ours(is_kept: Bool) | only_theirs(is_kept: Bool)
type Fates = List<Fate> where it.size <= 12

test "if nobody moved a record, each keeps its place" (fates: Fates) {
  var original = "", ours = "", theirs = ""
  for index, fate in fates {
    letter = "abcdefghijkl"[index..index + 1]
    spelled = if fate is :only_ours(true) | :only_theirs(true) {
      letter.upper_ascii()
    } else {
      letter
    }

    if fate is not :our_new | :their_new { original.add(letter) }
    if fate is :stays | :our_new | :only_ours(_) { ours.add(spelled) }
    if fate is :stays | :their_new | :only_theirs(_) { theirs.add(spelled) }
  }

  copies = Copies { original: table_of(original), ours: table_of(ours), theirs: table_of(theirs) }
  is_kept = Merged(copies).is_kept
  keys = merge(copies, is_kept).keys
  for table in [copies.original, copies.ours, copies.theirs] {
    expect keys.filter(key => table.has(key)) == table.order.filter(key => is_kept[key])
  }

  // Nothing comes between a new record and the one that it followed, unless that's in both copies
  // and the new one is theirs.
  for table in [copies.ours, copies.theirs] {
    rows = table.order.filter(key => is_kept[key])
    for row in 1..rows.size {
      (before, key) = (rows[row - 1], rows[row])
      if copies.original.has(key) or (copies.theirs.has(key) and copies.ours.has(before)) {
        continue
      }

      expect keys.find(key) == keys.find(before).map(at => at + 1)
    }
  }

  // If letting ours lead would keep the original's order too, the two ways give the same table.
  led_by_ours = weave_kept(copies.ours, copies.theirs, is_kept)
  if led_by_ours.filter(key => copies.original.has(key)).is_sorted() { expect keys == led_by_ours }
}

type Letter = a | b | c | d | e

fn distinct(letters: [Letter]) -> Text { Set.of(letters).map(letter => "{letter.name}").join("") }

test "each record is placed once, and one side's order is kept if the other changed nothing" (
  first: List<Letter>,
  second: List<Letter>,
  third: List<Letter>,
) {
  (original, ours, theirs) = (distinct(first), distinct(second), distinct(third))
  expect merged(original, ours, original) == ours
  expect merged(original, original, theirs) == theirs

  placed = merged(original, ours, theirs)
  for letter in "abcde".bytes {
    is_kept = if original.has(letter) {
      ours.has(letter) and theirs.has(letter)
    } else {
      ours.has(letter) or theirs.has(letter)
    }

    expect placed.bytes.count(each => each == letter) == Int(is_kept)
  }
}
