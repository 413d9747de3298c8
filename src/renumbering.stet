// Finds the records that seem to be gone from both copies, but may only have a new key in one of
// them. The files can't prove that, so it's just a warning, and the merge takes no notice of it.
import ./display { Display }
import ./document { Dictionary, Document, Key, Table, nothing }
import ./groups
import ./layout { Field, Section }
import ./references { can_refer }

// Has a line for each such record, in the original's order. `theirs` is after any rekeys.
pub fn warnings(
  display: Display,
  original: Document,
  ours: Document,
  theirs: Document,
) -> List<Text> {
  var lines = List<Text>()
  for section, table in original {
    gone = table.order.filter(key => not ours[section].has(key) and not theirs[section].has(key))
    if gone.is_empty() { continue }

    var matcher = Matcher(section, display.layout.sections[section], display.dictionary)
    our_keys = matcher.new_keys(ours[section], table, theirs[section])
    their_keys = matcher.new_keys(theirs[section], table, ours[section])
    for key in gone {
      contents = matcher.contents(table, key)
      our_key = our_keys.get(contents).map(new => display.key(section, new))
      their_key = their_keys.get(contents).map(new => display.key(section, new))
      guess = match (our_key, their_key) {
        (some(mine), some(other)) =>
          "ours may have changed its key to {mine}, and theirs to {other}"
        (some(mine), none) => "ours may have changed its key to {mine}, and theirs removed it"
        (none, some(other)) => "theirs may have changed its key to {other}, and ours removed it"
        (none, none) => continue
      }

      lines.push("{display.record_name(section, key)}: {guess}")
    }
  }

  lines
}

// Two records of a table have the same one exactly if they differ only in their keys.
type Contents = u64

// A record's reference to itself changes with its key, so it's compared as this, which is no Key.
const itself = nothing - 1

type Matcher {
  section: Size,
  described: read Section,
  dictionary: read Dictionary,
  is_linking: List<Bool>,              // Whether each column can hold a reference.
  groups: Map<List<u64>, ()> = Map(),  // Numbers the records, lists and unions that it has seen.
}

fn Matcher.new(section: Size, described: read Section, dictionary: read Dictionary) -> Matcher {
  Matcher { section, described, dictionary, is_linking: described.shape.fields.map(can_refer) }
}

// Returns the first record with each of the contents, among those whose key only `side` has.
fn Matcher.new_keys(edit self, side: Table, original: Table, other: Table) -> Map<Contents, Key> {
  var keys = Map<Contents, Key>()
  for key in side.order {
    if original.has(key) or other.has(key) { continue }
    _ = keys.get_or_insert(@contents(side, key), key)
  }

  keys
}

fn Matcher.contents(edit self, table: Table, key: Key) -> Contents {
  var cells = List<u64>()
  for column, field in @described.shape.fields {
    if @described.has_key_in(column) { continue }
    cell = table.columns[column][key]
    cells.push(if @is_linking[column] { @without_key(field, cell, key) } else { cell })
  }

  @number(cells)
}

// Returns a cell to compare, in which each reference to its own record `key` is `itself`.
fn Matcher.without_key(edit self, field: Field, cell: u64, key: Key) -> u64 {
  match field.kind {
    :reference(link, _) if link.target == @section and cell == key => itself
    :number(_, _) | :bits(_, _, _) | :string(_, _) | :reference(_, _) => cell
    :list(_, _, _) | :union(_, _, _) => {
      before = @dictionary.group(cell)
      var after = copy before
      groups.walk(field, before, (at, inner) => {
        after[at] = @without_key(inner, before[at], key)
      })

      @number(after)
    }
  }
}

fn Matcher.number(edit self, cells: [u64]) -> u64 { u64(@groups.position_or_insert(cells, ())) }
