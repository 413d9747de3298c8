// What the user has decided about conflicts. choices_parser reads it from a file.
import ./conflicts { Conflict }
import ./document { Key }

// The lines about one section, each under what it names.
pub data Choices { lines: Map<Subject, Line> = Map() }

// What a line names, as in `items`, `items[11]` or `items[11].price`. One subject may cover several
// conflicts, or none. The header is the record with the Key 0.
pub type Subject = order | record(Key) | field(Key, column: Size)

pub data Line { number: Int, choice: Choice }

pub type Choice = ours | theirs | original | keep | remove | rekey(Key)

Choice is Shown {
  fn text(self) -> Text {
    match self {
      :ours => "ours"
      :theirs => "theirs"
      :original => "original"
      :keep => "keep"
      :remove => "remove"
      :rekey(_) => "rekey"
    }
  }
}

// Why a line can't be followed.
pub data Refusal { line: Int, reason: Text }

pub fn none_for(section_count: Size) -> List<Choices> { List.filled(section_count, Choices {}) }

// Returns what the line with exactly that name says, whether or not it settles anything.
pub fn Choices.get(self, subject: Subject) -> Choice? { @lines.get(subject)?.choice }

pub fn Line.refusal(self, reason: Str) -> Refusal { Refusal { line: @number, reason } }

// Returns the line that settles a conflict. A field's own line comes before its record's.
pub fn Choices.line_for(self, conflict: Conflict) -> Line? {
  (narrow, wide) = subjects(conflict)
  @line_in(narrow, conflict) else @line_in(wide, conflict)
}

// Returns the choice that settles a conflict, under whichever name.
pub fn Choices.answer(self, conflict: Conflict) -> Choice? { @line_for(conflict)?.choice }

pub fn Choices.prefers_theirs(self, conflict: Conflict) -> Bool { @answer(conflict) == :theirs }

pub fn Choices.removes(self, key: Key) -> Bool { @get(:record(key)) == :remove }

pub fn Choices.has_rekey(self) -> Bool { @lines.any((_, line) => line.choice is :rekey(_)) }

// The key that a record of THEIRS has in the merge.
pub fn Choices.new_key(self, key: Key) -> Key {
  if @get(:record(key)) is some(:rekey(new_key)) { new_key } else { key }
}

// Returns the line under that name, if its choice suits the conflict.
pub fn Choices.line_in(self, subject: Subject, conflict: Conflict) -> Line? {
  line = try @lines.get(subject)
  if can_settle(line.choice, conflict) { line } else { none }
}

// The narrowest and the widest name that a conflict can be settled under.
pub fn subjects(conflict: Conflict) -> (Subject, Subject) {
  match conflict {
    :over_order => (:order, :order)
    :over_record(:clash(key, column)) => (:field(key, column), :record(key))
    :over_record(:removal(key) | :reference(key, _, _)) => (:record(key), :record(key))
  }
}

fn can_settle(choice: Choice, conflict: Conflict) -> Bool {
  match choice {
    :ours | :theirs => conflict is :over_order | :over_record(:clash(_, _))
    :original => conflict is :over_record(:clash(_, _))
    :keep => conflict is :over_record(:removal(_) | :reference(_, _, _))
    :remove => conflict is :over_record(:removal(_))
    :rekey(_) => false
  }
}
