// What the user has decided about conflicts. choices_parser reads it from a file.
import ./conflicts { Topic }
import ./document { Key }

// The lines about one section, each under what it names.
pub data Choices { lines: Map<Subject, Line> = Map() }

// The header is the record with the Key 0.
pub type Subject = order | record(Key) | field(Key, column: Size)

pub data Line { number: Int, choice: Choice }

pub type Choice = ours | theirs | original | keep | remove | rekey(Key)

Choice is Shown {
  fn text(self) -> Text {
    match self {
      :ours => "ours"
      :theirs => "theirs"
      :original => "original"
      :keep => "keep"
      :remove => "remove"
      :rekey(_) => "rekey"
    }
  }
}

// Why a line can't be followed.
pub data Refusal { line: Int, reason: Text }

pub fn none_for(section_count: Size) -> List<Choices> { List.filled(section_count, Choices {}) }

pub fn Choices.get(self, subject: Subject) -> Choice? { @lines.get(subject)?.choice }

pub fn Line.refusal(self, reason: Str) -> Refusal { Refusal { line: @number, reason } }

// Returns the line that settles a conflict. A field's own line comes before its record's.
pub fn Choices.line_for(self, topic: Topic) -> Line? {
  (narrow, wide) = subjects(topic)
  @line_in(narrow, topic) else @line_in(wide, topic)
}

pub fn Choices.answer(self, topic: Topic) -> Choice? { @line_for(topic)?.choice }

pub fn Choices.prefers_theirs(self, topic: Topic) -> Bool { @answer(topic) == :theirs }

pub fn Choices.removes(self, key: Key) -> Bool { @get(:record(key)) == :remove }

pub fn Choices.has_rekey(self) -> Bool { @lines.any((_, line) => line.choice is :rekey(_)) }

// The key that a record of THEIRS has in the merge.
pub fn Choices.new_key(self, key: Key) -> Key {
  if @get(:record(key)) is some(:rekey(new_key)) { new_key } else { key }
}

// Returns the line under that name, if its choice suits the conflict.
pub fn Choices.line_in(self, subject: Subject, topic: Topic) -> Line? {
  line = try @lines.get(subject)
  if can_settle(line.choice, topic) { line } else { none }
}

// The narrowest and the widest name that a conflict can be settled under.
pub fn subjects(topic: Topic) -> (Subject, Subject) {
  match topic {
    :order => (:order, :order)
    :record(:field(key, column)) => (:field(key, column), :record(key))
    :record(:removal(key) | :reference(key, _, _)) => (:record(key), :record(key))
  }
}

fn can_settle(choice: Choice, topic: Topic) -> Bool {
  match choice {
    :ours | :theirs => topic is :order | :record(:field(_, _))
    :original => topic is :record(:field(_, _))
    :keep => topic is :record(:removal(_) | :reference(_, _, _))
    :remove => topic is :record(:removal(_))
    :rekey(_) => false
  }
}
