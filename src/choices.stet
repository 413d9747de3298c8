// What the user has decided about conflicts. choices_parser reads it from a file.
import ./document { Key }
import ./records { Copies }
import ./report { Notice, Topic }

// The lines about one section, each under what it names.
pub data Choices { lines: Map<Subject, Line> = Map() }

// The header is the record with the Key 0.
pub type Subject = order | record(Key) | field(Key, column: Size)

pub data Line { number: Int, choice: Choice }

pub type Choice = ours | theirs | original | keep | remove | rekey(Key)

Choice is Shown {
  fn text(self) -> Text {
    match self {
      :ours => "ours"
      :theirs => "theirs"
      :original => "original"
      :keep => "keep"
      :remove => "remove"
      :rekey(_) => "rekey"
    }
  }
}

// Why a line can't be followed.
pub data Refusal { line: Int, reason: Text }

pub fn none_for(section_count: Size) -> List<Choices> { List.filled(section_count, Choices {}) }

pub fn Choices.get(self, subject: Subject) -> Choice? { @lines.get(subject)?.choice }

pub fn Line.refusal(self, reason: Str) -> Refusal { Refusal { line: @number, reason } }

// Returns the line that settles a conflict. A field's own line comes before its record's.
pub fn Choices.line_for(self, topic: Topic) -> Line? {
  (narrow, wide) = subjects(topic)
  @line_in(narrow, topic) else @line_in(wide, topic)
}

pub fn Choices.answer(self, topic: Topic) -> Choice? { @line_for(topic)?.choice }

pub fn Choices.prefers_theirs(self, topic: Topic) -> Bool { @answer(topic) == :theirs }

pub fn Choices.removes(self, key: Key) -> Bool { @get(:record(key)) == :remove }

pub fn Choices.has_rekey(self) -> Bool { @lines.any((_, line) => line.choice is :rekey(_)) }

// The key that a record of THEIRS has in the merge.
pub fn Choices.new_key(self, key: Key) -> Key {
  if @get(:record(key)) is some(:rekey(new_key)) { new_key } else { key }
}

fn Choices.line_in(self, subject: Subject, topic: Topic) -> Line? {
  line = try @lines.get(subject)
  if can_settle(line.choice, topic) { line } else { none }
}

// The narrowest and the widest name that a conflict can be settled under.
fn subjects(topic: Topic) -> (Subject, Subject) {
  match topic {
    :order => (:order, :order)
    :record(:field(key, column)) => (:field(key, column), :record(key))
    :record(:removal(key) | :reference(key, _, _)) => (:record(key), :record(key))
  }
}

fn can_settle(choice: Choice, topic: Topic) -> Bool {
  match choice {
    :ours | :theirs => topic is :order | :record(:field(_, _))
    :original => topic is :record(:field(_, _))
    :keep => topic is :record(:removal(_) | :reference(_, _, _))
    :remove => topic is :record(:removal(_))
    :rekey(_) => false
  }
}

// A choice can only confirm a removal that one side made.
pub fn Choices.check_removals(self, copies: Copies) fails Refusal {
  claim if @lines.is_empty() { succeeds }
  claim if succeeds {
    every key: Key {
      if @removes(key) { copies.is_removed_by_one(key) }
    }
  }

  for subject, line in @lines {
    if line.choice is :remove and not (subject is :record(key) and copies.is_removed_by_one(key)) {
      fail line.refusal("`remove` is only for a record that just one side removed")
    }
  }
}

// Only the fields of the original's records have a value to go back to.
pub fn Choices.check_originals(self, copies: Copies) fails Refusal {
  claim if @lines.is_empty() { succeeds }
  claim if succeeds { @has_originals(copies) }

  for subject, line in @lines {
    if line.choice is not :original { continue }
    match subject {
      :order => fail line.refusal("`original` isn't a choice for a table's order")
      :record(key) | :field(key, _) => if copies.is_added_by_both(key) {
        fail line.refusal("both sides added that record, so there's no original value")
      }
    }
  }
}

pub spec fn Choices.has_originals(self, copies: Copies) -> Bool {
  every subject: Subject {
    if @get(subject) == :original {
      match subject {
        :order => false
        :record(key) | :field(key, _) =>
          copies.original.has(key) or not (copies.ours.has(key) and copies.theirs.has(key))
      }
    }
  }
}

// Refuses a line that fits no conflict in the final list, since it may be left from another merge.
pub fn check_needed(all: [Choices], conflicts: [Notice]) fails Refusal {
  claim if all.all(each => each.lines.is_empty()) { succeeds }

  var needed = Set<(Size, Subject)>()
  for notice in conflicts {
    (narrow, wide) = subjects(notice.topic)
    for subject in [narrow, wide] {
      if all[notice.section].line_in(subject, notice.topic) is not none {
        needed.add((notice.section, subject))
      }
    }
  }

  for section, each in all {
    for subject, line in each.lines {
      if line.choice is :ours | :theirs | :original | :keep and not needed.has((section, subject)) {
        fail line.refusal("there's no conflict there that `{line.choice}` could settle")
      }
    }
  }
}
