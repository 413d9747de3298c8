// What the user has decided about conflicts. choices_parser reads it from a file.
import ./document { Key }

// The lines about one section, each under what it names.
pub data Choices { lines: Map<Subject, Line> = Map() }

// The header is the record with the Key 0.
pub type Subject = order | record(Key) | field(Key, column: Size)

pub data Line { number: Int, choice: Choice }

pub type Choice = ours | theirs

// Why a line can't be followed.
pub data Refusal { line: Int, reason: Text }

pub fn none_for(section_count: Size) -> List<Choices> { List.filled(section_count, Choices {}) }

pub fn Choices.get(self, subject: Subject) -> Choice? { @lines.get(subject)?.choice }

pub fn Line.refusal(self, reason: Str) -> Refusal { Refusal { line: @number, reason } }
