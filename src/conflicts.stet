// What the two sides can disagree about. choices.stet says how the user can settle each, and
// report.stet puts them into words.
import ./document { Key, RecordId }

// A conflict in one table, or in the header.
pub type Conflict =
  | over_record(RecordConflict)
  // The two sides put the records in different new orders. Ours is kept, unless theirs is chosen.
  | over_order

pub type RecordConflict =
  // The two sides gave a field different new values. Ours is kept, unless another is chosen.
  | clash(key: Key, column: Size)
  // One side removed a record that the other changed. It's kept, unless `remove` is chosen.
  | removal(key: Key)
  // One side removed a record that a field of another record refers to. It's kept.
  | reference(key: Key, referrer: RecordId, column: Size)

pub fn RecordConflict.key(self) -> Key {
  match self {
    :clash(key, _) | :removal(key) | :reference(key, _, _) => key
  }
}
