// Refuses the lines of the choices that don't suit the files or their conflicts. rekey.stet checks
// the rekeys.
import ./choices { Choices, Refusal, Subject, subjects }
import ./document { Key }
import ./records { Copies }
import ./report { Notice }

// A choice can only confirm a removal that one side made.
pub fn check_removals(choices: Choices, copies: Copies) fails Refusal {
  claim if choices.lines.is_empty() { succeeds }
  claim if succeeds {
    every key: Key {
      if choices.removes(key) { copies.is_removed_by_one(key) }
    }
  }

  for subject, line in choices.lines {
    if line.choice is :remove and not (subject is :record(key) and copies.is_removed_by_one(key)) {
      fail line.refusal("`remove` is only for a record that just one side removed")
    }
  }
}

// Only the fields of the original's records have a value to go back to.
pub fn check_originals(choices: Choices, copies: Copies) fails Refusal {
  claim if choices.lines.is_empty() { succeeds }
  claim if succeeds { has_originals(choices, copies) }

  for subject, line in choices.lines {
    if line.choice is not :original { continue }
    match subject {
      :order => fail line.refusal("`original` isn't a choice for a table's order")
      :record(key) | :field(key, _) => if copies.is_added_by_both(key) {
        fail line.refusal("both sides added that record, so there's no original value")
      }
    }
  }
}

pub spec fn has_originals(choices: Choices, copies: Copies) -> Bool {
  every subject: Subject {
    if choices.get(subject) == :original {
      match subject {
        :order => false
        :record(key) | :field(key, _) =>
          copies.original.has(key) or not (copies.ours.has(key) and copies.theirs.has(key))
      }
    }
  }
}

// Refuses a line that fits no conflict in the final list, since it may be left from another merge.
pub fn check_needed(all: [Choices], conflicts: [Notice]) fails Refusal {
  claim if all.all(each => each.lines.is_empty()) { succeeds }

  var needed = Set<(Size, Subject)>()
  for notice in conflicts {
    (narrow, wide) = subjects(notice.conflict)
    for subject in [narrow, wide] {
      if all[notice.section].line_in(subject, notice.conflict) is not none {
        needed.add((notice.section, subject))
      }
    }
  }

  for section, each in all {
    for subject, line in each.lines {
      if line.choice is :ours | :theirs | :original | :keep and not needed.has((section, subject)) {
        fail line.refusal("there's no conflict there that `{line.choice}` could settle")
      }
    }
  }
}
