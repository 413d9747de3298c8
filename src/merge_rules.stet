// The terms in which `merge_documents` makes its claims.
part of merge

spec data Inputs {
  layout: Layout,
  dictionary: Dictionary,
  original: [Table],
  ours: [Table],
  theirs: [Table],
  choices: [Choices],
}

spec fn Inputs.are_well_formed(self) -> Bool {
  is_well_formed(@original, @layout)
    and is_well_formed(@ours, @layout)
    and is_well_formed(@theirs, @layout)
    and @choices.size == @layout.sections.size
}

spec fn Inputs.copies(self, section: Int) -> Copies {
  require @are_well_formed(), 0 <= section < @layout.sections.size

  Copies { original: @original[section], ours: @ours[section], theirs: @theirs[section] }
}

// In every field of every record, a change that only one side made is kept unless a conflict names
// it, and different changes are always named.
spec fn Inputs.has_merged_fields(self, outcome: Outcome) -> Bool {
  require @are_well_formed(), is_well_formed(outcome.document, @layout)

  every section, table in outcome.document {
    every key: Key {
      every column in 0..table.columns.size {
        records.obeys_rules(
          value(@original[section], key, column),
          value(@ours[section], key, column),
          value(@theirs[section], key, column),
          merged: value(table, key, column),
          is_named: is_named(outcome.conflicts, section, key, column),
          is_undone: is_undone(outcome.conflicts, section, key, column),
        )
      }
    }
  }
}

spec fn is_named(notices: [Notice], section: Int, key: Int, column: Int) -> Bool {
  notices.any(
    notice => notice.section == section
      and notice.conflict is :over_record(conflict)
      and records.names(conflict, key, column)
  )
}

spec fn is_undone(notices: [Notice], section: Int, key: Key, column: Size) -> Bool {
  notices.any(
    notice => notice.section == section
      and notice.conflict == :over_record(:clash(key, column))
      and notice.choice == :original
  )
}

// Whatever is chosen, a record that both have loses no change that the other didn't oppose, and a
// record that both removed stays out.
spec fn Inputs.keeps_unopposed_changes(self, merged: [Table]) -> Bool {
  require @are_well_formed(), is_well_formed(merged, @layout)

  every section, table in merged {
    every key: Key {
      if @ours[section].has(key) and @theirs[section].has(key) {
        every column in 0..table.columns.size {
          original = value(@original[section], key, column)
          ours = value(@ours[section], key, column)
          theirs = value(@theirs[section], key, column)
          if theirs == original or theirs == ours {
            value(table, key, column) == ours
          } else if ours == original {
            value(table, key, column) == theirs
          }
        }
      } else {
        @ours[section].has(key) or @theirs[section].has(key) or not table.has(key)
      }
    }
  }
}

// The rules of order.stet, with a notice for each table whose orders conflict.
spec fn Inputs.has_merged_orders(self, outcome: Outcome) -> Bool {
  require @are_well_formed(), is_well_formed(outcome.document, @layout)

  every section, table in outcome.document {
    order.is_merged(
      table.order,
      mentions(outcome.conflicts, section, :over_order),
      @layout.sections[section],
      @copies(section),
      @choices[section].get(:order) == :theirs,
      table.is_present,
      table.columns,
      @dictionary,
    )
  }
}

// If a merged field refers to a record that either side removed, that record is kept, and a
// conflict names them both.
spec fn Inputs.reports_removed_targets(self, outcome: Outcome) -> Bool {
  every record: RecordId {
    every column: Size {
      every target: RecordId {
        if has_link(outcome.document, record, column, target, @layout, @dictionary)
            and has_record(@original, target)
            and not (has_record(@ours, target) and has_record(@theirs, target)) {
          has_record(outcome.document, target)
            and mentions(
              outcome.conflicts,
              target.section,
              :over_record(:reference(target.key, record, column)),
            )
        }
      }
    }
  }
}

// Naming everything would satisfy the rules above, so each notice has to have a cause. That of a
// conflict over order is in `has_merged_orders`.
spec fn Inputs.is_cause_of(self, notice: Notice, merged: [Table]) -> Bool {
  require @are_well_formed()

  notice.section < @layout.sections.size and match notice.conflict {
    :over_order => true
    :over_record(conflict) => records.has_cause(conflict, @copies(notice.section))
      and if conflict is :reference(key, record, column) {
        has_link(
          merged,
          record,
          column,
          RecordId { section: notice.section, key },
          @layout,
          @dictionary,
        )
      } else {
        true
      }
  }
}

// A conflict is settled exactly if a line names it, with a choice that suits it.
spec fn Inputs.is_settled_as_named(self, notice: Notice) -> Bool {
  choices = @choices.get(notice.section) else return false
  files: [Choice; 3] = [:ours, :theirs, :original]
  notice.choice == match notice.conflict {
    :over_order => among(choices.get(:order), [:ours, :theirs])
    :over_record(:clash(key, column)) =>
      among(choices.get(:field(key, column)), files) else among(choices.get(:record(key)), files)
    :over_record(:removal(key)) => among(choices.get(:record(key)), [:keep, :remove])
    :over_record(:reference(key, _, _)) => among(choices.get(:record(key)), [:keep])
  }
}

spec fn among(choice: Choice?, suitable: [Choice]) -> Choice? {
  if choice is some(made) and suitable.has(made) { choice } else { none }
}

// A conflict excuses a lost change, so this says what's there instead. It's what the conflict's
// line tells the user: "kept ours", "kept the record", or what was chosen.
spec fn Inputs.is_resolved(self, notice: Notice, merged: [Table]) -> Bool {
  preferred = match notice.choice {
    some(:theirs) => @theirs
    some(:original) => @original
    else => @ours
  }

  notice.section < merged.size and notice.section < preferred.size and match notice.conflict {
    :over_order => true
    :over_record(:clash(key, column)) =>
      value(merged[notice.section], key, column) == value(preferred[notice.section], key, column)
    :over_record(:removal(key) | :reference(key, _, _)) =>
      merged[notice.section].has(key) == (notice.choice != :remove)
  }
}

spec fn Inputs.has_originals(self) -> Bool {
  require @are_well_formed()

  every section, choices in @choices { choice_checks.has_originals(choices, @copies(section)) }
}

spec fn Inputs.obeys_removals(self, merged: [Table]) -> Bool {
  every section, choices in @choices {
    every key: Key {
      record = RecordId { section, key }
      if choices.get(:record(key)) == :remove {
        not has_record(merged, record)
          and has_record(@original, record)
          and has_record(@ours, record) != has_record(@theirs, record)
      }
    }
  }
}
