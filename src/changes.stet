// The kinds of change that a producer could make next, and who would survive each.

part of fieldneeds

// The changes that let a position hold something that it couldn't before. Those that only narrow
// it, such as requiring a field or dropping a case, never break anyone.
//
// `change_type` is to any other shape. `add_variant` adds a value to an enumeration, or a case that
// no consumer reads into yet.
pub type Change = remove | make_optional | change_type | allow_fractions | add_variant

fn possible_changes(path: FieldPath, slot: Slot) -> List<Change> {
  Change.all.filter(change => change.applies_to(path, slot))
}

fn Change.applies_to(self, path: FieldPath, slot: Slot) -> Bool {
  is_field = path.steps.last() is some(:field(_))
  match self {
    :remove => is_field
    :make_optional => is_field and not slot.is_optional
    :change_type => true
    :allow_fractions => slot.kind is :integer
    :add_variant => slot.kind is :values(_) | :variant(_)
  }
}

fn Promise.survives(self, change: Change) -> Bool {
  match change {
    :remove | :make_optional => not @is_required
    :change_type => @allowed is :anything
    :allow_fractions => @allowed is :anything | :number
    :add_variant => @allowed is :anything | :text | :variant
  }
}

fn broken_by(needs: Needs, path: FieldPath, change: Change) -> List<Text> {
  claim lists_broken(result, needs, path, change)
  claim result.is_empty() == all_survive(needs, path, change)

  readers = needs.get(path) else return []
  readers.filter((_, promise) => not promise.survives(change)).keys()
}

spec fn lists_broken(broken: [Text], needs: Needs, path: FieldPath, change: Change) -> Bool {
  every consumer: Text {
    broken.has(consumer) == not need_survives(needs, path, consumer, change)
  }
}

spec fn all_survive(needs: Needs, path: FieldPath, change: Change) -> Bool {
  every consumer: Text { need_survives(needs, path, consumer, change) }
}

spec fn need_survives(needs: Needs, path: FieldPath, consumer: Text, change: Change) -> Bool {
  (entry_at(needs, path, consumer) else Promise {}).survives(change)
}
