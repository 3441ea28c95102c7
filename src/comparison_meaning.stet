// The terms that the claims about a comparison are written in. None is compiled.

part of fieldneeds

pub spec fn Kind.has_name(self, name: Text) -> Bool {
  self is :values(names) | :variant(names) and names.has(name)
}

// This schema differs from `current` in this way at this position. Both schemas have a position
// only if they agree on the type of each one around it.
pub spec fn Schema.differs(self, current: Schema, path: FieldPath, difference: Difference) -> Bool {
  if current.slots.get(path) is some(was) and @slots.get(path) is some(now) {
    return now.differs(was, difference)
  }

  @sends_record_around(path) and current.sends_record_around(path) and match difference {
    :added => @slots.has(path)
    :removed => current.slots.has(path)
    else => false
  }
}

pub spec fn Slot.differs(self, was: Slot, difference: Difference) -> Bool {
  is_same_type = @kind.type_name() == was.kind.type_name()
  match difference {
    :added | :removed => false
    :made_optional => @is_optional and not was.is_optional
    :made_required => was.is_optional and not @is_optional
    :type_changed(before, after) =>
      not is_same_type and before == was.kind.type_name() and after == @kind.type_name()
    :gains(name) => is_same_type and @kind.has_name(name) and not was.kind.has_name(name)
    :drops(name) => is_same_type and was.kind.has_name(name) and not @kind.has_name(name)
  }
}

// The consumers that are named beside a change, or none if that change isn't listed.
pub spec fn line_for(
  changes: Map<FieldPath, Map<Difference, List<Text>>>,
  path: FieldPath,
  difference: Difference,
) -> List<Text>? {
  (try changes.get(path)).get(difference)
}
