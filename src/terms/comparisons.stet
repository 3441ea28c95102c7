// Terms for how two schemas differ, which breaks are old, and who's told of a lost name.

part of fieldneeds

// This schema differs from `current` in this way at this position. Both schemas have a position
// only if they agree on the type of each one around it.
pub spec fn Schema.differs(self, current: Schema, path: FieldPath, difference: Difference) -> Bool {
  if current.slots.get(path) is some(was) and @slots.get(path) is some(now) {
    return now.differs(was, difference)
  }

  @sends_record_around(path) and current.sends_record_around(path) and match difference {
    :added => @slots.has(path)
    :removed => current.slots.has(path)
    else => false
  }
}

pub spec fn Slot.differs(self, was: Slot, difference: Difference) -> Bool {
  is_same_type = @kind.type_name() == was.kind.type_name()
  match difference {
    :added | :removed => false
    :made_optional => @is_optional and not was.is_optional
    :made_required => was.is_optional and not @is_optional
    :type_changed(before, after) =>
      not is_same_type and before == was.kind.type_name() and after == @kind.type_name()
    :gains(name) => is_same_type and @kind.has_name(name) and not was.kind.has_name(name)
    :drops(name) => is_same_type and was.kind.has_name(name) and not @kind.has_name(name)
  }
}

// The name is dropped, or is left out when text, which could have been any value, becomes an
// enumeration.
pub spec fn Schema.stops_sending(self, current: Schema, path: FieldPath, name: Text) -> Bool {
  was = current.slots.get(path) else return false
  now = @slots.get(path) else return false
  now.differs(was, :drops(name))
    or (now.differs(was, :type_changed(:text, :enumeration)) and not now.kind.has_name(name))
}

// The consumers that are named beside a change, or none if that change isn't listed.
pub spec fn line_for(
  changes: Map<FieldPath, Map<Difference, List<Text>>>,
  path: FieldPath,
  difference: Difference,
) -> List<Text>? {
  (try changes.get(path)).get(difference)
}

pub spec fn Difference.narrows_a_type(self) -> Bool {
  self is :type_changed(was, now)
    and was != now
    and (was is :anything
      or (was is :number and now is :integer)
      or (was is :text and now is :enumeration))
}

pub spec fn Schema.narrows(self, current: Schema, path: FieldPath) -> Bool {
  current.slots.get(path) is some(was)
    and @slots.get(path) is some(now)
    and Difference.type_changed(was.kind.type_name(), now.kind.type_name()).narrows_a_type()
}

// `before` has the breaks under the current schema.
pub spec fn Fault.is_old(
  self,
  before: ByField<Reason>,
  path: FieldPath,
  consumer: Text,
  is_narrowed: Bool,
) -> Bool {
  has_fault(before, path, consumer, self)
    or is_cut_off(before, path, consumer)
    or has_fault(before, path, consumer, :missing)
    or (is_narrowed and self is :wrong_type(_) | :unknown_name(_))
}

// The consumer has no new break at this position, and no old one for the wrong type.
pub spec fn hears_of_lost_names(
  new_breaks: ByField<Reason>,
  old_breaks: ByField<Reason>,
  path: FieldPath,
  consumer: Text,
) -> Bool {
  opaque

  every fault: Fault {
    not has_fault(new_breaks, path, consumer, fault)
      and not (fault is :wrong_type(_) and has_fault(old_breaks, path, consumer, fault))
  }
}
