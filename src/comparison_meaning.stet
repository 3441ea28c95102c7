// The terms that the claims about a comparison are written in. None is compiled.

part of fieldneeds

// This schema differs from `current` in this way at this position. Both schemas have a position
// only if they agree on the type of each one around it.
pub spec fn Schema.differs(self, current: Schema, path: FieldPath, difference: Difference) -> Bool {
  if current.slots.get(path) is some(was) and @slots.get(path) is some(now) {
    return now.differs(was, difference)
  }

  @sends_record_around(path) and current.sends_record_around(path) and match difference {
    :added => @slots.has(path)
    :removed => current.slots.has(path)
    else => false
  }
}

pub spec fn Slot.differs(self, was: Slot, difference: Difference) -> Bool {
  is_same_type = @kind.type_name() == was.kind.type_name()
  match difference {
    :added | :removed => false
    :made_optional => @is_optional and not was.is_optional
    :made_required => was.is_optional and not @is_optional
    :type_changed(before, after) =>
      not is_same_type and before == was.kind.type_name() and after == @kind.type_name()
    :gains(name) => is_same_type and @kind.has_name(name) and not was.kind.has_name(name)
    :drops(name) => is_same_type and was.kind.has_name(name) and not @kind.has_name(name)
  }
}

// The name is dropped, or is left out when text, which could have been any value, becomes an
// enumeration.
pub spec fn Schema.stops_sending(self, current: Schema, path: FieldPath, name: Text) -> Bool {
  was = current.slots.get(path) else return false
  now = @slots.get(path) else return false
  now.differs(was, :drops(name))
    or (now.differs(was, :type_changed(:text, :enumeration)) and not now.kind.has_name(name))
}

// The consumers that are named beside a change, or none if that change isn't listed.
pub spec fn line_for(
  changes: Map<FieldPath, Map<Difference, List<Text>>>,
  path: FieldPath,
  difference: Difference,
) -> List<Text>? {
  (try changes.get(path)).get(difference)
}

pub spec fn Difference.narrows_a_type(self) -> Bool {
  self is :type_changed(was, now)
    and was != now
    and (was is :anything
      or (was is :number and now is :integer)
      or (was is :text and now is :enumeration))
}

pub spec fn Schema.narrows(self, current: Schema, path: FieldPath) -> Bool {
  current.slots.get(path) is some(was)
    and @slots.get(path) is some(now)
    and Difference.type_changed(was.kind.type_name(), now.kind.type_name()).narrows_a_type()
}

// `before` has the breaks under the current schema.
pub spec fn Fault.is_old(
  self,
  before: ByField<Reason>,
  path: FieldPath,
  consumer: Text,
  is_narrowed: Bool,
) -> Bool {
  has_fault(before, path, consumer, self)
    or is_cut_off(before, path, consumer)
    or has_fault(before, path, consumer, :missing)
    or (is_narrowed and self is :wrong_type(_) | :unknown_name(_))
}

// The consumer has no new break at this position, and no old one for the wrong type.
pub spec fn hears_of_lost_names(
  new_breaks: ByField<Reason>,
  old_breaks: ByField<Reason>,
  path: FieldPath,
  consumer: Text,
) -> Bool {
  opaque

  every fault: Fault {
    not has_fault(new_breaks, path, consumer, fault)
      and not (fault is :wrong_type(_) and has_fault(old_breaks, path, consumer, fault))
  }
}

// The difference at `position` is the one that a fault at `path` is about, or else the added field
// or gained case that the fault is at or inside.
pub spec fn Difference.accounts_for(
  self,
  position: FieldPath,
  path: FieldPath,
  fault: Fault,
) -> Bool {
  match self {
    :added => path.is_within(position)
    :removed => path == position and fault is :missing
    :made_optional => path == position and fault is :optional
    :type_changed(_, _) => path == position and fault is :wrong_type(_) | :unknown_name(_)
    :gains(name) =>
      path.enters(position, name) or (path == position and fault == :unknown_name(name))
    :made_required | :drops(_) => false
  }
}

// One of the consumer's breaks is put down to this difference.
pub spec fn Difference.explains_one_of(
  self,
  position: FieldPath,
  breaks: ByField<Reason>,
  consumer: Text,
) -> Bool {
  any path: FieldPath, fault: Fault {
    has_fault(breaks, path, consumer, fault) and @accounts_for(position, path, fault)
  }
}

spec fn can_all_be_new(breaks: ByField<Reason>, current: Schema, proposed: Schema) -> Bool {
  every path: FieldPath, consumer: Text, fault: Fault {
    if has_fault(breaks, path, consumer, fault) { fault.can_be_new(path, current, proposed) }
  }
}

spec fn is_blamed(
  broken: Map<(FieldPath, Difference), Set<Text>>,
  position: FieldPath,
  difference: Difference,
  consumer: Text,
) -> Bool {
  broken.get((position, difference)) is some(consumers) and consumers.has(consumer)
}

// What the schemas have to be like for a fault to be new, whoever has it.
spec fn Fault.can_be_new(self, path: FieldPath, current: Schema, proposed: Schema) -> Bool {
  opaque

  was = current.slots.get(path) else return leaves_by_an_addition(path, current, proposed)
  now = proposed.slots.get(path)
    else return self is :missing and proposed.differs(current, path, :removed)
  is_same_type = was.kind.type_name() == now.kind.type_name()
  match self {
    :missing => false
    :optional => now.differs(was, :made_optional)
    :unknown_name(name) if is_same_type => now.differs(was, :gains(name))
    :wrong_type(_) | :unknown_name(_) => not is_same_type and not proposed.narrows(current, path)
  }
}

// Where the path leaves the current schema, it takes a step that both schemas' types there allow,
// to a position that the proposed one has.
spec fn leaves_by_an_addition(path: FieldPath, current: Schema, proposed: Schema) -> Bool {
  every inner: FieldPath {
    if path.is_within(inner)
        and not current.slots.has(inner)
        and current.slots.has(inner.parent()) {
      has_place_in(current.slots, inner) and proposed.slots.has(inner)
    }
  }
}

// The path leaves this schema by a case of the variant at `position`, or by another step to there.
spec fn Schema.is_left_by(
  self,
  path: FieldPath,
  position: FieldPath,
  difference: Difference,
) -> Bool {
  match difference {
    :added => path.is_within(position)
      and position.steps.last() is not some(:case(_))
      and @slots.has(position.parent())
      and not @slots.has(position)
    :gains(name) => path.enters(position, name)
      and @slots.has(position)
      and not @slots.has(path.first_steps(position.steps.size + 1))
    else => false
  }
}
