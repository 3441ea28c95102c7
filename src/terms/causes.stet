// Terms for which difference between two schemas causes a new break.

part of fieldneeds

// The difference at `position` is the one that a fault at `path` is about, or else the added field
// or gained case that the fault is at or inside.
pub spec fn Difference.accounts_for(
  self,
  position: FieldPath,
  path: FieldPath,
  fault: Fault,
) -> Bool {
  match self {
    :added => path.is_within(position)
    :removed => path == position and fault is :missing
    :made_optional => path == position and fault is :optional
    :type_changed(_, _) => path == position and fault is :wrong_type(_) | :unknown_name(_)
    :gains(name) =>
      path.enters(position, name) or (path == position and fault == :unknown_name(name))
    :made_required | :drops(_) => false
  }
}

// One of the consumer's breaks is put down to this difference.
pub spec fn Difference.explains_one_of(
  self,
  position: FieldPath,
  breaks: ByField<Reason>,
  consumer: Text,
) -> Bool {
  any path: FieldPath, fault: Fault {
    has_fault(breaks, path, consumer, fault) and @accounts_for(position, path, fault)
  }
}

// No other change accounts for the fault, and this one isn't a narrowing.
spec fn Difference.is_sole_cause(
  self,
  position: FieldPath,
  path: FieldPath,
  fault: Fault,
  current: Schema,
  proposed: Schema,
) -> Bool {
  proposed.differs(current, position, self)
    and @accounts_for(position, path, fault)
    and not @narrows_a_type()
    and every at: FieldPath, other: Difference {
      if proposed.differs(current, at, other) and other.accounts_for(at, path, fault) {
        at == position and other == self
      }
    }
}

spec fn can_all_be_new(breaks: ByField<Reason>, current: Schema, proposed: Schema) -> Bool {
  every path: FieldPath, consumer: Text, fault: Fault {
    if has_fault(breaks, path, consumer, fault) { fault.can_be_new(path, current, proposed) }
  }
}

// What the schemas have to be like for a fault to be new, whoever has it.
spec fn Fault.can_be_new(self, path: FieldPath, current: Schema, proposed: Schema) -> Bool {
  opaque

  was = current.slots.get(path) else return leaves_by_an_addition(path, current, proposed)
  now = proposed.slots.get(path)
    else return self is :missing and proposed.differs(current, path, :removed)
  is_same_type = was.kind.type_name() == now.kind.type_name()
  match self {
    :missing => false
    :optional => now.differs(was, :made_optional)
    :unknown_name(name) if is_same_type => now.differs(was, :gains(name))
    :wrong_type(_) | :unknown_name(_) => not is_same_type and not proposed.narrows(current, path)
  }
}

// Where the path leaves the current schema, it takes a step that both schemas' types there allow,
// to a position that the proposed one has.
spec fn leaves_by_an_addition(path: FieldPath, current: Schema, proposed: Schema) -> Bool {
  every inner: FieldPath {
    if path.is_within(inner)
        and not current.slots.has(inner)
        and current.slots.has(inner.parent()) {
      has_place_in(current.slots, inner) and proposed.slots.has(inner)
    }
  }
}

// The path leaves this schema by a case of the variant at `position`, or by another step to there.
spec fn Schema.is_left_by(
  self,
  path: FieldPath,
  position: FieldPath,
  difference: Difference,
) -> Bool {
  match difference {
    :added => path.is_within(position)
      and position.steps.last() is not some(:case(_))
      and @slots.has(position.parent())
      and not @slots.has(position)
    :gains(name) => path.enters(position, name)
      and @slots.has(position)
      and not @slots.has(path.first_steps(position.steps.size + 1))
    else => false
  }
}
