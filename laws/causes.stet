// Why each new break has just one cause. Other proofs use these facts.

part of fieldneeds

proof fn a_new_fault_needs_a_change(
  registry: Registry,
  needs: Needs,
  before: ByField<Reason>,
  current: Schema,
  proposed: Schema,
  path: FieldPath,
  consumer: Text,
  fault: Fault,
) {
  require every at: FieldPath { lists_need(needs, at, consumer, registry.reads_of(consumer)) }
  require are_faults_of(before, current, needs)
  require entry_at(needs, path, consumer) is some(promise)
    and proposed.fails_by(path, promise, fault)
  require not fault.is_old(before, path, consumer, proposed.narrows(current, path))

  claim fault.can_be_new(path, current, proposed)

  promise = entry_at(needs, path, consumer) else Promise {}
  prove not current.fails_by(path, promise, fault) and not current.fails_by(path, promise, :missing)
  declared = registry.reads_of(consumer)
  if declared.first_where(one => one.visits(path)) is some(reading) {
    // The consumer wasn't cut off, so each type on the way suited it.
    prove every inner: FieldPath {
      if path.is_within(inner) and inner.steps.size > 0 and current.slots.has(inner.parent()) {
        has_place_in(current.slots, inner)
      }
    } by {
      prove not is_stopped(before, inner.parent(), consumer)
      a_wrong_turn_stops_a_consumer(declared, reading, needs, before, current, inner, consumer)
    }
  }

  if not current.slots.has(path) {
    the_way_to_a_slot_is_open(proposed, path)
    the_way_to_a_slot_is_open(proposed, path.parent())
    prove if fault is :missing { path.steps.last() is some(:field(_)) }
    prove leaves_by_an_addition(path, current, proposed)
  }
}

proof fn a_wrong_turn_stops_a_consumer(
  declared: [Read],
  one: Read,
  needs: Needs,
  breaks: ByField<Reason>,
  schema: Schema,
  inner: FieldPath,
  consumer: Text,
) {
  require lists_need(needs, inner.parent(), consumer, declared)
  require are_faults_of(breaks, schema, needs)
  require declared.has(one), one.visits(inner), inner.steps.size > 0

  claim if schema.slots.has(inner.parent()) and not has_place_in(schema.slots, inner) {
    is_stopped(breaks, inner.parent(), consumer)
  }

  outer = inner.parent()
  if schema.slots.get(outer) is some(slot) and not has_place_in(schema.slots, inner) {
    promise = entry_at(needs, outer, consumer) else Promise {}

    // It isn't just a matter of names, since the read refuses the very ones that are allowed.
    if promise.allowed is :values(known) { prove promise.allowed.admits(:values(known)) }
    if promise.allowed is :cases(known) { prove promise.allowed.admits(:variant(known)) }
    prove has_fault(breaks, outer, consumer, :wrong_type(slot.kind.type_name()))
  }
}

proof fn an_addition_is_where_a_path_leaves(path: FieldPath, current: Schema, proposed: Schema) {
  claim if current.slots.has(path) or leaves_by_an_addition(path, current, proposed) {
    every position: FieldPath {
      (proposed.differs(current, position, :added) and path.is_within(position))
        == (not current.slots.has(path) and current.is_left_by(path, position, :added))
    }
  }

  claim if current.slots.has(path) or leaves_by_an_addition(path, current, proposed) {
    every position: FieldPath, name: Text {
      (proposed.differs(current, position, :gains(name)) and path.enters(position, name))
        == (not current.slots.has(path) and current.is_left_by(path, position, :gains(name)))
    }
  }

  the_way_to_a_slot_is_open(current, path)
  prove every position: FieldPath { agrees_with_outer_kind(current.slots, position) }
  prove every position: FieldPath, name: Text {
    if path.enters(position, name) {
      inner = path.first_steps(position.steps.size + 1)
      inner.parent() == position
        and path.is_within(inner)
        and inner.steps.last() == :case(name)
        and agrees_with_outer_kind(current.slots, inner)
        and agrees_with_outer_kind(proposed.slots, inner)
    }
  }
}

proof fn a_change_accounts_for(fault: Fault, path: FieldPath, current: Schema, proposed: Schema) {
  require fault.can_be_new(path, current, proposed)

  claim any position: FieldPath, cause: Difference {
    cause.is_sole_cause(position, path, fault, current, proposed)
  }

  an_addition_is_where_a_path_leaves(path, current, proposed)
  if current.slots.get(path) is some(was) {
    cause: Difference = match (fault, proposed.slots.get(path)) {
      (_, none) => :removed
      (:optional, _) => :made_optional
      (:unknown_name(name), some(now)) if now.differs(was, :gains(name)) => :gains(name)
      (_, some(now)) => :type_changed(was.kind.type_name(), now.kind.type_name())
    }

    prove cause.is_sole_cause(path, path, fault, current, proposed)
  } else {
    inside = current.depth_reached(path)
    prove every outer: FieldPath {
      if path.is_within(outer) { current.slots.has(outer) == (outer.steps.size <= inside) }
    } by {
      the_way_to_a_slot_is_open(current, outer)
      the_way_to_a_slot_is_open(current, path.first_steps(inside))
    }

    if path.steps[inside] is :case(name) {
      prove current.is_left_by(path, path.first_steps(inside), :gains(name))
      prove Difference.gains(name)
        .is_sole_cause(path.first_steps(inside), path, fault, current, proposed)
    } else {
      prove current.is_left_by(path, path.first_steps(inside + 1), :added)
      prove Difference.added.is_sole_cause(
        path.first_steps(inside + 1),
        path,
        fault,
        current,
        proposed,
      )
    }
  }
}

// How many of a path's steps stay inside this schema.
spec fn Schema.depth_reached(self, path: FieldPath) -> Int {
  decreases path.steps.size

  claim 0 <= result <= path.steps.size and @slots.has(path.first_steps(result))
  claim result == path.steps.size or not @slots.has(path.first_steps(result + 1))

  if @slots.has(path) or path.steps.is_empty() {
    path.steps.size
  } else {
    @depth_reached(path.parent())
  }
}
