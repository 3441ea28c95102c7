// Rules about the notices that a comparison gives.

part of fieldneeds

pub proof fn a_fallback_for_any_text_leaves_none_to_be_new(
  registry: Registry,
  current: Schema,
  proposed: Schema,
  path: FieldPath,
  consumer: Text,
  loss: Loss,
) {
  require loss is :fallback_name(_) | :unknown_text

  claim if registry.compare(current, proposed) returns comparison {
    if has_notice(registry.check(current).notices, path, consumer, :unknown_text) {
      not has_notice(comparison.newly_affected, path, consumer, loss)
    }
  }
}

pub proof fn nobody_silently_loses_a_name_that_it_lists(
  registry: Registry,
  current: Schema,
  proposed: Schema,
  consumer: Text,
  one: Read,
  name: Text,
) {
  require registry.reads_of(consumer).has(one), one.understands.lists(name)
  require proposed.stops_sending(current, one.path, name)

  claim if registry.compare(current, proposed) returns comparison {
    comparison.tells_of_lost_name(one.path, consumer, name)
      or (any fault: Fault { has_fault(comparison.new_breaks, one.path, consumer, fault) })
      or any sent: TypeName {
        has_fault(comparison.already_broken, one.path, consumer, :wrong_type(sent))
      }
  }

  declared = registry.reads_of(consumer)
  if declared.first_where(other => other.path.enters(one.path, name)) is some(opener) {
    if proposed.sends_variant_at(one.path) {
      inner = opener.path.first_steps(one.path.steps.size + 1)
      a_dropped_case_is_missed(registry, current, proposed, consumer, opener, inner, name)
    } else {
      only_a_variant_has_cases(registry, proposed, consumer, opener, one.path, name)
      fault = Fault.wrong_type(:enumeration)
      new_and_old_breaks_are_those_of_the_proposal(
        registry, current, proposed, one.path, consumer, fault,
      )
    }
  }
}

// The consumer would no longer get the name, or would never get the case that has that name.
spec fn Comparison.tells_of_lost_name(self, path: FieldPath, consumer: Text, name: Text) -> Bool {
  has_notice(@newly_affected, path, consumer, :lost_name(name)) or any inner: FieldPath {
    inner.is_child_of(path)
      and inner.enters(path, name)
      and has_notice(@newly_affected, inner, consumer, :whole_position)
  }
}

proof fn a_dropped_case_is_missed(
  registry: Registry,
  current: Schema,
  proposed: Schema,
  consumer: Text,
  one: Read,
  path: FieldPath,
  name: Text,
) {
  require registry.reads_of(consumer).has(one), one.visits(path)
  require path.enters(path.parent(), name), proposed.sends_variant_at(path.parent())
  require proposed.differs(current, path.parent(), :drops(name))

  claim has_notice(registry.check(proposed).notices, path, consumer, :whole_position)
  claim not has_notice(registry.check(current).notices, path, consumer, :whole_position)

  prove one.suffers(:whole_position, proposed, path)
  prove every other in registry.reads_of(consumer) {
    not other.fails_at(proposed, path) and not other.suffers(:whole_position, current, path)
  }
}

proof fn only_a_variant_has_cases(
  registry: Registry,
  schema: Schema,
  consumer: Text,
  one: Read,
  path: FieldPath,
  name: Text,
) {
  require registry.reads_of(consumer).has(one), one.path.enters(path, name)
  require not schema.sends_variant_at(path)

  claim if schema.slots.get(path) is some(slot) {
    has_fault(registry.check(schema).breaks, path, consumer, :wrong_type(slot.kind.type_name()))
  }

  if registry.needs() returns needs {
    prove lists_need(needs, path, consumer, registry.reads_of(consumer))
    promise = entry_at(needs, path, consumer) else Promise {}
    prove if promise.allowed is :values(known) { promise.allowed.admits(:values(known)) }
    prove promise.allowed is not :values(_)
  }
}
