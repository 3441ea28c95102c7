// What a comparison must never hide from a producer, and what it must never blame on one.

part of fieldneeds

// This is stated about real records, without any of the comparison's own terms.
pub proof fn a_consumer_that_could_read_before_is_named(
  registry: Registry,
  current: Shape,
  proposed: Shape,
  consumer: Text,
  one: Read,
  record: Value,
) {
  require every other in registry.reads_of(consumer) { not other.can_fail_on(current) }
  require registry.reads_of(consumer).has(one)
  require proposed.allows(record), not one.succeeds_on(record, 0)

  claim if Schema(current) returns was {
    if Schema(proposed) returns now {
      if registry.compare(was, now) returns comparison { comparison.warns_of(consumer) }
    }
  }

  if Schema(current) returns was {
    if Schema(proposed) returns now {
      if registry.compare(was, now) returns comparison {
        an_unreported_consumer_can_read_every_record(registry, proposed, consumer, one, record)
        prove every path: FieldPath { not registry.check(was).blames(path, consumer) } by {
          a_reported_consumer_fails_on_some_record(registry, current, path, consumer)
        }

        prove every path: FieldPath {
          if registry.check(now).blames(path, consumer) { comparison.warns_of(consumer) }
        } by {
          a_first_break_is_new(registry, was, now, path, consumer)
        }
      }
    }
  }
}

spec fn Comparison.warns_of(self, consumer: Text) -> Bool {
  not @is_safe()
    and (any path: FieldPath { entry_at(@new_breaks, path, consumer) is not none })
    and any position: FieldPath, difference: Difference {
      line_for(@changes, position, difference) is some(broken) and broken.has(consumer)
    }
}

proof fn a_first_break_is_new(
  registry: Registry,
  current: Schema,
  proposed: Schema,
  path: FieldPath,
  consumer: Text,
) {
  claim if registry.compare(current, proposed) returns comparison {
    if registry.check(current).clears(consumer)
        and registry.check(proposed).blames(path, consumer) {
      comparison.warns_of(consumer)
    }
  }

  if registry.compare(current, proposed) returns comparison {
    before = registry.check(current)
    after = registry.check(proposed)
    if before.clears(consumer) and after.blames(path, consumer) {
      needs = registry.needs()
      prove lists_need(needs, path, consumer, registry.reads_of(consumer))
      prove reaches(registry.consumers, path, consumer)
      promise = entry_at(needs, path, consumer) else Promise {}
      prove current.keeps(path, promise)
      fault = proposed.first_fault(path, promise)
      prove has_fault(after.breaks, path, consumer, fault)
      prove every at: FieldPath { entry_at(before.breaks, at, consumer) is none }
      prove not fault.is_old(before.breaks, path, consumer, proposed.narrows(current, path))
      prove has_fault(comparison.new_breaks, path, consumer, fault)
      each_new_break_has_one_cause(registry, current, proposed, path, consumer, fault)
    }
  }
}

spec fn Schema.first_fault(self, path: FieldPath, promise: Promise) -> Fault {
  claim @keeps(path, promise) or @fails_by(path, promise, result)

  slot = @slots.get(path) else return :missing
  if slot.is_optional and promise.is_required { return :optional }
  match (slot.kind, promise.allowed) {
    (:values(sent), :values(known)) | (:variant(sent), :cases(known)) =>
      :unknown_name(sent.keys().first_where(name => not known.has(name)) else "")
    else => :wrong_type(slot.kind.type_name())
  }
}

pub proof fn new_and_old_breaks_are_those_of_the_proposal(
  registry: Registry,
  current: Schema,
  proposed: Schema,
  path: FieldPath,
  consumer: Text,
  fault: Fault,
) {
  claim if registry.compare(current, proposed) returns comparison {
    is_new = has_fault(comparison.new_breaks, path, consumer, fault)
    is_old = has_fault(comparison.already_broken, path, consumer, fault)
    (is_new or is_old) == has_fault(registry.check(proposed).breaks, path, consumer, fault)
      and not (is_new and is_old)
  }
}

pub proof fn each_new_break_has_one_cause(
  registry: Registry,
  current: Schema,
  proposed: Schema,
  path: FieldPath,
  consumer: Text,
  fault: Fault,
) {
  claim if registry.compare(current, proposed) returns comparison {
    if has_fault(comparison.new_breaks, path, consumer, fault) {
      any position: FieldPath, cause: Difference {
        cause.is_sole_cause(position, path, fault, current, proposed)
          and line_for(comparison.changes, position, cause) is some(broken)
          and broken.has(consumer)
      }
    }
  }

  if registry.compare(current, proposed) returns comparison {
    if has_fault(comparison.new_breaks, path, consumer, fault) {
      before = registry.check(current).breaks
      a_new_fault_needs_a_change(
        registry,
        registry.needs(),
        before,
        current,
        proposed,
        path,
        consumer,
        fault,
      )

      a_change_accounts_for(fault, path, current, proposed)
      prove every position: FieldPath, cause: Difference {
        if cause.is_sole_cause(position, path, fault, current, proposed) {
          line_for(comparison.changes, position, cause) is some(broken) and broken.has(consumer)
        }
      } by {
        prove cause.explains_one_of(position, comparison.new_breaks, consumer)
      }
    }
  }
}

pub proof fn narrowing_gives_no_new_break(registry: Registry, current: Schema, proposed: Schema) {
  require every path: FieldPath, difference: Difference {
    if proposed.differs(current, path, difference) {
      difference is :made_required | :drops(_) or difference.narrows_a_type()
    }
  }

  claim if registry.compare(current, proposed) returns comparison { comparison.is_safe() }

  if registry.compare(current, proposed) returns comparison {
    prove every path: FieldPath, consumer: Text, fault: Fault {
      not has_fault(comparison.new_breaks, path, consumer, fault)
    } by {
      each_new_break_has_one_cause(registry, current, proposed, path, consumer, fault)
    }
  }
}
