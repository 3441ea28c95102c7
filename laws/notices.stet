// Rules that keep a report from misleading a producer about the consumers that don't break.

part of fieldneeds

pub proof fn nobody_falls_back_for_a_case_that_it_reads(
  registry: Registry,
  schema: Schema,
  consumer: Text,
  one: Read,
  position: FieldPath,
  name: Text,
) {
  require registry.reads_of(consumer).has(one), one.path.enters(position, name)

  claim not has_notice(registry.check(schema).notices, position, consumer, :fallback_name(name))
}

pub proof fn a_removal_names_those_that_would_go_without(
  registry: Registry,
  before: Schema,
  after: Schema,
  impact: Impact,
  consumer: Text,
) {
  require impact.change is :remove, after.removes(before, impact.path)

  claim if registry.impacts(before).has(impact) {
    impact.still_read_by.has(consumer)
      == has_notice(registry.check(after).notices, impact.path, consumer, :whole_position)
  }

  claim if registry.impacts(before).has(impact) {
    not (impact.still_read_by.has(consumer) and impact.breaks.has(consumer))
  }

  if before.offers(impact.path, :remove) {
    a_removal_for_one_consumer(registry.reads_of(consumer), before, after, impact.path)
  }
}

pub proof fn a_free_removal_names_those_that_would_go_without(
  registry: Registry,
  before: Schema,
  after: Schema,
  field: FieldPath,
  consumer: Text,
) {
  require after.removes(before, field)

  claim is_named(registry.check(before).still_read_by, field, consumer)
    == (is_listed(registry.check(before).free, field, :remove)
      and has_notice(registry.check(after).notices, field, consumer, :whole_position))

  if before.offers(field, :remove) {
    a_removal_for_one_consumer(registry.reads_of(consumer), before, after, field)
  }
}

proof fn a_removal_for_one_consumer(
  declared: [Read],
  before: Schema,
  after: Schema,
  field: FieldPath,
) {
  require before.offers(field, :remove), after.removes(before, field)

  claim every one in declared { one.fails_at(after, field) == one.demands(field) }
  claim every one in declared {
    one.suffers(:whole_position, after, field) == one.visits(field)
  }
}
