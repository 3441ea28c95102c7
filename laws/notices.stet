// Rules that keep a report from misleading a producer about the consumers that don't break.

part of fieldneeds

pub proof fn nobody_falls_back_for_a_case_that_it_reads(
  registry: Registry,
  schema: Schema,
  consumer: Text,
  one: Read,
  position: FieldPath,
  name: Text,
) {
  require registry.reads_of(consumer).has(one), one.path.enters(position, name)

  claim not is_noted(registry.check(schema).notices, position, consumer, :name(name))
}
