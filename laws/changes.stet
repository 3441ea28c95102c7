// Rules about what a change to the schema can and can't do.

part of fieldneeds

pub proof fn removing_an_unread_field_breaks_nobody(
  registry: Registry,
  before: Schema,
  after: Schema,
  field: FieldPath,
) {
  require after.removes(before, field)
  require registry.nobody_reads(field)

  claim every path: FieldPath, consumer: Text {
    registry.check(after).blames(path, consumer) == registry.check(before).blames(path, consumer)
  }
}

pub proof fn a_new_variant_breaks_only_readers_without_a_fallback(
  registry: Registry,
  before: Schema,
  after: Schema,
  position: FieldPath,
  name: Text,
  path: FieldPath,
  consumer: Text,
) {
  require after.adds_variant(before, position, name)

  claim if registry.check(after).blames(path, consumer)
      and not registry.check(before).blames(path, consumer) {
    any one in registry.reads_of(consumer) {
      one.has_no_fallback_at(position) or one.path.enters(position, name)
    }
  }

  prove every one in registry.reads_of(consumer) {
    if one.fails_at(after, path) and not one.fails_at(before, path) {
      one.has_no_fallback_at(position) or one.path.enters(position, name)
    }
  }
}

spec fn Read.has_no_fallback_at(self, position: FieldPath) -> Bool {
  @path == position and @understands is :values(_) | :cases(_)
}

pub proof fn a_free_change_breaks_nobody(
  registry: Registry,
  before: Schema,
  after: Schema,
  position: FieldPath,
  change: Change,
  name: Text,
  path: FieldPath,
  consumer: Text,
) {
  require after.makes(change, before, position, name)
  require every one in registry.reads_of(consumer) {
    change is not :add_variant or not one.path.enters(position, name)
  }

  claim if is_listed(registry.check(before).free, position, change)
      and registry.check(after).blames(path, consumer) {
    registry.check(before).blames(path, consumer)
  }

  if registry.reads_of(consumer).first_where(one => one.fails_at(after, path)) is some(failing) {
    free_change_for_one_read(failing, before, after, position, change, name, path)
  }
}

pub proof fn a_free_case_breaks_nobody_unless_it_is_named(
  registry: Registry,
  before: Schema,
  after: Schema,
  position: FieldPath,
  name: Text,
  path: FieldPath,
  consumer: Text,
) {
  require before.lacks_case(position, name), after.makes(:add_variant, before, position, name)

  claim if is_listed(registry.check(before).free, position, :add_variant)
      and not is_named(registry.check(before).already_read, position, name)
      and registry.check(after).blames(path, consumer) {
    registry.check(before).blames(path, consumer)
  }

  if not anybody_enters(registry.consumers, position, name) {
    a_free_change_breaks_nobody(
      registry, before, after, position, :add_variant, name, path, consumer,
    )
  }
}

proof fn free_change_for_one_read(
  one: Read,
  before: Schema,
  after: Schema,
  position: FieldPath,
  change: Change,
  name: Text,
  path: FieldPath,
) {
  require after.makes(change, before, position, name)
  require change is not :add_variant or not one.path.enters(position, name)

  claim if one.withstands(position, change) and one.fails_at(after, path) {
    one.fails_at(before, path)
  }

  // A read that goes further would need a particular kind of value here.
  prove if one.accepts(position, :anything) and one.visits(position) {
    one.path.steps.size == position.steps.size
  }
}
