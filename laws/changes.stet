// Rules about what a change to the schema, or to the consumers, can and can't do.

part of fieldneeds

pub proof fn removing_an_unread_field_breaks_nobody(
  registry: Registry,
  before: Schema,
  after: Schema,
  field: FieldPath,
) {
  require after.removes(before, field)
  require registry.nobody_reads(field)

  claim every path: FieldPath, consumer: Text {
    registry.check(after).blames(path, consumer) == registry.check(before).blames(path, consumer)
  }
}

pub proof fn a_new_variant_breaks_only_readers_without_a_fallback(
  registry: Registry,
  before: Schema,
  after: Schema,
  position: FieldPath,
  name: Text,
  path: FieldPath,
  consumer: Text,
) {
  require after.adds_variant(before, position, name)

  claim if registry.check(after).blames(path, consumer)
      and not registry.check(before).blames(path, consumer) {
    any one in registry.reads_of(consumer) {
      one.has_no_fallback_at(position) or one.path.enters(position, name)
    }
  }

  prove every one in registry.reads_of(consumer) {
    if one.fails_at(after, path) and not one.fails_at(before, path) {
      one.has_no_fallback_at(position) or one.path.enters(position, name)
    }
  }
}

pub proof fn withdrawing_adds_no_obligation(registry: Registry, consumer: Text, path: FieldPath) {
  spec before = registry.obligations()
  spec after = registry.without(consumer).obligations()

  claim if after.has(path) { before.has(path) }
  claim if owed_at(after, path).is_required { owed_at(before, path).is_required }
  claim every kind: Kind {
    if owed_at(before, path).allowed.admits(kind) { owed_at(after, path).allowed.admits(kind) }
  }

  // Only a promise that rules nothing out admits a value of unknown type.
  prove if owed_at(before, path).allowed.admits(:anything) {
    owed_at(after, path).allowed.admits(:anything)
  }
}

// A claim can't call a method that edits its receiver.
fn Registry.without(self, consumer: Str) -> Registry {
  var remaining = copy self
  _ = remaining.withdraw(consumer)
  remaining
}

pub proof fn the_obligations_are_just_enough(registry: Registry, schema: Schema) {
  claim registry.check(schema).is_safe()
    == every path, obligation in registry.obligations() { schema.keeps(path, obligation.promise) }

  // A read that fails is owed a promise that the schema doesn't keep.
  prove every path: FieldPath, consumer: Text {
    if registry.check(schema).blames(path, consumer) {
      registry.obligations().get(path) is some(obligation)
        and not schema.keeps(path, obligation.promise)
    }
  }

  // And a promise that it doesn't keep is owed to a read that fails.
  prove every path, obligation in registry.obligations() {
    schema.keeps(path, obligation.promise) or any _, declared in registry.consumers {
      any one in declared { one.fails_at(schema, path) }
    }
  } by {
    prove obligation.promise.serves(registry, path)
  }
}

pub proof fn a_free_change_breaks_nobody(
  registry: Registry,
  before: Schema,
  after: Schema,
  position: FieldPath,
  change: Change,
  name: Text,
  path: FieldPath,
  consumer: Text,
) {
  require after.makes(change, before, position, name)
  require every one in registry.reads_of(consumer) {
    change is not :add_variant or not one.path.enters(position, name)
  }

  claim if is_listed(registry.check(before).free, position, change)
      and registry.check(after).blames(path, consumer) {
    registry.check(before).blames(path, consumer)
  }

  if registry.reads_of(consumer).first_where(one => one.fails_at(after, path)) is some(failing) {
    free_change_for_one_read(failing, before, after, position, change, name, path)
  }
}

pub proof fn a_free_case_breaks_nobody_unless_it_is_named(
  registry: Registry,
  before: Schema,
  after: Schema,
  position: FieldPath,
  name: Text,
  path: FieldPath,
  consumer: Text,
) {
  require before.lacks_case(position, name), after.makes(:add_variant, before, position, name)

  claim if is_listed(registry.check(before).free, position, :add_variant)
      and not is_named(registry.check(before).already_read, position, name)
      and registry.check(after).blames(path, consumer) {
    registry.check(before).blames(path, consumer)
  }

  if not anybody_enters(registry.consumers, position, name) {
    a_free_change_breaks_nobody(
      registry, before, after, position, :add_variant, name, path, consumer,
    )
  }
}

proof fn free_change_for_one_read(
  one: Read,
  before: Schema,
  after: Schema,
  position: FieldPath,
  change: Change,
  name: Text,
  path: FieldPath,
) {
  require after.makes(change, before, position, name)
  require change is not :add_variant or not one.path.enters(position, name)

  claim if one.withstands(position, change) and one.fails_at(after, path) {
    one.fails_at(before, path)
  }

  // A read that goes further would need a particular kind of value here.
  prove if one.accepts(position, :anything) and one.visits(position) {
    one.path.steps.size == position.steps.size
  }
}

spec fn Read.has_no_fallback_at(self, position: FieldPath) -> Bool {
  @path == position and @understands is :values(_) | :cases(_)
}
