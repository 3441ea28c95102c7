// Rules about what a change to the schema, or to the consumers, can and can't do.

part of fieldneeds

pub proof fn removing_an_unread_field_breaks_nobody(
  registry: Registry,
  before: Schema,
  after: Schema,
  field: FieldPath,
) {
  require after.removes(before, field)
  require every _, declared in registry.consumers {
    every one in declared { not one.visits(field) }
  }

  claim every path: FieldPath, consumer: Text {
    registry.check(after).blames(path, consumer) == registry.check(before).blames(path, consumer)
  }
}

pub proof fn a_new_variant_breaks_only_readers_without_a_fallback(
  registry: Registry,
  before: Schema,
  after: Schema,
  position: FieldPath,
  name: Text,
  path: FieldPath,
  consumer: Text,
) {
  require after.adds_variant(before, position, name)

  claim if registry.check(after).blames(path, consumer)
      and not registry.check(before).blames(path, consumer) {
    any one in registry.reads_of(consumer) {
      one.has_no_fallback_at(position) or one.path.enters(position, name)
    }
  }

  prove every one in registry.reads_of(consumer) {
    if one.fails_at(after, path) and not one.fails_at(before, path) {
      one.has_no_fallback_at(position) or one.path.enters(position, name)
    }
  } by {
    new_variant_for_one_read(one, before, after, position, name, path)
  }
}

proof fn new_variant_for_one_read(
  one: Read,
  before: Schema,
  after: Schema,
  position: FieldPath,
  name: Text,
  path: FieldPath,
) {
  require after.adds_variant(before, position, name)

  claim if one.fails_at(after, path) and not one.fails_at(before, path) {
    one.has_no_fallback_at(position) or one.path.enters(position, name)
  }
}

pub proof fn withdrawing_adds_no_obligation(registry: Registry, consumer: Text, path: FieldPath) {
  spec before = registry.obligations()
  spec after = registry.without(consumer).obligations()

  claim if after.has(path) { before.has(path) }
  claim if owed_at(after, path).is_required { owed_at(before, path).is_required }
  claim every kind: Kind {
    if owed_at(before, path).allowed.admits(kind) { owed_at(after, path).allowed.admits(kind) }
  }

  // Only a promise that rules nothing out admits a value of unknown type.
  prove if owed_at(before, path).allowed.admits(:anything) {
    owed_at(after, path).allowed.admits(:anything)
  }
}

// A claim can't call a method that edits its receiver.
fn Registry.without(self, consumer: Str) -> Registry {
  var remaining = copy self
  _ = remaining.withdraw(consumer)
  remaining
}

pub proof fn the_obligations_are_just_enough(registry: Registry, schema: Schema) {
  claim registry.check(schema).is_safe()
    == every path, obligation in registry.obligations() { schema.keeps(path, obligation.promise) }
}

spec fn Read.has_no_fallback_at(self, position: FieldPath) -> Bool {
  @path == position and @understands is :values(_) | :cases(_)
}

spec fn FieldPath.is_within(self, outer: FieldPath) -> Bool { outer.steps.is_prefix_of(@steps) }

// The path leads into the case `name` of the variant at `position`.
spec fn FieldPath.enters(self, position: FieldPath, name: Text) -> Bool {
  @is_within(position)
    and @steps.get(position.steps.size) is some(:case(entered))
    and entered == name
}

spec fn Schema.agrees_at(self, other: Schema, path: FieldPath) -> Bool {
  identical(@slots.get(path), other.slots.get(path))
}

spec fn Schema.removes(self, before: Schema, field: FieldPath) -> Bool {
  every path: FieldPath {
    if path.is_within(field) { not @slots.has(path) } else { @agrees_at(before, path) }
  }
}

// The new case may have any payload.
spec fn Schema.adds_variant(self, before: Schema, position: FieldPath, name: Text) -> Bool {
  was = before.slots.get(position) else return false
  now = @slots.get(position) else return false
  has_one_more = match (was.kind, now.kind) {
    (:values(fewer), :values(more)) | (:variant(fewer), :variant(more)) => every other: Text {
      more.has(other) == (fewer.has(other) or other == name)
    }
    else => false
  }

  has_one_more and now.is_optional == was.is_optional and every path: FieldPath {
    path == position or path.enters(position, name) or @agrees_at(before, path)
  }
}
