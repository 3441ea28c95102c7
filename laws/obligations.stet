// Rules about what the producer must keep promising.

part of fieldneeds

pub proof fn the_obligations_are_just_enough(registry: Registry, schema: Schema) {
  claim registry.check(schema).is_safe()
    == every path, obligation in registry.obligations() { schema.keeps(path, obligation.promise) }

  // A read that fails is owed a promise that the schema doesn't keep.
  prove every path: FieldPath, consumer: Text {
    if registry.check(schema).blames(path, consumer) {
      registry.obligations().get(path) is some(obligation)
        and not schema.keeps(path, obligation.promise)
    }
  }

  // And a promise that it doesn't keep is owed to a read that fails.
  prove every path, obligation in registry.obligations() {
    schema.keeps(path, obligation.promise) or any _, declared in registry.consumers {
      any one in declared { one.fails_at(schema, path) }
    }
  } by {
    prove obligation.promise.serves(registry, path)
  }
}

pub proof fn withdrawing_adds_no_obligation(registry: Registry, consumer: Text, path: FieldPath) {
  spec before = registry.obligations()
  spec after = registry.without(consumer).obligations()

  claim if after.has(path) { before.has(path) }
  claim if owed_at(after, path).is_required { owed_at(before, path).is_required }
  claim every kind: Kind {
    if owed_at(before, path).allowed.admits(kind) { owed_at(after, path).allowed.admits(kind) }
  }

  // Only a promise that rules nothing out admits a value of unknown type.
  prove if owed_at(before, path).allowed.admits(:anything) {
    owed_at(after, path).allowed.admits(:anything)
  }
}

// A claim can't call a method that edits its receiver.
fn Registry.without(self, consumer: Str) -> Registry {
  var remaining = copy self
  _ = remaining.withdraw(consumer)
  remaining
}
