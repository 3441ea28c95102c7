// Terms for what the producer owes, and to whom.

part of fieldneeds

// The promise is what all the consumers together need of this position, and no more.
pub spec fn Promise.serves(self, registry: Registry, path: FieldPath) -> Bool {
  @is_required == (any _, declared in registry.consumers {
    any one in declared { one.demands(path) }
  })
    and every kind: Kind {
      @allowed.admits(kind) == every _, declared in registry.consumers {
        every one in declared { one.accepts(path, kind) }
      }
    }
}

// What's owed at a position, which is the empty promise if no obligation is listed.
pub spec fn owed_at(obligations: Map<FieldPath, Obligation>, path: FieldPath) -> Promise {
  obligations.get(path)?.promise else Promise {}
}

pub spec fn is_owed(
  obligations: Map<FieldPath, Obligation>,
  path: FieldPath,
  consumer: Text,
) -> Bool {
  obligations.get(path) is some(obligation) and obligation.owed_to.has(consumer)
}

// It's owed to just those that need the field to be there, or need a particular type.
pub spec fn is_owed_to_its_readers(
  obligations: Map<FieldPath, Obligation>,
  registry: Registry,
  path: FieldPath,
) -> Bool {
  every consumer: Text {
    is_owed(obligations, path, consumer) == any one in registry.reads_of(consumer) {
      one.demands(path) or not one.accepts(path, :anything)
    }
  }
}
