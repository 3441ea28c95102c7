// The consumers of one record, and what the producer owes them.

part of fieldneeds

pub type Registry { pub readonly consumers: Map<Text, List<Read>> }

pub fn Registry.new() -> Registry { Registry { consumers: Map() } }

// Sets all that a consumer reads, in place of anything that it declared before.
pub fn Registry.declare(edit self, consumer: Str, take declared: List<Read>) {
  claim identical(@consumers.get(consumer), some(old declared))
  claim every other: Text {
    other == consumer or identical(@consumers.get(other), (old @consumers).get(other))
  }

  @consumers[consumer] = declared
}

// Returns false if there was no such consumer.
pub fn Registry.withdraw(edit self, consumer: Str) -> Bool {
  claim result == (old @consumers).has(consumer) and not @consumers.has(consumer)
  claim every other: Text {
    other == consumer or identical(@consumers.get(other), (old @consumers).get(other))
  }

  was_declared = @consumers.has(consumer)
  @consumers.retain((name, _) => name != consumer)  // This keeps the others in order.
  was_declared
}

// The promise that each consumer needs, by position and then by consumer.
pub type Needs = Map<FieldPath, Map<Text, Promise>>

// For each position that's read or passed through, who does so, and what each of them needs.
pub fn Registry.needs(self) -> Needs {
  claim every path: FieldPath, consumer: Text {
    lists_need(result, path, consumer, @reads_of(consumer))
  }

  var needs: Needs = Map()
  for consumer, declared in @consumers {
    invariant every path: FieldPath, name: Text {
      if _rest.has(name) {
        entry_at(needs, path, name) is none
      } else {
        lists_need(needs, path, name, @reads_of(name))
      }
    }

    add_needs(edit needs, consumer, promises_for(declared))
  }

  needs
}

spec fn lists_need(needs: Needs, path: FieldPath, consumer: Text, declared: [Read]) -> Bool {
  need = entry_at(needs, path, consumer)
  (need is not none) == (any one in declared { one.visits(path) })
    and (need else Promise {}).sums_up(declared, path)
}

fn add_needs(edit needs: Needs, consumer: Text, promises: Map<FieldPath, Promise>) {
  claim every path: FieldPath, name: Text {
    identical(
      entry_at(needs, path, name),
      if name == consumer and promises.has(path) {
        promises.get(path)
      } else {
        entry_at(old needs, path, name)
      },
    )
  }

  for path, promise in promises {
    invariant every at: FieldPath, name: Text {
      identical(
        entry_at(needs, at, name),
        if name == consumer and promises.has(at) and not _rest.has(at) {
          promises.get(at)
        } else {
          entry_at(old needs, at, name)
        },
      )
    }

    needs.get_or_insert(path, Map())[consumer] = promise
  }
}

pub data Obligation { promise: Promise, owed_to: List<Text> }

// The least that the producer must keep promising, for each position where that's anything at all.
//
// An obligation inside a case stays even if another consumer rules that case out. Otherwise it
// would appear when that other consumer withdrew.
pub fn Registry.obligations(self) -> Map<FieldPath, Obligation> {
  claim every path: FieldPath { owed_at(result, path).serves(self, path) }
  claim every _, obligation in result { not obligation.promise.is_empty() }
  claim every path: FieldPath { is_owed_to_its_readers(result, self, path) }

  needs = @needs()
  var obligations = Map<FieldPath, Obligation>()
  for path, readers in needs {
    invariant every at: FieldPath {
      if _rest.has(at) { not obligations.has(at) } else { combines(obligations, needs, at) }
    }

    obligation = combined(readers)
    if not obligation.owed_to.is_empty() { obligations[path] = obligation }
  }

  prove every path: FieldPath {
    owed_at(obligations, path).serves(self, path)
      and is_owed_to_its_readers(obligations, self, path)
  } by {
    combined_needs_serve_the_reads(self, needs, obligations, path)
  }

  obligations
}

// What's listed at this position is just what its readers need, and is owed to those that need
// something.
spec fn combines(obligations: Map<FieldPath, Obligation>, needs: Needs, path: FieldPath) -> Bool {
  readers = needs.get(path) else return not obligations.has(path)
  promise = owed_at(obligations, path)
  promise.is_required == (any _, needed in readers { needed.is_required })
    and (every kind: Kind {
      promise.allowed.admits(kind) == every _, needed in readers { needed.allowed.admits(kind) }
    })
    and every consumer: Text {
      is_owed(obligations, path, consumer)
        == (readers.get(consumer) is some(needed) and not needed.is_empty())
    }
}

fn combined(readers: Map<Text, Promise>) -> Obligation {
  claim result.promise.is_required == any _, needed in readers { needed.is_required }
  claim every kind: Kind {
    result.promise.allowed.admits(kind)
      == every _, needed in readers { needed.allowed.admits(kind) }
  }

  claim result.owed_to.is_empty() == result.promise.is_empty()
  claim every consumer: Text {
    result.owed_to.has(consumer)
      == (readers.get(consumer) is some(needed) and not needed.is_empty())
  }

  var promise = Promise {}, owed_to = List<Text>()
  for consumer, needed in readers {
    if needed.is_empty() { continue }
    promise.join(needed)
    owed_to.push(consumer)
  }

  Obligation { promise, owed_to }
}
