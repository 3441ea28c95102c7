// The consumers of one record, and what the producer owes them.

part of fieldneeds

pub type Registry { pub readonly consumers: Map<Text, List<Read>> }

pub fn Registry.new() -> Registry { Registry { consumers: Map() } }

// Sets all that a consumer reads, in place of anything that it declared before.
pub fn Registry.declare(edit self, consumer: Str, take declared: List<Read>) {
  @consumers[consumer] = declared
}

// Returns false if there was no such consumer.
pub fn Registry.withdraw(edit self, consumer: Str) -> Bool {
  was_declared = @consumers.has(consumer)
  @consumers.retain((name, _) => name != consumer)  // This keeps the others in order.
  was_declared
}

// For each position that's read or passed through, who does so, and what each of them needs.
pub fn Registry.needs(self) -> Map<FieldPath, Map<Text, Promise>> {
  var needs = Map<FieldPath, Map<Text, Promise>>()
  for consumer, declared in @consumers {
    for path, promise in promises_for(declared) {
      needs.get_or_insert(path, Map())[consumer] = promise
    }
  }

  needs
}

pub data Obligation { promise: Promise, owed_to: List<Text> }

// The least that the producer must keep promising, for each position where that's anything at all.
//
// An obligation inside a case stays even if another consumer rules that case out. Otherwise it
// would appear when that other consumer withdrew.
pub fn Registry.obligations(self) -> Map<FieldPath, Obligation> {
  var obligations = Map<FieldPath, Obligation>()
  for path, readers in @needs() {
    obligation = combined(readers)
    if not obligation.owed_to.is_empty() { obligations[path] = obligation }
  }

  obligations
}

fn combined(readers: Map<Text, Promise>) -> Obligation {
  var promise = Promise {}, owed_to = List<Text>()
  for consumer, needed in readers {
    if needed.is_empty() { continue }
    promise = promise.joined_with(needed)
    owed_to.push(consumer)
  }

  Obligation { promise, owed_to }
}
