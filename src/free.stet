// The changes that would break nobody.

part of fieldneeds

fn find_free(needs: Needs, schema: Schema) -> Map<FieldPath, List<Change>> {
  claim every path: FieldPath, change: Change {
    is_listed(result, path, change) == is_free(needs, schema, path, change)
  }

  var free = Map<FieldPath, List<Change>>()
  for path, slot in schema.slots {
    invariant every at: FieldPath, change: Change {
      is_listed(free, at, change) == (not _rest.has(at) and is_free(needs, schema, at, change))
    }

    changes = free_changes(needs, path, slot)
    if not changes.is_empty() { free[path] = changes }
  }

  free
}

spec fn is_free(needs: Needs, schema: Schema, path: FieldPath, change: Change) -> Bool {
  schema.offers(path, change) and all_survive(needs, path, change)
}

fn free_changes(needs: Needs, path: FieldPath, slot: Slot) -> List<Change> {
  claim every change: Change {
    result.has(change) == (change.applies_to(path, slot) and all_survive(needs, path, change))
  }

  possible_changes(path, slot).filter(change => broken_by(needs, path, change).is_empty())
}
