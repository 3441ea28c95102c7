// A removal's remaining readers, which would go without the field and not break.

part of fieldneeds

fn find_still_read(needs: Needs, free: Map<FieldPath, List<Change>>) -> Map<FieldPath, List<Text>> {
  claim every _, readers in result { is_ascending(readers) and not readers.is_empty() }
  claim every path: FieldPath, consumer: Text {
    is_named(result, path, consumer)
      == (is_listed(free, path, :remove) and remains(needs, path, consumer))
  }

  var still_read = Map<FieldPath, List<Text>>()
  for path, changes in free {
    if not changes.has(:remove) { continue }
    readers = remaining_readers(needs, path)
    if not readers.is_empty() { still_read[path] = readers }
  }

  still_read
}

// The consumers that read a field, or anything inside it, and would survive its removal.
fn remaining_readers(needs: Needs, path: FieldPath) -> List<Text> {
  claim is_ascending(result)
  claim every consumer: Text { result.has(consumer) == remains(needs, path, consumer) }

  readers = needs.get(path) else return []
  readers.filter((_, promise) => promise.survives(:remove)).keys().sorted()
}

spec fn remains(needs: Needs, path: FieldPath, consumer: Text) -> Bool {
  entry_at(needs, path, consumer) is some(promise) and not promise.is_required
}
