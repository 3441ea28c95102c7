// The cases that somebody reads before they're sent, which "add variant" has to warn of.

part of fieldneeds

fn find_already_read(
  consumers: Map<Text, List<Read>>,
  schema: Schema,
  free: Map<FieldPath, List<Change>>,
) -> Map<FieldPath, List<Text>> {
  claim every _, cases in result { is_ascending(cases) and not cases.is_empty() }
  claim every path: FieldPath, name: Text {
    is_named(result, path, name)
      == (is_listed(free, path, :add_variant)
        and schema.lacks_case(path, name)
        and anybody_enters(consumers, path, name))
  }

  var entered: EnteredCases = Map()
  for _, declared in consumers {
    invariant every at: FieldPath, name: Text {
      is_entered(entered, at, name) == any consumer, done in consumers {
        not _rest.has(consumer) and consumer_enters(done, at, name)
      }
    }

    add_entered_cases(edit entered, declared)
  }

  var already_read = Map<FieldPath, List<Text>>()
  for path, cases in entered {
    invariant every at: FieldPath, name: Text {
      is_named(already_read, at, name)
        == (not _rest.has(at)
          and is_listed(free, at, :add_variant)
          and schema.lacks_case(at, name)
          and is_entered(entered, at, name))
    }

    changes = free.get(path) else continue
    unsent = schema.unsent_cases(path, cases)
    if changes.has(:add_variant) and not unsent.is_empty() { already_read[path] = unsent }
  }

  already_read
}
