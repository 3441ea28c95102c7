// Testing a proposed schema against the consumers.

part of fieldneeds

// What's found at each position, for each consumer.
pub type ByField<T> = Map<FieldPath, Map<Text, List<T>>>

pub data Report {
  // For each position at fault, the consumers that break there, and why.
  breaks: ByField<Reason>,
  // The same for consumers that don't break at a position, but go without it or use their fallback.
  notices: ByField<Notice>,
  // For each position in the schema, the further changes that would break nobody, if there are any.
  free: Map<FieldPath, List<Change>>,
  // For each field that's free to remove, the consumers that would go without it, in order of name,
  // if there are any.
  still_read_by: Map<FieldPath, List<Text>> = Map(),
  // The fields that are free to remove and have positions inside, where any change is free too.
  free_inside: Set<FieldPath> = Set(),
  // For each variant that's free to gain a case, the cases that it lacks and that somebody reads or
  // reads inside, in order of name, if there are any.
  already_read: Map<FieldPath, List<Text>> = Map(),
}

pub fn Report.is_safe(self) -> Bool { @breaks.is_empty() }

// Each consumer that breaks anywhere, in order of name.
pub fn Report.broken_consumers(self) -> List<Text> {
  claim every consumer: Text {
    result.has(consumer) == any _, consumers in @breaks { consumers.has(consumer) }
  }

  claim every at in 1..result.size { result[at - 1] < result[at] }

  var names = Set<Text>()
  for _, consumers in @breaks {
    invariant every name: Text {
      names.has(name) == any path, blamed in @breaks { not _rest.has(path) and blamed.has(name) }
    }

    names.extend(consumers.keys())
  }

  names.into_list().sorted()
}

pub fn Registry.check(self, proposed: Schema) -> Report {
  claim every path: FieldPath, consumer: Text {
    result.blames(path, consumer) == any one in @reads_of(consumer) { one.fails_at(proposed, path) }
  }

  claim @needs() returns _ and are_faults_of(result.breaks, proposed, @needs())
  claim result.is_safe()
    == every path: FieldPath, consumer: Text { not result.blames(path, consumer) }

  claim every path: FieldPath, change: Change {
    is_listed(result.free, path, change)
      == (proposed.offers(path, change)
        and every consumer: Text { all_withstand(@reads_of(consumer), path, change) })
  }

  claim every path: FieldPath, consumer: Text, loss: Loss {
    has_notice(result.notices, path, consumer, loss)
      == (not result.blames(path, consumer)
        and consumer_suffers(@reads_of(consumer), loss, proposed, path))
  }

  claim every _, readers in result.still_read_by {
    is_ascending(readers) and not readers.is_empty()
  }

  claim every path: FieldPath, consumer: Text {
    is_named(result.still_read_by, path, consumer)
      == (is_listed(result.free, path, :remove) and can_do_without(@reads_of(consumer), path))
  }

  claim every field: FieldPath {
    result.free_inside.has(field)
      == (is_listed(result.free, field, :remove)
        and is_open_to_cases(result.free, proposed, field)
        and proposed.has_child_of(field)
        and not @relies_on_child_of(proposed, field))
  }

  claim every _, cases in result.already_read { is_ascending(cases) and not cases.is_empty() }
  claim every path: FieldPath, name: Text {
    is_named(result.already_read, path, name)
      == (is_listed(result.free, path, :add_variant)
        and proposed.lacks_case(path, name)
        and anybody_enters(@consumers, path, name))
  }

  needs = @needs()
  proof needs_decide_who_withstands(self, needs)
  proof needs_decide_who_remains(self, needs)
  proof needs_decide_what_is_needed_inside(self, needs, proposed)
  breaks = find_breaks(needs, proposed)
  prove breaks.is_empty()
    or entry_at(breaks, breaks.key_at(0), breaks.value_at(0).key_at(0)) is not none
  notices = find_notices(@consumers, proposed, breaks)
  free = find_free(needs, proposed)
  still_read_by = find_still_read(needs, free)
  free_inside = find_free_inside(needs, proposed, free)
  already_read = find_already_read(@consumers, proposed, free)
  Report { breaks, notices, free, still_read_by, free_inside, already_read }
}
