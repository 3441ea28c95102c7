// Consumers that a proposal newly affects, without breaking them.

part of fieldneeds

// The notices in `after` that aren't in `before`.
fn find_new_notices(before: ByField<Notice>, after: ByField<Notice>) -> ByField<Notice> {
  var new_notices: ByField<Notice> = Map()
  for path, affected in after {
    for consumer, notices in affected {
      earlier = before.get(path)?.get(consumer) else []
      old_names = fallback_names(earlier)
      for notice in notices {
        part = notice.new_part(earlier, old_names) else continue
        add_notice(edit new_notices, path, consumer, part)
      }
    }
  }

  new_notices
}

fn fallback_names(notices: [Notice]) -> Set<Text> {
  var found = Set<Text>()
  for notice in notices {
    if notice is :falls_back(names) { found.extend(names) }
  }

  found
}

// `old_names` has the fallback names of the `earlier` notices, which are taken one at a time.
fn Notice.new_part(self, earlier: [Notice], old_names: Set<Text>) -> Notice? {
  :falls_back(names) = self else return if earlier.has(self) { none } else { self }
  others = names.filter(name => not old_names.has(name))
  if others.is_empty() { none } else { :falls_back(others) }
}

fn add_dropped_names(
  edit notices: ByField<Notice>,
  consumers: Map<Text, List<Read>>,
  changes: Map<FieldPath, Map<Difference, List<Text>>>,
  breaks: ByField<Reason>,
) {
  for consumer, declared in consumers {
    for path, names in dropped_names(declared, changes) {
      if breaks.get(path) is some(broken) and broken.has(consumer) { continue }
      add_notice(edit notices, path, consumer, :no_longer_gets(names.keys().sorted()))
    }
  }
}

// The dropped names that a consumer lists at each position. A case that it reads, or reads inside,
// has a notice of its own.
fn dropped_names(
  declared: [Read],
  changes: Map<FieldPath, Map<Difference, List<Text>>>,
) -> Map<FieldPath, Set<Text>> {
  entered = entered_cases(declared)
  var dropped = Map<FieldPath, Set<Text>>()
  for one in declared {
    differences = changes.get(one.path) else continue
    var names = one.understands.names().filter(name => differences.has(:drops(name)))
    if entered.get(one.path) is some(cases) { names.retain(name => not cases.has(name)) }
    if not names.is_empty() { dropped.get_or_insert(one.path, Set()).extend(names) }
  }

  dropped
}

// The values or cases that are listed, with or without a fallback.
fn Understands.names(self) -> [Text] {
  match self {
    :values(names) | :values_or_other(names) | :cases(names) | :cases_or_other(names) => names
    :anything | :boolean | :integer | :number | :text => []
  }
}
