// Consumers that a schema affects without breaking them.
//
// A tolerant consumer survives a renamed field or case, but silently stops getting its data. So
// does one that misspelled an optional path.

part of fieldneeds

// `never_sent` is for a field or a case that the consumer reads, and that the schema doesn't have.
// `falls_back` has the values or cases that would go to its fallback, and `open_text` means that
// any text could.
pub type Notice = never_sent | falls_back(List<Text>) | open_text

fn find_notices(
  consumers: Map<Text, List<Read>>,
  schema: Schema,
  breaks: Map<FieldPath, Map<Text, List<Reason>>>,
) -> Map<FieldPath, Map<Text, List<Notice>>> {
  var notices = Map<FieldPath, Map<Text, List<Notice>>>()
  for consumer, declared in consumers {
    for one in declared {
      (path, notice) = one.notice(schema) else continue
      if breaks.get(path) is some(broken) and broken.has(consumer) { continue }
      _ = notices.get_or_insert(path, Map()).get_or_insert(consumer, []).push_unique(notice)
    }
  }

  notices
}

// Follows this read as far as the schema lets it go.
fn Read.notice(self, schema: Schema) -> (FieldPath, Notice)? {
  for depth, step in @path.steps {
    outer = try schema.slots.get(@path.first_steps(depth))
    if not step.container().admits(outer.kind) { return none }

    inner = @path.first_steps(depth + 1)
    if not schema.slots.has(inner) { return (inner, :never_sent) }
  }

  slot = try schema.slots.get(@path)
  (@path, try @understands.fallback_use(slot.kind))
}

fn Understands.fallback_use(self, kind: Kind) -> Notice? {
  match (self, kind) {
    (:values_or_other(_), :text) => :open_text
    (:values_or_other(known), :values(sent)) | (:cases_or_other(known), :variant(sent)) => {
      others = sent.difference(Set.of(known))
      if others.is_empty() { none } else { :falls_back(others.into_list()) }
    }
    else => none
  }
}
