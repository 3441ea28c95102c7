// Consumers that a schema affects without breaking them.
//
// A tolerant consumer survives a renamed field or case, but silently stops getting its data. So
// does one that misspelled an optional path.

part of fieldneeds

// `never_sent` is for a field or a case that the consumer reads, and that the schema doesn't have.
// `falls_back` has the values or cases that would go to its fallback, and `open_text` means that
// any text could. Only a comparison gives `no_longer_gets`, for names that it lists and that are
// lost, which means dropped, or left out when text becomes an enumeration.
pub type Notice = never_sent | falls_back(List<Text>) | open_text | no_longer_gets(List<Text>)

fn find_notices(
  consumers: Map<Text, List<Read>>,
  schema: Schema,
  breaks: ByField<Reason>,
) -> ByField<Notice> {
  claim every path: FieldPath, consumer: Text, loss: Loss {
    has_notice(result, path, consumer, loss)
      == (entry_at(breaks, path, consumer) is none
        and consumer_suffers(consumers.get(consumer) else [], loss, schema, path))
  }

  var notices: ByField<Notice> = Map()
  for consumer, declared in consumers {
    invariant every path: FieldPath, name: Text, loss: Loss {
      has_notice(notices, path, name, loss)
        == (not _rest.has(name)
          and entry_at(breaks, path, name) is none
          and consumer_suffers(consumers.get(name) else [], loss, schema, path))
    }

    add_consumer_notices(
      edit notices,
      consumer,
      distinct_notices(consumer, declared, schema, breaks),
    )
  }

  notices
}

// Several reads can give the same notice. A consumer may have thousands of notices at a position,
// so a Set finds the repeats.
fn distinct_notices(
  consumer: Text,
  declared: [Read],
  schema: Schema,
  breaks: ByField<Reason>,
) -> Map<FieldPath, Set<Notice>> {
  claim every path: FieldPath, loss: Loss {
    is_collected(result, path, loss)
      == (entry_at(breaks, path, consumer) is none
        and consumer_suffers(declared, loss, schema, path))
  }

  entered = entered_cases(declared)
  var found = Map<FieldPath, Set<Notice>>()
  for at, one in declared {
    invariant every path: FieldPath, loss: Loss {
      is_collected(found, path, loss)
        == (entry_at(breaks, path, consumer) is none
          and not is_spared(entered, path, loss)
          and any done in declared[..at] { done.suffers(loss, schema, path) })
    }

    (path, notice) = one.notice(schema, entered) else continue
    if breaks.get(path) is some(broken) and broken.has(consumer) { continue }
    found.get_or_insert(path, Set()).put(notice)
  }

  found
}

// The loss is among those that have been found for one consumer.
spec fn is_collected(found: Map<FieldPath, Set<Notice>>, path: FieldPath, loss: Loss) -> Bool {
  found.get(path) is some(notices) and any notice in notices { notice.tells_of(loss) }
}

// A consumer has its own code for a case that it enters, so that never reaches its fallback.
spec fn is_spared(entered: EnteredCases, path: FieldPath, loss: Loss) -> Bool {
  loss is :fallback_name(name) and is_entered(entered, path, name)
}

// The notices are moved, since they can be most of a report's memory.
fn add_consumer_notices(
  edit notices: ByField<Notice>,
  consumer: Text,
  take found: Map<FieldPath, Set<Notice>>,
) {
  claim every at: FieldPath, name: Text, loss: Loss {
    has_notice(notices, at, name, loss)
      == (has_notice(old notices, at, name, loss)
        or (name == consumer and is_collected(old found, at, loss)))
  }

  pairs = found.into_list()
  spec all_pairs = pairs
  for done, (path, distinct) in take pairs {
    invariant every at: FieldPath, name: Text, loss: Loss {
      has_notice(notices, at, name, loss)
        == (has_notice(old notices, at, name, loss)
          or (name == consumer
            and is_collected(old found, at, loss)
            and any pair in all_pairs[..done] { pair.0 == at }))
    }

    add_notices_at(edit notices, path, consumer, distinct.into_list())
  }
}

fn add_notices_at(
  edit notices: ByField<Notice>,
  path: FieldPath,
  consumer: Text,
  take more: List<Notice>,
) {
  claim every at: FieldPath, name: Text, loss: Loss {
    has_notice(notices, at, name, loss)
      == (has_notice(old notices, at, name, loss)
        or (at == path and name == consumer and some_notice_tells_of(old more, loss)))
  }

  notices.get_or_insert(path, Map()).get_or_insert(consumer, []).append(more)
}

// Follows this read as far as the schema lets it go.
fn Read.notice(self, schema: Schema, entered: EnteredCases) -> (FieldPath, Notice)? {
  claim every path: FieldPath, loss: Loss {
    (@suffers(loss, schema, path) and not is_spared(entered, path, loss))
      == (result is some((at, notice)) and at == path and notice.tells_of(loss))
  }

  for depth, step in @path.steps {
    invariant depth == 0 or schema.slots.has(@path.first_steps(depth))
    invariant every path: FieldPath, loss: Loss {
      if @suffers(loss, schema, path) { path.steps.size > depth or path == @path }
    }

    prove every path: FieldPath, loss: Loss {
      if @suffers(loss, schema, path) {
        schema.slots.get(@path.first_steps(depth)) is some(slot)
          and step.leads_into(slot.kind)
          and (if path.steps.size == depth + 1 {
            path == @path.first_steps(depth + 1)
          } else {
            schema.slots.has(@path.first_steps(depth + 1))
          })
      }
    } by {
      if @suffers(loss, schema, path) {
        a_loss_is_reached(self, schema, loss, path, depth)
        a_loss_is_reached(self, schema, loss, path, depth + 1)
      }
    }

    outer = try schema.slots.get(@path.first_steps(depth))
    if not step.container().admits(outer.kind) { return none }

    inner = @path.first_steps(depth + 1)
    if not schema.slots.has(inner) { return (inner, :never_sent) }
  }

  slot = try schema.slots.get(@path)
  (@path, try @understands.fallback_use(slot.kind, entered.get(@path)))
}

fn Understands.fallback_use(self, kind: Kind, entered: read Set<Text>?) -> Notice? {
  match (self, kind) {
    (:values_or_other(_), :text) => :open_text
    (:values_or_other(known), :values(sent)) | (:cases_or_other(known), :variant(sent)) => {
      var others = sent.difference(Set.of(known)).into_list()
      if entered is some(cases) { others.retain(name => not cases.has(name)) }
      if others.is_empty() { none } else { :falls_back(others) }
    }
    else => none
  }
}
