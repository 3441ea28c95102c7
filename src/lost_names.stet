// The values and cases that a consumer lists, and that a proposal would stop sending.

part of fieldneeds

fn add_lost_names(
  edit notices: ByField<Notice>,
  consumers: Map<Text, List<Read>>,
  current: Schema,
  proposed: Schema,
  new_breaks: ByField<Reason>,
  old_breaks: ByField<Reason>,
) {
  claim every path: FieldPath, consumer: Text, loss: Loss {
    has_notice(notices, path, consumer, loss)
      == (has_notice(old notices, path, consumer, loss)
        or (hears_of_lost_names(new_breaks, old_breaks, path, consumer)
          and loses_listed_name(consumers.get(consumer) else [], current, proposed, path, loss)))
  }

  for consumer, declared in consumers {
    invariant every at: FieldPath, name: Text, loss: Loss {
      has_notice(notices, at, name, loss)
        == (has_notice(old notices, at, name, loss)
          or (not _rest.has(name)
            and hears_of_lost_names(new_breaks, old_breaks, at, name)
            and loses_listed_name(consumers.get(name) else [], current, proposed, at, loss)))
    }

    lost = lost_names(declared, current, proposed)
    spec before = notices
    for path, names in lost {
      invariant every at: FieldPath, name: Text, loss: Loss {
        has_notice(notices, at, name, loss)
          == (has_notice(before, at, name, loss)
            or (name == consumer
              and not _rest.has(at)
              and hears_of_lost_names(new_breaks, old_breaks, at, name)
              and loses_listed_name(declared, current, proposed, at, loss)))
      }

      if withholds_lost_names(new_breaks, old_breaks, path, consumer) { continue }

      notice = Notice.no_longer_gets(names.keys().sorted())
      prove every loss: Loss {
        notice.tells_of(loss) == loses_listed_name(declared, current, proposed, path, loss)
      }

      add_notices_at(edit notices, path, consumer, [notice])
    }
  }
}

fn withholds_lost_names(
  new_breaks: ByField<Reason>,
  old_breaks: ByField<Reason>,
  path: FieldPath,
  consumer: Text,
) -> Bool {
  claim result == not hears_of_lost_names(new_breaks, old_breaks, path, consumer)

  not faults_at(new_breaks, path, consumer).is_empty()
    or faults_at(old_breaks, path, consumer).any(fault => fault is :wrong_type(_))
}

spec fn loses_listed_name(
  declared: [Read],
  current: Schema,
  proposed: Schema,
  path: FieldPath,
  loss: Loss,
) -> Bool {
  loss is :lost_name(name)
    and name.size <= Size.max_items()  // A proof's text can be longer than any real name.
    and proposed.stops_sending(current, path, name)
    and only_list(declared, path, name)
}

// The names that a consumer lists at each position, and that would no longer be sent. A case that
// it reads, or reads inside, has a notice of its own.
fn lost_names(declared: [Read], current: Schema, proposed: Schema) -> Map<FieldPath, Set<Text>> {
  claim every path: FieldPath, name: Text {
    (result.get(path) is some(names) and names.has(name))
      == loses_listed_name(declared, current, proposed, path, :lost_name(name))
  }

  entered = entered_cases(declared)
  var lost = Map<FieldPath, Set<Text>>()
  for at, one in declared {
    invariant every path: FieldPath, name: Text {
      (lost.get(path) is some(names) and names.has(name))
        == (proposed.stops_sending(current, path, name)
          and not is_entered(entered, path, name)
          and any done in declared[..at] { done.path == path and done.understands.lists(name) })
    }

    was = current.slots.get(one.path) else continue
    now = proposed.slots.get(one.path) else continue
    var names = one.understands.names().filter(name => is_lost(name, was.kind, now.kind))
    if entered.get(one.path) is some(cases) { names.retain(name => not cases.has(name)) }
    if not names.is_empty() { lost.get_or_insert(one.path, Set()).extend(names) }
  }

  lost
}

fn is_lost(name: Text, was: Kind, now: Kind) -> Bool {
  match (was, now) {
    (:values(before), :values(after)) | (:variant(before), :variant(after)) =>
      before.has(name) and not after.has(name)
    (:text, :values(after)) => not after.has(name)  // Text could have been any value.
    else => false
  }
}

// The values or cases that are listed, with or without a fallback.
fn Understands.names(self) -> [Text] {
  match self {
    :values(names) | :values_or_other(names) | :cases(names) | :cases_or_other(names) => names
    :anything | :boolean | :integer | :number | :text => []
  }
}
