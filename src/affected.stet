// Consumers that a proposal newly affects, without giving them a new break.

part of fieldneeds

// What the notices in `after` tell of, and those in `before` didn't warn of.
fn find_new_notices(before: ByField<Notice>, after: ByField<Notice>) -> ByField<Notice> {
  proved require every path: FieldPath, consumer: Text, name: Text {
    not has_notice(before, path, consumer, :lost_name(name))
  }

  claim every path: FieldPath, consumer: Text, loss: Loss {
    has_notice(result, path, consumer, loss)
      == (has_notice(after, path, consumer, loss)
        and not was_warned_of(before, path, consumer, loss))
  }

  var new_notices: ByField<Notice> = Map()
  for path, affected in after {
    invariant every at: FieldPath, name: Text, loss: Loss {
      has_notice(new_notices, at, name, loss)
        == (not _rest.has(at)
          and has_notice(after, at, name, loss)
          and not was_warned_of(before, at, name, loss))
    }

    spec done = new_notices
    for consumer, notices in affected {
      invariant every at: FieldPath, name: Text, loss: Loss {
        has_notice(new_notices, at, name, loss)
          == (has_notice(done, at, name, loss)
            or (at == path
              and not _rest.has(name)
              and has_notice(after, at, name, loss)
              and not was_warned_of(before, at, name, loss)))
      }

      parts = new_parts(notices, known_losses(before, path, consumer))
      if not parts.is_empty() { add_notices_at(edit new_notices, path, consumer, parts) }
    }
  }

  new_notices
}

// What the current schema's report already tells one consumer at one position.
type KnownLosses { is_never_sent: Bool, is_open_text: Bool, fallback_names: Set<Text> }

spec fn KnownLosses.includes(self, loss: Loss) -> Bool {
  match loss {
    :whole_position => @is_never_sent
    :fallback_name(name) => @is_open_text or @fallback_names.has(name)
    :unknown_text => @is_open_text
    :lost_name(_) => false
  }
}

fn known_losses(before: ByField<Notice>, path: FieldPath, consumer: Text) -> KnownLosses {
  proved require every name: Text { not has_notice(before, path, consumer, :lost_name(name)) }

  claim every loss: Loss {
    result.includes(loss) == was_warned_of(before, path, consumer, loss)
  }

  notices = before.get(path)?.get(consumer) else []
  KnownLosses {
    is_never_sent: notices.has(:never_sent),
    is_open_text: notices.has(:open_text),
    fallback_names: fallback_names(notices),
  }
}

fn fallback_names(notices: [Notice]) -> Set<Text> {
  claim every name: Text {
    result.has(name) == some_notice_tells_of(notices, :fallback_name(name))
  }

  var found = Set<Text>()
  for notice in notices {
    if notice is :falls_back(names) { found.extend(names) }
  }

  found
}

// Two notices that are left with the same names give one part.
fn new_parts(notices: [Notice], known: KnownLosses) -> List<Notice> {
  claim every loss: Loss {
    some_notice_tells_of(result, loss)
      == (some_notice_tells_of(notices, loss) and not known.includes(loss))
  }

  var parts = Set<Notice>()
  for at, notice in notices {
    invariant every loss: Loss {
      (any part in parts { part.tells_of(loss) })
        == (some_notice_tells_of(notices[..at], loss) and not known.includes(loss))
    }

    if notice.new_part(known) is some(part) { parts.put(part) }
  }

  parts.into_list()
}

// What's left of this notice without the losses that are already known, if anything is.
fn Notice.new_part(self, known: KnownLosses) -> Notice? {
  claim every loss: Loss {
    (result is some(part) and part.tells_of(loss)) == (@tells_of(loss) and not known.includes(loss))
  }

  match self {
    :never_sent => if known.is_never_sent { none } else { self }
    :open_text => if known.is_open_text { none } else { self }
    :falls_back(names) => {
      if known.is_open_text { return none }  // These names already went to the fallback, as text.

      others = names.filter(name => not known.fallback_names.has(name))
      if others.is_empty() { none } else { :falls_back(others) }
    }
    :no_longer_gets(_) => self
  }
}

fn add_lost_names(
  edit notices: ByField<Notice>,
  consumers: Map<Text, List<Read>>,
  current: Schema,
  proposed: Schema,
  new_breaks: ByField<Reason>,
  old_breaks: ByField<Reason>,
) {
  claim every path: FieldPath, consumer: Text, loss: Loss {
    has_notice(notices, path, consumer, loss)
      == (has_notice(old notices, path, consumer, loss)
        or (hears_of_lost_names(new_breaks, old_breaks, path, consumer)
          and loses_listed_name(consumers.get(consumer) else [], current, proposed, path, loss)))
  }

  for consumer, declared in consumers {
    invariant every at: FieldPath, name: Text, loss: Loss {
      has_notice(notices, at, name, loss)
        == (has_notice(old notices, at, name, loss)
          or (not _rest.has(name)
            and hears_of_lost_names(new_breaks, old_breaks, at, name)
            and loses_listed_name(consumers.get(name) else [], current, proposed, at, loss)))
    }

    lost = lost_names(declared, current, proposed)
    spec before = notices
    for path, names in lost {
      invariant every at: FieldPath, name: Text, loss: Loss {
        has_notice(notices, at, name, loss)
          == (has_notice(before, at, name, loss)
            or (name == consumer
              and not _rest.has(at)
              and hears_of_lost_names(new_breaks, old_breaks, at, name)
              and loses_listed_name(declared, current, proposed, at, loss)))
      }

      if withholds_lost_names(new_breaks, old_breaks, path, consumer) { continue }

      notice = Notice.no_longer_gets(names.keys().sorted())
      prove every loss: Loss {
        notice.tells_of(loss) == loses_listed_name(declared, current, proposed, path, loss)
      }

      add_notices_at(edit notices, path, consumer, [notice])
    }
  }
}

fn withholds_lost_names(
  new_breaks: ByField<Reason>,
  old_breaks: ByField<Reason>,
  path: FieldPath,
  consumer: Text,
) -> Bool {
  claim result == not hears_of_lost_names(new_breaks, old_breaks, path, consumer)

  not faults_at(new_breaks, path, consumer).is_empty()
    or faults_at(old_breaks, path, consumer).any(fault => fault is :wrong_type(_))
}

spec fn loses_listed_name(
  declared: [Read],
  current: Schema,
  proposed: Schema,
  path: FieldPath,
  loss: Loss,
) -> Bool {
  loss is :lost_name(name)
    and name.size <= Size.max_items()  // A proof's text can be longer than any real name.
    and proposed.stops_sending(current, path, name)
    and only_list(declared, path, name)
}

// The names that a consumer lists at each position, and that would no longer be sent. A case that
// it reads, or reads inside, has a notice of its own.
fn lost_names(declared: [Read], current: Schema, proposed: Schema) -> Map<FieldPath, Set<Text>> {
  claim every path: FieldPath, name: Text {
    (result.get(path) is some(names) and names.has(name))
      == loses_listed_name(declared, current, proposed, path, :lost_name(name))
  }

  entered = entered_cases(declared)
  var lost = Map<FieldPath, Set<Text>>()
  for at, one in declared {
    invariant every path: FieldPath, name: Text {
      (lost.get(path) is some(names) and names.has(name))
        == (proposed.stops_sending(current, path, name)
          and not is_entered(entered, path, name)
          and any done in declared[..at] { done.path == path and done.understands.lists(name) })
    }

    was = current.slots.get(one.path) else continue
    now = proposed.slots.get(one.path) else continue
    var names = one.understands.names().filter(name => is_lost(name, was.kind, now.kind))
    if entered.get(one.path) is some(cases) { names.retain(name => not cases.has(name)) }
    if not names.is_empty() { lost.get_or_insert(one.path, Set()).extend(names) }
  }

  lost
}

fn is_lost(name: Text, was: Kind, now: Kind) -> Bool {
  match (was, now) {
    (:values(before), :values(after)) | (:variant(before), :variant(after)) =>
      before.has(name) and not after.has(name)
    (:text, :values(after)) => not after.has(name)  // Text could have been any value.
    else => false
  }
}

// The values or cases that are listed, with or without a fallback.
fn Understands.names(self) -> [Text] {
  match self {
    :values(names) | :values_or_other(names) | :cases(names) | :cases_or_other(names) => names
    :anything | :boolean | :integer | :number | :text => []
  }
}
