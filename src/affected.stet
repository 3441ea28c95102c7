// Telling the notices that a proposal brings from those that a consumer already had.

part of fieldneeds

// What the notices in `after` tell of, and those in `before` didn't warn of.
fn find_new_notices(before: ByField<Notice>, after: ByField<Notice>) -> ByField<Notice> {
  proved require every path: FieldPath, consumer: Text, name: Text {
    not has_notice(before, path, consumer, :lost_name(name))
  }

  claim every path: FieldPath, consumer: Text, loss: Loss {
    has_notice(result, path, consumer, loss)
      == (has_notice(after, path, consumer, loss)
        and not was_warned_of(before, path, consumer, loss))
  }

  var new_notices: ByField<Notice> = Map()
  for path, affected in after {
    invariant every at: FieldPath, name: Text, loss: Loss {
      has_notice(new_notices, at, name, loss)
        == (not _rest.has(at)
          and has_notice(after, at, name, loss)
          and not was_warned_of(before, at, name, loss))
    }

    spec done = new_notices
    for consumer, notices in affected {
      invariant every at: FieldPath, name: Text, loss: Loss {
        has_notice(new_notices, at, name, loss)
          == (has_notice(done, at, name, loss)
            or (at == path
              and not _rest.has(name)
              and has_notice(after, at, name, loss)
              and not was_warned_of(before, at, name, loss)))
      }

      parts = new_parts(notices, known_losses(before, path, consumer))
      if not parts.is_empty() { add_notices_at(edit new_notices, path, consumer, parts) }
    }
  }

  new_notices
}

// What the current schema's report already tells one consumer at one position.
type KnownLosses { is_never_sent: Bool, is_open_text: Bool, fallback_names: Set<Text> }

spec fn KnownLosses.includes(self, loss: Loss) -> Bool {
  match loss {
    :whole_position => @is_never_sent
    :fallback_name(name) => @is_open_text or @fallback_names.has(name)
    :unknown_text => @is_open_text
    :lost_name(_) => false
  }
}

fn known_losses(before: ByField<Notice>, path: FieldPath, consumer: Text) -> KnownLosses {
  proved require every name: Text { not has_notice(before, path, consumer, :lost_name(name)) }

  claim every loss: Loss {
    result.includes(loss) == was_warned_of(before, path, consumer, loss)
  }

  notices = before.get(path)?.get(consumer) else []
  KnownLosses {
    is_never_sent: notices.has(:never_sent),
    is_open_text: notices.has(:open_text),
    fallback_names: fallback_names(notices),
  }
}

fn fallback_names(notices: [Notice]) -> Set<Text> {
  claim every name: Text {
    result.has(name) == some_notice_tells_of(notices, :fallback_name(name))
  }

  var found = Set<Text>()
  for notice in notices {
    if notice is :falls_back(names) { found.extend(names) }
  }

  found
}

// Two notices that are left with the same names give one part.
fn new_parts(notices: [Notice], known: KnownLosses) -> List<Notice> {
  claim every loss: Loss {
    some_notice_tells_of(result, loss)
      == (some_notice_tells_of(notices, loss) and not known.includes(loss))
  }

  var parts = Set<Notice>()
  for at, notice in notices {
    invariant every loss: Loss {
      (any part in parts { part.tells_of(loss) })
        == (some_notice_tells_of(notices[..at], loss) and not known.includes(loss))
    }

    if notice.new_part(known) is some(part) { parts.put(part) }
  }

  parts.into_list()
}

// What's left of this notice without the losses that are already known, if anything is.
fn Notice.new_part(self, known: KnownLosses) -> Notice? {
  claim every loss: Loss {
    (result is some(part) and part.tells_of(loss)) == (@tells_of(loss) and not known.includes(loss))
  }

  match self {
    :never_sent => if known.is_never_sent { none } else { self }
    :open_text => if known.is_open_text { none } else { self }
    :falls_back(names) => {
      if known.is_open_text { return none }  // These names already went to the fallback, as text.

      others = names.filter(name => not known.fallback_names.has(name))
      if others.is_empty() { none } else { :falls_back(others) }
    }
    :no_longer_gets(_) => self
  }
}
