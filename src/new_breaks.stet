// Telling the breaks that a proposal brings from those that were there already, and from those
// that it mends.

part of fieldneeds

// The positions that a consumer reads or passes through, and is cut off from. This follows each
// read inward, since searching outward from each break would take the cube of a path's depth.
fn find_cut_off(
  consumers: Map<Text, List<Read>>,
  breaks: ByField<Reason>,
) -> Set<(FieldPath, Text)> {
  claim every path: FieldPath, consumer: Text {
    result.has((path, consumer))
      == (reaches(consumers, path, consumer) and is_cut_off(breaks, path, consumer))
  }

  var cut_off = Set<(FieldPath, Text)>()
  for consumer, declared in consumers {
    invariant every path: FieldPath, name: Text {
      cut_off.has((path, name))
        == (not _rest.has(name)
          and reaches(consumers, path, name)
          and is_cut_off(breaks, path, name))
    }

    spec before = cut_off
    for at, one in declared {
      invariant every path: FieldPath, name: Text {
        cut_off.has((path, name))
          == (before.has((path, name))
            or (name == consumer
              and is_cut_off(breaks, path, name)
              and any done in declared[..at] { done.visits(path) }))
      }

      add_cut_off(edit cut_off, one, consumer, breaks)
    }
  }

  cut_off
}

fn add_cut_off(
  edit cut_off: Set<(FieldPath, Text)>,
  one: Read,
  consumer: Text,
  breaks: ByField<Reason>,
) {
  claim every path: FieldPath, name: Text {
    cut_off.has((path, name))
      == ((old cut_off).has((path, name))
        or (name == consumer and one.visits(path) and is_cut_off(breaks, path, name)))
  }

  stop = one.stopping_depth(breaks, consumer) else return
  for depth in stop + 1..one.path.steps.size + 1 {
    invariant every path: FieldPath, name: Text {
      cut_off.has((path, name))
        == ((old cut_off).has((path, name))
          or (name == consumer and one.visits(path) and stop < path.steps.size < depth))
    }

    cut_off.add((one.path.first_steps(depth), consumer))
  }
}

// The first position on the way that's never sent or has the wrong type, if there is one.
fn Read.stopping_depth(self, breaks: ByField<Reason>, consumer: Text) -> Size? {
  claim if result is some(stop) { stop < @path.steps.size }
  claim every path: FieldPath {
    if @visits(path) {
      is_cut_off(breaks, path, consumer) == (result is some(stop) and stop < path.steps.size)
    }
  }

  for depth in 0..@path.steps.size {
    reasons = breaks.get(@path.first_steps(depth))?.get(consumer) else continue
    if reasons.any(reason => reason is :missing | :wrong_kind(_, _)) { return depth }
  }

  none
}

table is_narrowing(was: TypeName, now: TypeName) -> Bool {
  :anything | :anything    => false
  :anything | _            => true
  :number   | :integer     => true
  :text     | :enumeration => true
  _         | _            => false
}

fn is_narrowed_at(path: FieldPath, current: Schema, proposed: Schema) -> Bool {
  claim result == proposed.narrows(current, path)

  current.slots.get(path) is some(was)
    and proposed.slots.get(path) is some(now)
    and is_narrowing(was.kind.type_name(), now.kind.type_name())
}

// How a consumer stood at one position under the current schema, and whether the proposal only
// narrows the type there.
type History { faults: Set<Fault>, was_cut_off: Bool, is_narrowed: Bool }

fn History.is_old(self, fault: Fault) -> Bool {
  @faults.has(fault)
    or @was_cut_off
    or @faults.has(:missing)
    or (@is_narrowed and fault is :wrong_type(_) | :unknown_name(_))
}

// The part of a reason that's old, or the part that's new, if there is one.
fn History.part_of(self, reason: Reason, is_old: Bool) -> Reason? {
  claim every fault: Fault {
    (result is some(part) and part.tells_of(fault))
      == (reason.tells_of(fault) and @is_old(fault) == is_old)
  }

  claim result is not some(:unknown_names([]))

  if reason is :unknown_names(names) {
    kept = names.filter(name => @is_old(:unknown_name(name)) == is_old)
    return if kept.is_empty() { none } else { :unknown_names(kept) }
  }

  if reason.faults().all(fault => @is_old(fault) == is_old) { reason } else { none }
}

// Adds the old part of a consumer's reasons, or the new part.
fn add_part(
  edit breaks: ByField<Reason>,
  path: FieldPath,
  consumer: Text,
  reasons: [Reason],
  history: History,
  is_old: Bool,
) {
  claim every at: FieldPath, name: Text, fault: Fault {
    has_fault(breaks, at, name, fault)
      == (has_fault(old breaks, at, name, fault)
        or (at == path
          and name == consumer
          and history.is_old(fault) == is_old
          and any reason in reasons { reason.tells_of(fault) }))
  }

  claim if (old breaks).is_empty() == is_faultless(old breaks) {
    breaks.is_empty() == is_faultless(breaks)
  }

  parts = reasons.filter_map(reason => history.part_of(reason, is_old))
  if parts.is_empty() { return }

  spec witness = parts[0].first_fault()
  breaks.get_or_insert(path, Map()).get_or_insert(consumer, []).append(parts)
  prove has_fault(breaks, path, consumer, witness)
}

// Returns the new breaks, and then the old ones.
fn divide_breaks(
  consumers: Map<Text, List<Read>>,
  current: Schema,
  proposed: Schema,
  before: ByField<Reason>,
  after: ByField<Reason>,
) -> (ByField<Reason>, ByField<Reason>) {
  proved require are_all_read(after, consumers)

  claim every path: FieldPath, consumer: Text, fault: Fault {
    is_old = fault.is_old(before, path, consumer, proposed.narrows(current, path))
    has_fault(result.0, path, consumer, fault)
        == (has_fault(after, path, consumer, fault) and not is_old)
      and has_fault(result.1, path, consumer, fault)
        == (has_fault(after, path, consumer, fault) and is_old)
  }

  claim result.0.is_empty() == is_faultless(result.0)

  cut_off = find_cut_off(consumers, before)
  var new_breaks: ByField<Reason> = Map(), old_breaks: ByField<Reason> = Map()
  for path, broken in after {
    invariant every at: FieldPath, name: Text, fault: Fault {
      is_done = not _rest.has(at) and has_fault(after, at, name, fault)
      is_old = fault.is_old(before, at, name, proposed.narrows(current, at))
      has_fault(new_breaks, at, name, fault) == (is_done and not is_old)
        and has_fault(old_breaks, at, name, fault) == (is_done and is_old)
    }

    invariant new_breaks.is_empty() == is_faultless(new_breaks)

    is_narrowed = is_narrowed_at(path, current, proposed)
    spec earlier_new = new_breaks
    spec earlier_old = old_breaks
    for consumer, reasons in broken {
      invariant every at: FieldPath, name: Text, fault: Fault {
        is_done = at == path and not _rest.has(name) and has_fault(after, at, name, fault)
        is_old = fault.is_old(before, at, name, is_narrowed)
        has_fault(new_breaks, at, name, fault)
            == (has_fault(earlier_new, at, name, fault) or (is_done and not is_old))
          and has_fault(old_breaks, at, name, fault)
            == (has_fault(earlier_old, at, name, fault) or (is_done and is_old))
      }

      invariant new_breaks.is_empty() == is_faultless(new_breaks)

      history = History {
        faults: Set.of(faults_at(before, path, consumer)),
        was_cut_off: cut_off.has((path, consumer)),
        is_narrowed,
      }

      prove every fault: Fault {
        history.is_old(fault) == fault.is_old(before, path, consumer, is_narrowed)
      }

      add_part(edit new_breaks, path, consumer, reasons, history, is_old: false)
      add_part(edit old_breaks, path, consumer, reasons, history, is_old: true)
    }
  }

  (new_breaks, old_breaks)
}

fn find_mended(
  consumers: Map<Text, List<Read>>,
  before: ByField<Reason>,
  after: ByField<Reason>,
) -> Map<FieldPath, List<Text>> {
  proved require are_all_read(before, consumers)

  claim every path: FieldPath, consumer: Text {
    is_named(result, path, consumer)
      == (entry_at(before, path, consumer) is not none
        and entry_at(after, path, consumer) is none
        and not is_cut_off(after, path, consumer))
  }

  claim every _, names in result { is_ascending(names) and not names.is_empty() }

  cut_off = find_cut_off(consumers, after)
  var mended = Map<FieldPath, List<Text>>()
  for path, broken in before {
    invariant every at: FieldPath, name: Text {
      is_named(mended, at, name)
        == (not _rest.has(at)
          and entry_at(before, at, name) is not none
          and entry_at(after, at, name) is none
          and not cut_off.has((at, name)))
    }

    names = broken.keys().filter(consumer => {
      after.get(path)?.get(consumer) is none and not cut_off.has((path, consumer))
    })

    if not names.is_empty() { mended[path] = names.sorted() }
  }

  mended
}
