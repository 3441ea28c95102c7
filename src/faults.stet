// Telling the breaks that a proposal brings from those that were there already, and from those
// that it mends.

part of fieldneeds

// A break as a comparison judges it: one name at a time, and by its words. What the consumer needs
// is left out, since that's the same under both schemas.
pub type Fault = missing | optional | wrong_type(sent: TypeName) | unknown_name(Text)

fn Reason.faults(self) -> List<Fault> {
  match self {
    :missing => [:missing]
    :optional => [:optional]
    :wrong_kind(sent, _) => [:wrong_type(sent.type_name())]
    :unknown_names(names) => names.map(name => Fault.unknown_name(name))
  }
}

fn faults_at(breaks: ByField<Reason>, path: FieldPath, consumer: Str) -> List<Fault> {
  reasons = breaks.get(path)?.get(consumer) else return []
  reasons.flat_map(reason => reason.faults())
}

// The positions that a consumer reads or passes through, and is cut off from. This follows each
// read inward, since searching outward from each break would take the cube of a path's depth.
fn find_cut_off(
  consumers: Map<Text, List<Read>>,
  breaks: ByField<Reason>,
) -> Set<(FieldPath, Text)> {
  var cut_off = Set<(FieldPath, Text)>()
  for consumer, declared in consumers {
    for one in declared {
      stop = one.stopping_depth(breaks, consumer) else continue
      for depth in stop + 1..one.path.steps.size + 1 {
        cut_off.add((one.path.first_steps(depth), consumer))
      }
    }
  }

  cut_off
}

// The first position on the way that's never sent or has the wrong type, if there is one.
fn Read.stopping_depth(self, breaks: ByField<Reason>, consumer: Str) -> Size? {
  for depth in 0..@path.steps.size {
    reasons = breaks.get(@path.first_steps(depth))?.get(consumer) else continue
    if reasons.any(reason => reason is :missing | :wrong_kind(_, _)) { return depth }
  }

  none
}

table is_narrowing(was: TypeName, now: TypeName) -> Bool {
  :anything | :anything    => false
  :anything | _            => true
  :number   | :integer     => true
  :text     | :enumeration => true
  _         | _            => false
}

fn is_narrowed_at(path: FieldPath, current: Schema, proposed: Schema) -> Bool {
  current.slots.get(path) is some(was)
    and proposed.slots.get(path) is some(now)
    and is_narrowing(was.kind.type_name(), now.kind.type_name())
}

// How a consumer stood at one position under the current schema, and whether the proposal only
// narrows the type there.
type History { faults: Set<Fault>, was_cut_off: Bool, is_narrowed: Bool }

fn History.is_old(self, fault: Fault) -> Bool {
  @faults.has(fault)
    or @was_cut_off
    or @faults.has(:missing)
    or (@is_narrowed and fault is :wrong_type(_) | :unknown_name(_))
}

// The part of a reason that's old, or the part that's new, if there is one.
fn History.part_of(self, reason: Reason, is_old: Bool) -> Reason? {
  if reason is :unknown_names(names) {
    kept = names.filter(name => @is_old(:unknown_name(name)) == is_old)
    return if kept.is_empty() { none } else { :unknown_names(kept) }
  }

  if reason.faults().all(fault => @is_old(fault) == is_old) { reason } else { none }
}

// Returns the new breaks, and then the old ones.
fn divide_breaks(
  consumers: Map<Text, List<Read>>,
  current: Schema,
  proposed: Schema,
  before: ByField<Reason>,
  after: ByField<Reason>,
) -> (ByField<Reason>, ByField<Reason>) {
  cut_off = find_cut_off(consumers, before)
  var new_breaks: ByField<Reason> = Map(), old_breaks: ByField<Reason> = Map()
  for path, broken in after {
    for consumer, reasons in broken {
      history = History {
        faults: Set.of(faults_at(before, path, consumer)),
        was_cut_off: cut_off.has((path, consumer)),
        is_narrowed: is_narrowed_at(path, current, proposed),
      }

      for reason in reasons {
        if history.part_of(reason, is_old: false) is some(part) {
          add_break(edit new_breaks, path, consumer, part)
        }

        if history.part_of(reason, is_old: true) is some(part) {
          add_break(edit old_breaks, path, consumer, part)
        }
      }
    }
  }

  (new_breaks, old_breaks)
}

fn add_break(edit breaks: ByField<Reason>, path: FieldPath, consumer: Text, reason: Reason) {
  breaks.get_or_insert(path, Map()).get_or_insert(consumer, []).push(reason)
}

fn find_mended(
  consumers: Map<Text, List<Read>>,
  before: ByField<Reason>,
  after: ByField<Reason>,
) -> Map<FieldPath, List<Text>> {
  cut_off = find_cut_off(consumers, after)
  var mended = Map<FieldPath, List<Text>>()
  for path, broken in before {
    names = broken.keys().filter(consumer => {
      after.get(path)?.get(consumer) is none and not cut_off.has((path, consumer))
    })

    if not names.is_empty() { mended[path] = names.sorted() }
  }

  mended
}
