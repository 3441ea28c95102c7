// What a producer changed between two schemas, and which change causes each new break.

part of fieldneeds

// One way in which a position differs. `gains` and `drops` have a value of an enumeration, or a
// case of a variant.
pub type Difference =
  | added
  | removed
  | made_optional
  | made_required
  | type_changed(was: TypeName, now: TypeName)
  | gains(Text)
  | drops(Text)

fn find_differences(
  current: Schema,
  proposed: Schema,
  new_breaks: ByField<Reason>,
) -> Map<FieldPath, Map<Difference, List<Text>>> {
  proved require can_all_be_new(new_breaks, current, proposed)

  claim every path: FieldPath, difference: Difference {
    (line_for(result, path, difference) is not none) == proposed.differs(current, path, difference)
  }

  claim every path: FieldPath, difference: Difference {
    if line_for(result, path, difference) is some(consumers) {
      is_ascending(consumers) and every consumer: Text {
        consumers.has(consumer) == difference.explains_one_of(path, new_breaks, consumer)
      }
    }
  }

  broken = find_causes(current, proposed, new_breaks)
  var changes = Map<FieldPath, Map<Difference, List<Text>>>()
  paths = Set.of(current.slots.keys() + proposed.slots.keys())
  for path in paths {
    invariant every at: FieldPath, difference: Difference {
      (line_for(changes, at, difference) is not none)
        == (not _rest.has(at) and proposed.differs(current, at, difference))
    }

    invariant every at: FieldPath, difference: Difference {
      if line_for(changes, at, difference) is some(consumers) {
        is_ascending(consumers) and every consumer: Text {
          consumers.has(consumer) == is_blamed(broken, at, difference, consumer)
        }
      }
    }

    lines = with_consumers(path, differences_at(path, current, proposed), broken)
    if not lines.is_empty() { changes[path] = lines }
  }

  changes
}

fn with_consumers(
  path: FieldPath,
  differences: [Difference],
  broken: Map<(FieldPath, Difference), Set<Text>>,
) -> Map<Difference, List<Text>> {
  claim every difference: Difference { result.has(difference) == differences.has(difference) }
  claim every difference, consumers in result {
    is_ascending(consumers) and every consumer: Text {
      consumers.has(consumer) == is_blamed(broken, path, difference, consumer)
    }
  }

  var lines = Map<Difference, List<Text>>()
  for difference in differences {
    consumers = broken.get((path, difference))?.keys() else []
    lines[difference] = consumers.sorted()
  }

  lines
}

fn differences_at(path: FieldPath, current: Schema, proposed: Schema) -> List<Difference> {
  claim every difference: Difference {
    result.has(difference) == proposed.differs(current, path, difference)
  }

  if current.slots.get(path) is some(was) and proposed.slots.get(path) is some(now) {
    return slot_differences(was, now)
  }

  // Any other position that only one schema has is a case, or is inside a change further out.
  if not current.has_record_around(path) or not proposed.has_record_around(path) { return [] }
  if proposed.slots.has(path) {
    [:added]
  } else if current.slots.has(path) {
    [:removed]
  } else {
    []
  }
}

fn slot_differences(was: Slot, now: Slot) -> List<Difference> {
  claim every difference: Difference { result.has(difference) == now.differs(was, difference) }

  var differences = List<Difference>()
  if was.kind.type_name() != now.kind.type_name() {
    differences.push(:type_changed(was.kind.type_name(), now.kind.type_name()))
  } else if was.kind is :values(before) | :variant(before)
      and now.kind is :values(after) | :variant(after) {
    gained = after.difference(before).into_list()
    dropped = before.difference(after).into_list()
    differences.append(gained.map(name => Difference.gains(name)))
    differences.append(dropped.map(name => Difference.drops(name)))
  }

  if now.is_optional and not was.is_optional { differences.push(:made_optional) }
  if was.is_optional and not now.is_optional { differences.push(:made_required) }
  differences
}

// For each change that causes a new break, the consumers that it breaks.
fn find_causes(
  current: Schema,
  proposed: Schema,
  new_breaks: ByField<Reason>,
) -> Map<(FieldPath, Difference), Set<Text>> {
  proved require can_all_be_new(new_breaks, current, proposed)

  claim every position: FieldPath, difference: Difference, consumer: Text {
    is_blamed(result, position, difference, consumer)
      == (proposed.differs(current, position, difference)
        and difference.explains_one_of(position, new_breaks, consumer))
  }

  var broken = Map<(FieldPath, Difference), Set<Text>>()
  for path, consumers in new_breaks {
    invariant every position: FieldPath, difference: Difference, name: Text {
      is_blamed(broken, position, difference, name)
        == (proposed.differs(current, position, difference) and any at: FieldPath, fault: Fault {
          not _rest.has(at)
            and has_fault(new_breaks, at, name, fault)
            and difference.accounts_for(position, at, fault)
        })
    }

    spec before = broken
    for consumer, _ in consumers {
      invariant every position: FieldPath, difference: Difference, name: Text {
        is_blamed(broken, position, difference, name)
          == (is_blamed(before, position, difference, name)
            or (not _rest.has(name)
              and proposed.differs(current, position, difference)
              and any fault: Fault {
                has_fault(new_breaks, path, name, fault)
                  and difference.accounts_for(position, path, fault)
              }))
      }

      faults = faults_at(new_breaks, path, consumer)
      add_causes(edit broken, path, consumer, faults, current, proposed)
    }
  }

  broken
}

spec fn is_blamed(
  broken: Map<(FieldPath, Difference), Set<Text>>,
  position: FieldPath,
  difference: Difference,
  consumer: Text,
) -> Bool {
  broken.get((position, difference)) is some(consumers) and consumers.has(consumer)
}

fn add_causes(
  edit broken: Map<(FieldPath, Difference), Set<Text>>,
  path: FieldPath,
  consumer: Text,
  faults: [Fault],
  current: Schema,
  proposed: Schema,
) {
  proved require every fault in faults { fault.can_be_new(path, current, proposed) }

  claim every position: FieldPath, difference: Difference, name: Text {
    is_blamed(broken, position, difference, name)
      == (is_blamed(old broken, position, difference, name)
        or (name == consumer
          and proposed.differs(current, position, difference)
          and any fault in faults { difference.accounts_for(position, path, fault) }))
  }

  for fault in faults {
    broken.get_or_insert(fault.cause(path, current, proposed), Set()).add(consumer)
  }
}

// The change that's to blame for a new break, and where that change is.
fn Fault.cause(
  self,
  path: FieldPath,
  current: Schema,
  proposed: Schema,
) -> (FieldPath, Difference) {
  claim if @can_be_new(path, current, proposed) {
    every position: FieldPath, difference: Difference {
      (proposed.differs(current, position, difference)
          and difference.accounts_for(position, path, self))
        == (position == result.0 and difference == result.1)
    }
  }

  proof an_addition_is_where_a_path_leaves(path, current, proposed)
  was = current.slots.get(path) else return current.addition_around(path)
  now = proposed.slots.get(path) else return (path, :removed)
  difference: Difference = match self {
    :optional => :made_optional
    :unknown_name(name) if was.kind.type_name() == now.kind.type_name() => :gains(name)
    else => :type_changed(was.kind.type_name(), now.kind.type_name())
  }

  (path, difference)
}

// The field or the case that a path leaves this schema by. It's found by halves, since trying each
// step for each break would take the cube of a path's depth.
fn Schema.addition_around(self, path: FieldPath) -> (FieldPath, Difference) {
  require not @slots.has(path)

  claim @is_left_by(path, result.0, result.1)
  claim every position: FieldPath, difference: Difference {
    if @is_left_by(path, position, difference) { position == result.0 and difference == result.1 }
  }

  depths = List.filled_by(path.steps.size, at => at + 1)
  inside = depths.partition_point(depth => @slots.has(path.first_steps(depth)))
  prove @slots.has(path.first_steps(inside)) and not @slots.has(path.first_steps(inside + 1))
  prove every outer: FieldPath {
    if path.is_within(outer) { @slots.has(outer) == (outer.steps.size <= inside) }
  } by {
    the_way_to_a_slot_is_open(self, outer)
    the_way_to_a_slot_is_open(self, path.first_steps(inside))
  }

  if path.steps[inside] is :case(name) {
    (path.first_steps(inside), :gains(name))
  } else {
    (path.first_steps(inside + 1), :added)
  }
}
