// What the producer could change next, and whom each change would break.

part of fieldneeds

// The changes that let a position hold something that it couldn't before. Those that only narrow
// it, such as requiring a field or dropping a case, never break anyone.
//
// `change_type` is to any other shape. `add_variant` adds a value to an enumeration, or a case that
// no consumer reads into yet.
pub type Change = remove | make_optional | change_type | allow_fractions | add_variant

fn possible_changes(path: FieldPath, slot: Slot) -> List<Change> {
  Change.all.filter(change => change.applies_to(path, slot))
}

fn Change.applies_to(self, path: FieldPath, slot: Slot) -> Bool {
  is_field = path.steps.last() is some(:field(_))
  match self {
    :remove => is_field
    :make_optional => is_field and not slot.is_optional
    :change_type => true
    :allow_fractions => slot.kind is :integer
    :add_variant => slot.kind is :values(_) | :variant(_)
  }
}

fn Promise.survives(self, change: Change) -> Bool {
  match change {
    :remove | :make_optional => not @is_required
    :change_type => @allowed is :anything
    :allow_fractions => @allowed is :anything | :number
    :add_variant => @allowed is :anything | :text | :variant
  }
}

pub data Impact {
  path: FieldPath,
  change: Change,
  breaks: List<Text>,
  // For a removal, the consumers that read the field but can do without it, in order of name.
  still_read_by: List<Text> = [],
}

// Each change that could be made to a schema, in the schema's order, with those that it would
// break.
pub fn Registry.impacts(self, schema: Schema) -> List<Impact> {
  claim every path: FieldPath, change: Change {
    considers(result, path, change) == schema.offers(path, change)
  }

  claim every impact in result {
    every consumer: Text {
      impact.breaks.has(consumer)
        == not all_withstand(@reads_of(consumer), impact.path, impact.change)
    }
  }

  claim every impact in result {
    is_ascending(impact.still_read_by) and every consumer: Text {
      impact.still_read_by.has(consumer)
        == (impact.change is :remove and can_do_without(@reads_of(consumer), impact.path))
    }
  }

  needs = @needs()
  proof needs_decide_who_withstands(self, needs)
  proof needs_decide_who_remains(self, needs)
  var impacts = List<Impact>()
  for path, slot in schema.slots {
    invariant every at: FieldPath, change: Change {
      considers(impacts, at, change) == (not _rest.has(at) and schema.offers(at, change))
    }

    invariant every impact in impacts {
      lists_broken(impact.breaks, needs, impact.path, impact.change)
    }

    invariant every impact in impacts { names_remaining(impact, needs) }

    impacts.append(impacts_at(needs, path, slot))
  }

  impacts
}

fn impacts_at(needs: Needs, path: FieldPath, slot: Slot) -> List<Impact> {
  claim every at: FieldPath, change: Change {
    considers(result, at, change) == (at == path and change.applies_to(path, slot))
  }

  claim every impact in result {
    lists_broken(impact.breaks, needs, impact.path, impact.change)
  }

  claim every impact in result { names_remaining(impact, needs) }

  possible_changes(path, slot).map(change => Impact {
    path,
    change,
    breaks: broken_by(needs, path, change),
    still_read_by: if change is :remove { remaining_readers(needs, path) } else { [] },
  })
}

fn broken_by(needs: Needs, path: FieldPath, change: Change) -> List<Text> {
  claim lists_broken(result, needs, path, change)
  claim result.is_empty() == all_survive(needs, path, change)

  readers = needs.get(path) else return []
  readers.filter((_, promise) => not promise.survives(change)).keys()
}

// The consumers that read a field, or anything inside it, and would survive its removal.
fn remaining_readers(needs: Needs, path: FieldPath) -> List<Text> {
  claim is_ascending(result)
  claim every consumer: Text { result.has(consumer) == remains(needs, path, consumer) }

  readers = needs.get(path) else return []
  readers.filter((_, promise) => promise.survives(:remove)).keys().sorted()
}

fn find_free(needs: Needs, schema: Schema) -> Map<FieldPath, List<Change>> {
  claim every path: FieldPath, change: Change {
    is_listed(result, path, change) == is_free(needs, schema, path, change)
  }

  var free = Map<FieldPath, List<Change>>()
  for path, slot in schema.slots {
    invariant every at: FieldPath, change: Change {
      is_listed(free, at, change) == (not _rest.has(at) and is_free(needs, schema, at, change))
    }

    changes = free_changes(needs, path, slot)
    if not changes.is_empty() { free[path] = changes }
  }

  free
}

fn free_changes(needs: Needs, path: FieldPath, slot: Slot) -> List<Change> {
  claim every change: Change {
    result.has(change) == (change.applies_to(path, slot) and all_survive(needs, path, change))
  }

  possible_changes(path, slot).filter(change => broken_by(needs, path, change).is_empty())
}

fn find_still_read(needs: Needs, free: Map<FieldPath, List<Change>>) -> Map<FieldPath, List<Text>> {
  claim every _, readers in result { is_ascending(readers) and not readers.is_empty() }
  claim every path: FieldPath, consumer: Text {
    is_named(result, path, consumer)
      == (is_listed(free, path, :remove) and remains(needs, path, consumer))
  }

  var still_read = Map<FieldPath, List<Text>>()
  for path, changes in free {
    if not changes.has(:remove) { continue }
    readers = remaining_readers(needs, path)
    if not readers.is_empty() { still_read[path] = readers }
  }

  still_read
}

fn find_already_read(
  consumers: Map<Text, List<Read>>,
  schema: Schema,
  free: Map<FieldPath, List<Change>>,
) -> Map<FieldPath, List<Text>> {
  claim every _, cases in result { is_ascending(cases) and not cases.is_empty() }
  claim every path: FieldPath, name: Text {
    is_named(result, path, name)
      == (is_listed(free, path, :add_variant)
        and schema.lacks_case(path, name)
        and anybody_enters(consumers, path, name))
  }

  var entered = Map<FieldPath, Set<Text>>()
  for _, declared in consumers {
    invariant every at: FieldPath, name: Text {
      is_entered(entered, at, name) == any consumer, done in consumers {
        not _rest.has(consumer) and consumer_enters(done, at, name)
      }
    }

    add_entered_cases(edit entered, declared)
  }

  var already_read = Map<FieldPath, List<Text>>()
  for path, cases in entered {
    invariant every at: FieldPath, name: Text {
      is_named(already_read, at, name)
        == (not _rest.has(at)
          and is_listed(free, at, :add_variant)
          and schema.lacks_case(at, name)
          and is_entered(entered, at, name))
    }

    changes = free.get(path) else continue
    unsent = schema.unsent_cases(path, cases)
    if changes.has(:add_variant) and not unsent.is_empty() { already_read[path] = unsent }
  }

  already_read
}

fn find_free_inside(
  needs: Needs,
  schema: Schema,
  free: Map<FieldPath, List<Change>>,
) -> Set<FieldPath> {
  claim every field: FieldPath {
    result.has(field)
      == (is_listed(free, field, :remove)
        and is_open_to_cases(free, schema, field)
        and schema.has_child_of(field)
        and not is_needed_inside(needs, schema, field))
  }

  needed_inside = find_needed_inside(needs, schema)
  var fields = Set<FieldPath>()
  for path, _ in schema.slots {
    invariant every field: FieldPath {
      fields.has(field)
        == (is_listed(free, field, :remove)
          and is_open_to_cases(free, schema, field)
          and not needed_inside.has(field)
          and any child, _ in schema.slots { not _rest.has(child) and child.is_child_of(field) })
    }

    outer = path.outer() else continue
    changes = free.get(outer) else continue
    if schema.has_variant_at(outer) and not changes.has(:add_variant) { continue }
    if changes.has(:remove) and not needed_inside.has(outer) { fields.add(outer) }
  }

  fields
}

// The positions where somebody needs something of a part that's sent, or that could be added. One
// step is far enough to look, since a read that goes deeper needs that part's type.
fn find_needed_inside(needs: Needs, schema: Schema) -> Set<FieldPath> {
  claim every outer: FieldPath { result.has(outer) == is_needed_inside(needs, schema, outer) }

  var found = Set<FieldPath>()
  for path, readers in needs {
    invariant every at: FieldPath {
      found.has(at) == any child: FieldPath {
        not _rest.has(child)
          and child.is_child_of(at)
          and schema.has_room_for(child)
          and is_needed(needs, child)
      }
    }

    outer = path.outer() else continue
    if readers.all((_, promise) => promise.is_empty()) { continue }
    if schema.can_hold(path) { found.add(outer) }
  }

  found
}

spec fn is_needed_inside(needs: Needs, schema: Schema, outer: FieldPath) -> Bool {
  any child: FieldPath {
    child.is_child_of(outer) and schema.has_room_for(child) and is_needed(needs, child)
  }
}

spec fn is_needed(needs: Needs, path: FieldPath) -> Bool {
  needs.get(path) is some(readers) and any _, promise in readers { not promise.is_empty() }
}

spec fn is_free(needs: Needs, schema: Schema, path: FieldPath, change: Change) -> Bool {
  schema.offers(path, change) and all_survive(needs, path, change)
}

spec fn all_survive(needs: Needs, path: FieldPath, change: Change) -> Bool {
  every consumer: Text { need_survives(needs, path, consumer, change) }
}

spec fn lists_broken(broken: [Text], needs: Needs, path: FieldPath, change: Change) -> Bool {
  every consumer: Text {
    broken.has(consumer) == not need_survives(needs, path, consumer, change)
  }
}

spec fn need_survives(needs: Needs, path: FieldPath, consumer: Text, change: Change) -> Bool {
  (entry_at(needs, path, consumer) else Promise {}).survives(change)
}

spec fn names_remaining(impact: Impact, needs: Needs) -> Bool {
  is_ascending(impact.still_read_by) and every consumer: Text {
    impact.still_read_by.has(consumer)
      == (impact.change is :remove and remains(needs, impact.path, consumer))
  }
}

spec fn remains(needs: Needs, path: FieldPath, consumer: Text) -> Bool {
  entry_at(needs, path, consumer) is some(promise) and not promise.is_required
}
