// What a producer changed between two schemas.

part of fieldneeds

// One way in which a position differs. `gains` and `drops` have a value of an enumeration, or a
// case of a variant.
pub type Difference =
  | added
  | removed
  | made_optional
  | made_required
  | type_changed(was: TypeName, now: TypeName)
  | gains(Text)
  | drops(Text)

fn find_changes(current: Schema, proposed: Schema) -> Map<FieldPath, List<Difference>> {
  var changes = Map<FieldPath, List<Difference>>()
  for path in Set.of(current.slots.keys() + proposed.slots.keys()) {
    differences = differences_at(path, current, proposed)
    if not differences.is_empty() { changes[path] = differences }
  }

  changes
}

fn differences_at(path: FieldPath, current: Schema, proposed: Schema) -> List<Difference> {
  // Any other position that only one schema has is a case, or is inside a change further out.
  is_shared_record = current.has_record_around(path) and proposed.has_record_around(path)
  match (current.slots.get(path), proposed.slots.get(path)) {
    (some(was), some(now)) => slot_differences(was, now)
    (none, some(_)) if is_shared_record => [:added]
    (some(_), none) if is_shared_record => [:removed]
    else => []
  }
}

fn slot_differences(was: Slot, now: Slot) -> List<Difference> {
  var differences: List<Difference> = match (was.kind, now.kind) {
    (:values(before), :values(after)) | (:variant(before), :variant(after)) => after.difference(
      before
    ).map(name => Difference.gains(name))
      + before.difference(after).map(name => Difference.drops(name))
    else => if was.kind.type_name() == now.kind.type_name() {
      []
    } else {
      [:type_changed(was.kind.type_name(), now.kind.type_name())]
    }
  }

  if now.is_optional and not was.is_optional { differences.push(:made_optional) }
  if was.is_optional and not now.is_optional { differences.push(:made_required) }
  differences
}
