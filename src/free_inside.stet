// The fields whose line ends in "any change inside it".

part of fieldneeds

fn find_free_inside(
  needs: Needs,
  schema: Schema,
  free: Map<FieldPath, List<Change>>,
) -> Set<FieldPath> {
  claim every field: FieldPath {
    result.has(field)
      == (is_listed(free, field, :remove)
        and is_open_to_cases(free, schema, field)
        and schema.has_child_of(field)
        and not is_needed_inside(needs, schema, field))
  }

  needed_inside = find_needed_inside(needs, schema)
  var fields = Set<FieldPath>()
  for path, _ in schema.slots {
    invariant every field: FieldPath {
      fields.has(field)
        == (is_listed(free, field, :remove)
          and is_open_to_cases(free, schema, field)
          and not needed_inside.has(field)
          and any child, _ in schema.slots { not _rest.has(child) and child.is_child_of(field) })
    }

    outer = path.outer() else continue
    changes = free.get(outer) else continue
    if schema.has_variant_at(outer) and not changes.has(:add_variant) { continue }
    if changes.has(:remove) and not needed_inside.has(outer) { fields.add(outer) }
  }

  fields
}

// The positions where somebody needs something of a part that's sent, or that could be added. One
// step is far enough to look, since a read that goes deeper needs that part's type.
fn find_needed_inside(needs: Needs, schema: Schema) -> Set<FieldPath> {
  claim every outer: FieldPath { result.has(outer) == is_needed_inside(needs, schema, outer) }

  var found = Set<FieldPath>()
  for path, readers in needs {
    invariant every at: FieldPath {
      found.has(at) == any child: FieldPath {
        not _rest.has(child)
          and child.is_child_of(at)
          and schema.has_room_for(child)
          and is_needed(needs, child)
      }
    }

    outer = path.outer() else continue
    if readers.all((_, promise) => promise.is_empty()) { continue }
    if schema.can_hold(path) { found.add(outer) }
  }

  found
}

spec fn is_needed_inside(needs: Needs, schema: Schema, outer: FieldPath) -> Bool {
  any child: FieldPath {
    child.is_child_of(outer) and schema.has_room_for(child) and is_needed(needs, child)
  }
}

spec fn is_needed(needs: Needs, path: FieldPath) -> Bool {
  needs.get(path) is some(readers) and any _, promise in readers { not promise.is_empty() }
}
