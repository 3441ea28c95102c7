// Terms for the five kinds of change: where one can be made, what it does to a schema, who
// withstands it, and where it's listed.

part of fieldneeds

// This change could be made at this position.
pub spec fn Schema.offers(self, path: FieldPath, change: Change) -> Bool {
  slot = @slots.get(path) else return false
  match change {
    :remove => @sends_record_around(path)
    :make_optional => @sends_record_around(path) and not slot.is_optional
    :change_type => true
    :allow_fractions => slot.kind is :integer
    :add_variant => slot.kind is :values(_) | :variant(_)
  }
}

// `name` is the variant that `add_variant` adds.
spec fn Schema.makes(
  self,
  change: Change,
  before: Schema,
  position: FieldPath,
  name: Text,
) -> Bool {
  opaque

  was = before.slots.get(position) else return false
  match change {
    :remove => @removes(before, position)
    :make_optional => @replaces_slot(before, position, Slot { ..was, is_optional: true })
    :allow_fractions =>
      was.kind is :integer and @replaces_slot(before, position, Slot { ..was, kind: :number })
    :add_variant => @adds_variant(before, position, name)
    :change_type => @slots.get(position) is some(now)
      and now.is_optional == was.is_optional
      and every path: FieldPath { path.is_within(position) or @agrees_at(before, path) }
  }
}

spec fn Schema.removes(self, before: Schema, field: FieldPath) -> Bool {
  every path: FieldPath {
    if path.is_within(field) { not @slots.has(path) } else { @agrees_at(before, path) }
  }
}

// The new case may have any payload.
spec fn Schema.adds_variant(self, before: Schema, position: FieldPath, name: Text) -> Bool {
  was = before.slots.get(position) else return false
  now = @slots.get(position) else return false
  has_one_more = match (was.kind, now.kind) {
    (:values(fewer), :values(more)) | (:variant(fewer), :variant(more)) => every other: Text {
      more.has(other) == (fewer.has(other) or other == name)
    }
    else => false
  }

  has_one_more and now.is_optional == was.is_optional and every path: FieldPath {
    path == position or path.enters(position, name) or @agrees_at(before, path)
  }
}

spec fn Schema.replaces_slot(self, before: Schema, position: FieldPath, slot: Slot) -> Bool {
  identical(@slots.get(position), some(slot))
    and every path: FieldPath { path == position or @agrees_at(before, path) }
}

spec fn Schema.agrees_at(self, other: Schema, path: FieldPath) -> Bool {
  identical(@slots.get(path), other.slots.get(path))
}

// The read is indifferent to whatever this change would let through.
pub spec fn Read.withstands(self, path: FieldPath, change: Change) -> Bool {
  opaque

  match change {
    :remove | :make_optional => not @demands(path)
    :change_type => every kind: Kind { @accepts(path, kind) }
    :allow_fractions => @accepts(path, :number)
    :add_variant => @accepts(path, :text) or every names: Names { @accepts(path, :variant(names)) }
  }
}

// The same for all that a consumer reads. It can't have a fallback for both values and cases.
pub spec fn all_withstand(declared: [Read], path: FieldPath, change: Change) -> Bool {
  if change is not :add_variant {
    return every one in declared { one.withstands(path, change) }
  }

  (every one in declared { one.accepts(path, :text) }) or every one in declared {
    every names: Names { one.accepts(path, :variant(names)) }
  }
}

pub spec fn considers(impacts: [Impact], path: FieldPath, change: Change) -> Bool {
  any impact in impacts { impact.path == path and impact.change == change }
}

pub spec fn is_listed(free: Map<FieldPath, List<Change>>, path: FieldPath, change: Change) -> Bool {
  free.get(path) is some(changes) and changes.has(change)
}

// If there's a variant at this position, it's free to gain a case.
pub spec fn is_open_to_cases(
  free: Map<FieldPath, List<Change>>,
  schema: Schema,
  path: FieldPath,
) -> Bool {
  not schema.sends_variant_at(path) or is_listed(free, path, :add_variant)
}
