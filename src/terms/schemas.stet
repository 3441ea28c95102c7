// Terms for what a schema sends at a position, and around it.

part of fieldneeds

// The position is the whole record, or the one around it has a kind that can hold it.
pub spec fn has_place_in(slots: Map<FieldPath, Slot>, path: FieldPath) -> Bool {
  step = path.steps.last() else return true
  slots.get(path.parent()) is some(outer) and step.leads_into(outer.kind)
}

// Apart from a field, a position has a slot whenever the kind around it calls for one. A case only
// has one then.
pub spec fn agrees_with_outer_kind(slots: Map<FieldPath, Slot>, path: FieldPath) -> Bool {
  opaque

  step = path.steps.last() else return true
  outer = slots.get(path.parent()) else return true
  match (step, outer.kind) {
    (:case(name), :variant(names)) => slots.has(path) == names.has(name)
    (:item, :list) | (:entry, :map) => slots.has(path)
    else => true
  }
}

// The position is sent, or is a field or a case that could be added to what is.
pub spec fn Schema.has_room_for(self, path: FieldPath) -> Bool { has_place_in(@slots, path) }

pub spec fn Schema.has_child_of(self, outer: FieldPath) -> Bool {
  any child, _ in @slots { child.is_child_of(outer) }
}

pub spec fn Schema.sends_record_around(self, path: FieldPath) -> Bool {
  path.steps.size > 0 and @slots.get(path.parent()) is some(outer) and outer.kind is :record
}

pub spec fn Schema.sends_variant_at(self, path: FieldPath) -> Bool {
  @slots.get(path) is some(slot) and slot.kind is :variant(_)
}

pub spec fn Schema.lacks_case(self, path: FieldPath, name: Text) -> Bool {
  @slots.get(path) is some(slot) and slot.kind is :variant(sent) and not sent.has(name)
}

pub spec fn Kind.has_name(self, name: Text) -> Bool {
  self is :values(names) | :variant(names) and names.has(name)
}
