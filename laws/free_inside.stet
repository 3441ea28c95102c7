// Rules for the line that says "any change inside it", in place of a line for each position there.

part of fieldneeds

// `after` may differ in any way inside the field, so this covers several changes at once.
pub proof fn no_change_inside_breaks_anybody(
  registry: Registry,
  before: Schema,
  after: Schema,
  field: FieldPath,
  path: FieldPath,
  consumer: Text,
) {
  require after.differs_only_inside(before, field)

  claim if registry.check(before).free_inside.has(field)
      and registry.check(after).blames(path, consumer) {
    registry.check(before).blames(path, consumer)
  }

  if not registry.relies_on_child_of(before, field) and before.slots.has(field) {
    if registry.reads_of(consumer).first_where(one => one.fails_at(after, path)) is some(failing) {
      a_change_inside_for_one_read(failing, before, after, field, path)
      prove if all_withstand(registry.reads_of(consumer), field, :add_variant) {
        failing.withstands(field, :add_variant)
      }
    }
  }
}

// A variant's cases are inside it, as a record's fields are, so it may gain or drop any.
spec fn Schema.differs_only_inside(self, before: Schema, field: FieldPath) -> Bool {
  stays_a_variant = before.slots.get(field) is some(was)
    and @slots.get(field) is some(now)
    and was.kind is :variant(_)
    and now.kind is :variant(_)
    and now.is_optional == was.is_optional

  every at: FieldPath {
    at.is_inside(field) or (at == field and stays_a_variant) or @agrees_at(before, at)
  }
}

proof fn a_change_inside_for_one_read(
  one: Read,
  before: Schema,
  after: Schema,
  field: FieldPath,
  path: FieldPath,
) {
  require after.differs_only_inside(before, field)
  require one.fails_at(after, path)

  claim one.fails_at(before, path)
    or (before.sends_variant_at(field) and not one.withstands(field, :add_variant))
    or any child: FieldPath {
      child.is_child_of(field)
        and before.has_room_for(child)
        and (one.demands(child) or not one.accepts(child, :anything))
    }

  if path.is_inside(field) {
    child = path.first_steps(field.steps.size + 1)
    the_way_to_a_slot_is_open(after, path.parent())
    prove after.has_room_for(child)
  }
}

pub proof fn just_the_positions_inside_are_summed_up(
  registry: Registry,
  schema: Schema,
  path: FieldPath,
) {
  require schema.slots.has(path)

  claim registry.check(schema).is_summed_up(path)
    == any field in registry.check(schema).free_inside { path.is_inside(field) }

  if registry.check(schema) returns report {
    prove every field in report.free_inside {
      if path.is_inside(field) { report.is_summed_up(path) }
    } by {
      if path.is_inside(field) and path.field_around() is some(nearest) {
        a_field_inside_is_free_too(registry, schema, field, nearest, path)
      }
    }
  }
}

proof fn a_field_inside_is_free_too(
  registry: Registry,
  schema: Schema,
  field: FieldPath,
  inner: FieldPath,
  path: FieldPath,
) {
  require inner.is_within(field), inner.steps.last() is some(:field(_))
  require schema.slots.has(path), path.is_inside(inner)

  claim if registry.check(schema).free_inside.has(field) {
    registry.check(schema).free_inside.has(inner)
  }

  if inner != field and not registry.relies_on_child_of(schema, field) {
    the_way_to_a_slot_is_open(schema, path)
    prove schema.offers(inner, :remove)
    child = path.first_steps(inner.steps.size + 1)
    prove child.is_child_of(inner) and schema.slots.has(child)
    nothing_inside_is_relied_on(registry, schema, field, inner)
    prove every consumer: Text { all_withstand(registry.reads_of(consumer), inner, :remove) }
    prove every consumer: Text {
      all_withstand(registry.reads_of(consumer), inner, :add_variant)
    }

    prove not registry.relies_on_child_of(schema, inner)
  }
}

proof fn nothing_inside_is_relied_on(
  registry: Registry,
  schema: Schema,
  field: FieldPath,
  inner: FieldPath,
) {
  require schema.slots.has(inner), inner.is_inside(field)
  require not registry.relies_on_child_of(schema, field)

  claim every path: FieldPath { not (path.is_within(inner) and registry.relies_on(path)) }

  child = inner.first_steps(field.steps.size + 1)
  the_way_to_a_slot_is_open(schema, inner)
  prove child.is_child_of(field) and schema.has_room_for(child)
}
