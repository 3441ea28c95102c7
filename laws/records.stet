// The harm that must never happen: a consumer is told that a schema is safe, and then gets a record
// that it can't read. This is stated about real records, without any of the check's own terms.

part of fieldneeds

type Value =
  | boolean
  | whole
  | fraction
  | text(Text)
  | record(List<Member>)
  | list(List<Value>)
  | map(List<Value>)
  | case(Text, Value)

data Member { name: Text, value: Value }

pub proof fn an_unreported_consumer_can_read_every_record(
  registry: Registry,
  shape: Shape,
  consumer: Text,
  one: Read,
  record: Value,
) {
  require registry.reads_of(consumer).has(one)
  require shape.allows(record)

  claim if Schema(shape) returns schema {
    if registry.check(schema) returns report {
      if report.clears(consumer) { one.succeeds_on(record, 0) }
    }
  }

  if Schema(shape) returns schema {
    if registry.check(schema) returns report {
      if report.clears(consumer) { reads_from_depth(one, shape, schema, shape, record, 0) }
    }
  }
}

// Whether a producer that wrote this shape may send this value.
spec fn Shape.allows(self, value: Value) -> Bool {
  match self {
    :anything => true
    :boolean => value is :boolean
    :integer => value is :whole
    :number => value is :whole | :fraction
    :text => value is :text(_)
    :values(names) => value is :text(sent) and names.has(sent)
    :list(inner) => value is :list(items) and every item in items { inner.allows(item) }
    :map(inner) => value is :map(items) and every item in items { inner.allows(item) }
    :variant(cases) => value is :case(name, payload)
      and any each_case in cases { each_case.name == name and each_case.payload.allows(payload) }
    :record(fields) => value is :record(members)
      and (every field in fields {
        field.is_optional or any member in members { member.name == field.name }
      })
      and every member in members {
        any field in fields {
          field.name == member.name and field.shape.allows(member.value)
        }
      }
  }
}

// Whether a consumer that has come `depth` steps along its path to this value can finish its read.
spec fn Read.succeeds_on(self, value: Value, depth: Int) -> Bool {
  decreases @path.steps.size - depth

  step = @path.steps.get(depth) else return @understands.handles(value)
  match step {
    :item => value is :list(items) and every item in items { @succeeds_on(item, depth + 1) }
    :entry => value is :map(items) and every item in items { @succeeds_on(item, depth + 1) }
    :case(wanted) =>
      value is :case(name, payload) and (name != wanted or @succeeds_on(payload, depth + 1))
    :field(name) => value is :record(members)
      and (@may_be_absent[depth] or any member in members { member.name == name })
      and every member in members { member.name != name or @succeeds_on(member.value, depth + 1) }
  }
}

spec fn Understands.handles(self, value: Value) -> Bool {
  match self {
    :anything => true
    :boolean => value is :boolean
    :integer => value is :whole
    :number => value is :whole | :fraction
    :text | :values_or_other(_) => value is :text(_)
    :values(known) => value is :text(sent) and known.has(sent)
    :cases(known) => value is :case(name, _) and known.has(name)
    :cases_or_other(_) => value is :case(_, _)
  }
}

// `shape` is what `root` has at the position that's `depth` steps along the read's path.
proof fn reads_from_depth(
  one: Read,
  root: Shape,
  schema: Schema,
  shape: Shape,
  value: Value,
  depth: Size,
) {
  require depth <= one.path.steps.size
  require root.is_sound(), schema.describes(root)
  require every path: FieldPath { not one.fails_at(schema, path) }
  require root.at(one.path.first_steps(depth)) is some(written) and identical(written.shape, shape)
  require shape.allows(value)
  decreases one.path.steps.size - depth

  claim one.succeeds_on(value, depth)

  here = one.path.first_steps(depth)

  // The read doesn't fail here, so it accepts the kind that this shape has.
  prove schema.slots.get(here) is some(slot)
    and shape.has_kind(slot.kind)
    and one.accepts(here, slot.kind)
  prove shape.has_sound_names()
  if schema.slots.get(here) is some(slot) and depth == one.path.steps.size {
    handles_what_it_covers(one.understands, shape, slot.kind, value)
  }

  if one.path.steps.get(depth) is some(step) {
    next = one.path.first_steps(depth + 1)

    // The next position in the root is the next one in this shape, which lets the proof recurse.
    prove identical(root.at(next), shape.inside(step))
    if shape.inside(step) is some(inner) {
      match (step, value) {
        (:item, :list(items)) | (:entry, :map(items)) => prove every item in items {
          one.succeeds_on(item, depth + 1)
        } by {
          reads_from_depth(one, root, schema, inner.shape, item, depth + 1)
        }
        (:case(wanted), :case(name, payload)) => if name == wanted {
          reads_from_depth(one, root, schema, inner.shape, payload, depth + 1)
        }
        (:field(name), :record(members)) => {
          prove every member in members {
            if member.name == name { one.succeeds_on(member.value, depth + 1) }
          } by {
            reads_from_depth(one, root, schema, inner.shape, member.value, depth + 1)
          }
        }
        else => {}
      }
    }
  }
}

proof fn handles_what_it_covers(understands: Understands, shape: Shape, kind: Kind, value: Value) {
  require shape.has_kind(kind), shape.allows(value), understands.covers(kind)

  claim understands.handles(value)

  if kind is :variant(names) and value is :case(name, _) { prove names.has(name) }
}
