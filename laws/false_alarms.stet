// The opposite harm: a producer is held back by a break that could never happen. The proof builds a
// record that the shape allows and the consumer can't read.

part of fieldneeds

pub proof fn a_reported_consumer_fails_on_some_record(
  registry: Registry,
  shape: Shape,
  path: FieldPath,
  consumer: Text,
) {
  claim if Schema(shape) returns schema {
    if registry.check(schema) returns report {
      if report.blames(path, consumer) {
        any one in registry.reads_of(consumer) { one.can_fail_on(shape) }
      }
    }
  }

  if Schema(shape) returns schema {
    if registry.reads_of(consumer).first_where(one => one.fails_at(schema, path)) is some(failing) {
      a_fault_can_be_sent(failing, shape, schema, path)
    }
  }
}

spec fn Read.can_fail_on(self, shape: Shape) -> Bool {
  any record: Value { shape.allows(record) and not @succeeds_on(record, 0) }
}

// Either the position can hold a value that the read refuses, or a field that it needs can be
// absent.
proof fn a_fault_can_be_sent(one: Read, root: Shape, schema: Schema, path: FieldPath) {
  require root.is_sound(), schema.describes(root), one.fails_at(schema, path)

  claim one.can_fail_on(root)

  depth = path.steps.size
  prove one.visits(path)
  if schema.slots.get(path) is some(slot) and not one.accepts(path, slot.kind) {
    if root.at(path) is some(written) {
      bad = written.shape.worst_for(one.understands)
      a_bad_part_spoils_the_record(one, root, depth, bad)
    }
  } else if path.steps.last() is some(:field(name)) and root.at(path.parent()) is some(outer) {
    if outer.shape is :record(fields) {
      lacking = record_without(fields, name)
      a_bad_part_spoils_the_record(one, root, depth - 1, lacking)
    }
  }
}

proof fn a_bad_part_spoils_the_record(one: Read, root: Shape, depth: Size, bad: Value) {
  require root.is_sound(), depth <= one.path.steps.size
  require root.at(one.path.first_steps(depth)) is some(written) and written.shape.allows(bad)
  require not one.succeeds_on(bad, depth)
  decreases depth

  claim one.can_fail_on(root)

  if depth > 0 {
    step = one.path.steps[depth - 1]
    if root.at(one.path.first_steps(depth - 1)) is some(outer) {
      around = outer.shape.example_with(step, bad)
      a_bad_part_spoils_the_record(one, root, depth - 1, around)
    }
  }
}

// Any value of this shape.
spec fn Shape.example(self) -> Value {
  claim if @is_sound() { @allows(result) }

  match self {
    :anything | :boolean => :boolean
    :integer | :number => :whole
    :text => :text("")
    :values(names) => :text(names.first() else "")
    :list(_) => :list([])
    :map(_) => :map([])
    :variant(cases) => if cases.first() is some(first) {
      :case(first.name, first.payload.example())
    } else {
      :boolean
    }
    :record(fields) =>
      :record(fields.map(field => Member { name: field.name, value: field.shape.example() }))
  }
}

// A value of this shape that holds the given one, a step inside it.
spec fn Shape.example_with(self, step: Step, inner: Value) -> Value {
  claim if @is_sound() and @inside(step) is some(written) and written.shape.allows(inner) {
    @allows(result)
  }

  match (step, self) {
    (:field(name), :record(fields)) => :record(fields.map(field => Member {
      name: field.name,
      value: if field.name == name { inner } else { field.shape.example() },
    }))
    (:case(name), _) => :case(name, inner)
    (:item, _) => :list([inner])
    else => :map([inner])
  }
}

spec fn record_without(fields: [Field], name: Text) -> Value {
  :record(fields
    .filter(field => field.name != name)
    .map(field => Member { name: field.name, value: field.shape.example() }))
}

// A value of this shape that the consumer can't handle, if there is one.
spec fn Shape.worst_for(self, understands: Understands) -> Value {
  claim if @is_sound() { @allows(result) }

  known = understands.only_names()
  match self {
    :anything => if understands is :boolean { :whole } else { :boolean }
    :number => :fraction
    :text => :text(unlisted(known))
    :values(names) => if names.first_where(name => not known.has(name)) is some(name) {
      :text(name)
    } else {
      @example()
    }
    :variant(cases) => if cases.first_where(one => not known.has(one.name)) is some(unknown) {
      :case(unknown.name, unknown.payload.example())
    } else {
      @example()
    }
    else => @example()
  }
}
