// The harm that must never happen: a consumer is told that a schema is safe, and then gets a record
// that it can't read. This is stated about real records, without any of the check's own terms.

part of fieldneeds

type Value =
  | boolean
  | whole
  | fraction
  | text(Text)
  | record(List<Member>)
  | list(List<Value>)
  | map(List<Value>)
  | case(Text, Value)

data Member { name: Text, value: Value }

pub proof fn an_unreported_consumer_can_read_every_record(
  registry: Registry,
  schema: Schema,
  consumer: Text,
  one: Read,
  record: Value,
) {
  require registry.reads_of(consumer).has(one)
  require schema.allows(FieldPath { steps: [] }, record)

  claim if registry.check(schema) returns report {
    if report.clears(consumer) { one.succeeds_on(record, 0) }
  }

  if registry.check(schema) returns report {
    if report.clears(consumer) { reads_from_depth(one, schema, record, 0) }
  }
}

spec fn Report.clears(self, consumer: Text) -> Bool {
  every path: FieldPath { not @blames(path, consumer) }
}

// Whether the producer may send this value at this position.
spec fn Schema.allows(self, path: FieldPath, value: Value) -> Bool {
  slot = @slots.get(path) else return false
  if slot.kind is :anything { return true }

  match value {
    :boolean => slot.kind is :boolean
    :whole => slot.kind is :integer | :number
    :fraction => slot.kind is :number
    :text(sent) => slot.kind is :text or (slot.kind is :values(names) and names.has(sent))
    :list(items) => slot.kind is :list and every item in items {
      every inner: FieldPath {
        if inner.follows(path, :item) { @allows(inner, item) }
      }
    }
    :map(items) => slot.kind is :map and every item in items {
      every inner: FieldPath {
        if inner.follows(path, :entry) { @allows(inner, item) }
      }
    }
    :case(name, payload) => slot.kind is :variant(names)
      and names.has(name)
      and every inner: FieldPath {
        if inner.follows(path, :case(name)) { @allows(inner, payload) }
      }
    :record(members) => slot.kind is :record
      and @has_required_fields(path, members)
      and every member in members {
        every inner: FieldPath {
          if inner.follows(path, :field(member.name)) { @allows(inner, member.value) }
        }
      }
  }
}

spec fn Schema.has_required_fields(self, path: FieldPath, members: [Member]) -> Bool {
  every inner, slot in @slots {
    if inner.steps.last() is some(:field(name))
        and inner.follows(path, :field(name))
        and not slot.is_optional {
      any member in members { member.name == name }
    }
  }
}

spec fn FieldPath.follows(self, outer: FieldPath, step: Step) -> Bool {
  @steps == outer.steps + [step]
}

// Whether a consumer that has come `depth` steps along its path to this value can finish its read.
spec fn Read.succeeds_on(self, value: Value, depth: Int) -> Bool {
  decreases @path.steps.size - depth

  step = @path.steps.get(depth) else return @understands.handles(value)
  match step {
    :item => value is :list(items) and every item in items { @succeeds_on(item, depth + 1) }
    :entry => value is :map(items) and every item in items { @succeeds_on(item, depth + 1) }
    :case(wanted) =>
      value is :case(name, payload) and (name != wanted or @succeeds_on(payload, depth + 1))
    :field(name) => value is :record(members)
      and (@may_be_absent[depth] or any member in members { member.name == name })
      and every member in members { member.name != name or @succeeds_on(member.value, depth + 1) }
  }
}

spec fn Understands.handles(self, value: Value) -> Bool {
  match self {
    :anything => true
    :boolean => value is :boolean
    :integer => value is :whole
    :number => value is :whole | :fraction
    :text | :values_or_other(_) => value is :text(_)
    :values(known) => value is :text(sent) and known.has(sent)
    :cases(known) => value is :case(name, _) and known.has(name)
    :cases_or_other(_) => value is :case(_, _)
  }
}

proof fn reads_from_depth(one: Read, schema: Schema, value: Value, depth: Size) {
  require depth <= one.path.steps.size
  require every path: FieldPath { not one.fails_at(schema, path) }
  require schema.allows(one.path.first_steps(depth), value)
  decreases one.path.steps.size - depth

  claim one.succeeds_on(value, depth)

  if one.path.steps.get(depth) is some(step) {
    match (step, value) {
      (:item, :list(items)) | (:entry, :map(items)) => prove every item in items {
        one.succeeds_on(item, depth + 1)
      } by {
        reads_from_depth(one, schema, item, depth + 1)
      }
      (:case(wanted), :case(name, payload)) => if name == wanted {
        reads_from_depth(one, schema, payload, depth + 1)
      }
      (:field(name), :record(members)) => {
        prove every member in members {
          if member.name == name { one.succeeds_on(member.value, depth + 1) }
        } by {
          reads_from_depth(one, schema, member.value, depth + 1)
        }
      }
      else => {}
    }
  }
}
