// What a producer may send.

part of fieldneeds

// A description of a value. `values` is text that's always one of some names, and `map` has any
// text keys. `anything` promises nothing about the value.
pub type Shape =
  | anything
  | boolean
  | integer
  | number
  | text
  | values(List<Text>)
  | record(List<Field>)
  | list(Shape)
  | map(Shape)
  | variant(List<Case>)

pub data Field { name: Text, shape: Shape, is_optional: Bool }
pub data Case { name: Text, payload: Shape }

pub fn required(name: Str, take shape: Shape) -> Field { Field { name, shape, is_optional: false } }

pub fn optional(name: Str, take shape: Shape) -> Field { Field { name, shape, is_optional: true } }

// A case whose payload is a record.
pub fn case(name: Str, take fields: List<Field> = []) -> Case {
  Case { name, payload: :record(fields) }
}

pub type Names = Set<Text> where it.size > 0

// The outermost layer of a Shape: what's at one position, apart from what's inside it.
pub type Kind =
  | anything
  | boolean
  | integer
  | number
  | text
  | values(Names)
  | record
  | list
  | map
  | variant(Names)

// A Kind without its values or cases, which is all that a report says of a type.
pub type TypeName =
  | anything
  | boolean
  | integer
  | number
  | text
  | enumeration
  | record
  | list
  | map
  | variant

fn Kind.type_name(self) -> TypeName {
  match self {
    :anything => :anything
    :boolean => :boolean
    :integer => :integer
    :number => :number
    :text => :text
    :values(_) => :enumeration
    :record => :record
    :list => :list
    :map => :map
    :variant(_) => :variant
  }
}

pub data Slot { kind: Kind, is_optional: Bool }

// A Shape that has been checked, with a slot for each of its positions, outer ones first.
pub type Schema { pub readonly slots: Map<FieldPath, Slot> }
  claim @slots.has(FieldPath { steps: [] })
  claim every path, _ in @slots { has_place_in(@slots, path) }
  claim every path: FieldPath { agrees_with_outer_kind(@slots, path) }

// The slot that's one step further out, if the schema has one there.
fn Schema.slot_around(self, path: FieldPath) -> read Slot? { @slots.get(try path.outer()) }

fn Schema.has_record_around(self, path: FieldPath) -> Bool {
  @slot_around(path) is some(outer) and outer.kind is :record
}

// The position is sent, or is a field or a case that could be added to what is.
fn Schema.can_hold(self, path: FieldPath) -> Bool {
  claim result == @has_room_for(path)

  step = path.steps.last() else return true
  @slot_around(path) is some(outer) and step.container().admits(outer.kind)
}

fn Schema.has_variant_at(self, path: FieldPath) -> Bool {
  @slots.get(path) is some(slot) and slot.kind is :variant(_)
}

// Those of these cases that the variant at `path` lacks, in order of name.
fn Schema.unsent_cases(self, path: FieldPath, cases: Set<Text>) -> List<Text> {
  claim is_ascending(result)
  claim every name: Text {
    result.has(name) == (cases.has(name) and @lacks_case(path, name))
  }

  slot = @slots.get(path) else return []
  :variant(sent) = slot.kind else return []
  cases.difference(sent).into_list().sorted()
}

// With a repeated field, it's unclear which one is sent. With no names, nothing can be sent at all,
// and every consumer would seem to be safe.
pub type InvalidSchema = repeated_name(path: FieldPath, name: Text) | no_names(path: FieldPath)

InvalidSchema is Shown {
  fn text(self) -> Text {
    match self {
      :repeated_name(path, name) => "{quoted(name)} is listed twice at {path}"
      :no_names(path) => "no values or cases are listed at {path}"
    }
  }
}

// A position in a Shape, and what the producer wrote there.
type Position { path: FieldPath, shape: read Shape, is_optional: Bool = false }

// This keeps its own list of what's left to do, since a recursion could run out of stack.
pub fn Schema.new(shape: Shape) -> Schema fails InvalidSchema {
  claim succeeds == shape.is_sound()
  claim if succeeds { result.describes(shape) }
  claim never panics
  claim terminates

  var slots = Map<FieldPath, Slot>()
  var pending: List<Position> = [Position { path: FieldPath { steps: [] }, shape }]
  while pending.pop() is some(next) {
    decreases pending.sum(position => position.shape.position_count())
    invariant every position in pending { position.matches(shape.at(position.path)) }
    invariant every path, slot in slots { slot.describes(shape, path) }
    invariant shape.is_sound() == every position in pending { position.shape.is_sound() }

    // Nothing is forgotten: a position is done or pending once the one around it is done.
    invariant every path: FieldPath {
      if shape.at(path) is not none and (path.steps.is_empty() or slots.has(path.parent())) {
        slots.has(path) or any position in pending { position.path == path }
      }
    }

    slots[next.path] = Slot { kind: kind_of(next.shape, next.path), is_optional: next.is_optional }
    pending.append(positions_inside(next.shape, next.path).reversed())
  }

  prove every path: FieldPath {
    if shape.at(path) is not none { slots.has(path) }
  } by {
    every_position_is_reached(shape, slots, path)
  }

  prove every path, _ in slots { has_place_in(slots, path) }
  prove every path: FieldPath { agrees_with_outer_kind(slots, path) }

  Schema { slots }
}

spec fn Position.matches(self, found: Written?) -> Bool {
  found is some(written)
    and identical(written.shape, @shape)
    and written.is_optional == @is_optional
}

proof fn every_position_is_reached(shape: Shape, slots: Map<FieldPath, Slot>, goal: FieldPath) {
  require every path: FieldPath {
    if shape.at(path) is not none and (path.steps.is_empty() or slots.has(path.parent())) {
      slots.has(path)
    }
  }

  decreases goal.steps.size

  claim if shape.at(goal) is not none { slots.has(goal) }

  if not goal.steps.is_empty() { every_position_is_reached(shape, slots, goal.parent()) }
}

spec fn Shape.position_count(self) -> Int {
  claim result >= 1

  1 + match self {
    :record(fields) => fields.sum(field => field.shape.position_count())
    :variant(cases) => cases.sum(each_case => each_case.payload.position_count())
    :list(inner) | :map(inner) => inner.position_count()
    :anything | :boolean | :integer | :number | :text | :values(_) => 0
  }
}

// The positions that are one step inside a shape, which is at `path`.
fn positions_inside(shape: Shape, path: FieldPath) -> List<Position> {
  from shape

  claim if shape.has_sound_names() {
    every position in result {
      position.path.steps.last() is some(step)
        and position.path.parent() == path
        and position.matches(shape.inside(step))
    }
  }

  claim every inner: FieldPath {
    if inner.steps.last() is some(step)
        and inner.parent() == path
        and shape.inside(step) is not none {
      any position in result { position.path == inner }
    }
  }

  claim shape.is_sound()
    == (shape.has_sound_names() and every position in result { position.shape.is_sound() })
  claim result.sum(position => position.shape.position_count()) < shape.position_count()

  match shape {
    :record(fields) => fields.map(field => Position {
      path: path.then(:field(field.name)),
      shape: field.shape,
      is_optional: field.is_optional,
    })
    :variant(cases) => cases.map(each_case => Position {
      path: path.then(:case(each_case.name)),
      shape: each_case.payload,
    })
    :list(item) => [Position { path: path.then(:item), shape: item }]
    :map(value) => [Position { path: path.then(:entry), shape: value }]
    :anything | :boolean | :integer | :number | :text | :values(_) => []
  }
}

fn kind_of(shape: Shape, path: FieldPath) -> Kind fails InvalidSchema {
  claim succeeds == shape.has_sound_names()
  claim if succeeds { shape.has_kind(result) }

  match shape {
    :anything => :anything
    :boolean => :boolean
    :integer => :integer
    :number => :number
    :text => :text
    :values(names) => :values(checked_names(names, path))
    :record(fields) => {
      _ = distinct_names(fields.map(field => field.name), path)
      :record
    }
    :list(_) => :list
    :map(_) => :map
    :variant(cases) => :variant(checked_names(cases.map(each_case => each_case.name), path))
  }
}

fn checked_names(names: [Text], path: FieldPath) -> Names fails InvalidSchema {
  distinct = distinct_names(names, path)
  if distinct.is_empty() { fail :no_names(path) }
  distinct
}

fn distinct_names(names: [Text], path: FieldPath) -> Set<Text> fails InvalidSchema {
  claim succeeds == names.all_distinct(name => name)
  claim if succeeds {
    every name: Text { result.has(name) == names.has(name) }
  }

  var seen = Set<Text>()
  for name in names {
    if not seen.add(name) { fail :repeated_name(path, name) }
  }

  seen
}
