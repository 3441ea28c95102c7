// What a producer may send.

part of fieldneeds

// A description of a value. `values` is text that's always one of some names, and `map` has any
// text keys. `anything` promises nothing about the value.
pub type Shape =
  | anything
  | boolean
  | integer
  | number
  | text
  | values(List<Text>)
  | record(List<Field>)
  | list(Shape)
  | map(Shape)
  | variant(List<Case>)

pub data Field { name: Text, shape: Shape, is_optional: Bool }
pub data Case { name: Text, payload: Shape }

pub fn required(name: Str, take shape: Shape) -> Field { Field { name, shape, is_optional: false } }

pub fn optional(name: Str, take shape: Shape) -> Field { Field { name, shape, is_optional: true } }

// A case whose payload is a record.
pub fn case(name: Str, take fields: List<Field> = []) -> Case {
  Case { name, payload: :record(fields) }
}

pub type Names = Set<Text> where it.size > 0

// The outermost layer of a Shape: what's at one position, apart from what's inside it.
pub type Kind =
  | anything
  | boolean
  | integer
  | number
  | text
  | values(Names)
  | record
  | list
  | map
  | variant(Names)

pub data Slot { kind: Kind, is_optional: Bool }

// A Shape that has been checked, with a slot for each of its positions, outer ones first.
pub type Schema { pub readonly slots: Map<FieldPath, Slot> }

// With a repeated field, it's unclear which one is sent. With no names, nothing can be sent at all,
// and every consumer would seem to be safe.
pub type InvalidSchema = repeated_name(path: FieldPath, name: Text) | no_names(path: FieldPath)

InvalidSchema is Shown {
  fn text(self) -> Text {
    match self {
      :repeated_name(path, name) => "{json.quote(name)} is listed twice at {path}"
      :no_names(path) => "no values or cases are listed at {path}"
    }
  }
}

pub fn Schema.new(shape: Shape) -> Schema fails InvalidSchema {
  var slots = Map<FieldPath, Slot>()
  add_slots(edit slots, FieldPath { steps: [] }, shape)
  Schema { slots }
}

fn add_slots(
  edit slots: Map<FieldPath, Slot>,
  path: FieldPath,
  shape: Shape,
  is_optional: Bool = false,
) fails InvalidSchema {
  slots[path] = Slot { kind: kind_of(shape, path), is_optional }
  match shape {
    :record(fields) => for field in fields {
      inner = path.then(:field(field.name))
      if slots.has(inner) { fail :repeated_name(path, field.name) }
      add_slots(edit slots, inner, field.shape, field.is_optional)
    }
    :variant(cases) => for each_case in cases {
      add_slots(edit slots, path.then(:case(each_case.name)), each_case.payload)
    }
    :list(item) => add_slots(edit slots, path.then(:item), item)
    :map(value) => add_slots(edit slots, path.then(:entry), value)
    :anything | :boolean | :integer | :number | :text | :values(_) => {}
  }
}

fn kind_of(shape: Shape, path: FieldPath) -> Kind fails InvalidSchema {
  match shape {
    :anything => :anything
    :boolean => :boolean
    :integer => :integer
    :number => :number
    :text => :text
    :values(names) => :values(checked_names(names, path))
    :record(_) => :record
    :list(_) => :list
    :map(_) => :map
    :variant(cases) => :variant(checked_names(cases.map(each_case => each_case.name), path))
  }
}

fn checked_names(names: [Text], path: FieldPath) -> Names fails InvalidSchema {
  if names.is_empty() { fail :no_names(path) }

  var seen = Set<Text>()
  for name in names {
    if not seen.add(name) { fail :repeated_name(path, name) }
  }

  seen
}
