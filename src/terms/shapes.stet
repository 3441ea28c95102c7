// The terms that tie a Schema to the Shape that the producer wrote. None is compiled.

part of fieldneeds

// What the producer wrote at one position.
pub spec data Written { shape: Shape, is_optional: Bool = false }

pub spec fn Shape.inside(self, step: Step) -> Written? {
  match (self, step) {
    (:record(fields), :field(name)) => {
      field = try fields.first_where(field => field.name == name)
      Written { shape: field.shape, is_optional: field.is_optional }
    }
    (:variant(cases), :case(name)) => Written {
      shape: (try cases.first_where(each_case => each_case.name == name)).payload,
    }
    (:list(inner), :item) | (:map(inner), :entry) => Written { shape: inner }
    else => none
  }
}

pub spec fn Shape.at(self, path: FieldPath) -> Written? {
  decreases path.steps.size

  claim if @is_sound() and result is some(written) { written.shape.is_sound() }

  step = path.steps.last() else return Written { shape: self }
  (try @at(path.parent())).shape.inside(step)
}

pub spec fn Shape.has_kind(self, kind: Kind) -> Bool {
  match self {
    :anything => kind is :anything
    :boolean => kind is :boolean
    :integer => kind is :integer
    :number => kind is :number
    :text => kind is :text
    :values(listed) => kind is :values(names)
      and every name: Text { names.has(name) == listed.has(name) }
    :record(_) => kind is :record
    :list(_) => kind is :list
    :map(_) => kind is :map
    :variant(cases) => kind is :variant(names) and every name: Text {
      names.has(name) == any each_case in cases { each_case.name == name }
    }
  }
}

// The outermost layer repeats no name, and has one if it needs one.
pub spec fn Shape.has_sound_names(self) -> Bool {
  match self {
    :values(names) => names.size > 0 and names.all_distinct(name => name)
    :record(fields) => fields.all_distinct(field => field.name)
    :variant(cases) => cases.size > 0 and cases.all_distinct(each_case => each_case.name)
    else => true
  }
}

// The same goes for every layer.
pub spec fn Shape.is_sound(self) -> Bool {
  @has_sound_names() and match self {
    :record(fields) => every field in fields { field.shape.is_sound() }
    :variant(cases) => every each_case in cases { each_case.payload.is_sound() }
    :list(inner) | :map(inner) => inner.is_sound()
    else => true
  }
}

// The schema has a slot at just the positions that the shape has, which says what's written there.
pub spec fn Schema.describes(self, shape: Shape) -> Bool {
  every path: FieldPath {
    if @slots.get(path) is some(slot) {
      slot.describes(shape, path)
    } else {
      shape.at(path) is none
    }
  }
}

pub spec fn Slot.describes(self, shape: Shape, path: FieldPath) -> Bool {
  shape.at(path) is some(written)
    and written.shape.has_kind(@kind)
    and written.is_optional == @is_optional
}
