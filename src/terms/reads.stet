// Terms for what's read and needed: by one read, by one consumer, and then by all the consumers.

part of fieldneeds

// The read ends at this position, or passes through it.
pub spec fn Read.visits(self, path: FieldPath) -> Bool { path.steps.is_prefix_of(@path.steps) }

// The read can't do without the field at this position.
pub spec fn Read.demands(self, path: FieldPath) -> Bool {
  @visits(path) and path.steps.last() is some(:field(_)) and not @may_be_absent[path.steps.size - 1]
}

// The read can handle this kind of value at this position, or never looks there.
pub spec fn Read.accepts(self, path: FieldPath, kind: Kind) -> Bool {
  if not @visits(path) { return true }
  if @path.steps.get(path.steps.size) is some(next) { return next.leads_into(kind) }
  @understands.covers(kind)
}

pub spec fn Step.leads_into(self, kind: Kind) -> Bool {
  match self {
    :field(_) => kind is :record
    :item => kind is :list
    :entry => kind is :map
    :case(_) => kind is :variant(_)
  }
}

pub spec fn Understands.covers(self, kind: Kind) -> Bool {
  match self {
    :anything => true
    :boolean => kind is :boolean
    :integer => kind is :integer
    :number => kind is :integer | :number
    :text | :values_or_other(_) => kind is :text | :values(_)
    :values(known) => kind is :values(sent) and every name in sent { known.has(name) }
    :cases(known) => kind is :variant(sent) and every name in sent { known.has(name) }
    :cases_or_other(_) => kind is :variant(_)
  }
}

pub spec fn Understands.lists(self, name: Text) -> Bool {
  self is :values(names) | :values_or_other(names) | :cases(names) | :cases_or_other(names)
    and names.has(name)
}

// The only names that a consumer with no fallback can handle.
spec fn Understands.only_names(self) -> [Text] {
  if self is :values(names) | :cases(names) { names } else { [] }
}

// What a consumer has declared, which is nothing if it isn't in the registry.
pub spec fn Registry.reads_of(self, consumer: Text) -> [Read] { @consumers.get(consumer) else [] }

spec fn reaches(consumers: Map<Text, List<Read>>, path: FieldPath, consumer: Text) -> Bool {
  consumers.get(consumer) is some(declared) and any one in declared { one.visits(path) }
}

// The promise is what these reads need of this position, and no more.
pub spec fn Promise.sums_up(self, declared: [Read], path: FieldPath) -> Bool {
  @is_required == (any one in declared { one.demands(path) }) and every kind: Kind {
    @allowed.admits(kind) == every one in declared { one.accepts(path, kind) }
  }
}

// A consumer reads this field, or something inside it, and none of its reads needs it to be there.
pub spec fn can_do_without(declared: [Read], path: FieldPath) -> Bool {
  (any one in declared { one.visits(path) }) and every one in declared { not one.demands(path) }
}

// The consumer reads the case `name` of the variant at `path`, or reads inside it.
pub spec fn consumer_enters(declared: [Read], path: FieldPath, name: Text) -> Bool {
  any one in declared { one.path.enters(path, name) }
}

// One of these reads lists the name at this position, and none reads it as a case.
pub spec fn only_list(declared: [Read], path: FieldPath, name: Text) -> Bool {
  (any one in declared { one.path == path and one.understands.lists(name) })
    and every one in declared { not one.path.enters(path, name) }
}

pub spec fn Registry.nobody_reads(self, path: FieldPath) -> Bool {
  every _, declared in @consumers {
    every one in declared { not one.visits(path) }
  }
}

pub spec fn anybody_enters(consumers: Map<Text, List<Read>>, path: FieldPath, name: Text) -> Bool {
  any _, declared in consumers { consumer_enters(declared, path, name) }
}

// Some consumer needs this field to be there, or needs a particular type at this position.
pub spec fn Registry.relies_on(self, path: FieldPath) -> Bool {
  any consumer: Text {
    any one in @reads_of(consumer) { one.demands(path) or not one.accepts(path, :anything) }
  }
}

pub spec fn Registry.relies_on_child_of(self, schema: Schema, outer: FieldPath) -> Bool {
  any child: FieldPath {
    child.is_child_of(outer) and schema.has_room_for(child) and @relies_on(child)
  }
}
