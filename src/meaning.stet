// The terms that the claims are written in. They take one read at a time, and none is compiled.

part of fieldneeds

// The read ends at this position, or passes through it.
pub spec fn Read.visits(self, path: FieldPath) -> Bool { path.steps.is_prefix_of(@path.steps) }

// The read can't do without the field at this position.
pub spec fn Read.demands(self, path: FieldPath) -> Bool {
  @visits(path) and path.steps.last() is some(:field(_)) and not @may_be_absent[path.steps.size - 1]
}

// The read can handle this kind of value at this position, or never looks there.
pub spec fn Read.accepts(self, path: FieldPath, kind: Kind) -> Bool {
  if not @visits(path) { return true }
  if @path.steps.get(path.steps.size) is some(next) { return next.leads_into(kind) }
  @understands.covers(kind)
}

pub spec fn Step.leads_into(self, kind: Kind) -> Bool {
  match self {
    :field(_) => kind is :record
    :item => kind is :list
    :entry => kind is :map
    :case(_) => kind is :variant(_)
  }
}

pub spec fn Understands.covers(self, kind: Kind) -> Bool {
  match self {
    :anything => true
    :boolean => kind is :boolean
    :integer => kind is :integer
    :number => kind is :integer | :number
    :text | :values_or_other(_) => kind is :text | :values(_)
    :values(known) => kind is :values(sent) and every name in sent { known.has(name) }
    :cases(known) => kind is :variant(sent) and every name in sent { known.has(name) }
    :cases_or_other(_) => kind is :variant(_)
  }
}

// The promise is what these reads need of this position, and no more.
pub spec fn Promise.sums_up(self, declared: [Read], path: FieldPath) -> Bool {
  @is_required == (any one in declared { one.demands(path) }) and every kind: Kind {
    @allowed.admits(kind) == every one in declared { one.accepts(path, kind) }
  }
}
