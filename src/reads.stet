// What a consumer declares, and the promises that it needs as a result.

part of fieldneeds

// What a consumer can handle at the end of a path. With `_or_other`, it has a fallback for any name
// that it doesn't list. With `anything`, it doesn't look inside the value.
pub type Understands =
  | anything
  | boolean
  | integer
  | number
  | text
  | values(List<Text>)
  | values_or_other(List<Text>)
  | cases(List<Text>)
  | cases_or_other(List<Text>)

// One path that a consumer reads. `may_be_absent` has an item for each step.
pub type Read {
  pub readonly path: FieldPath,
  pub readonly may_be_absent: List<Bool>,
  pub readonly understands: Understands,
} where may_be_absent.size == path.steps.size

// Declares a read, as in `reads("discount?.percent", :integer)`. A `?` after a field says that the
// consumer tolerates its absence. What follows a `:case` only applies when the variant has that
// case.
pub fn reads(written: Str, take understands: Understands) -> Read fails InvalidPath {
  hops = parse_hops(written)
  Read {
    path: FieldPath { steps: hops.map(hop => hop.step) },
    may_be_absent: hops.map(hop => hop.may_be_absent),
    understands,
  }
}

// What this read needs of the position that's `depth` steps along its path.
fn Read.promise_at(self, depth: Size) -> Promise {
  require depth <= @path.steps.size

  claim result.is_required == @demands(@path.first_steps(depth))
  claim every kind: Kind {
    result.allowed.admits(kind) == @accepts(@path.first_steps(depth), kind)
  }

  Promise {
    is_required: depth > 0
      and @path.steps[depth - 1] is :field(_)
      and not @may_be_absent[depth - 1],
    allowed: if @path.steps.get(depth) is some(next) {
      next.container()
    } else {
      @understands.allowed()
    },
  }
}

// What a value has to be for this step to be taken from it.
fn Step.container(self) -> Allowed {
  match self {
    :field(_) => :record
    :item => :list
    :entry => :map
    :case(_) => :variant
  }
}

fn Understands.allowed(self) -> Allowed {
  claim every kind: Kind { result.admits(kind) == @covers(kind) }

  match self {
    :anything => :anything
    :boolean => :boolean
    :integer => :integer
    :number => :number
    :text | :values_or_other(_) => :text
    :values(names) => only_values(Set.of(names))
    :cases(names) => only_cases(Set.of(names))
    :cases_or_other(_) => :variant
  }
}

// What one consumer needs of each position that it reads, or passes through on the way.
fn promises_for(declared: [Read]) -> Map<FieldPath, Promise> {
  claim every path: FieldPath {
    result.has(path) == any one in declared { one.visits(path) }
  }

  claim every path: FieldPath { (result.get(path) else Promise {}).sums_up(declared, path) }

  var promises = Map<FieldPath, Promise>()
  for one in declared { add_promises(edit promises, one) }

  promises
}

fn add_promises(edit promises: Map<FieldPath, Promise>, one: Read) {
  claim every path: FieldPath {
    promises.has(path) == ((old promises).has(path) or one.visits(path))
  }

  claim every path: FieldPath {
    takes_in(
      promises.get(path) else Promise {},
      (old promises).get(path) else Promise {},
      one,
      path,
    )
  }

  for depth in 0..one.path.steps.size + 1 {
    invariant every path: FieldPath {
      promises.has(path)
        == ((old promises).has(path) or (one.visits(path) and path.steps.size < depth))
    }

    invariant every path: FieldPath {
      if path.steps.size < depth {
        takes_in(
          promises.get(path) else Promise {},
          (old promises).get(path) else Promise {},
          one,
          path,
        )
      } else {
        identical(promises.get(path), (old promises).get(path))
      }
    }

    edit promise = promises.get_or_insert(one.path.first_steps(depth), Promise {})
    promise.join(one.promise_at(depth))
  }
}

spec fn takes_in(after: Promise, before: Promise, one: Read, path: FieldPath) -> Bool {
  after.is_required == (before.is_required or one.demands(path)) and every kind: Kind {
    after.allowed.admits(kind) == (before.allowed.admits(kind) and one.accepts(path, kind))
  }
}
