// Terms for how a schema fails a consumer, and for what a report says of that.

part of fieldneeds

// A read can fail at this position on some record that the schema allows.
pub spec fn Read.fails_at(self, schema: Schema, path: FieldPath) -> Bool {
  opaque

  slot = schema.slots.get(path) else return @demands(path) and schema.sends_record_around(path)
  (slot.is_optional and @demands(path)) or not @accepts(path, slot.kind)
}

pub spec fn Schema.keeps(self, path: FieldPath, promise: Promise) -> Bool {
  slot = @slots.get(path) else return not (promise.is_required and @sends_record_around(path))
  not (slot.is_optional and promise.is_required) and promise.allowed.admits(slot.kind)
}

// The schema fails to keep a promise in this way.
pub spec fn Schema.fails_by(self, path: FieldPath, promise: Promise, fault: Fault) -> Bool {
  slot = @slots.get(path)
    else return fault is :missing and promise.is_required and @sends_record_around(path)

  match (fault, slot.kind, promise.allowed) {
    (:optional, _, _) => promise.is_required and slot.is_optional
    (_, :values(sent), :values(known)) | (_, :variant(sent), :cases(known)) =>
      fault is :unknown_name(name) and sent.has(name) and not known.has(name)
    (:wrong_type(sent), _, _) =>
      sent == slot.kind.type_name() and not promise.allowed.admits(slot.kind)
    else => false
  }
}

pub spec fn Report.blames(self, path: FieldPath, consumer: Text) -> Bool {
  entry_at(@breaks, path, consumer) is not none
}

spec fn Report.clears(self, consumer: Text) -> Bool {
  every path: FieldPath { not @blames(path, consumer) }
}

pub spec fn Reason.tells_of(self, fault: Fault) -> Bool {
  match self {
    :missing => fault is :missing
    :optional => fault is :optional
    :wrong_kind(sent, _) => fault is :wrong_type(name) and name == sent.type_name()
    :unknown_names(names) => fault is :unknown_name(name) and names.has(name)
  }
}

// A witness that a reason tells of something.
spec fn Reason.first_fault(self) -> Fault {
  claim self is :unknown_names([]) or @tells_of(result)

  match self {
    :missing => :missing
    :optional => :optional
    :wrong_kind(sent, _) => :wrong_type(sent.type_name())
    :unknown_names(names) => :unknown_name(names.first() else "")
  }
}

pub spec fn has_fault(
  breaks: ByField<Reason>,
  path: FieldPath,
  consumer: Text,
  fault: Fault,
) -> Bool {
  entry_at(breaks, path, consumer) is some(reasons)
    and any reason in reasons { reason.tells_of(fault) }
}

pub spec fn is_faultless(breaks: ByField<Reason>) -> Bool {
  every path: FieldPath, consumer: Text, fault: Fault {
    not has_fault(breaks, path, consumer, fault)
  }
}

// The breaks are just the ways in which the schema fails to keep what each consumer needs.
pub spec fn are_faults_of(breaks: ByField<Reason>, schema: Schema, needs: Needs) -> Bool {
  every path: FieldPath, consumer: Text, fault: Fault {
    has_fault(breaks, path, consumer, fault)
      == (entry_at(needs, path, consumer) is some(promise)
        and schema.fails_by(path, promise, fault))
  }
}

// A consumer only breaks at a position that it reads or passes through.
spec fn are_all_read(breaks: ByField<Reason>, consumers: Map<Text, List<Read>>) -> Bool {
  every path: FieldPath, consumer: Text {
    entry_at(breaks, path, consumer) is none or reaches(consumers, path, consumer)
  }
}

// The consumer breaks here because it's never sent or has the wrong type.
pub spec fn is_stopped(breaks: ByField<Reason>, path: FieldPath, consumer: Text) -> Bool {
  entry_at(breaks, path, consumer) is some(reasons)
    and any reason in reasons { reason is :missing | :wrong_kind(_, _) }
}

pub spec fn is_cut_off(breaks: ByField<Reason>, path: FieldPath, consumer: Text) -> Bool {
  any outer: FieldPath {
    path.is_within(outer)
      and outer.steps.size < path.steps.size
      and is_stopped(breaks, outer, consumer)
  }
}
