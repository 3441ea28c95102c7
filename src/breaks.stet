// The consumers that a schema breaks, and why.

part of fieldneeds

// Why a consumer breaks at one position. `optional` means that it needs a field that may be left
// out, and `unknown_names` has the values or cases that it has no fallback for.
pub type Reason =
  | missing
  | optional
  | wrong_kind(sent: Kind, allowed: Allowed)
  | unknown_names(List<Text>)

// One way in which a consumer breaks at a position. A Reason tells of one fault, or of one for each
// of its names. A fault has only the name of a wrong type, and leaves out what the consumer needs,
// since that's the same under any schema.
pub type Fault = missing | optional | wrong_type(sent: TypeName) | unknown_name(Text)

fn Reason.faults(self) -> List<Fault> {
  claim every fault: Fault { result.has(fault) == @tells_of(fault) }

  match self {
    :missing => [:missing]
    :optional => [:optional]
    :wrong_kind(sent, _) => [:wrong_type(sent.type_name())]
    :unknown_names(names) => names.map(name => Fault.unknown_name(name))
  }
}

fn faults_at(breaks: ByField<Reason>, path: FieldPath, consumer: Text) -> List<Fault> {
  claim every fault: Fault {
    result.has(fault) == has_fault(breaks, path, consumer, fault)
  }

  reasons = breaks.get(path)?.get(consumer) else return []
  reasons.flat_map(reason => reason.faults())
}

fn find_breaks(needs: Needs, schema: Schema) -> ByField<Reason> {
  claim every path: FieldPath, consumer: Text {
    (entry_at(result, path, consumer) is not none)
      == (entry_at(needs, path, consumer) is some(promise) and not schema.keeps(path, promise))
  }

  claim are_faults_of(result, schema, needs)
  claim every _, broken in result { not broken.is_empty() }

  var breaks: ByField<Reason> = Map()
  for path, readers in needs {
    invariant every at: FieldPath, consumer: Text, fault: Fault {
      has_fault(breaks, at, consumer, fault)
        == (not _rest.has(at)
          and entry_at(needs, at, consumer) is some(promise)
          and schema.fails_by(at, promise, fault))
    }

    invariant every at: FieldPath, consumer: Text {
      (entry_at(breaks, at, consumer) is not none)
        == (not _rest.has(at)
          and entry_at(needs, at, consumer) is some(promise)
          and not schema.keeps(at, promise))
    }

    broken = breaks_at(path, readers, schema)
    if not broken.is_empty() { breaks[path] = broken }
  }

  breaks
}

fn breaks_at(
  path: FieldPath,
  readers: Map<Text, Promise>,
  schema: Schema,
) -> Map<Text, List<Reason>> {
  claim every consumer: Text {
    result.has(consumer)
      == (readers.get(consumer) is some(promise) and not schema.keeps(path, promise))
  }

  claim every consumer: Text, fault: Fault {
    (result.get(consumer) is some(reasons) and any reason in reasons { reason.tells_of(fault) })
      == (readers.get(consumer) is some(promise) and schema.fails_by(path, promise, fault))
  }

  var broken = Map<Text, List<Reason>>()
  for consumer, promise in readers {
    reasons = schema.violations(path, promise)
    if not reasons.is_empty() { broken[consumer] = reasons }
  }

  broken
}

// The ways in which this schema doesn't keep a promise, which is none if it does.
pub fn Schema.violations(self, path: FieldPath, promise: Promise) -> List<Reason> {
  claim result.is_empty() == @keeps(path, promise)
  claim every fault: Fault {
    (any reason in result { reason.tells_of(fault) }) == @fails_by(path, promise, fault)
  }

  slot = @slots.get(path) else {
    // If the record around the field isn't sent either, any fault is further out.
    return if promise.is_required and @has_record_around(path) { [:missing] } else { [] }
  }

  var reasons = List<Reason>()
  if promise.is_required and slot.is_optional { reasons.push(:optional) }
  if not promise.allowed.admits(slot.kind) { reasons.push(mismatch(slot.kind, promise.allowed)) }
  reasons
}

fn mismatch(kind: Kind, allowed: Allowed) -> Reason {
  match (kind, allowed) {
    (:values(sent), :values(known)) | (:variant(sent), :cases(known)) =>
      :unknown_names(sent.difference(known).into_list())
    else => :wrong_kind(kind, allowed)
  }
}
