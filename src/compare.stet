// Comparing a proposed schema with the current one, against the same consumers.

part of fieldneeds

pub data Comparison {
  // Each difference between the schemas, whether or not anybody reads it, with the consumers that
  // it gives a new break, in order of name.
  changes: Map<FieldPath, Map<Difference, List<Text>>>,
  // The proposed schema's breaks that the proposal is to blame for.
  new_breaks: ByField<Reason>,
  // Its notices that the consumer didn't have before, and the listed names that a consumer loses.
  newly_affected: ByField<Notice>,
  // The rest of its breaks.
  already_broken: ByField<Reason>,
  // The consumers that broke at a position and no longer do, in order of name. One that's now cut
  // off from there is left out.
  mended: Map<FieldPath, List<Text>>,
}

pub fn Comparison.is_safe(self) -> Bool { @new_breaks.is_empty() }

pub fn Registry.compare(self, current: Schema, proposed: Schema) -> Comparison {
  claim every path: FieldPath, difference: Difference {
    (line_for(result.changes, path, difference) is not none)
      == proposed.differs(current, path, difference)
  }

  claim every path: FieldPath, difference: Difference {
    if line_for(result.changes, path, difference) is some(broken) {
      is_ascending(broken) and every consumer: Text {
        broken.has(consumer) == difference.explains_one_of(path, result.new_breaks, consumer)
      }
    }
  }

  claim every path: FieldPath, consumer: Text, fault: Fault {
    is_break = has_fault(@check(proposed).breaks, path, consumer, fault)
    is_old = fault.is_old(@check(current).breaks, path, consumer, proposed.narrows(current, path))
    has_fault(result.new_breaks, path, consumer, fault) == (is_break and not is_old)
      and has_fault(result.already_broken, path, consumer, fault) == (is_break and is_old)
  }

  claim result.is_safe() == is_faultless(result.new_breaks)

  claim every path: FieldPath, consumer: Text, loss: Loss {
    loss is :lost_name(_)
      or has_notice(result.newly_affected, path, consumer, loss)
        == (has_notice(@check(proposed).notices, path, consumer, loss)
          and not was_warned_of(@check(current).notices, path, consumer, loss))
  }

  claim every path: FieldPath, consumer: Text, name: Text {
    has_notice(result.newly_affected, path, consumer, :lost_name(name))
      == (proposed.stops_sending(current, path, name)
        and only_list(@reads_of(consumer), path, name)
        and hears_of_lost_names(result.new_breaks, result.already_broken, path, consumer))
  }

  claim every path: FieldPath, consumer: Text {
    is_named(result.mended, path, consumer)
      == (@check(current).blames(path, consumer)
        and not @check(proposed).blames(path, consumer)
        and not is_cut_off(@check(proposed).breaks, path, consumer))
  }

  claim every _, names in result.mended { is_ascending(names) and not names.is_empty() }

  before = @check(current)
  after = @check(proposed)
  (new_breaks, already_broken) =
    divide_breaks(@consumers, current, proposed, before.breaks, after.breaks)
  prove every path: FieldPath, consumer: Text, fault: Fault {
    if has_fault(new_breaks, path, consumer, fault) { fault.can_be_new(path, current, proposed) }
  } by {
    a_new_fault_needs_a_change(
      self,
      @needs(),
      before.breaks,
      current,
      proposed,
      path,
      consumer,
      fault,
    )
  }

  changes = find_differences(current, proposed, new_breaks)
  var newly_affected = find_new_notices(before.notices, after.notices)
  prove every path: FieldPath, consumer: Text, name: Text {
    not has_notice(newly_affected, path, consumer, :lost_name(name))
  }

  prove every path: FieldPath, consumer: Text, name: Text {
    loses_listed_name(@consumers.get(consumer) else [], current, proposed, path, :lost_name(name))
      == (proposed.stops_sending(current, path, name)
        and only_list(@reads_of(consumer), path, name))
  }

  add_lost_names(edit newly_affected, @consumers, current, proposed, new_breaks, already_broken)
  mended = find_mended(@consumers, before.breaks, after.breaks)
  Comparison { changes, new_breaks, newly_affected, already_broken, mended }
}
