// A slow model of a comparison. It walks the two shapes, takes its breaks and notices from the
// model of a report, and uses none of the package's logic.
import fieldneeds { ByField, Difference, FieldPath, Notice, Reason, Shape, Step, TypeName }
import ./findings { expected_breaks, expected_notices }
import ./model { Team, alphabet, failures }
import ./worlds { Proposal, parts, shape_at }

pub type Line = (FieldPath, Difference)

fn type_of(shape: Shape) -> TypeName {
  match shape {
    :anything => :anything
    :boolean => :boolean
    :integer => :integer
    :number => :number
    :text => :text
    :values(_) => :enumeration
    :record(_) => :record
    :list(_) => :list
    :map(_) => :map
    :variant(_) => :variant
  }
}

fn names_of(shape: Shape) -> List<Text> {
  match shape {
    :values(names) => names
    :variant(cases) => cases.map(one => one.name)
    else => []
  }
}

pub fn expected_differences(was: Shape, now: Shape, steps: [Step] = []) -> List<Line> {
  here = FieldPath { steps }
  if type_of(was) != type_of(now) { return [(here, :type_changed(type_of(was), type_of(now)))] }

  var lines = List<Line>()
  for name in names_of(now) {
    if not names_of(was).has(name) { lines.push((here, :gains(name))) }
  }

  for name in names_of(was) {
    if not names_of(now).has(name) { lines.push((here, :drops(name))) }
  }

  if (was, now) is (:record(before), :record(after)) {
    for name in Set.of((before + after).map(field => field.name)) {
      earlier = before.first_where(field => field.name == name)?.is_optional
      later = after.first_where(field => field.name == name)?.is_optional
      difference: Difference = match (earlier, later) {
        (none, _) => :added
        (_, none) => :removed
        (some(false), some(true)) => :made_optional
        (some(true), some(false)) => :made_required
        else => continue
      }

      lines.push((FieldPath { steps: steps + [:field(name)] }, difference))
    }
  }

  for (step, inner) in parts(was) {
    for (other_step, other) in parts(now) {
      if step == other_step {
        lines.append(expected_differences(inner, other, steps + [step]))
      }
    }
  }

  lines
}

fn findings_at<T: Copy>(findings: ByField<T>, steps: [Step], team: Str) -> List<T> {
  findings.get(FieldPath { steps })?.get(team) else []
}

fn is_cut_off(breaks: ByField<Reason>, path: FieldPath, team: Str) -> Bool {
  List.filled_by(path.steps.size, depth => depth).any(depth => {
    findings_at(breaks, path.steps[..depth], team).any(reason => {
      "{reason}".contains("never sent") or "{reason}".contains("but may get")
    })
  })
}

fn one_name_at_a_time(reasons: [Reason]) -> List<Reason> {
  reasons.flat_map(reason => match reason {
    :unknown_names(names) => names.map(name => Reason.unknown_names([name]))
    else => [reason]
  })
}

// A break is old if the team had it in the same words, was cut off from there or never got that
// field, or breaks on a type or a name where the type was only narrowed. The reason has at most one
// name.
fn is_old(
  given: Proposal,
  before: ByField<Reason>,
  path: FieldPath,
  team: Str,
  reason: Reason,
) -> Bool {
  earlier = one_name_at_a_time(findings_at(before, path.steps, team))
  if earlier.any(other => "{other}" == "{reason}") { return true }
  if is_cut_off(before, path, team) or earlier.has(:missing) { return true }

  reason is :wrong_kind(_, _) | :unknown_names(_)
    and expected_differences(given.current, given.proposed).any(((at, difference)) => {
      at == path
        and difference is :type_changed(:anything, _)
          | :type_changed(:number, :integer)
          | :type_changed(:text, :enumeration)
    })
}

// The proposed shape's old breaks, or its new ones.
pub fn expected_part(given: Proposal, wants_old: Bool) -> ByField<Reason> {
  before = expected_breaks(given.teams, given.current)
  var part: ByField<Reason> = Map()
  for path, broken in expected_breaks(given.teams, given.proposed) {
    for team, reasons in broken {
      var kept = List<Reason>(), names = List<Text>()
      for reason in one_name_at_a_time(reasons) {
        if is_old(given, before, path, team, reason) != wants_old { continue }
        if reason is :unknown_names([name]) { names.push(name) } else { kept.push(reason) }
      }

      if not names.is_empty() { kept.push(:unknown_names(names)) }
      if not kept.is_empty() { part.get_or_insert(path, Map())[team] = kept }
    }
  }

  part
}

fn is_about(reason: Reason, difference: Difference) -> Bool {
  match (reason, difference) {
    (:missing, :removed) | (:optional, :made_optional) => true
    (:wrong_kind(_, _) | :unknown_names(_), :type_changed(_, _)) => true
    (:unknown_names(names), :gains(name)) => names == [name]
    else => false
  }
}

fn is_in_addition(path: FieldPath, line: Line) -> Bool {
  steps = match line.1 {
    :added => line.0.steps
    :gains(name) => line.0.steps + [:case(name)]
    else => return false
  }

  path.steps.first_items(steps.size) == steps
}

// Searches all the changes for the cause of each new break, and expects to find just one.
pub fn expected_blame(given: Proposal) -> Map<Line, List<Text>> {
  lines = expected_differences(given.current, given.proposed)
  var blame = Map<Line, List<Text>>()
  for path, broken in expected_part(given, wants_old: false) {
    for team, reasons in broken {
      for reason in one_name_at_a_time(reasons) {
        causes = lines.filter(line => {
          (line.0 == path and is_about(reason, line.1)) or is_in_addition(path, line)
        })

        [cause] = causes else panic("a new break has {causes.size} causes")
        edit teams = blame.get_or_insert(cause, [])
        teams.push_unique(team)
        teams.sort()
      }
    }
  }

  blame
}

// Whether the team lists this name at this position, and doesn't read it as a case.
fn only_lists(team: Team, steps: [Step], name: Text) -> Bool {
  team.accesses.all(access => access.steps.first_items(steps.size + 1) != steps + [:case(name)])
    and team.accesses.any(access => {
      access.steps == steps and match access.understands {
        :values(names) | :values_or_other(names) | :cases(names) | :cases_or_other(names) =>
          names.has(name)
        else => false
      }
    })
}

// Text could have been any name that a team lists.
fn names_lost_by(line: Line, proposed: Shape) -> List<Text> {
  match line.1 {
    :drops(name) => [name]
    :type_changed(:text, :enumeration) =>
      alphabet.filter(name => not names_of(shape_at(proposed, line.0.steps)).has(name))
    else => []
  }
}

pub fn expected_newly_affected(given: Proposal) -> ByField<Notice> {
  before = expected_notices(given.teams, given.current)
  differences = expected_differences(given.current, given.proposed)
  var affected: ByField<Notice> = Map()
  for path, told in expected_notices(given.teams, given.proposed) {
    for team, notices in told {
      earlier = findings_at(before, path.steps, team)
      if earlier.has(:open_text) and differences.has((path, :type_changed(:text, :enumeration))) {
        continue
      }

      for notice in notices {
        var part = notice
        if notice is :falls_back(names) {
          part = :falls_back(names.filter(name => {
            not earlier.any(other => other is :falls_back(had) and had.has(name))
          }))
        }

        if earlier.has(part) or part is :falls_back([]) { continue }
        affected.get_or_insert(path, Map()).get_or_insert(team, []).push_unique(part)
      }
    }
  }

  breaks = expected_breaks(given.teams, given.proposed)
  new_breaks = expected_part(given, wants_old: false)
  for path, lines in differences.group_by(line => line.0) {
    lost = lines.flat_map(line => names_lost_by(line, given.proposed))
    for team in given.teams {
      names = lost.filter(name => only_lists(team, path.steps, name))
      has_new_break = not findings_at(new_breaks, path.steps, team.name).is_empty()
      has_wrong_type =
        findings_at(breaks, path.steps, team.name).any(reason => reason is :wrong_kind(_, _))
      if names.is_empty() or has_new_break or has_wrong_type { continue }

      edit notices = affected.get_or_insert(path, Map()).get_or_insert(team.name, [])
      notices.push(:no_longer_gets(names.sorted()))
    }
  }

  affected
}

pub fn expected_mended(given: Proposal) -> Map<FieldPath, List<Text>> {
  after = expected_breaks(given.teams, given.proposed)
  var mended = Map<FieldPath, List<Text>>()
  for (path, team) in failures(given.teams, given.current).keys().sorted_by(found => found.1[..]) {
    if findings_at(after, path.steps, team).is_empty() and not is_cut_off(after, path, team) {
      mended.get_or_insert(path, []).push(team)
    }
  }

  mended
}
