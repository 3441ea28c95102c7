// A slow model of what a report says about each team. It works out reasons and notices from the
// records that a shape allows, and uses none of the package's logic.
import fieldneeds { Allowed, ByField, FieldPath, Kind, Notice, Reason, Shape, Step }
import ./model { Access, Team, Value, alphabet, failing_depth, failures, samples, stranger }

// Every value that some record has at a position.
fn values_at(records: [Value], steps: [Step]) -> List<Value> {
  [step, ..] = steps else return records
  inner = records.filter_map(value => match (step, value) {
    (:field(name), :record(fields)) => fields.first_where(field => field.0 == name)?.1
    (:item, :list(part)) | (:entry, :map(part)) => some(part)
    (:case(wanted), :case(name, payload)) if name == wanted => some(payload)
    else => none
  })

  values_at(inner, steps[1..])
}

fn name_in(value: Value) -> Text? {
  match value {
    :text(name) | :case(name, _) => name
    else => none
  }
}

fn names_in(values: [Value]) -> Set<Text> { Set.of(values.filter_map(value => name_in(value))) }

// The kind that has just these values.
fn kind_with(values: [Value]) -> Kind {
  names = names_in(values)
  match values[0] {
    :blob => :anything
    :boolean => :boolean
    :whole | :fraction => if values.has(:fraction) { :number } else { :integer }
    :text(_) => if names.has(stranger) { :text } else { :values(names) }
    :record(_) => :record
    :list(_) => :list
    :map(_) => :map
    :case(_, _) => :variant(names)
  }
}

// Hands a team one value of every sort at a position, and describes those that it gets past.
fn allowed_by(team: Team, steps: [Step]) -> Allowed {
  var probes: List<Value> = [:blob, :boolean, :whole, :fraction]
  probes.append([:record([]), :list(:blob), :map(:blob)])
  for name in alphabet + [stranger] { probes.append([:text(name), :case(name, :blob)]) }

  understood = probes.filter(value => gets_past(team, steps, value))
  if understood.is_empty() { return :nothing }
  match kind_with(understood) {
    :anything => :anything
    :boolean => :boolean
    :integer => :integer
    :number => :number
    :text => :text
    :values(names) => :values(names)
    :record => :record
    :list => :list
    :map => :map
    :variant(names) => if names.has(stranger) { :variant } else { :cases(names) }
  }
}

fn gets_past(team: Team, steps: [Step], value: Value) -> Bool {
  team.accesses.all(access => {
    not visits(access, steps) or failing_depth(access, value, steps.size) != steps.size
  })
}

fn visits(access: Access, steps: [Step]) -> Bool { access.steps.first_items(steps.size) == steps }

// Whether the team trips over a record that has no field at this position.
fn misses_field(team: Team, records: [Value], steps: [Step]) -> Bool {
  depth = steps.size - 1
  depth >= 0 and values_at(records, steps[..depth]).any(outer => {
    values_at([outer], steps[depth..]).is_empty() and team.accesses.any(access => {
      visits(access, steps) and failing_depth(access, outer, depth) == steps.size
    })
  })
}

fn reasons_at(team: Team, records: [Value], steps: [Step]) -> List<Reason> {
  sent = values_at(records, steps)
  var reasons = List<Reason>()
  if misses_field(team, records, steps) {
    reasons.push(if sent.is_empty() { :missing } else { :optional })
  }

  refused = sent.filter(value => not gets_past(team, steps, value))
  if refused.is_empty() { return reasons }

  reasons + [
    match (kind_with(sent), allowed_by(team, steps)) {
      (:values(_), :values(_)) | (:variant(_), :cases(_)) =>
        Reason.unknown_names(names_in(refused).keys())
      (kind, allowed) => Reason.wrong_kind(kind, allowed)
    },
  ]
}

pub fn expected_breaks(teams: [Team], shape: Shape) -> ByField<Reason> {
  records = samples(shape)
  var breaks: ByField<Reason> = Map()
  for (path, name) in failures(teams, shape) {
    team = teams.first_where(team => team.name == name) else panic("only a team can fail")
    breaks.get_or_insert(path, Map())[name] = reasons_at(team, records, path.steps)
  }

  breaks
}

// Whether the team opens this value's payload itself, in any of its reads.
fn opens(team: Team, steps: [Step], value: Value) -> Bool {
  value is :case(name, _) and team.accesses.any(access => visits(access, steps + [:case(name)]))
}

// What one of a team's reads would notice at the position that's `depth` steps along its path.
fn notice_at(team: Team, access: Access, records: [Value], depth: Int) -> Notice? {
  sent = values_at(records, access.steps[..depth])
  if sent.is_empty() {
    outer = values_at(records, access.steps[..depth - 1])
    has_looked = outer.any(value => failing_depth(access, value, depth - 1) != depth - 1)
    return if has_looked { :never_sent } else { none }
  }

  if depth < access.steps.size { return none }
  known = match (access.understands, sent[0]) {
    (:values_or_other(names), :text(_)) | (:cases_or_other(names), :case(_, _)) => names
    else => return none
  }

  unopened = sent.filter(value => not opens(team, access.steps, value))
  others = names_in(unopened).keys().filter(name => not known.has(name))
  if others.has(stranger) { return :open_text }
  if others.is_empty() { none } else { :falls_back(others) }
}

pub fn expected_notices(teams: [Team], shape: Shape) -> ByField<Notice> {
  records = samples(shape)
  broken = failures(teams, shape)
  var notices: ByField<Notice> = Map()
  for team in teams {
    for access in team.accesses {
      for depth in 0..=access.steps.size {
        path = FieldPath { steps: access.steps[..depth] }
        notice = notice_at(team, access, records, depth) else continue
        if broken.has((path, team.name)) { continue }

        edit found = notices.get_or_insert(path, Map()).get_or_insert(team.name, [])
        if not found.has(notice) { found.push(notice) }
      }
    }
  }

  notices
}
