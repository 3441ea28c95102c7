// Checks that a consumer with no fallback costs about as much as one that has a fallback.
import fieldneeds { Read, Registry, Schema, Understands, case, reads, required }

data TooSlow { with_fallback: Duration, without: Duration }

fn time_check(events: [Text], understands: Understands) -> Duration {
  fields = List.filled_by(10, at => required("f{at}", :text))
  schema = Schema(:variant(events.map(event => case(event, fields))))
  var declared: List<Read> = [reads(".", understands)]
  for event in events {
    for field in fields { declared.push(reads(":{event}.{field.name}", :text)) }
  }

  var registry = Registry()
  registry.declare("archive", declared)
  start = Clock.monotonic()
  if not registry.check(schema).is_safe() { panic("every event suits this consumer") }
  Clock.monotonic() - start
}

fn main() {
  events = List.filled_by(4000, at => "event{at}")
  with_fallback = time_check(events, :cases_or_other(events))
  without = time_check(events, :cases(events))
  if without > with_fallback * 8 { fail TooSlow { with_fallback, without } }
}
