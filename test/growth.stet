// Checks that each call's time grows with its input, and not with the square of it. One large input
// is compared with many small ones of the same total size, so the machine's speed doesn't matter.
import fieldneeds { Read, Registry, Schema, Shape, Understands, case, reads, required }
import unix

const small_size = 125
const times_larger = 64
const few_names = 13  // There are more ways to choose among these than a large input has reads.

// A large input may miss the cache more often. Quadratic work would be `times_larger` times slower.
const allowed_slowdown = 8

// What the producer has many of, and how one read lists them all. The reads can do without
// `spare_fields` and `spare_records`, and all share the `one_spare_field`. The last two have few
// names, but each read knows a different choice of them, and so has a notice of its own.
type Subject =
  | fields
  | spare_fields
  | spare_records
  | one_spare_field
  | values
  | values_or_other
  | cases
  | cases_or_other
  | value_fallbacks
  | case_fallbacks

// Whether the reads all belong to one consumer, or each to its own.
type Readers = one_consumer | many_consumers

// Whether the read that lists every name comes before the others or after them.
type Order = list_first | list_last

// The last three compare the schema with itself, or with one that has none of its names.
type Call =
  | schema
  | needs
  | obligations
  | check
  | impacts
  | report_text
  | compare_same
  | compare_dropping
  | compare_gaining

data World { shape: Shape, bare: Shape, registry: Registry }
data TooSlow { count: Int }

// The names whose bits are set in `choice`.
fn chosen(names: [Text], choice: Int) -> List<Text> {
  var kept = List<Text>()
  for at, name in names {
    if (choice >> at) % 2 == 1 { kept.push(name) }
  }

  kept
}

// The producer has some names at one position. One read lists them, and `size` more pass by.
fn world(subject: Subject, readers: Readers, order: Order, size: Size) -> World {
  name_count = if subject is :value_fallbacks | :case_fallbacks { few_names } else { size }
  names = List.filled_by(name_count, at => "name{at}")
  shape: Shape = match subject {
    :fields | :spare_fields | :one_spare_field => :record(names.map(name => required(name, :text)))
    :spare_records => :record(names.map(name => required(name, :record([required("id", :text)]))))
    :values | :values_or_other | :value_fallbacks => :values(names)
    :cases | :cases_or_other | :case_fallbacks =>
      :variant(names.map(name => case(name, [required("id", :text)])))
  }

  bare: Shape = match subject {
    :fields | :spare_fields | :spare_records | :one_spare_field => :record([])
    :values | :values_or_other | :value_fallbacks => :values(["other"])
    :cases | :cases_or_other | :case_fallbacks => :variant([case("other")])
  }

  listing: Understands = match subject {
    :fields | :spare_fields | :spare_records | :one_spare_field => :anything
    :values => :values(names)
    :values_or_other | :value_fallbacks => :values_or_other(names)
    :cases => :cases(names)
    :cases_or_other | :case_fallbacks => :cases_or_other(names)
  }

  var declared: List<Read> = List.filled_by(size, at => match subject {
    :fields => reads(names[at], :integer)  // These all break, so the report is long too.
    :spare_fields => reads("{names[at]}?", :text)
    :spare_records => reads("{names[at]}?", :anything)  // Each has one line, for all that's in it.
    :one_spare_field => reads("name0?", :text)
    :values | :values_or_other => reads(".", :text)
    :cases | :cases_or_other => reads(":{names[at]}.id", :text)
    :value_fallbacks => reads(".", :values_or_other(chosen(names, at)))
    :case_fallbacks => reads(".", :cases_or_other(chosen(names, at)))
  })

  declared.insert(if order is :list_first { 0 } else { size }, reads(".", listing))

  var registry = Registry()
  match readers {
    :one_consumer => registry.declare("team", declared)
    :many_consumers => for at, one in declared { registry.declare("team{at}", [one]) }
  }

  World { shape, bare, registry }
}

fn cpu_time() -> Duration { 1us * (unix.Process.read_clock(:thread) / 1000) }

// The best of a few tries, since other work on the machine only ever adds time.
fn time_of(call: Call, given: World, repeats: Int) -> Duration {
  schema = Schema(given.shape)
  bare = Schema(given.bare)
  var best = 1h
  for _ in 0..3 {
    start = cpu_time()
    for _ in 0..repeats {
      size = match call {
        :schema => Schema(given.shape).slots.size
        :needs => given.registry.needs().size
        :obligations => given.registry.obligations().size
        :check => given.registry.check(schema).breaks.size + 1
        :impacts => given.registry.impacts(schema).size
        :report_text => "{given.registry.check(schema)}".size
        :compare_same => "{given.registry.compare(schema, schema)}".size
        :compare_dropping => "{given.registry.compare(schema, bare)}".size
        :compare_gaining => "{given.registry.compare(bare, schema)}".size
      }

      if size == 0 { panic("every call has an answer here") }
    }

    best = min(best, cpu_time() - start)
  }

  best
}

fn main() {
  var count = 0
  for subject in Subject.all {
    for readers in Readers.all {
      for order in Order.all {
        small = world(subject, readers, order, small_size)
        large = world(subject, readers, order, small_size * times_larger)
        for call in Call.all {
          apart = time_of(call, small, times_larger)
          together = time_of(call, large, 1)
          if together > apart * allowed_slowdown {
            Log.line("{call}, {subject}, {readers}, {order}: {together} against {apart}")
            count += 1
          }
        }
      }
    }
  }

  if count > 0 { fail TooSlow { count } }
}
