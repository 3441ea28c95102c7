// Gives an enumeration of 5,000 values a read with a fallback for each value, and checks that the
// calls take about as long when one consumer has all the reads as when each has its own.
import fieldneeds { FieldPath, Registry, Schema, reads, required }
import unix

const value_count = 5000

// This allows for a busy machine. Comparing each notice with all the others is tens of times
// slower.
const allowed_slowdown = 5

const no_difference = """
  Changes: none
  New breaks: none
  Newly affected: none
  Already broken: none
  Mended: none
  """

type Call = check | compare

data WrongAnswer { call: Call }
data TooSlow { call: Call, together: Duration, apart: Duration }

fn cpu_time() -> Duration { 1us * (unix.Process.read_clock(:thread) / 1000) }

fn has_a_notice_for_each_read(registry: Registry, schema: Schema) -> Bool {
  report = registry.check(schema)
  var sizes = List<Int>()
  for _, notices in report.notices[FieldPath("code")] {
    for notice in notices {
      :falls_back(names) = notice else return false
      sizes.push(names.size)
    }
  }

  sizes == List.filled(value_count, value_count - 1)
}

fn time_of(call: Call, registry: Registry, schema: Schema) -> Duration {
  start = cpu_time()
  is_right = match call {
    :check => has_a_notice_for_each_read(registry, schema)
    :compare => "{registry.compare(schema, schema)}" == no_difference
  }

  if not is_right { fail WrongAnswer { call } }
  cpu_time() - start
}

fn main() {
  codes = List.filled_by(value_count, at => "code{at}")
  schema = Schema(:record([required("code", :values(codes))]))
  declared = codes.map(code => reads("code", :values_or_other([code])))

  var one_consumer = Registry(), many_consumers = Registry()
  one_consumer.declare("router", declared + [declared[0]])  // A repeated read adds no notice.
  for at, one in declared { many_consumers.declare("team{at}", [one]) }

  for call in Call.all {
    apart = time_of(call, many_consumers, schema)
    together = time_of(call, one_consumer, schema)
    if together > apart * allowed_slowdown { fail TooSlow { call, together, apart } }
  }
}
