// Checks that memory follows a request's count, and not its spacing. It's a script of its own,
// since a process has only one peak. Run it by `stet test --scripts`, as `stet run` adds the
// compiler's peak, which hides this one.
import bytes
import nuts { Chain, Parameter, Spacing }
import random
import unix
import ../tests/bowl { bowl }

data Wrong { what: Text }
data Cost { peak_memory: Int, saved_size: Int }

fn cost_with(spacing: Spacing) -> Cost {
  var chain = Chain.new(List.filled(500, Parameter { start: 0 }), bowl, random.stream(2027, 0))
  saved = bytes.encode(chain.sample(bowl, 200, spacing))
  :ok(_, _, peak_memory) = Process.resource_usage() else fail Wrong { what: "the peak is unknown" }
  Cost { peak_memory, saved_size: saved.size }
}

fn main() {
  plain = cost_with(1)
  spaced = cost_with(100)
  if spaced.peak_memory * 10 > plain.peak_memory * 11
      or spaced.saved_size * 10 > plain.saved_size * 11 {
    fail Wrong { what: "a spacing of 100 took {spaced}, and one of 1 took {plain}" }
  }
}
