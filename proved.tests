import random
import ./tests/bowl { bowl }

// The claims about resuming only cover calls that succeed, so this shows that a real one does.
test "a recording of a density's calls can stand in for it, through a stop" {
  start = [Parameter { start: 1, low: -1 }]
  chain = Chain.new(start, bowl, random.new(1), Settings { warm_up_draws: 10 })
  var recorded = copy chain, recording = List<Call>()
  run = recorded.sample((point, edit gradient) => {
    log_density = bowl(point, edit gradient)
    recording.push(Call { point, answer: Answer { log_density, gradient } })
    log_density
  }, 5)

  (stop, more) = each((0, 5), (4, 5), (10, 5), (13, 2))
  (resumed, unbroken) =
    resume_recorded(chain, :at_any_draw(stop), more, each(Format.all), recording)
  expect resumed == Outcome { chain: recorded, run } and unbroken == resumed

  (spaced, whole) = resume_recorded(chain, :at_kept_draw(1, 2), 1, each(Format.all), recording)
  expect spaced == whole and spaced.run.draws == [run.draws[1], run.draws[3]]
}
