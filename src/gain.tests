import ./samples { weighed }

fn gain_of(herd: [List<(Int, Int)>]) -> Gain {
  var gain = Gain {}
  for animal in herd {
    gain.add(animal.map(((day, kg)) => weighed(day, kg * 1_000)), 7)
  }

  gain
}

test "gain is over the days between each animal's own weights" {
  gain = gain_of([[(0, 300), (2, 302), (11, 311)], [(5, 400), (10, 402)]])
  expect gain.head == 2 and gain.per_day() == 0.8  // 12 kg in 15 days
}

test "a loss shows as one" { expect gain_of([[(0, 300), (10, 295)]]).per_day() == -0.5 }

test "with no animal in both periods there's no gain, not even zero" {
  expect gain_of([[(0, 600)], [(10, 200)], []]).per_day() is none
}

type Day = Int where 0 <= it < 14
type StartKg = Int where 100 <= it <= 900

test "if every animal gains 1 kg a day, so does the herd, whoever is weighed when" (
  herd: List<(StartKg, List<Day>)>,
) {
  gain =
    gain_of(herd.map(((kg, days)) => Set.of(days).keys().sorted().map(day => (Int(day), kg + day))))
  if gain.per_day() is some(rate) { expect 0.97 <= rate <= 1.03 } else { expect gain.head == 0 }
}
