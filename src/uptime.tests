import ./spans { all_time }

type Hour = Int where 0 <= it <= 12

fn at(hour: Int) -> Moment { Moment.epoch() + 1h * hour }

test "the record has just the hours that were reported, in spans that don't touch" (
  reports: List<(Bool, Hour, Hour)>,
) {
  var uptime = Uptime {}
  for (is_ours, from, to) in reports {
    uptime.add(if is_ours { "ours" } else { "other" }, Span { from: at(from), to: at(to) })
  }

  recorded = uptime.touching("ours", all_time)
  for hour in 0..=12 {
    expect recorded.any(span => span.has(at(hour)))
      == reports.any(((is_ours, from, to)) => is_ours and from <= hour < to)
  }

  for index in 1..recorded.size { expect recorded[index].to < recorded[index - 1].from }
  expect uptime.watched_from("ours")
    == reports
      .filter_map(((is_ours, from, to)) => if is_ours and from <= to {
        some(at(from))
      } else {
        none
      })
      .min()
  expect uptime.watched_until("ours") == recorded.first()?.to
}
