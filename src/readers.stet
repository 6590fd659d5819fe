// The record of when each platform's tag reader was dead. It's kept apart from the time that the
// platform reported on, since a tag that arrives late may show that the reader worked after all.
import server/store
import ./spans { covers, Span, tick }

// A reader was dead from the first to the last of this many crossings, or more, if it read no tag
// in that time.
const untagged_when_dead = 10

pub type Readers {
  // The crossings without a readable tag, by platform and time.
  untagged: store.Table<(Text, Moment), (), store.OnDisk> = store.Table(),
  // The first crossing of each run of them that shows a dead reader, by platform and its last.
  dead_from: store.Table<(Text, Moment), Moment> = store.Table(),
}

pub Readers is store.Tables

pub fn Readers.new() -> Readers { Readers {} }

pub spec fn Readers.was_dead(self, platform: Str, moment: Moment) -> Bool {
  any last: Moment {
    @dead_from.row((platform, last)) is some(first) and first <= moment < last
  }
}

// The times that the platform's reader was dead, from then on.
pub fn Readers.dead_since(self, platform: Str, since: Moment) -> List<Span> {
  claim every moment: Moment {
    if since <= moment { covers(result, moment) == @was_dead(platform, moment) }
  }

  @dead_from.all()
    .under(platform)
    .from((platform, since))
    .to_list()
    .map((((_, last), first)) => Span { from: first, to: last })
}

// `tagless` is all the time around that crossing in which the platform read no tag.
pub fn Readers.add_untagged(edit self, platform: Str, at: Moment, tagless: Span) {
  @untagged.put((platform, at), ())
  @recount(platform, tagless)
}

// A tag that was read during a run splits it, and either part may then be too short.
pub fn Readers.add_tagged(edit self, platform: Str, at: Moment) {
  next = @dead_from.all().under(platform).from((platform, at)).limit(1).to_list()
  ((_, last), first) = next.first() else return
  if at < first { return }
  @dead_from.remove((platform, last))
  @recount(platform, Span { from: first, to: at })
  @recount(platform, Span { from: at + tick, to: last + tick })
}

// Makes one run of the crossings in a span that has no tag, if there are enough. It reads only a
// few, so a report costs no more after months of them.
fn Readers.recount(edit self, platform: Str, tagless: Span) {
  from = (platform, tagless.from)
  to = (platform, tagless.to)
  earliest = @untagged.all().from(from).before(to).limit(untagged_when_dead).keys()
  if earliest.size < untagged_when_dead { return }
  latest = @untagged.all().from(from).before(to).reversed().limit(1).keys()
  for key in @dead_from.all().from(from).before(to).keys() { @dead_from.remove(key) }
  @dead_from.insert(latest[0], earliest[0].1)
}
