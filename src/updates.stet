// Each partner's numbered updates. An update is kept, unchanged, until it's acknowledged.
import ./state { Feed, State, Update }
import ./terms { feeds_have_no_gaps, has_fallen_behind, precedes_a_clear }

pub fn feed_of(state: State, partner: Str) -> Feed {
  state.feeds.get(partner) else panic("every partner has a feed")
}

// The update has to be one that the partner has yet to acknowledge.
pub fn read<R: Owned>(state: State, partner: Str, number: Int, f: fn(Update) -> R) -> R {
  state.updates.read((partner, number), f) else panic("a feed has no gaps")
}

pub fn next_number(state: State, partner: Str) -> Int { feed_of(state, partner).last + 1 }

pub fn publish(edit state: State, partner: Str, take update: Update) {
  feed = feed_of(state, partner)
  state.updates.insert((partner, feed.last + 1), update)
  state.feeds.put(partner, Feed { ..feed, last: feed.last + 1 })
}

// The number of the last clear that the partner has yet to acknowledge, if there is one.
pub fn last_clear(state: State, name: Str) -> Int? {
  claim every number: Int {
    precedes_a_clear(state, name, number) == (result is some(clear) and number < clear)
  }

  state.updates.all_with_key(it => it.clears, name).reversed().limit(1).keys().first()?.1
}

// When the partner has to have acknowledged its oldest update, or none if it owes nothing.
pub fn deadline(state: State, name: Str) -> Moment? {
  partner = state.partners.get(name) else panic("a partner is never removed")
  oldest = (name, feed_of(state, name).acknowledged + 1)
  state.updates.read(oldest, update => update.at + partner.acknowledge_within)
}

// This is worked out on each use, so it starts on time and ends with the acknowledgement.
pub fn is_suspended(state: State, name: Str, now: Moment) -> Bool {
  claim if feeds_have_no_gaps(state) { result == has_fallen_behind(state, name, now) }

  deadline(state, name) is some(due) and now >= due
}
