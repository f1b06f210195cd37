// Each partner's numbered updates. An update is kept, unchanged, until it's acknowledged.
import ./state { Feed, State, Update }

pub fn feed_of(state: State, partner: Str) -> Feed {
  state.feeds.get(partner) else panic("every partner has a feed")
}

pub fn next_number(state: State, partner: Str) -> Int { feed_of(state, partner).last + 1 }

pub fn publish(edit state: State, partner: Str, take update: Update) {
  feed = feed_of(state, partner)
  state.updates.insert((partner, feed.last + 1), update)
  state.feeds.put(partner, Feed { ..feed, last: feed.last + 1 })
}
