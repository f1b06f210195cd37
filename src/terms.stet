// The terms that the proofs are stated in. None of this runs.
import ./state { State }

// Updates may have been published, but no partner has collected or acknowledged any, and those that
// were there are unchanged.
pub spec fn only_publishes(before: State, after: State) -> Bool {
  feeds_only_grow(before, after) and updates_only_grow(before, after)
}

spec fn feeds_only_grow(before: State, after: State) -> Bool {
  every name: Text {
    match (before.feeds.row(name), after.feeds.row(name)) {
      (some(was), some(feed)) => feed.acknowledged == was.acknowledged
        and feed.collected == was.collected
        and feed.last >= was.last
      (none, none) => true
      else => false
    }
  }
}

spec fn updates_only_grow(before: State, after: State) -> Bool {
  every key: (Text, Int) {
    identical(after.updates.row(key), before.updates.row(key))
      or (before.updates.row(key) is none
        and before.feeds.row(key.0) is some(was)
        and after.feeds.row(key.0) is some(feed)
        and was.last < key.1 <= feed.last)
  }
}
