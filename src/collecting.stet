// A partner collects its updates, a reply at a time.
import error
import json { Json }
import server/http { Request, Response }
import server/verbs { Verbs }
import ./access { AsPartner }
import ./batches
import ./import_terms { additions_await_imports }
import ./loans
import ./memory { Room }
import ./mirror { ends_then_adds, is_mirrored, new_update }
import ./pace
import ./placements
import ./state { Feed, Kind, State, Update, database }
import ./terms { additions_are_timely, feeds_have_no_gaps, precedes_a_clear, updates_are_dated }
import ./updates { feed_of }

pub fn add_routes(edit router: http.Router<Text>) {
  router.with(
    http.Options { cpu: placements.large_change.cpu },
    group => group.write("POST /feed/collect", collect_updates),
  )
}

data UpdateView { number: Int, campaign: Text?, purpose: Text?, kind: Kind, stand_ins: List<Text> }

UpdateView is Json { writes_null = true }

// If `last_update` is beyond these updates, more are ready after these.
data Collected is Json { updates: List<UpdateView>, last_update: Int, is_suspended: Bool }

fn collect_updates(caller: AsPartner, request: Request, body: http.Body) -> Response {
  after = after_in(body.bytes)
  room = memory.measure()
  database.write(request, caller.as_author(), (state, tx) => {
    tx.allow_when_full()
    name = access.partner_of(tx) else panic("only a partner gets here")
    reply_size = pace.current().reply_size
    http.json_of(200, next_page(edit state, name, after, reply_size, room, tx.now))
  })
}

// A collection may have any body, or none, so only a bad `after` is refused. 0 leaves nothing out.
fn after_in(body: [u8]) -> Int {
  options = json.Options { allow_duplicates: true, keep_deeper_raw: true }
  sent = json.parse_with(body, options) catch _ { return 0 }
  after = sent.root().get("after") else return 0
  if not after.has_value() { return 0 }

  refusal = error.bad_request("after has to be a whole number that isn't negative.")
  if after.value() is not :number(_) { fail refusal }
  after.decimal(0, Int.max_value(), places: 0) catch _ { fail refusal }
}

// An addition is only numbered for the reply that carries it. So a customer who withdraws before
// then is never sent, and a removal never queues behind additions that haven't been collected.
fn next_page(
  edit state: State,
  name: Str,
  after: Int,
  reply_size: Size,
  room: Room,
  now: Moment,
) -> Collected {
  spec was = feed_of(old state, name)
  spec start = max(was.acknowledged, after)

  // The reply has the oldest updates that are owed above `after`, in order. Only those count as
  // collected, and only if every earlier one does.
  claim every at, shown in result.updates { shows(shown, state, name, start + 1 + at) }
  claim state.feeds.row(name) is some(feed)
    and feed.collected
      == (if start <= was.collected {
        max(was.collected, start + result.updates.size)
      } else {
        was.collected
      })
    and result.last_update == feed.last
    and result.updates.is_empty() == (start >= feed.last)

  // Nobody is named in an addition from before a recall.
  claim every shown in result.updates {
    if shown.kind is :add and precedes_a_clear(old state, name, shown.number) {
      shown.stand_ins.is_empty()
    }
  }

  // Whatever `after` is, the partner gets no right to acknowledge an update that it wasn't shown,
  // and isn't taken to have received an addition that the reply leaves out.
  claim every number in was.collected + 1..feed_of(state, name).collected + 1 {
    result.updates.get(number - start - 1)?.number == number
  }

  claim every number: Int {
    if new_update(old state, state, (name, number))?.kind is some(:add) {
      result.updates.get(number - start - 1)?.number == number
    }
  }

  // Collecting acknowledges nothing, and changes no owed update or terms, which set the deadline.
  claim feed_of(state, name).acknowledged == was.acknowledged
  claim every key: (Text, Int) {
    if (old state).updates.row(key) is some(update) {
      identical(state.updates.row(key), some(update))
    }
  }

  claim identical(state.partners, (old state).partners)

  claim is_mirrored(old state, state) and updates_are_dated(old state, state, now)
  claim additions_await_imports(old state, state)
  claim if feeds_have_no_gaps(old state) { additions_are_timely(old state, state, now) }

  // While memory is short, a new update could get the whole change refused, and with it the
  // removals that are owed.
  may_publish = room is :enough
  if may_publish { loans.end_expired(edit state, name, now) }
  spec ended = state

  var span = fit_owed(state, name, after, reply_size, room.most_updates())
  is_suspended = updates.is_suspended(state, name, now)
  if may_publish and not is_suspended { top_up(edit state, name, edit span, now) }
  proof ends_then_adds(old state, ended, state)

  record_collected(edit state, name, span)
  prove every number: Int {
    if precedes_a_clear(old state, name, number) { precedes_a_clear(state, name, number) }
  }

  in_reply = views(state, name, span)
  prove every shown in in_reply { shows(shown, state, name, shown.number) }
  Collected { updates: in_reply, last_update: feed_of(state, name).last, is_suspended }
}

// A reply has the updates that are numbered above `start`, up to `through`. It has `space` for that
// many more stand-ins.
data Span { start: Int, through: Int, space: Int }

// The oldest updates that are owed above the request's `after`, as many as fit. The first always
// goes, or one that was too large would hold up every later removal.
fn fit_owed(state: State, name: Str, after: Int, reply_size: Size, most_updates: Size) -> Span {
  feed = feed_of(state, name)
  start = max(feed.acknowledged, after)
  last_clear = updates.last_clear(state, name)
  var space: Int = reply_size
  for previous in start..feed.last {
    number = previous + 1
    size = updates.read(state, name, number, update => {
      if is_recalled(update, number, last_clear) { 0 } else { max(update.stand_ins.size, 1) }
    })

    is_full = size > space or previous - start >= most_updates
    if is_full and previous > start { return Span { start, through: previous, space } }
    space = max(space - size, 0)
  }

  Span { start, through: feed.last, space }
}

// Puts new additions in the space that's left, if theirs would be the reply's next numbers.
fn top_up(edit state: State, name: Str, edit span: Span, now: Moment) {
  if span.start <= span.through == feed_of(state, name).last {
    batches.release(edit state, name, span.space, now)
    span.through = feed_of(state, name).last
  }
}

// An acknowledgement covers every earlier update too, so the record can't pass one that the partner
// has skipped without ever being shown it.
fn record_collected(edit state: State, name: Str, span: Span) {
  feed = feed_of(state, name)
  if span.start <= feed.collected < span.through {
    state.feeds.put(name, Feed { ..feed, collected: span.through })
  }
}

// A restored backup can bring back the addition of someone who has since withdrawn, so one from
// before a recall is shown without its stand-ins.
fn is_recalled(update: Update, number: Int, last_clear: Int?) -> Bool {
  update.kind is :add and last_clear is some(clear) and number < clear
}

fn views(state: State, name: Str, span: Span) -> List<UpdateView> {
  claim result.size == max(span.through - span.start, 0)
  claim every at, shown in result { shows(shown, state, name, span.start + 1 + at) }

  last_clear = updates.last_clear(state, name)
  var all = List<UpdateView>()
  for previous in span.start..span.through {
    invariant all.size == previous - span.start

    number = previous + 1
    all.push(
      updates.read(state, name, number, update => view(state, name, number, update, last_clear))
    )
  }

  all
}

fn view(state: State, name: Str, number: Int, update: Update, last_clear: Int?) -> UpdateView {
  purpose = update.campaign.map(campaign => {
    state.loans.get((name, campaign))?.purpose else panic("a loan is never removed")
  })

  UpdateView {
    number,
    campaign: update.campaign,
    purpose,
    kind: update.kind,
    // They're sorted because the order of a staff request mustn't show.
    stand_ins: if is_recalled(update, number, last_clear) {
      []
    } else {
      update.stand_ins.keys().sorted()
    },
  }
}

// It's this partner's own update, with all of its stand-ins and nothing else, in sorted order. Only
// an addition from before a recall has none.
spec fn shows(shown: UpdateView, state: State, name: Str, number: Int) -> Bool {
  update = state.updates.row((name, number)) else return false
  shown.number == number
    and shown.campaign == update.campaign
    and shown.purpose
      == (if update.campaign is some(campaign) {
        state.loans.row((name, campaign))?.purpose
      } else {
        none
      })
    and shown.kind == update.kind
    and shown.stand_ins.is_sorted()
    and every stand_in: Text {
      shown.stand_ins.has(stand_in)
        == (update.stand_ins.has(stand_in)
          and not (update.kind is :add and precedes_a_clear(state, name, number)))
    }
}
