// A partner collects its updates, a reply at a time.
import error
import json { Json }
import server/http { Request, Response }
import server/verbs { Verbs }
import ./access { AsPartner }
import ./import_terms { additions_await_imports }
import ./imports
import ./loans
import ./memory { Room }
import ./mirror { ends_then_adds, is_mirrored, new_update, publishes, publishes_again }
import ./pace
import ./placements
import ./state { Feed, Kind, State, Update, database }
import ./terms {
  additions_are_timely, feeds_have_no_gaps, misplaces_nobody, precedes_a_clear,
  stand_ins_are_hashed, updates_are_dated,
}
import ./updates { feed_of }

pub fn add_routes(edit router: http.Router<Text>) {
  router.with(
    http.Options { cpu: placements.large_change.cpu },
    group => group.write("POST /feed/collect", collect_updates),
  )
}

data UpdateView { number: Int, campaign: Text?, purpose: Text?, kind: Kind, stand_ins: List<Text> }

UpdateView is Json { writes_null = true }

// If `last_update` is beyond these updates, more are ready after these.
data Collected is Json { updates: List<UpdateView>, last_update: Int, is_suspended: Bool }

fn collect_updates(caller: AsPartner, request: Request, body: http.Body) -> Response {
  after = after_in(body.bytes)
  memory_room = memory.measure()
  database.write(request, caller.as_author(), (state, tx) => {
    tx.allow_when_full()
    name = access.partner_of(tx) else panic("only a partner gets here")
    reply_size = pace.current().reply_size
    http.json_of(200, next_page(edit state, name, after, reply_size, memory_room, tx.now))
  })
}

// A collection may have any body, or none, so only a bad `after` is refused. 0 leaves nothing out.
fn after_in(body: [u8]) -> Int {
  options = json.Options { allow_duplicates: true, keep_deeper_raw: true }
  sent = json.parse_with(body, options) catch _ { return 0 }
  after = sent.root().get("after") else return 0
  if not after.has_value() { return 0 }

  refusal = error.bad_request("after has to be a whole number that isn't negative.")
  if after.value() is not :number(_) { fail refusal }
  after.decimal(0, Int.max_value(), places: 0) catch _ { fail refusal }
}

// An addition is only numbered for the reply that carries it. So a customer who withdraws before
// then is never sent, and a removal never queues behind additions that haven't been collected.
fn next_page(
  edit state: State,
  name: Str,
  after: Int,
  reply_size: Size,
  memory_room: Room,
  now: Moment,
) -> Collected {
  spec was = feed_of(old state, name)
  spec start = max(was.acknowledged, after)

  // The reply has the oldest updates that are owed above `after`, in order. Only those count as
  // collected, and only if every earlier one does.
  claim every at, shown in result.updates { shows(shown, state, name, start + 1 + at) }
  claim state.feeds.row(name) is some(feed)
    and feed.collected
      == (if start <= was.collected {
        max(was.collected, start + result.updates.size)
      } else {
        was.collected
      })
    and result.last_update == feed.last
    and result.updates.is_empty() == (start >= feed.last)

  // Nobody is named in an addition from before a recall.
  claim every shown in result.updates {
    if shown.kind is :add and precedes_a_clear(old state, name, shown.number) {
      shown.stand_ins.is_empty()
    }
  }

  // Whatever `after` is, the partner gets no right to acknowledge an update that it wasn't shown,
  // and isn't taken to have received an addition that the reply leaves out.
  claim every number in was.collected + 1..feed_of(state, name).collected + 1 {
    result.updates.get(number - start - 1)?.number == number
  }

  claim every number: Int {
    if new_update(old state, state, (name, number))?.kind is some(:add) {
      result.updates.get(number - start - 1)?.number == number
    }
  }

  // Collecting acknowledges nothing, and changes no owed update or terms, which set the deadline.
  claim feed_of(state, name).acknowledged == was.acknowledged
  claim every key: (Text, Int) {
    if (old state).updates.row(key) is some(update) {
      identical(state.updates.row(key), some(update))
    }
  }

  claim identical(state.partners, (old state).partners)

  claim is_mirrored(old state, state) and updates_are_dated(old state, state, now)
  claim additions_await_imports(old state, state)
  claim if feeds_have_no_gaps(old state) { additions_are_timely(old state, state, now) }

  // While memory is short, a new update could get the whole change refused, and with it the
  // removals that are owed.
  may_publish = memory_room is :enough
  if may_publish { loans.end_expired(edit state, name, now) }
  spec ended = state
  left_out = max(feed_of(state, name).acknowledged, after)
  (fitting, room) = fit_owed(state, name, left_out, reply_size, memory_room.most_updates())
  var through = fitting
  is_suspended = updates.is_suspended(state, name, now)
  if may_publish and after <= through == feed_of(state, name).last and not is_suspended {
    release_additions(edit state, name, room, now)
    through = feed_of(state, name).last
  }

  proof ends_then_adds(old state, ended, state)
  feed = feed_of(state, name)

  prove every number: Int {
    if precedes_a_clear(old state, name, number) { precedes_a_clear(state, name, number) }
  }

  // An acknowledgement covers every earlier update too, so the record can't pass one that the
  // partner has skipped without ever being shown it.
  if left_out <= feed.collected < through {
    state.feeds.put(name, Feed { ..feed, collected: through })
  }

  Collected { updates: views(state, name, left_out, through), last_update: feed.last, is_suspended }
}

// Returns the number of the last update that fits in a reply that starts above `after`, and the
// room that's left. The first always goes, or one that was too large would hold up every later
// removal.
fn fit_owed(
  state: State,
  name: Str,
  after: Int,
  reply_size: Size,
  most_updates: Size,
) -> (Int, Int) {
  feed = feed_of(state, name)
  last_clear = updates.last_clear(state, name)
  var room: Int = reply_size
  for previous in after..feed.last {
    number = previous + 1
    size = updates.read(state, name, number, update => {
      if is_recalled(update, number, last_clear) { 0 } else { max(update.stand_ins.size, 1) }
    })

    is_full = size > room or previous - after >= most_updates
    if is_full and previous > after { return (previous, room) }
    room = max(room - size, 0)
  }

  (feed.last, room)
}

// A restored backup can bring back the addition of someone who has since withdrawn, so one from
// before a recall is shown without its stand-ins.
fn is_recalled(update: Update, number: Int, last_clear: Int?) -> Bool {
  update.kind is :add and last_clear is some(clear) and number < clear
}

fn release_additions(edit state: State, name: Str, room: Int, now: Moment) {
  claim publishes(old state, state, :add) and misplaces_nobody(old state, state)
  claim stand_ins_are_hashed(old state, state) and updates_are_dated(old state, state, now)
  claim is_from_active_loans(old state, state, name) and additions_await_imports(old state, state)

  partner = state.partners.get(name) else panic("a partner is never removed")
  var room_left = room
  for (key, loan) in state.loans.all_with_key(it => it.open, name).to_list() {
    invariant publishes(old state, state, :add) and misplaces_nobody(old state, state)
    invariant is_from_active_loans(old state, state, name)
    invariant additions_await_imports(old state, state)

    // A loan fills in the order of the real identifiers, which its early batches would show.
    if loan.stage is not :active { continue }

    size = batch_size(placements.count(state, key, :waiting), partner.min_batch, room_left)
    if size == 0 or imports.holds_back(state, loan) { continue }
    spec earlier = state
    placements.send(edit state, key, size, now)
    proof publishes_again(old state, earlier, state, :add)
    room_left -= size
  }
}

spec fn is_from_active_loans(before: State, after: State, name: Str) -> Bool {
  every key: (Text, Int) {
    if new_update(before, after, key) is some(update) {
      key.0 == name
        and update.campaign is some(campaign)
        and after.loans.row((name, campaign))?.stage is some(:active)
    }
  }
}

// How many of the waiting customers to send now.
fn batch_size(waiting: Size, minimum: Size, room: Size) -> Size {
  claim result == 0 or minimum <= result <= min(waiting, room)

  // Everyone goes if they can, and a full reply never leaves too few behind to make a batch.
  claim if minimum <= waiting <= room { result == waiting }
  claim if 0 < result < waiting { waiting - result >= minimum }
  claim if 0 < minimum <= waiting and 2 * minimum <= room { result > 0 }

  size = if waiting <= room { waiting } else { min(room, waiting - minimum) }
  if size >= minimum { size } else { 0 }
}

fn views(state: State, name: Str, after: Int, through: Int) -> List<UpdateView> {
  claim result.size == max(through - after, 0)
  claim every at, shown in result { shows(shown, state, name, after + 1 + at) }
  claim every shown in result {
    if shown.kind is :add and precedes_a_clear(state, name, shown.number) {
      shown.stand_ins.is_empty()
    }
  }

  last_clear = updates.last_clear(state, name)
  var all = List<UpdateView>()
  for previous in after..through {
    invariant all.size == previous - after

    number = previous + 1
    all.push(
      updates.read(state, name, number, update => view(state, name, number, update, last_clear))
    )
  }

  all
}

fn view(state: State, name: Str, number: Int, update: Update, last_clear: Int?) -> UpdateView {
  purpose = update.campaign.map(campaign => {
    state.loans.get((name, campaign))?.purpose else panic("a loan is never removed")
  })

  UpdateView {
    number,
    campaign: update.campaign,
    purpose,
    kind: update.kind,
    // They're sorted because the order of a staff request mustn't show.
    stand_ins: if is_recalled(update, number, last_clear) {
      []
    } else {
      update.stand_ins.keys().sorted()
    },
  }
}

// It's this partner's own update, with all of its stand-ins and nothing else, in sorted order. Only
// an addition from before a recall has none.
spec fn shows(shown: UpdateView, state: State, name: Str, number: Int) -> Bool {
  update = state.updates.row((name, number)) else return false
  shown.number == number
    and shown.campaign == update.campaign
    and shown.purpose
      == (if update.campaign is some(campaign) {
        state.loans.row((name, campaign))?.purpose
      } else {
        none
      })
    and shown.kind == update.kind
    and shown.stand_ins.is_sorted()
    and every stand_in: Text {
      shown.stand_ins.has(stand_in)
        == (update.stand_ins.has(stand_in)
          and not (update.kind is :add and precedes_a_clear(state, name, number)))
    }
}
