// The advertising partners, their terms and their keys.
import clock
import codec
import error
import json { Json }
import server/auth
import server/http { Created, Reply, Request, Response, Staff }
import server/verbs { Verbs }
import ./access { AsPartner }
import ./memory
import ./paging { Page, Wanted }
import ./state { Feed, MinBatch, Name, Partner, State, database }
import ./updates

pub fn add_routes(edit router: http.Router<Text>) {
  router.write("POST /partners", create)
  router.write("POST /partners/:name/key", replace_key)
  router.read("GET /partners", show_all)
  router.read("GET /partners/:name", show)
  router.read("GET /feed", show_own)
}

type Seconds = Int where 1 <= it <= 366 * 24 * 3_600

data NewPartner is Json { name: Name, min_batch: MinBatch, acknowledge_within_seconds: Seconds }

// The partner itself is shown this too.
pub data PartnerView {
  name: Text,
  min_batch: Int,
  acknowledge_within_seconds: Int,
  last_update: Int,
  acknowledged: Int,
  acknowledge_by: Moment?,
  is_suspended: Bool,
}

pub PartnerView is Json { writes_null = true }

pub fn view(state: State, name: Str, now: Moment) -> PartnerView {
  partner = error.found(state.partners.get(name))
  feed = updates.feed_of(state, name)
  PartnerView {
    name,
    min_batch: partner.min_batch,
    acknowledge_within_seconds: partner.acknowledge_within.seconds(),
    last_update: feed.last,
    acknowledged: feed.acknowledged,
    acknowledge_by: updates.deadline(state, name),
    is_suspended: updates.is_suspended(state, name, now),
  }
}

fn create(caller: Staff<Text>, request: Request, new: NewPartner) -> Response {
  key = auth.new_token()
  room = memory.measure()
  database.write(request, caller, (state, tx) => {
    room.check()
    if state.partners.has(new.name) {
      fail error.conflict("A partner has that name.", code: "taken")
    }

    partner = Partner {
      min_batch: new.min_batch,
      acknowledge_within: Duration.from_seconds(new.acknowledge_within_seconds),
      key_hash: codec.hex(key.hash),
      secret: reveal clock.random_key(),
    }

    state.partners.insert(new.name, partner)
    state.feeds.insert(new.name, Feed {})
    Created(view(state, new.name, tx.now)).respond().with_token("key", key)
  })
}

fn replace_key(caller: Staff<Text>, request: Request, name: Str) -> Response {
  key = auth.new_token()
  database.write(request, caller, (state, tx) => {
    tx.allow_when_full()
    is_known = state.partners.update(name, partner => { partner.key_hash = codec.hex(key.hash) })
    if not is_known { fail error.not_found() }
    http.empty(204).with_token("key", key)
  })
}

fn show_all(_: Staff<Text>, request: Request, wanted: Wanted) -> Page<PartnerView> {
  now = Clock.now()
  database.read(request, state => {
    rows = state.partners.all()
    paging.reply(rows.page(wanted.from, wanted.limit, (name, _) => view(state, name, now)))
  })
}

fn show(_: Staff<Text>, request: Request, name: Str) -> PartnerView { look_up(request, name) }
fn show_own(caller: AsPartner, request: Request) -> PartnerView { look_up(request, caller.name) }

fn look_up(request: Request, name: Str) -> PartnerView {
  now = Clock.now()
  database.read(request, state => view(state, name, now))
}
