// After a backup is restored, a partner may hold customers that we have no record of. A recall
// takes everyone back from it.
import error
import server/http { Request, Response, Staff }
import server/verbs { Verbs }
import ./loans
import ./mirror { is_mirrored, last, new_update }
import ./partners
import ./state { State, Update, database }
import ./terms { is_open, updates_are_dated }
import ./updates

pub fn add_routes(edit router: http.Router<Text>) {
  router.write("POST /partners/:name/recall", create)
}

fn create(caller: Staff<Text>, request: Request, name: Str) -> Response {
  database.write(request, caller, (state, tx) => {
    tx.allow_when_full()
    if not state.partners.has(name) { fail error.not_found() }
    carry_out(edit state, name, tx.now)
    http.json_of(200, partners.view(state, name, tx.now))
  })
}

fn carry_out(edit state: State, partner: Str, now: Moment) {
  claim is_mirrored(old state, state) and updates_are_dated(old state, state, now)
  claim every campaign: Text { not is_open(state, (partner, campaign)) }
  claim new_update(old state, state, (partner, last(state, partner)))?.kind is some(:clear)

  loans.end_all(edit state, partner, now)
  updates.publish(edit state, partner, Update {
    campaign: none,
    kind: :clear,
    stand_ins: Set(),
    at: now,
  })
}
