// A busy retailer sends an idempotency key with each list edit. However many it has sent that day,
// a withdrawal that has one too is accepted.
import exec
import json
import tasks
import web
import ./built_server { post, start }

// The store's default is to refuse a caller who has this many.
const key_count = 100_000

fn post_once(staff: web.Client, key: Str, path: Url, body: Str) {
  headers = [("idempotency-key", key)]
  _ = staff.request(path, web.Request { method: "POST", headers, body: :json(body) })
}

fn main() {
  server = start(is_quiet: true)
  staff = built_server.staff()
  post(staff, "/lists", json.object().put("name", "buyers"))
  tasks.each_index(key_count, max_tasks: 64, i => {
    post_once(staff, "order-{i}", "/lists/buyers/members", `{"add":["ann"]}`)
  })

  post_once(staff, "withdrawal", "/withdrawals", `{"customer":"ann"}`)
  if exec.stop(server, :term, 10s) is not :exited(0) { panic("the server didn't stop cleanly") }
}
