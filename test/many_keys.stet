// A busy retailer sends an idempotency key with each list edit. However many it has sent that day,
// a withdrawal that has one too is accepted.
import tasks
import web
import ./shop { add_list, staff, start, stop }

// The store's default is to refuse a caller who has this many.
const key_count = 100_000

fn post_once(key: Str, path: Url, body: Str) {
  headers = [("idempotency-key", key)]
  _ = staff().request(path, web.Request { method: "POST", headers, body: :json(body) })
}

fn main() {
  server = start("keys")
  add_list("buyers")
  tasks.each_index(key_count, max_tasks: 64, i => {
    post_once("order-{i}", "/lists/buyers/members", `{"add":["ann"]}`)
  })

  post_once("withdrawal", "/withdrawals", `{"customer":"ann"}`)
  stop(server)
}
