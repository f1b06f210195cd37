// Audiences are defined once, and then follow their lists.
import error
import json { Json }
import server/http { Created, Reply, Request, Response, Staff }
import server/verbs { Verbs }
import ./formula { Formula }
import ./memory
import ./paging { Page, Wanted }
import ./state { Audience, Name, database }

pub fn add_routes(edit router: http.Router<Text>) {
  router.write("POST /audiences", create)
  router.read("GET /audiences", show_all)
}

const max_lists = 20

data Definition is Json { name: Name, formula: Formula }

fn create(caller: Staff<Text>, request: Request, new: Definition) -> Response {
  error.check(new.formula.is_well_formed(), "A union or an intersection needs two or more parts.")
  lists = new.formula.lists()
  error.check(lists.size <= max_lists, "A formula may name at most 20 lists.")

  room = memory.measure()
  database.write(request, caller, (state, _) => {
    room.check()
    if state.audiences.has(new.name) {
      fail error.conflict("An audience has that name.", code: "taken")
    }

    error.check(lists.all(list => state.lists.has(list)), "The formula names an unknown list.")
    state.audiences.insert(new.name, Audience { formula: new.formula })
    http.json(201, json.encode_deep(new) catch _ { panic("20 lists can't be nested too deeply") })
  })
}

data AudienceView is Json { name: Text, formula: Formula }

fn show_all(_: Staff<Text>, request: Request, wanted: Wanted) -> Response {
  page = database.read(request, state => {
    paging.reply(state.audiences.all().page(wanted.from, wanted.limit, (name, audience) => {
      AudienceView { name, formula: audience.formula }
    }))
  })

  http.json(200, json.encode_deep(page) catch _ { panic("20 lists can't be nested too deeply") })
}
