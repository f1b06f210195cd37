// The retailer's lists of customers, such as recent buyers.
import error
import json { Json }
import server/http { Created, Reply, Request, Response, Staff }
import server/verbs { Verbs }
import ./state { CustomerList, Name, database }

pub fn add_routes(edit router: http.Router<Text>) { router.write("POST /lists", create) }

data NewList is Json { name: Name }
data ListView is Json { name: Text, created_at: Moment }

fn create(caller: Staff<Text>, request: Request, new: NewList) -> Response {
  database.write(request, caller, (state, tx) => {
    if state.lists.has(new.name) { fail error.conflict("A list has that name.", code: "taken") }
    state.lists.insert(new.name, CustomerList { created_at: tx.now })
    Created(ListView { name: new.name, created_at: tx.now }).respond()
  })
}
