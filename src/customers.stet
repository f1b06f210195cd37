// What staff can tell a customer who asks where their data is.
import json { Json }
import server/http { Request, Staff }
import server/verbs { Verbs }
import ./holders
import ./state { Customer, database }

pub fn add_routes(edit router: http.Router<Text>) {
  router.read("GET /customers/:id*", show_by_path)
  router.read("GET /customers", show_by_query)
}

data ConsentView { partner: Text, purpose: Text, as_of: Moment }

// `removed_by` is the update that the partner has yet to acknowledge, or none while it's on loan.
data HolderView { partner: Text, campaign: Text, purpose: Text, stand_in: Text, removed_by: Int? }
HolderView is Json { writes_null = true }

data CustomerView is Json {
  consents: List<ConsentView>,
  holders: List<HolderView>,
  withdrawals: List<Text>,
}

fn show_by_path(_: Staff<Text>, request: Request, id: http.WithSlashes) -> CustomerView {
  view(request, id.text)
}

// A path can't hold a control character, or a part that's . or .., but an identifier can.
data Search is http.Query { id: Customer }

fn show_by_query(_: Staff<Text>, request: Request, search: Search) -> CustomerView {
  view(request, search.id)
}

fn view(request: Request, customer: Str) -> CustomerView {
  database.read(request, state => CustomerView {
    consents: state.consents.all().under(customer).map(row => {
      ConsentView { partner: row.key().1, purpose: row.key().2, as_of: row.value() }
    }),
    holders: holders.holders_of(state, customer).map(holder => HolderView {
      partner: holder.partner,
      campaign: holder.campaign,
      purpose: holder.purpose,
      stand_in: holder.stand_in,
      removed_by: if holder.hold is :until(update) { some(update) } else { none },
    }),
    withdrawals: state.withdrawals.all_with_key(it => it.customer, customer).keys(),
  })
}
