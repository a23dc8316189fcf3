// Staff record the sale of an app, or its merger into another.
import error
import json { Json }
import server/db { Tx }
import server/http { Staff }
import server/verbs { Verbs }
import ./access { Login, PartyId }
import ./apps { App, AppId }
import ./history
import ./register
import ./requests

pub fn add_routes(edit router: http.Router<Login>) {
  router.with(requests.bulk_limits, group => {
    group.change("POST /apps/:id/sale", record_sale)
    group.change("POST /apps/:id/merger", record_merger)
  })
}

// It names the seller, so that a sale which is entered twice doesn't suspend fresh consents.
data Sale is Json { seller_id: PartyId, buyer_id: PartyId }

fn record_sale(staff: Staff<Login>, edit tx: Tx, id: AppId, sale: Sale) -> App {
  if sale.buyer_id == sale.seller_id { fail error.bad_request("The buyer can't be the seller.") }
  access.check_role(edit tx, [sale.buyer_id], :provider)
  app = apps.lock(edit tx, id)
  app.check_owner(sale.seller_id)

  details = history.Sale { app_id: id, seller_id: sale.seller_id, buyer_id: sale.buyer_id }
  history.record(edit tx, access.staff_id(staff), :app_sold(details), (same, event) => {
    register.change_for_app(edit same, event, app.id, :sale(app.id))
    sold = App { ..app, provider_id: sale.buyer_id }
    apps.save(edit same, app, sold)
    sold
  })
}

data Merger is Json { into_app_id: AppId }

// The surviving app keeps its name, its owner and the data types that it asks for.
fn record_merger(staff: Staff<Login>, edit tx: Tx, id: AppId, merger: Merger) -> App {
  if merger.into_app_id == id {
    fail error.bad_request("An app can't be merged into itself.")
  }

  (absorbed, survivor) = apps.lock_both(edit tx, id, merger.into_app_id)

  details = history.Merger { app_id: id, into_app_id: survivor.id }
  history.record(edit tx, access.staff_id(staff), :app_merged(details), (same, event) => {
    register.change_for_app(edit same, event, absorbed.id, :merger(absorbed, survivor))
    merged = App { ..absorbed, state: :merged, merged_into: survivor.id }
    apps.save(edit same, absorbed, merged)
    merged
  })
}
