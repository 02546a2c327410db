// An editor says who manages a hotel. A manager is attached to one listing, and manages whichever
// hotel that listing is part of.
import error
import server/db { Tx }
import server/http
import server/verbs { Verbs }
import ./access { Editor }
import ./hotels

pub fn add_routes(edit router: http.Router<Text>) {
  router.change("PUT /hotels/:id/managers/:manager_id", add_manager)
  router.change("DELETE /hotels/:id/managers/:manager_id", remove_manager)
}

fn add_manager(editor: Editor, edit tx: Tx, id: Int, manager_id: Int) {
  hotel_id = hotels.find(edit tx, id).id
  if not access.is_manager(edit tx, manager_id) { fail error.not_found("there's no such manager") }

  tx.execute("""
    insert into {access.managers(editor)} (manager_id, listing_id) values ({manager_id}, {hotel_id})
    on conflict (manager_id, listing_id) do nothing
    """)
}

fn remove_manager(editor: Editor, edit tx: Tx, id: Int, manager_id: Int) {
  hotel_id = hotels.find(edit tx, id).id
  tx.must_change("""
    delete from {access.managers(editor)} where manager_id = {manager_id}
    and listing_id in (select id from {access.listings()} where hotel_id = {hotel_id})
    """)
}
