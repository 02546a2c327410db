// Suppliers send their hotels. Each listing is a hotel of its own until an editor merges it.
import json { Json }
import sql { Row }
import server/db { Tx }
import server/http
import server/row
import server/row_ids { Id }
import server/verbs { Verbs }
import ./access { Listings, Supplier }
import ./texts { Address, Code, Name }

pub fn add_routes(edit router: http.Router<Text>) {
  router.change("PUT /supplier/listings/:code", put_listing)
}

data SentListing is Json { name: Name, address: Address }
data Listing is Json, Row { id: Id<Listings>, code: Text, name: Text, address: Text, hotel_id: Int }

fn put_listing(supplier: Supplier, edit tx: Tx, code: Code, sent: SentListing) -> Listing {
  row.required(tx.execute_one<Listing>("""
    insert into {access.own_listings(supplier)} (supplier_id, code, name, address)
    values ({supplier.id}, {code}, {sent.name}, {sent.address})
    on conflict (supplier_id, code) do update set name = excluded.name, address = excluded.address
    returning *
    """))
}
