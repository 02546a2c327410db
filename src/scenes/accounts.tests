import server/scenarios { anonymous }
import ./steps { add_account, admin, join, sign_in, with_server }

with scenarios

test "only the admin hands out tokens, and a new token ends the last one" {
  with_server(() => {
    (path, body) = ("/supplier/listings/H", `{"name":"Miramar","address":"Porto"}`)
    id = add_account("atlas", :supplier)
    atlas = sign_in("atlas", id)
    expect atlas.put(path, body).status() == 200
    expect anonymous().put(path, body).status() == 401
    expect join("eve", :editor).post("/accounts/{id}/token", "").status() == 403
    expect admin().post("/accounts/{id}/token", "").status() == 201
    expect atlas.put(path, body).status() == 401
  })
}

test "the first admin isn't told that ADMIN_TOKEN has been replaced, since it's a setting" {
  with_server(() => {
    expect admin().post("/accounts/1/token", "").status() == 409
    expect admin().get("/review-queue").status() == 200
  })
}
