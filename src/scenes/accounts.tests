import server/scenarios { TestClient, anonymous }
import ../access { Role }
import ./steps { add_account, admin, join, sign_in, with_server, with_token }

with scenarios

test "only the admin hands out tokens, and a new token ends the last one" {
  with_server(() => {
    (path, body) = ("/supplier/listings/H", `{"name":"Miramar","address":"Porto"}`)
    id = add_account("atlas", :supplier)
    atlas = sign_in("atlas", id)
    expect atlas.put(path, body).status() == 200
    expect anonymous().put(path, body).status() == 401
    expect join("eve", :editor).post("/accounts/{id}/token", "").status() == 403
    expect admin().post("/accounts/{id}/token", "").status() == 201
    expect atlas.put(path, body).status() == 401
  })
}

test "the first admin isn't told that ADMIN_TOKEN has been replaced, since it's a setting" {
  with_server(() => {
    expect admin().post("/accounts/1/token", "").status() == 409
    expect admin().get("/review-queue").status() == 200
  })
}

test "whichever account is given new tokens, only the last one works" {
  with_server(() => {
    other_admin = join("ada", :admin)
    var accounts = Role.all.map(role => {
      id = add_account(role.name, role)
      (id, sign_in(role.name, id))
    })

    accounts.push((1, admin()))
    for (id, first) in accounts {
      var holders: List<TestClient> = [first]
      for _ in 0..2 {
        reply = other_admin.post("/accounts/{id}/token", "")
        if reply.status() == 201 { holders.push(with_token(first.name, reply.text_at("token"))) }
      }

      statuses = holders.map(holder => holder.get("/hotels").status())
      expect statuses == List.filled(holders.size - 1, 401) + [200]
    }
  })
}
