import server/scenarios
import ../details { Details }
import ../samples { garden_king, king, twin }
import ./steps { add_account, duplicates, send_room, sign_in, with_server }

with scenarios

test "the combined listing shows who sells each room, and where they disagree" {
  with_server(() => {
    two = duplicates()
    ours = send_room(two.atlas, "K", king)
    theirs = send_room(two.beacon, "G", Details { ..garden_king, capacity: none })
    _ = (send_room(two.beacon, "T", twin), two.merge(), two.merge_rooms(ours, theirs, [:view]))

    shown = two.editor.get("/hotels/{two.survivor}/combined")
    expect shown.text_at("listings.1.name") == "Miramar Resort"
    expect shown.int_at("room_types.size") == 2
    expect [0, 1].map(i => shown.text_at("room_types.0.sellers.{i}.supplier"))
      == ["atlas", "beacon"]
    expect shown.json_at("room_types.0.disagreements")
      == `[{"detail":"view","claims":[{"supplier":"atlas","code":"K","value":"sea"},`
        + `{"supplier":"beacon","code":"G","value":"garden"}]}]`
    expect shown.json_at("room_types.0.unconfirmed") == `["capacity"]`
    expect shown.json_at("room_types.0.agreed").starts_with(`{"beds":{"king":1},"accessibility"`)
    expect shown.json_at("room_types.1.disagreements") == "[]"
  })
}

test "a manager sees only their own hotel, which follows a merge, until they're removed" {
  with_server(() => {
    (two, id) = (duplicates(), add_account("mia", :manager))
    (mia, combined) = (sign_in("mia", id), "/hotels/{two.survivor}/combined")
    expect mia.put("/hotels/{two.survivor}/managers/{id}", "").status() == 403
    expect two.editor.put("/hotels/{two.duplicate}/managers/{id}", "").status() == 204
    expect mia.get(combined).status() == 403

    _ = two.merge()
    expect mia.get(combined).int_at("listings.size") == 2
    expect mia.get("/hotels/{two.duplicate}/combined").int_at("id") == two.survivor
    expect two.atlas.get(combined).status() == 403

    expect two.editor.delete("/hotels/{two.survivor}/managers/{id}").status() == 204
    expect mia.get(combined).status() == 403
  })
}

test "only a manager's account can manage a hotel" {
  with_server(() => {
    (two, guest_id) = (duplicates(), add_account("gail", :guest))
    expect two.editor.put("/hotels/{two.survivor}/managers/{guest_id}", "").status() == 404
  })
}
