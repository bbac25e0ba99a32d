// A freelancer's settings, and her list of clients.
import keys
import server/scenarios { anonymous }
import ../main { fake_keys, with_server }
import ./helpers { add_client, add_freelancer, admin }

with scenarios
with Keys, keys.KeyChecks = fake_keys()

test "only the admin adds a freelancer, whose settings have to make sense" {
  with_server(() => {
    body = `{"name":"Ann","target_rate":80}`
    expect anonymous().post("/freelancers", body).status() == 401
    expect admin().post("/freelancers", body).status() == 201
    for bad in [
      `{"name":"Ann"}`,
      `{"name":"Ann","target_rate":-1}`,
      `{"name":"Ann","target_rate":80.001}`,
      `{"name":"Ann","target_rate":80,"months_to_flag":0}`,
      `{"name":"Ann","target_rate":80,"time_zone":"Mars/Olympus"}`,
    ] {
      expect admin().post("/freelancers", bad).status() == 400
    }
  })
}

test "a freelancer changes just the settings that she sends" {
  with_server(() => {
    (ann, bo) = (add_freelancer("ann"), add_freelancer("bo"))
    expect ann.patch("/me", `{"target_rate":95.5,"time_zone":"Asia/Tokyo"}`).status() == 200
    expect ann.patch("/me", `{"switch_minutes":-1}`).status() == 400
    expect ann.get("/me").body
      == `{"id":1,"name":"ann","target_rate":95.50,"switch_minutes":15,`
        + `"months_to_flag":3,"time_zone":"Asia/Tokyo"}`
    expect bo.get("/me").json_at("target_rate") == "100.00"
    expect admin().get("/me").status() == 403
  })
}

test "a freelancer adds, renames and deletes her own clients, and nobody else's" {
  with_server(() => {
    (ann, bo) = (add_freelancer("ann"), add_freelancer("bo"))
    id = add_client(ann, "Acme")
    expect ann.patch("/clients/{id}", `{"name":"Acme Ltd"}`).status() == 200
    expect bo.patch("/clients/{id}", `{"name":"Mine"}`).status() == 404
    expect bo.delete("/clients/{id}").status() == 404
    expect bo.get("/clients").int_at("items.size") == 0
    expect ann.get("/clients").text_at("items.0.name") == "Acme Ltd"
    expect ann.delete("/clients/{id}").status() == 204
    expect ann.get("/clients").int_at("items.size") == 0
  })
}
