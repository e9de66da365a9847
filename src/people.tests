import server/scenarios { anonymous }
import ./scenes { admin, with_server }

with scenarios

test "an address belongs to one person, however it's capitalized" {
  with_server(() => {
    ann = `{"name":"Ann","email":"ann@example.com"}`
    expect anonymous().post("/people", ann).status() == 401
    expect admin().post("/people", ann).int_at("id") == 2
    expect admin().post("/people", `{"name":"Nan","email":"Ann@Example.com"}`).status() == 409
    expect admin().post("/people", `{"name":"Bo","email":"bo"}`).status() == 400
  })
}
