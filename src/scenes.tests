// What the scenes share. They run the real server beside an empty database, on a simulated network
// and clock.
import json
import sql
import server/db { Schema }
import server/scenarios { Reply, TestClient, as_user }
import server/test_db
import ./database
import ./main

pub const admin_token: Str = "the admin's token for tests"

pub fn with_server(inserts: [Sql] = [], scene: fn()) {
  test_db.run(
    main.main,
    database.Migrations.steps,
    settings: ["ADMIN_TOKEN={admin_token}"],
    inserts: inserts,
    scene,
  )
}

pub fn with_token(name: Str, token: Str) -> TestClient {
  as_user(name).with_header("authorization", "Bearer {token}")
}

pub fn admin() -> TestClient { with_token("admin", admin_token) }

pub data User { id: Size, client: TestClient }

pub fn add_user(name: Str, role: Str = "member") -> User {
  body = json.object().text("name", name).text("email", "{name}@example.com").text("role", role)
  id = admin().post("/people", body.finish()).int_at("id")
  User {
    id: Size(id),
    client: with_token(name, admin().post("/people/{id}/token", "").text_at("token")),
  }
}

pub fn set_attributes(person: Int, changes: Str) -> Reply {
  admin().patch("/people/{person}", json.object().raw("attributes", changes).finish())
}

pub fn set_active(person: Int, active: Bool) -> Reply {
  admin().patch("/people/{person}", json.object().put("active", active).finish())
}

pub fn add_list(name: Str, owner: User, definition: Str) -> Reply {
  admin().post(
    "/lists",
    json.object()
      .text("name", name)
      .int("owner_id", owner.id)
      .raw("definition", definition)
      .finish(),
  )
}

pub fn edit_list(user: User, name: Str, definition: Str, version: Int = 1) -> Reply {
  body = json.object().raw("definition", definition).int("version", version)
  user.client.put("/lists/{name}/definition", body.finish())
}

// The ids of the people on a page.
pub fn ids_in(page: Reply) -> List<Int> {
  List.filled_by(Size(page.int_at("items.size")), i => page.int_at("items.{i}.id"))
}

pub fn reached_by(list: Str) -> List<Int> { ids_in(admin().get("/lists/{list}/recipients")) }

pub fn request_audience(sender: TestClient, to: Str) -> Reply {
  sender.post("/audiences", json.object().text("message", "Hello").raw("to", to).finish())
}

pub fn preview_edit(user: User, name: Str, definition: Str, query: Str = "") -> Reply {
  user.client.post(
    "/lists/{name}/preview{query}",
    json.object().raw("definition", definition).finish(),
  )
}

// A row of an import, for `user` at example.com.
pub fn row(name: Str, user: Str, attributes: Str? = none, active: Str? = none) -> Text {
  var fields = json.object().text("name", name).text("email", "{user}@example.com")
  if attributes is some(given) { fields = fields.raw("attributes", given) }
  if active is some(given) { fields = fields.raw("active", given) }
  fields.finish()
}

pub fn import_body(rows: [Text]) -> Text { `{"people":[` + rows.join(",") + "]}" }

pub fn import_rows(rows: [Text]) -> Reply { admin().post("/people/import", import_body(rows)) }

pub fn preview_import(rows: [Text], query: Str = "") -> Reply {
  admin().post("/people/import/preview{query}", import_body(rows))
}

pub fn counts_in(reply: Reply) -> List<Int> {
  expect reply.status() == 200
  [reply.int_at("added"), reply.int_at("changed"), reply.int_at("unchanged")]
}
