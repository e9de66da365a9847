// What the scenes share. They run the real server beside an empty database, on a simulated network
// and clock.
import json { Json, RawJson }
import sql
import server/db { Schema }
import server/scenarios { Reply, TestClient, as_user }
import server/test_db
import ./access { Role }
import ./database
import ./main

pub const admin_token: Str = "the admin's token for tests"

pub fn with_server(inserts: [Sql] = [], scene: fn()) {
  test_db.run(
    main.main,
    database.Migrations.steps,
    settings: ["ADMIN_TOKEN={admin_token}"],
    inserts: inserts,
    scene,
  )
}

pub fn with_token(name: Str, token: Str) -> TestClient {
  as_user(name).with_header("authorization", "Bearer {token}")
}

pub fn admin() -> TestClient { with_token("admin", admin_token) }

pub data User { id: Size, client: TestClient }

pub fn admin_user() -> User { User { id: access.admin_id, client: admin() } }

// Has the admin give this person a new token, which ends their last.
pub fn with_new_token(name: Str, id: Size) -> User {
  User { id, client: with_token(name, admin().post("/people/{id}/token", "").text_at("token")) }
}

pub fn add_user(name: Str, role: Str = "member") -> User {
  body = json.object().text("name", name).text("email", "{name}@example.com").text("role", role)
  with_new_token(name, Size(admin().post("/people", body.finish()).int_at("id")))
}

pub fn set_attributes(person: Int, changes: Str) -> Reply {
  admin().patch("/people/{person}", json.object().raw("attributes", changes).finish())
}

pub fn set_active(person: Int, active: Bool) -> Reply {
  admin().patch("/people/{person}", json.object().put("active", active).finish())
}

pub fn add_list(name: Str, owner: User, definition: Str) -> Reply {
  admin().post(
    "/lists",
    json.object()
      .text("name", name)
      .int("owner_id", owner.id)
      .raw("definition", definition)
      .finish(),
  )
}

pub fn edit_list(user: User, name: Str, definition: Str, version: Int = 1) -> Reply {
  body = json.object().raw("definition", definition).int("version", version)
  user.client.put("/lists/{name}/definition", body.finish())
}

// The ids of the people on a page.
pub fn ids_in(page: Reply) -> List<Int> {
  List.filled_by(Size(page.int_at("items.size")), i => page.int_at("items.{i}.id"))
}

pub fn reached_by(list: Str) -> List<Int> { ids_in(admin().get("/lists/{list}/recipients")) }

pub fn request_audience(sender: TestClient, to: Str) -> Reply {
  sender.post("/audiences", json.object().text("message", "Hello").raw("to", to).finish())
}

pub fn preview_edit(user: User, name: Str, definition: Str, query: Str = "") -> Reply {
  user.client.post(
    "/lists/{name}/preview{query}",
    json.object().raw("definition", definition).finish(),
  )
}

// A row of an import, for `user` at example.com.
pub fn row(name: Str, user: Str, attributes: Str? = none, active: Str? = none) -> Text {
  var fields = json.object().text("name", name).text("email", "{user}@example.com")
  if attributes is some(given) { fields = fields.raw("attributes", given) }
  if active is some(given) { fields = fields.raw("active", given) }
  fields.finish()
}

pub fn import_body(rows: [Text]) -> Text { `{"people":[` + rows.join(",") + "]}" }

pub fn import_rows(rows: [Text]) -> Reply { admin().post("/people/import", import_body(rows)) }

pub fn preview_import(rows: [Text], query: Str = "") -> Reply {
  admin().post("/people/import/preview{query}", import_body(rows))
}

pub fn counts_in(reply: Reply) -> List<Int> {
  expect reply.status() == 200
  [reply.int_at("added"), reply.int_at("changed"), reply.int_at("unchanged")]
}

// A request that works in `with_sue`'s scene, if she has at least the role `least`.
pub data Sample is Json { least: Role, method: Text, path: Text, body: RawJson }

pub fn Sample.send(self, client: TestClient) -> Reply { client.call(@method, @path, @body.text()) }

// This has a sample for every route. test/races.py sends them too.
const routes_file: [u8] = embed "../test/routes.json"

data Routes is Json { writes: List<Sample>, reads: List<Sample> }

// One for each route that saves.
pub fn writes() -> List<Sample> { json.decode_strict<Routes>(routes_file).writes }

// One for each of the other routes.
pub fn reads() -> List<Sample> { json.decode_strict<Routes>(routes_file).reads }

// Sue is person 2 and staff, and has frozen audience 1. Bo is person 3, and owns `news`.
pub fn with_sue(scene: fn(TestClient)) {
  with_server(() => {
    sue = add_user("sue", "staff").client
    _ = add_list("news", add_user("bo"), `{"people":[2,3]}`)
    _ = request_audience(sue, `{"list":"news"}`)
    scene(sue)
  })
}

pub fn all_saved() -> List<List<Text?>> {
  test_db.rows("""
    select person::text from person
    union all select attribute_set::text from attribute_set
    union all select directory::text from directory
    union all select mailing_list::text from mailing_list
    union all select opt_out::text from opt_out
    union all select audience::text from audience
    order by 1
    """)
}
