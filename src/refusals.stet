// Every refusal that has a `code` of this program's, and how a refusal is sent. A plain 401, 403 or
// 404 is made where it's found, and the library words the rest, such as those for a bad field.
import error { Error }
import json
import server/http
import ./attributes
import ./catalogs { Circle }
import ./definitions { Flaw }

// ## Requests

pub fn unread_query() -> Error {
  error.bad_request("a request that saves takes no query parameters", code: "unread_query")
}

pub fn unread_body() -> Error {
  error.bad_request("this is only about the caller, so it takes no body", code: "unread_body")
}

// This is a response and not an error, since an error can't carry a header. `x-key-conflict` tells
// the client that its write may have been saved, although the status is 409.
pub fn role_lowered() -> http.Response {
  json_refusal(409, "this key was used before your role changed", "role_lowered")
    .header("x-key-conflict", "role_lowered")
}

// ## People

pub fn email_taken() -> Error {
  error.conflict("someone already has that address", code: "email_taken")
}

pub fn repeated_address(field: Str) -> Error {
  refusal = error.bad_request("an earlier row has that address", code: "repeated_address")
  error.with_field(refusal, field)
}

pub fn too_many_attributes(field: Str) -> Error {
  refusal = error.bad_request(
    "a person can have at most {attributes.max_attributes} attributes",
    code: "too_many_attributes",
  )
  error.with_field(refusal, field)
}

pub fn admin_token() -> Error {
  error.conflict("the admin's token is the ADMIN_TOKEN setting", code: "admin_token")
}

pub fn admin_is_staff() -> Error {
  error.conflict("the admin is always staff", code: "admin_is_staff")
}

// A patch gets 409. An import gets 400 and its `row_field`, as it does for any bad row.
pub fn admin_is_active(row_field: Str? = none) -> Error {
  status: u16 = if row_field is none { 409 } else { 400 }
  refusal = error.new(status, "the admin can't be switched off", code: "admin_is_active")
  if row_field is some(field) { error.with_field(refusal, field) } else { refusal }
}

// ## Lists and audiences

pub fn name_taken() -> Error {
  error.conflict("a list already has that name", code: "name_taken")
}

pub fn stale_version() -> Error {
  error.conflict("that isn't the list's current version", code: "stale_version")
}

pub fn flawed(flaw: Flaw) -> Error {
  reason: error.Sentence = match flaw {
    :empty_overlap => "an overlap needs at least one part"
    :too_deep => "a definition can have at most {definitions.max_nesting} levels"
    :too_many_parts => "a definition can have at most {definitions.max_parts} parts"
    :too_many_people => "a definition can name at most {definitions.max_named} people"
  }

  error.bad_request(reason, code: "bad_definition")
}

pub fn unknown_person(id: Int) -> Error {
  error.bad_request("there is no person {id}", code: "unknown_person")
}

pub fn unknown_list(name: Str) -> Error {
  naming(error.bad_request(code: "unknown_list"), "there is no list called", name)
}

pub fn circular(circle: Circle) -> Error {
  path = (circle.names + [circle.names[0]]).join(" -> ")
  naming(error.conflict(code: "circular"), "a list can't be made from itself:", path)
}

pub fn too_large(reason: Literal) -> Error {
  error.conflict("this audience's lists would be too large to explain: {reason}", code: "too_large")
}

// ## Sending them

// An error's own message is logged, so it can't hold what a caller wrote.
fn naming(take refusal: Error, words: Literal, names: Str) -> Error {
  error.with_sentence(refusal, words, [("names", names)])
}

pub fn respond(request: http.Request, e: Error) -> http.Response {
  (words, values) = e.sentence() else return http.json_errors(request, e)
  message = "{words} {values.map(value => copy value.1).join(" ")}"
  json_refusal(e.status, message, e.code)
}

fn json_refusal(status: u16, message: Str, code: Str) -> http.Response {
  http.json(status, json.object().text("error", message).text("code", code).finish())
}
