// What `router.change` would do for them, for the routes that have to begin their own transactions.
import error
import json { Json }
import type_parts
import server/db { Tx }
import server/http { Input, Response }
import server/repeats { Key, SavedResponse }
import server/verbs
import ./access { Bearer, Role }

pub type Call = http.Call<http.SignedIn<Bearer>>
pub type Planned = http.Planned<http.Writes, http.SignedIn<Bearer>>

// A method and a path for the caller W. They're checked against the inputs A at build time.
pub type Route<W, A> { pub readonly planned: read Planned }

pub Route<W: verbs.Caller<Bearer>, A: record of Input> is FromLiteral<()> {
  fn plan(pieces: [Str], _known: [type_parts.Nothing?]) -> Planned fails type_parts.Refused {
    http.plan<http.Writes, Bearer, http.SignedIn<Bearer>>(pieces[0], W.checks, http.taken_by<A>)
  }

  fn fill(plan: Planned, .._holes: ()) -> Route<W, A> { Route { planned: plan } }
}

data FirstReply { role: Role, response: SavedResponse }
FirstReply is Json { is_saved = true }

// If this request is a repeat, returns its first reply, or a refusal if its caller has lost a role.
pub fn first_reply(edit tx: Tx, role: Role, key: Key?) -> Response? {
  first = match tx.claim_key(key) {
    :first | :lapsed => return none
    :same(kept) => json.decode<FirstReply>(kept.text())
    :different(refusal) => fail refusal
    :running => fail repeats.still_running()
    :unsettled => fail repeats.unsettled()
  }

  if Int(role) < Int(first.role) {
    refusal = `{"error":"this key was used before your role changed","code":"role_lowered"}`
    return http.json(409, refusal).header("x-key-conflict", "role_lowered")
  }

  first.response.replay()
}

// Calls `save`, unless the request repeats an idempotency key.
pub fn once(
  edit tx: Tx,
  role: Role,
  key: Key?,
  save: fn(edit Tx) -> Response fails error.Error,
) -> Response {
  if key is none { return save(edit tx) }
  if first_reply(edit tx, role, key) is some(reply) { return reply }

  response = save(edit tx)
  tx.remember(json.encode(FirstReply { role, response: SavedResponse.of(response) }))
  response
}
