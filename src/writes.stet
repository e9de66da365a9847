// `router.change` always runs in one serializable transaction. These two ways to add a route that
// saves don't, so they take its other steps themselves: they admit the caller, in each transaction,
// and answer a repeated idempotency key.
import error
import json { Json }
import type_parts
import server/db { Tx }
import server/http { Input, Reply, Response }
import server/marks
import server/repeats { Key, SavedResponse }
import server/verbs
import ./access { Bearer, Least, Ranked, Registrar, Role, Staff }
import ./refusals

// Like `router.change`, for a handler that changes people. Those take turns (access.Registrar). A
// serializable transaction wouldn't see what was saved while it waited for its turn, so this one
// runs at read committed.
pub fn change_in_turn<A: record of Input, R: Reply>(
  edit router: http.Router<Bearer>,
  route: Route<Staff, A>,
  handler: pure fn(Registrar, edit Tx, ..A) -> R fails error.Error allowing marks.InTx,
  key: repeats.Use = :optional,
) {
  from handler

  add_route(edit router, route, call => db.read_committed(tx => {
    registrar = Registrar.wait_for_turn(edit tx, call.verified(), call.request)
    once(
      edit tx,
      registrar.staff.role,
      repeats.key_sent(call, key),
      same => handler(registrar, edit same, ..call.inputs<A>()).respond(),
    )
  }))
}

// Like `router.change`, for a write that needn't be up to date when it's saved. `draft` works it
// out from a snapshot, and `save` runs at read committed, so no other write makes it start over.
pub fn change_from_snapshot<L: Least, A: record of Input, D: Owned, R: Reply>(
  edit router: http.Router<Bearer>,
  route: Route<Ranked<L>, A>,
  draft: readonly fn(
    Ranked<L>,
    edit Tx,
    ..A,
  ) -> D fails error.Error allowing marks.TxReads and restricted,
  save: pure fn(Ranked<L>, edit Tx, D) -> R fails error.Error allowing marks.InTx,
) {
  from draft, save

  add_route(edit router, route, call => {
    // A repeat gets its first reply, even if its draft could no longer be worked out.
    if call.request.header("idempotency-key") is not none {
      first = db.read_committed(tx => {
        caller = admit<L>(edit tx, call)
        first_reply(edit tx, caller.role, repeats.key_sent(call))
      })

      if first is some(reply) { return reply }
    }

    drafted = db.snapshot(tx => draft(admit<L>(edit tx, call), edit tx, ..call.inputs<A>()))
    db.read_committed(tx => {
      caller = admit<L>(edit tx, call)
      once(
        edit tx,
        caller.role,
        repeats.key_sent(call),
        same => save(caller, edit same, drafted).respond(),
      )
    })
  })
}

// ## Routes and their callers

type Call = http.Call<http.SignedIn<Bearer>>
pub type Planned = http.Planned<http.Writes, http.SignedIn<Bearer>>

// A method and a path for the caller W. They're checked against the inputs A at build time.
pub type Route<W, A> { planned: read Planned }

pub Route<W: verbs.Caller<Bearer>, A: record of Input> is FromLiteral<()> {
  fn plan(pieces: [Str], _known: [type_parts.Nothing?]) -> Planned fails type_parts.Refused {
    http.plan<http.Writes, Bearer, http.SignedIn<Bearer>>(pieces[0], W.checks, http.taken_by<A>)
  }

  fn fill(plan: Planned, .._holes: ()) -> Route<W, A> { Route { planned: plan } }
}

fn add_route<L: Least, A>(
  edit router: http.Router<Bearer>,
  route: Route<Ranked<L>, A>,
  steps: concurrent fn(Call) -> Response fails error.Error | json.Error,
) {
  from steps

  // `before_body` runs before a body is read that's over the server's usual `max_body`. Without
  // it, any member could have the server take in 8 MiB for an import, only to refuse it.
  router.writes(route.planned, steps, before_body: call => db.snapshot(tx => {
    _ = admit<L>(edit tx, call)
  }))
}

fn admit<L: Least>(edit tx: Tx, call: Call) -> Ranked<L> {
  Ranked<L>.admit_request(edit tx, call.verified(), call.request)
}

// ## Idempotency keys

data FirstReply { role: Role, response: SavedResponse }
FirstReply is Json { is_saved = true }

// If this request is a repeat, returns its first reply, or a refusal if its caller has lost a role.
fn first_reply(edit tx: Tx, role: Role, key: Key?) -> Response? {
  first = match tx.claim_key(key) {
    :first | :lapsed => return none
    :same(kept) => json.decode<FirstReply>(kept.text())
    :different(refusal) => fail refusal
    :running => fail repeats.still_running()
    :unsettled => fail repeats.unsettled()
  }

  if Int(role) < Int(first.role) { return refusals.role_lowered() }
  first.response.replay()
}

// Calls `save`, unless the request repeats an idempotency key.
fn once(
  edit tx: Tx,
  role: Role,
  key: Key?,
  save: fn(edit Tx) -> Response fails error.Error,
) -> Response {
  if key is none { return save(edit tx) }
  if first_reply(edit tx, role, key) is some(reply) { return reply }

  response = save(edit tx)
  tx.remember(json.encode(FirstReply { role, response: SavedResponse.of(response) }))
  response
}
