// Routes that change people take turns (access.Registrar). A serializable transaction wouldn't see
// what was saved while it waited for its turn, so these run at read committed.
import error
import json
import type_parts
import server/db { Tx }
import server/http { Input, Reply }
import server/marks
import server/repeats { SavedResponse }
import ./access { Bearer, Registrar, Staff }

// Like `router.change`, for a handler that changes people.
pub fn change<A: record of Input, R: Reply>(
  edit router: http.Router<Bearer>,
  route: Route<A>,
  handler: pure fn(Registrar, edit Tx, ..A) -> R fails error.Error allowing marks.InTx,
  key: repeats.Use = :optional,
) {
  from handler

  router.writes(
    route.planned,
    call => db.read_committed(tx => {
      registrar = Registrar.wait_for_turn(edit tx, call.verified(), call.request)
      sent = repeats.key_sent(call, key)
        else return handler(registrar, edit tx, ..call.inputs<A>()).respond()
      match tx.claim_key(sent) {
        :first | :lapsed => {}
        :same(kept) => return json.decode<SavedResponse>(kept.text()).replay()
        :different(refusal) => fail refusal
        :running => fail repeats.still_running()
        :unsettled => fail repeats.unsettled()
      }

      response = handler(registrar, edit tx, ..call.inputs<A>()).respond()
      tx.remember(json.encode(SavedResponse.of(response)))
      response
    }),
    before_body: call => db.snapshot(tx => { _ = Staff.identify(edit tx, call.verified()) }),
  )
}

type Planned = http.Planned<http.Writes, http.SignedIn<Bearer>>

// A method and a path, which are checked against the handler's inputs when the program is built.
pub type Route<A> { planned: read Planned }

pub Route<A: record of Input> is FromLiteral<()> {
  fn plan(pieces: [Str], _known: [type_parts.Nothing?]) -> Planned fails type_parts.Refused {
    http.plan<http.Writes, Bearer, http.SignedIn<Bearer>>(pieces[0], Staff.checks, http.taken_by<A>)
  }

  fn fill(plan: Planned, .._holes: ()) -> Route<A> { Route { planned: plan } }
}
