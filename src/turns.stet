// Routes that change people take turns (access.Registrar). A serializable transaction wouldn't see
// what was saved while it waited for its turn, so these run at read committed.
import error
import server/db { Tx }
import server/http { Input, Reply }
import server/marks
import server/repeats
import ./access { Bearer, Registrar, Staff }
import ./writes

// Like `router.change`, for a handler that changes people.
pub fn change<A: record of Input, R: Reply>(
  edit router: http.Router<Bearer>,
  route: writes.Route<Staff, A>,
  handler: pure fn(Registrar, edit Tx, ..A) -> R fails error.Error allowing marks.InTx,
  key: repeats.Use = :optional,
) {
  from handler

  router.writes(
    route.planned,
    call => db.read_committed(tx => {
      registrar = Registrar.wait_for_turn(edit tx, call.verified(), call.request)
      writes.once(
        edit tx,
        registrar.staff.role,
        repeats.key_sent(call, key),
        same => handler(registrar, edit same, ..call.inputs<A>()).respond(),
      )
    }),
    before_body: call => db.snapshot(tx => {
      _ = Staff.identify(edit tx, call.verified(), call.request)
    }),
  )
}
