// Anyone can ask why they are in or out of a list or an audience, and organizers can ask of others.
import error
import sql { Row }
import server/db { Tx }
import server/http
import server/verbs { Verbs }
import ./access { Inquirer }
import ./attributes { Person }
import ./catalogs { Catalog }
import ./definitions { Definition, ListName }
import ./explanations { Explanation }
import ./stored_directory
import ./stored_lists

pub fn add_routes(edit router: http.Router<access.Bearer>) {
  router.query("GET /lists/:name/why/:person_id", explain_list)

  // This leaves room for audiences that were frozen before there were limits on them
  // (audience_limits.stet).
  router.with(http.Options { memory: 4 << 30, cpu: 30s }, group => {
    group.read("GET /audiences/:id/why/:person_id", explain_audience)
  })
}

fn explain_list(inquirer: Inquirer, edit tx: Tx, name: ListName) -> Explanation {
  stored_lists.check_exists(edit tx, name)
  person = stored_directory.person_at(edit tx, inquirer, stored_directory.latest)
  explanations.explain(stored_lists.catalog(edit tx, [name]), :list(name), person)
}

data Basis is Row { sent_to: Text, lists: Text, revision: Int }

// This goes by what was saved with the audience, and not by the lists or the person as they are
// now. The longest explanations take more time than a transaction may be idle for.
fn explain_audience(inquirer: Inquirer, id: Int) -> Explanation {
  (basis, person) = db.snapshot(tx => load_basis(inquirer, edit tx, id))
  explanations.explain(Catalog.decode(basis.lists), Definition.decode(basis.sent_to), person)
}

fn load_basis(inquirer: Inquirer, edit tx: Tx, id: Int) -> (Basis, Person) {
  basis = error.found(
    tx.one<Basis>(
      "select sent_to, lists, revision from {access.audiences_to_explain(inquirer)} where id = {id}"
    )
  )
  (basis, stored_directory.person_at(edit tx, inquirer, basis.revision))
}
