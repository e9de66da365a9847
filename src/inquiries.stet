// Anyone can ask why they are in or out of a list or an audience, and organizers can ask of others.
import error
import sql { Row }
import server/db { Tx }
import server/http
import server/verbs { Verbs }
import ./access { Inquirer }
import ./catalogs { Catalog }
import ./definitions { Definition, ListName }
import ./explanations { Explanation }
import ./stored_lists

pub fn add_routes(edit router: http.Router<Text>) {
  router.query("GET /lists/:name/why/:person_id", explain_list)
  router.query("GET /audiences/:id/why/:person_id", explain_audience)
}

fn explain_list(inquirer: Inquirer, edit tx: Tx, name: ListName) -> Explanation {
  stored_lists.check_exists(edit tx, name)
  explanations.explain(stored_lists.catalog(edit tx, [name]), :list(name), inquirer.about)
}

data Basis is Row { sent_to: Text, lists: Text }

// This goes by what was saved with the audience, and not by the lists as they are now.
fn explain_audience(inquirer: Inquirer, edit tx: Tx, id: Int) -> Explanation {
  basis = error.found(
    tx.one<Basis>(
      "select sent_to, lists from {access.audiences_to_explain(inquirer)} where id = {id}"
    )
  )
  explanations.explain(
    Catalog.decode(basis.lists),
    Definition.decode(basis.sent_to),
    inquirer.about,
  )
}
