// Staff keep the directory of people.
import error
import json { Json }
import smtp
import sql { Row }
import server/db { Tx }
import server/http { Created, Staff }
import server/verbs { Verbs }
import ./access { Role }

pub fn add_routes(edit router: http.Router<Text>) { router.change("POST /people", add_person) }

type Name = Text where 1 <= it.char_count() <= 100
type Email = Text where smtp.Address.parse(it) is not none, "must be an email address"

data Details is Json { name: Name, email: Email, role: Role = :member }
data Added is Json, Row { id: Int }

fn add_person(staff: Staff<Text>, edit tx: Tx, new: Details) -> Created<Added> {
  Created(
    tx.execute_one<Added>("""
      insert into {access.people_for_staff(staff)} (name, email, role)
      values ({new.name}, {new.email}, {new.role})
      on conflict do nothing returning id
      """)
      else fail error.conflict("someone already has that address", code: "email_taken")
  )
}
