// Who is calling, and which rows they may reach. A statement takes each table from one of these
// functions, so a handler can't forget a rule.

import json { Json }
import keys
import sql { Row }
import server/auth
import server/http { SignedIn, Staff }
import server/tables

// ## Callers

// In order of rank, since the library knows a role by its number.
pub type Role = member | sender | staff
pub Role is Json
pub Role is Row

// The first migration adds this person, who is staff.
pub const admin_id = 1

data TokenOwner is Row { id: Int, role: Role }

// The admin's token is a setting. Every other is stored, as its hash.
pub fn sign_in(request: http.SignInRequest, admin_token: keys.Key) -> auth.SignIn<Text> {
  proof = auth.verify_key("ADMIN_TOKEN", request.bearer(), admin_token) catch e {
    return auth.key_unavailable(e)
  }

  if proof is not none {
    return auth.by_proof_lookup(proof, _ => :found("{admin_id}", Int(Role.staff)))
  }

  auth.by_hash(request.bearer(), hash => {
    owner = People.whole().find_by_token<TokenOwner>("token_hash", hash) else return :unknown
    :found("{owner.id}", Int(owner.role))
  })
}

pub fn id_of(caller: SignedIn<Text>) -> Int {
  caller.id.to_int() else panic("sign_in gives each caller a person's id")
}

// ## Tables

pub type People {}
People is tables.Shared { name = "person" }

pub fn people_for_staff(_: Staff<Text>) -> sql.Writable<People, sql.Everyone> { People.rows() }

pub fn own_person(caller: SignedIn<Text>) -> sql.Rows<People> {
  People.rows().where("id = {id_of(caller)}").read_only()
}
