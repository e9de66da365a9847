// Who is calling, and which rows they may reach. A statement takes each table from one of these
// functions, so a handler can't forget a rule.

import error
import json { AsText, Json }
import keys
import sql { Row }
import server/auth
import server/db { Tx }
import server/http { SignedIn }
import server/tables
import server/verbs
import ./attributes { Attributes }
import ./definitions { ListName, PersonId }
import ./refusals

// ## Callers

// In order of rank.
pub type Role = member | sender | staff
pub Role is Json
pub Role is Row

// The first migration adds this person, who is staff.
pub const admin_id = 1

// Whose token a request came with, and which. The admin's has no hash.
pub type Bearer { id: Int, token_hash: List<u8>? }

data TokenOwner is Row { id: Int, active: Bool }

// The admin's token is a setting. Every other is stored, as its hash. Nobody is given a role here,
// since it could be out of date by the time that it's used.
pub fn sign_in(request: http.SignInRequest, admin_token: keys.Key) -> auth.SignIn<Bearer> {
  proof = auth.verify_key("ADMIN_TOKEN", request.bearer(), admin_token) catch e {
    return auth.key_unavailable(e)
  }

  if proof is not none {
    return auth.by_proof_lookup_with_id(
      proof,
      _ => :found(Bearer { id: admin_id, token_hash: none }, 0),
      account_id,
    )
  }

  auth.by_hash_with_id(request.bearer(), hash => {
    owner = People.whole().find_by_token<TokenOwner>("token_hash", hash) else return :unknown
    if not owner.active { return :unknown }
    :found(Bearer { id: owner.id, token_hash: copy hash[..] }, 0)
  }, account_id)
}

fn account_id(bearer: Bearer) -> Text { "{bearer.id}" }

data Identity is Row { id: Int, role: Role }

// A request can wait for its body or for an import, long after `sign_in`. So each kind of caller
// goes by this, in the request's own transaction. The admin is always active, and staff.
fn identify(edit tx: Tx, by: SignedIn<Bearer>) -> Identity {
  hash = by.id.token_hash else return Identity { id: admin_id, role: :staff }
  tx.one<Identity>(
    "select id, role from {People.rows()} where id = {by.id.id} and token_hash = {hash} and active"
  ) else fail error.new(401)
}

// No route that saves reads a query, so one like ?preview=true would be ignored. Each kind of
// caller that may write checks this last.
fn refuse_query_on_write(request: http.Request) {
  if request.may_write() and request.target().cut('?').1 is some(query) and not query.is_empty() {
    fail refusals.unread_query()
  }
}

data Asked { request: http.Request }

// A type's parameter can't be a role, so each of these types stands for one.
pub trait Least { const role: Role }

pub type AtLeastMember {}
pub type AtLeastSender {}
pub type AtLeastStaff {}
pub AtLeastMember is Least { role = :member }
pub AtLeastSender is Least { role = :sender }
pub AtLeastStaff is Least { role = :staff }

// Someone who has the role L, or a higher one.
pub check Ranked<L> { pub id: Int, pub role: Role }

// Fails unless the caller has the role, and then if the request is a write with a query.
pub fn Ranked.admit_request<L: Least>(
  edit tx: Tx,
  by: SignedIn<Bearer>,
  request: http.Request,
) -> Ranked<L> {
  caller = identify(edit tx, by)
  if Int(caller.role) < Int(L.role) { fail error.forbidden() }
  refuse_query_on_write(request)
  Ranked { id: caller.id, role: caller.role }
}

pub Ranked<L: Least> is verbs.Caller<Bearer> {
  checks = ["active"] + Role.all[..Int(L.role)].map(role => role.name)

  fn admit(take by: SignedIn<Bearer>, given: Asked, edit tx: Tx) -> Ranked<L> {
    Ranked<L>.admit_request(edit tx, by, given.request)
  }

  fn rank(self) -> Int { Int(@role) }
}

pub type Member = Ranked<AtLeastMember>
pub type Sender = Ranked<AtLeastSender>
pub type Staff = Ranked<AtLeastStaff>

// Staff whose turn it is to change people. Those changes are made one at a time, in the order that
// they came, so an import never has to start over. Add its routes with `writes.change_in_turn`.
pub check Registrar { pub staff: Staff }

// package.stet lets only writes.stet call this.
pub fn Registrar.wait_for_turn(
  edit tx: Tx,
  by: SignedIn<Bearer>,
  request: http.Request,
) -> Registrar {
  _ = Staff.admit_request(edit tx, by, request)  // Nobody else may join the queue.
  _ = tx.one<Text>("select pg_advisory_xact_lock(hashtext(current_schema() || '.person'))::text")
  Registrar { staff: Staff.admit_request(edit tx, by, request) }
}

// Someone who may see who is in any list: a sender, staff or a list's owner. An owner couldn't be
// kept to their own list, since they can make it from any other.
pub check Organizer {}

pub Organizer is verbs.Caller<Bearer> {
  checks = ["active", "organizer"]
  may_write = false
  fn admit(take by: SignedIn<Bearer>, _given: (), edit tx: Tx) -> Organizer {
    if not is_organizer(edit tx, identify(edit tx, by)) { fail error.forbidden() }
    Organizer {}
  }
}

fn is_organizer(edit tx: Tx, caller: Identity) -> Bool {
  caller.role != :member
    or tx.one<Int>("select owner_id from {lists()} where owner_id = {caller.id} limit 1")
      is not none
}

// Someone who asks about the person that the path names: that person, or an organizer.
pub check Inquirer { pub about: PersonId, caller: Identity }

data AboutPerson { person_id: PersonId }

pub Inquirer is verbs.Caller<Bearer> {
  checks = ["active", "that person or an organizer"]
  may_write = false
  fn admit(take by: SignedIn<Bearer>, given: AboutPerson, edit tx: Tx) -> Inquirer {
    caller = identify(edit tx, by)
    if given.person_id != caller.id and not is_organizer(edit tx, caller) { fail error.forbidden() }
    if unknown_person(edit tx, [given.person_id]) is not none { fail error.not_found() }
    Inquirer { about: given.person_id, caller }
  }
}

// The owner of the list that the path names, or staff.
pub check ListOwner { pub list: ListName, role: Role }

data InList { name: ListName, request: http.Request }

pub ListOwner is verbs.Caller<Bearer> {
  checks = ["active", "list's owner"]

  fn admit(take by: SignedIn<Bearer>, given: InList, edit tx: Tx) -> ListOwner {
    Identity { id, role } = identify(edit tx, by)
    owner_id = error.found(tx.one<Int>("select owner_id from {lists()} where name = {given.name}"))
    if owner_id != id and role != :staff { fail error.forbidden() }
    refuse_query_on_write(given.request)
    ListOwner { list: given.name, role }
  }

  fn rank(self) -> Int { Int(@role) }
}

// ## Tables

pub type People {}
People is tables.Shared { name = "person" }

pub fn people_to_change(_: Registrar) -> sql.Writable<People, sql.Everyone> { People.rows() }

pub fn people_for_staff(_: Staff) -> sql.Rows<People> { People.rows().read_only() }

pub fn own_person(caller: Member) -> sql.Rows<People> {
  People.rows().where("id = {caller.id}").read_only()
}

pub fn directory(_: Organizer) -> sql.Rows<People> { People.rows().read_only() }

pub fn people_for_sender(_: Sender) -> sql.Rows<People> { People.rows().read_only() }

pub fn people_for_owner(_: ListOwner) -> sql.Rows<People> { People.rows().read_only() }

pub fn person_to_explain(inquirer: Inquirer) -> sql.Rows<People> {
  People.rows().where("id = {inquirer.about}").read_only()
}

// package.stet lets only stored_directory.stet call this.
pub fn switched_off_people() -> sql.Rows<People> { People.rows().where("not active").read_only() }

// Returns one of these ids that is nobody's, if there is one.
pub fn unknown_person(edit tx: Tx, ids: [Size]) -> Int? {
  tx.one<Int>("""
    select wanted.id from unnest({ids}::bigint[]) as wanted (id)
    where not exists (select 1 from {People.rows()} where person.id = wanted.id) limit 1
    """)
}

pub type AttributeSets {}

AttributeSets is tables.Shared {
  name = "attribute_set"
  fixed = ["person_id", "since", "attributes"]
}

// These people, each with the attributes that they have now.
pub fn with_attributes(people: sql.Rows<People>) -> sql.Rows<Profile> {
  """
    select id, name, email, role, active, coalesce(
      (select attributes from {current_attributes()} where attribute_set.person_id = person.id),
      '\{}') as attributes
    from {people}
    """
}

pub data Profile is Json, Row {
  id: PersonId,
  name: Text,
  email: Text,
  role: Role,
  active: Bool,
  attributes: AsText<Attributes>,
}

// package.stet lets no other module but stored_directory.stet call these two.
pub fn current_attributes() -> sql.Rows<AttributeSets> {
  AttributeSets.rows().where("until is null").read_only()
}

pub fn attribute_sets_to_change(_: Registrar) -> sql.Writable<AttributeSets, sql.Everyone> {
  AttributeSets.rows()
}

pub fn attribute_sets_to_explain(inquirer: Inquirer) -> sql.Rows<AttributeSets> {
  AttributeSets.rows().where("person_id = {inquirer.about}").read_only()
}

pub type Revision {}
Revision is tables.Shared { name = "directory" }

pub fn revision() -> sql.Rows<Revision> { Revision.rows().read_only() }

pub fn revision_to_change(_: Registrar) -> sql.Writable<Revision, sql.Everyone> { Revision.rows() }

pub type Lists {}

Lists is tables.Shared {
  name = "mailing_list"
  fixed = ["name"]
}

pub type ListUses {}
ListUses is tables.Shared { name = "list_use" }

// Anyone may know a list's name and owner. Only show its definition to an Organizer.
pub fn lists() -> sql.Rows<Lists> { Lists.rows().read_only() }

pub fn lists_for_staff(_: Staff) -> sql.Writable<Lists, sql.Everyone> { Lists.rows() }

pub fn own_list(owner: ListOwner) -> sql.Writable<Lists, sql.Everyone> {
  Lists.rows().where("name = {owner.list}")
}

// package.stet lets only stored_lists.stet call this.
pub fn list_uses() -> sql.Writable<ListUses, sql.Everyone> { ListUses.rows() }

pub type OptOuts {}
OptOuts is tables.Shared { name = "opt_out" }

pub fn own_opt_outs(caller: Member) -> sql.Writable<OptOuts, sql.Everyone> {
  OptOuts.rows().restrict_to("person_id = {caller.id}")
}

// package.stet lets only stored_lists.stet call this.
pub fn all_opt_outs() -> sql.Rows<OptOuts> { OptOuts.rows().read_only() }

pub type Audiences {}
Audiences is tables.Shared { name = "audience" }

pub type Recipients {}
Recipients is tables.Shared { name = "recipient" }

// Staff see everyone's audiences, and a sender only their own.
pub fn audiences(sender: Sender) -> sql.Writable<Audiences, sql.Everyone> {
  if sender.role == :staff { return Audiences.rows() }
  Audiences.rows().restrict_to("sender_id = {sender.id}")
}

// People can ask about themselves in any audience, but about others only in one that they can see.
pub fn audiences_to_explain(inquirer: Inquirer) -> sql.Rows<Audiences> {
  if inquirer.about == inquirer.caller.id or inquirer.caller.role == :staff {
    return Audiences.rows().read_only()
  }

  Audiences.rows().where("sender_id = {inquirer.caller.id}").read_only()
}

// Someone else's audience gets 404, as if it didn't exist.
pub fn recipients(edit tx: Tx, sender: Sender, audience_id: Int) -> sql.Rows<Recipients> {
  _ = error.found(tx.one<Int>("select id from {audiences(sender)} where id = {audience_id}"))
  Recipients.rows().where("audience_id = {audience_id}").read_only()
}

// Only for inserts, since it shows no rows. The database refuses one for an earlier audience.
pub fn new_recipients(_: Sender) -> sql.Writable<Recipients, sql.Everyone> {
  Recipients.rows().where("false")
}
