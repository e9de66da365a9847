# Lists Within Lists

Lists Within Lists is an HTTP service that works out who should get an organization's mail. Its lists are made from other lists, such as "all staff except contractors", and they follow the staff directory. It keeps its data in Postgres, and it doesn't send the mail itself.

Staff import personnel records, and switch off those who leave. Owners write each list's definition, and can preview an edit. Members opt out of lists. For each message, a sender freezes an *audience*, which is a list of recipients that never changes. The service can explain why anyone is in or out.

## Running it

Build the server and start it. This also starts a development database, which is empty the first time.

    stet build
    export ADMIN_TOKEN=$(openssl rand -hex 16)
    kit/bin/with-database tmp/main &

Once it says that it's ready, add two people and three lists, and freeze an audience. This needs bash, curl and jq.

    api() { curl -s "127.0.0.1:8080$1" -H "Authorization: Bearer ${TOKEN:-$ADMIN_TOKEN}" "${@:2}"; echo; }

    # The admin is person 1.
    api /people --json '{"name": "Ann", "email": "ann@example.com"}'    # {"id":2}
    api /people --json '{"name": "Bo", "email": "bo@example.com"}'      # {"id":3}
    api /lists --json '{"name": "staff", "owner_id": 2, "definition": {"people": [1, 2, 3]}}'
    api /lists --json '{"name": "contractors", "owner_id": 2, "definition": {"people": [3]}}'
    api /lists --json '{"name": "employees", "owner_id": 2,
      "definition": {"except": {"from": {"list": "staff"}, "without": {"list": "contractors"}}}}'

    # Ann opts out of staff, and Bo is a contractor, so the audience has only the admin.
    TOKEN=$(api /people/2/token -X POST | jq -r .token) api /lists/staff/opt-out -X PUT
    api /audiences --json '{"message": "Payday moves", "to": {"list": "employees"}}'
    api /audiences/1/recipients
    api /audiences/1/why/3

The last request explains why Bo was left out. An explanation gives a `standing`, which is `included`, `left_out` or `opted_out` (included, but for an opt-out). It then explains each list that its reasons name.

    {"standing": "left_out", "because": ["they aren't in employees"], "lists": [
      {"list": "employees", "standing": "left_out", "because": ["they are in staff", "they are excluded (they are in contractors)"]},
      {"list": "staff", "standing": "included", "because": ["they are named in the definition"]},
      {"list": "contractors", "standing": "included", "because": ["they are named in the definition"]}]}

You can go on to preview an edit, import some records and switch someone off.

    # If Bo stopped being a contractor, he would join employees.
    api /lists/contractors/preview --json '{"definition": {"people": []}}'
    api /lists/contractors/definition -X PUT --json '{"definition": {"people": []}, "version": 1}'

    # This list follows the directory. The import would bring Bo into it, and add Cy.
    api /lists --json '{"name": "north", "owner_id": 2,
      "definition": {"having": {"attribute": "office", "values": ["north"]}}}'
    records='{"people": [{"email": "bo@example.com", "name": "Bo", "attributes": {"office": "north"}},
      {"email": "cy@example.com", "name": "Cy"}]}'
    api /people/import/preview --json "$records"
    api /people/import --json "$records"    # {"added":1,"changed":1,"unchanged":0}

    # Bo leaves. No list reaches him, and his token gets 401, until he's switched on again.
    api /people/3 -X PATCH --json '{"active": false}'

To use a database of your own, put its address in `DATABASE_URL`. It has to be Postgres 14 or later. The server makes its own tables, and any number of copies can share them. `HOST` and `PORT` say where it listens.

## Definitions

| A definition | Has |
|-|-|
| `{"people": [2, 3]}` | The people with those ids |
| `{"having": {"attribute": "office", "values": ["north", "east"]}}` | Those whose attribute is now one of those 1 to 100 values, case included |
| `{"list": "staff"}` | Those in that list |
| `{"union": [A, B, …]}` | Those in any of the parts |
| `{"overlap": [A, B, …]}` | Those in all of the parts |
| `{"except": {"from": A, "without": B}}` | Those in A who aren't in B |

A and B are definitions too. No definition has anyone who's switched off, though it may name them.

## Routes

Every route takes a bearer token. A person's role is `member`, `sender` or `staff`, and staff can do all that senders and owners can. An *organizer* is a sender, staff, or the owner of any list.

| Route | Who | What it does |
|-|-|-|
| `POST /people`, `PATCH /people/:id` | Staff | Adds or changes a person's `name`, `email`, `role`, `active` and `attributes`. A null removes an attribute, and whatever is left out is kept |
| `POST /people/import` | Staff | Adds or changes `people`, by address. A row has `email`, `name` and optionally `active` and `attributes` |
| `POST /people/import/preview` | Staff | The counts that the import would give, and who would join or leave each list that would change |
| `POST /people/:id/token` | Staff | Returns a new token, and ends the last. The admin only has `ADMIN_TOKEN` |
| `GET /people` | Organizers | The directory, with `active` and attributes, or with `?email=` one person |
| `GET /me`, `GET /me/opt-outs` | Anyone | The caller, and their opt-outs |
| `GET /lists` | Anyone | Each list's name and owner |
| `POST /lists` | Staff | Adds a list, from `name`, `owner_id` and `definition` |
| `GET /lists/:name` | Organizers | Its definition and `version` |
| `GET /lists/:name/recipients` | Organizers | Whom it reaches now |
| `POST /lists/:name/preview` | Its owner | Who would join or leave it and each dependent list, given a new `definition` |
| `PUT /lists/:name/definition` | Its owner | Saves a `definition`, if `version` is still the current one |
| `PUT /lists/:name/owner` | Its owner | Hands it to `owner_id` |
| `PUT`, `DELETE /lists/:name/opt-out` | Anyone | Opts the caller out, or back in |
| `GET /lists/:name/why/:person_id` | That person, organizers | Explains where they stand now |
| `POST /audiences` | Senders | Freezes the audience for a `message`, whose `to` is any definition |
| `GET /audiences`, `GET /audiences/:id` | Its sender | Audiences, newest first, or one of them |
| `GET /audiences/:id/recipients` | Its sender | Its people, with the names and addresses that they had then |
| `GET /audiences/:id/why/:person_id` | That person, its sender | Explains where they stood then |

- Long replies come in pages. Pass a page's `next` as `?after=`, and `?limit=` for a smaller one.
- An edit's preview has whole counts, and shows 100 people for each list, or up to 1,000 with `?limit=`. For the rest of one list, pass `?list=` and its `next` as `?after=`.
- An import's preview has whole counts too, and shows the first 100 addresses that join and leave each list, in row order. `?list=` gives one list, with all of them.
- Imports, additions, patches and new tokens are made one at a time, so while an import runs, the others wait for it.
- A request that saves gets 400 if it has any query parameter. So does an opt-out, or opting back in, whose body is neither empty nor `{}`.
- A write that's retried with the same `idempotency-key` header is done once, apart from making a token. If its caller's role has been lowered since, but they may still make that write, the repeat gets 409 in place of the first reply. The code is `role_lowered` for a freeze, and `already_done` for an edit, a handover or an opt-out.
- A refusal is `{"error": "…"}`, often with a `code`. A circle gets 409 and `circular`, and the message shows the circle. A bad row of an import gets 400, with a `field` such as `people[2].email`.

## What to watch out for

- **An import knows people only by their address.** A newcomer at a leaver's address takes over the leaver's role, token and opt-outs, so staff should change the leaver's address first. A new address makes a second person, without the first one's opt-outs, so staff should patch the address before importing.
- **Refused imports use up ids, which slows large previews for good.** After 50 refusals of 20,000 rows, a preview of 10,000 teams took about 3 s, up from 1 s, and sometimes got 500. A preview with `?list=` still works.
- **Changes that are waiting for an import can hold up other requests too,** if there are many of them. Twenty patches were enough.
- **`GET /people?email=` with no address gives the whole directory.** So a script should check that an address isn't blank before it looks it up.

## Limits

- A person can have 50 attributes.
- An import can have 20,000 rows, and take 8 MiB.
- A definition can have 16 levels and 200 parts, and name 100,000 people. Lists can be made from lists to any depth.
- An audience's `to` and its lists can have 1,000,000 parts between them, where a `having` counts as four. The lists' definitions and opt-outs can take 100 MB as JSON, which is about 17 million names in a directory of 100,000. Both limits count each list that the audience is made from, at any depth, once. Past either, a freeze gets 409 and `too_large`, and nothing is saved.
- A request loads every list that it depends on, and has 256 MiB for that. A freeze has 512 MiB, and an audience's explanation has 4 GiB. Past that, a read gets 507 and a write gets 500, even if it's a freeze that would be `too_large`.
- An import's preview loads all the lists that follow the directory, or every list if a row gives `active`. If those don't fit, ask for one with `?list=`.
- A request can take 30 s.

## What's proved, and what's only tested

src/meaning.stet says what a definition means for one person. The proofs cover working out an answer from the definitions, opt-outs, attributes and switches that a request has loaded. They don't cover reading the request, checking its caller, loading, saving or writing the reply. Nor do they cover a change that's made after loading, so an audience that's being frozen as someone is switched off or opts out may still have them.

### Proved

Within those bounds, these hold for every call that returns.

**Who gets the mail**

- A list or an audience has exactly the people whom its definition reaches, and nobody twice.
- It never has someone who's switched off, whatever the definitions say. Switching someone off or on changes nobody else's mail.
- Someone who opts out of a list loses the mail that reaches them only through it, and keeps the mail that reaches them another way. Mail to an overlap has to get through each of its parts.
- An opt-out never adds anyone to an audience, and never changes someone else's mail.
- Whatever attributes someone has, a list that they've opted out of doesn't reach them.
- The only attributes that affect someone's mail are their own, and only the values that a definition selects by.
- A change of attributes sets those that it gives, removes those that it gives as null, and keeps the rest.
- It makes no difference in what order the lists are loaded, or whether others are loaded too.

**Explanations**

- An explanation's `standing` is right, both overall and for each list that it shows, so it agrees with who gets the mail.
- Someone who's switched off is `left_out`, with the one reason "they are switched off" and no lists.
- No word of an explanation depends on whom else the definitions name, on who else has opted out, or on anyone else's attributes. This assumes that the lists are always loaded in the same order, which is only tested.
- Once a definition has passed the first of the run-time checks below, working out its people or explaining it can't crash, short of running out of time, stack or memory.

**Previews**

- An edit's preview tries the new definition, and changes nothing else. It compares the edited list and each loaded list that's made from it, and finds exactly who would join and leave each. Nobody would join or leave any other loaded list.
- Paging through that preview gives each of those people once, in order, and at most `limit` at a time for each list. A page has a `next` just when someone is left. Its counts are taken from everyone who joins or leaves, but the counting itself is only tested.
- An import's preview compares every loaded list, in order of name. Given people's attributes and switches before and after, it finds exactly who would join and leave each. Working those out from the rows is only tested.

### Checked at run time

- Whenever lists are loaded, and before an edit is saved, the server checks that they have no circle, missing list or empty overlap. It checks `to` against them in the same way.
- The database refuses a commit that puts a list on a circle, or leaves `list_use` saying anything but the lists that each definition names.
- The database refuses to change or delete a frozen audience, or to add, change or remove a recipient. It also refuses a second row for one person in an audience.
- The database refuses to delete someone's past or present attributes, to change those that were replaced, or to give them two sets at once.
- The database refuses to switch the admin off, to switch anyone without recording a revision for it, or to change an earlier switch's.
- The database refuses to store a token for the admin, or one token for two people.

### Only tested

- Loading and saving are tested by comparing the whole server with a slow model, injecting faults while an audience is frozen, and racing two real copies. That covers finding the lists to load, and that a frozen audience's explanation reads back the same, with the attributes and switches of its time.
- No other write or freeze makes a freeze start over. The tests make each kind in the middle of one.
- An import happens whole or not at all, refuses bad rows, and does what its preview said. The tests compare drawn imports with the model, inject faults, freeze audiences during one, and make each kind of change to a person in the middle of one. A stream of such changes mustn't make it start over.
- Nobody has over 50 attributes, and a switch loses none of a person's opt-outs or attributes.
- A list takes memory only for its own people, and no request reads the database many times over, however the opt-outs are spread.
- A valid request is accepted, and lists are only called circular when they are. A search sends generated requests, and none may get a 500.
- An explanation gives the right reasons, and shows the right lists. On drawn lists, a test reads the words back, and checks that each reason is true and that together they settle the answer.
- Every frozen audience can be explained, for anyone. On drawn lists, a test bounds an explanation's size by its parts. A script in slow/ explains six shapes of audience at the limits.
- An edit's preview has its lists in order, follows `?list=` and gives the right `people`. Other routes' long replies come in pages.
- Only a person's newest token works, and not while they're switched off. A script holds a request to each route open across a switch.
- A request goes by the token and the role that its caller has once it has stopped waiting. The tests hold a request to each route across each change of role and a new token, and queue each change to people behind an import.
- A write with a query, or an opt-out with a body, is refused and saves nothing.
- A write that's repeated with its `idempotency-key` is done once.
- Nobody can do more than their role allows. The access test tries every route as every role. It can't make up a definition that has parts, so it notes four routes as "Not tested" with those, and the test beside it sends each case to them as each role.
- None of a member's replies or refusals depends on who else is in a list, has opted out, is switched off or was sent a message, or on anyone else's attributes (src/privacy.tests). How long a reply takes isn't compared.

`stet prove --thorough` checks the proofs, and `stet test --thorough --scripts` runs the tests, which takes about ten minutes. The script in slow/ is run by hand, as its opening comment says.

## How long it takes

These times were measured on one machine, and are only a guide.

| Request | Time | Script |
|-|-|-|
| Freezing 100,000 people, from a chain of 1,000 lists or from 10,000 teams | 3 to 5 s | test/largest.py, test/teams.py |
| Other requests about those lists | Under 1.5 s | The same |
| Importing 20,000 people | 1 to 3 s | test/directory.py |
| Previewing that import | Under 1 s | The same |
| Explaining an audience at the limits | Up to 4 s, and 900 MB of memory | slow/largest_audiences.py |

An import rewrites all of a changed person's attributes, and keeps the old ones. So with 10 KB for each of 20,000 people, it took 15 s. Lists that named 10 million people between them fitted in a request's memory, but 9,000 lists of 2,000 people each were too many for one preview.

## Upgrading

The server brings its tables up to date as it starts.

- Stop any copy that's from before `active` first, since it would ignore who is switched off. Such a build then won't start again.
- After an upgrade from a build that had no `too_large`, a sender's or staff's repeat of an earlier `idempotency-key` may get 409. It isn't done again.
