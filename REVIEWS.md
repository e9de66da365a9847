# Reviews

## 2027-01-06, at b9d85b4

Two bugs, both seen in the built server on Postgres 15.

### 1. Staff can undo their own demotion, and a replaced token can take its account back

**Input.** Sue is staff, with id 2.

1. With her token, send `PATCH /people/2` and `{"role": "staff"}`, but hold back the body's last byte.
2. As the admin, patch her to `{"role": "member"}`. That gets 204, and her `GET /people` now gets 403.
3. Send the last byte, within 2 s of step 1.

Or hold `POST /people/2/token` with the body `{}`, and in step 2 have the admin replace her token, so that the old one gets 401 from `GET /me`.

**Right answer.** The held request is refused, and changes nothing. Only staff change people (README.md), and replacing a token "shuts out whoever had the last" (NOTES.md, rule 9).

**What it did.** The patch got 204, and Sue was staff again. The token request got 201 and a working staff token, and the one that the admin had just made got 401.

A request that was held for 3 s or more was refused, but she needn't know when the change will come. I began a new one each second, and finished the previous one as soon as `GET /people` was refused. That worked 6 times of 6.

### 2. One small audience a second can keep a large one from being frozen

**Input.**

1. On a fresh service, import 100,000 people with `{"kind": "staff"}`. Add a list `all` of those having that, and two senders.
2. One sender freezes 100 audiences to `{"people": [2]}`. Wait 75 s, in which Postgres analyzes the tables by itself.
3. That sender goes on with one such audience a second, while the other freezes one to `{"list": "all"}`. Nobody writes anything else.

**Right answer.** 201 in 3 to 5 s, as when it's alone. Neither audience changes whom the other reaches. README.md warned of 503 only for two audiences of everyone at once, with some 30 other writes a second.

**What it did.** Four of 7 tries got 503, "it can't be done now", after 12 to 17 s each. With a plain `analyze` in place of step 2, all 7 did, so asking again didn't help. In one run with switches going on too, a one-person audience got the 503.

It depends on the database's history. I didn't see it when the first audience was a large one and nothing had been analyzed by hand before it, nor in that database after 3,000 more audiences and an `analyze`.

### For the owner to decide

I saw each of these. They follow README.md or NOTES.md, but could hurt someone.

- **A reused address gives a leaver their access back.** Sue, who is staff, is switched off. An import then has a newcomer at her address, with `active` true. Sue's old token works again, as staff. The preview counts the row as `changed`, and says nothing of the role or the token.
- **A changed address makes a new person.** Bo has opted out of `north` and is switched off. A row with his new address and no `active` adds an active person, whom `north` reaches.
- **A switch doesn't stop a freeze that has begun.** An audience was answered 2 s after someone's switch got 204, and had them. A sender who was switched off in the middle of their freeze still got 201. The ticket's first "must hold" makes no such exception.
- **An earlier audience still lists a leaver,** with nothing to say that they've gone, so mail that's sent from it later goes to them.
- **A sender can get around a list's opt-outs** by copying its definition into `to`.
- **Staff can undo anyone's opt-out** by making a token for them.
- **An edit can add people whom its preview didn't show,** if another list was edited in between.
- **An owner can hand a list to any member,** who can then read everyone's attributes and see who has opted out. They can also hand it to someone who's switched off, which only staff can undo.
- **Opting out of `kept` doesn't stop the mail** to "staff except (contractors except kept)", though a contractor only gets it by being in `kept`.
- **A `message` can have a line break and then `Bcc: …`,** so whatever sends the mail has to escape it.

### Tried, and found right

- 3,000 random imports, patches, switches, opt-outs, edits, previews and freezes agreed with a model that I wrote. They used names such as `null`, `0` and `list`, and values with quotes, braces, control characters and emoji. After a restart, all 501 audiences and their explanations were unchanged.
- Strangers, repeats under an `idempotency-key`, duplicate keys, NULs, bad cursors, huge ids, definitions of 16 and of 50,000 levels, and a page of 1,000 people with the largest attributes.
- Two staff switching each other off at once (just one won, 40 times of 40), and 32 callers patching or freezing small audiences at once.
- Switching 20,000 people during opt-outs and freezes, and killing the server in an import and a freeze, which saved nothing of either.
- Lists that named 13 million people between them were frozen in 7 s, so I didn't meet the limit that README.md gives at 12 million.

## 2027-01-06, a second look, at fc42179

Three more bugs, all seen in the built server on Postgres 15. Each ends in an error, and I saw no wrong answer or lost data. The code hasn't changed since the review above, so I didn't try bugs 1 and 2 again.

### 3. An audience can be frozen that can never be explained

**Input.**

1. On a fresh service, import 100,000 people. Add 150 lists that each name the ids 2 to 66,001, and a list `all` that's their union. They name 9.9 million people between them.
2. Freeze an audience to `{"list": "all"}`. That gets 201, with size 66,000.
3. Ask `GET /audiences/1/why/2`, as the admin or as that person.

**Right answer.** 200 and `included`, as `GET /lists/all/why/2` gives. The service "explains any inclusion or omission" (SPEC.md), and README.md says that lists which named 10 million fitted. An audience that's too large to explain should at least be refused.

**What it did.** 507, "this needs more than a request's memory limit of 268435456 bytes: ask for less at a time", every time. There's no less to ask for. It was the same after emptying all 150 lists and restarting, and for someone outside the audience.

It also happened with 2,370 lists of 4,200 people, but not at 9.2 million names in either shape. With lists of 100,000, a freeze from 120 of them got 500, while those from 130 and 140 got 201 and couldn't be explained.

### 4. Adding an import's newcomers one by one while it runs makes it fail

**Input.**

1. On a fresh service, import 19,900 people with five short attributes each.
2. Begin an import of 20,000 rows, which changes one attribute of each of those, and ends with 100 newcomers.
3. At the same moment, have a second caller add those same newcomers in row order with `POST /people`, as an onboarding script might. It waits 0.2 s after each reply.

**Right answer.** The import gets 200 in about 2 s. "While an import runs, other imports and changes to people wait for it" (README.md), so a request that comes during it waits, and then gets 409 and `email_taken`.

**What it did.** The import got 503, "it can't be done now", after 30 s, in 5 tries of 5, and saved nothing. Meanwhile about 80 of the other requests got 201, and the log reported deadlocks.

With other addresses in step 3, the import took 1.7 s. With a wait of 1 s it succeeded too. Three such requests at once, with none after them, made an import take over twice as long.

### 5. Refused imports slow later previews for good, until they fail

**Input.**

1. Make an import of 19,999 new people, where person `n` has the team `t` followed by `n % 10000`. Repeat its first row at the end, and send it to a fresh service 50 times, as a job that retries might. Each gets 400.
2. Send it without the repeated row. Add 10,000 lists, one for those having each team.
3. Preview an import that moves everyone to the next team.

**Right answer.** 200 in 0.9 to 1.6 s, as when step 1 is left out. The people and the lists are the same, and an import happens "whole or not at all" (NOTES.md, rule 10). The notes let ids skip, but README.md gives its sizes by the number of people.

**What it did.** Five of 8 tries, on two databases, got 500, "this needs more CPU time than a request's limit of 3000 ms". The other three took 3 s or more. A restart and a `vacuum analyze` didn't cure it. The 19,999 people had the ids from 987,502 on.

It's near the limit, so a faster machine may need more refusals. After 10 of them the preview took 1.5 to 2 s. One with `?list=`, or of one row, still worked after 50.

### For the owner to decide

- **Changes that wait for an import can hold up everyone else.** With 20 patches waiting for a 15 s import (20,000 people, with 10 KB of attributes each), a member's opt-out and `GET /me` each waited 14 s. All succeeded in the end. README.md only says that imports and changes to people wait.
- **`GET /people?email=` with no address gives the whole directory,** with the admin first. So a script that looks up a blank address, and changes the first result, changes the admin.
- **What a route doesn't read is ignored.** `POST /people/import?preview=true` really imports. An opt-out with someone else's `person_id`, in the query or the body, gets 204 and opts out the caller.
- **An edit's preview with a misspelled `?list=` gets 200 and no lists,** which reads as if nobody were affected.

### Tried, and found right

- An upgrade from cac0b18, which is from before attributes. Its tokens still worked, and 40 random audiences and their explanations were unchanged, even once all but the admin were switched off.
- 25 odd addresses, such as `Ann <ann@example.com>` or one with a final dot, of which none let a person in twice. Nulls and wrong types in a patch, and definitions with two cases or stray fields.
- Freezes of 100,000 during opt-outs, patches, reads of audiences and imports that renamed 20,000. No audience had part of an import's names.
- One `idempotency-key` on five freezes at once, on another route and from another caller, and on a retry after the database's connection was cut in a freeze.
- Twelve imports at once, 40 owners editing at once, and 4,000 opt-outs and returns from 40 callers.
- Growing from 30 people to 100,000 on a running server, and paging through them all. A chain of 1,256 lists that was built by requests, and previews of 3,000 dependent lists.
- The import with 10 KB for each person, which took 15 to 17 s. I didn't try README.md's limit of 9,000 large lists either.
