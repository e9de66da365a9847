# Reviews

## 2027-01-06, at b9d85b4

Two bugs, both seen in the built server on Postgres 15.

### 1. Staff can undo their own demotion, and a replaced token can take its account back

**Input.** Sue is staff, with id 2.

1. With her token, send `PATCH /people/2` and `{"role": "staff"}`, but hold back the body's last byte.
2. As the admin, patch her to `{"role": "member"}`. That gets 204, and her `GET /people` now gets 403.
3. Send the last byte, within 2 s of step 1.

Or hold `POST /people/2/token` with the body `{}`, and in step 2 have the admin replace her token, so that the old one gets 401 from `GET /me`.

**Right answer.** The held request is refused, and changes nothing. Only staff change people (README.md), and replacing a token "shuts out whoever had the last" (NOTES.md, rule 9).

**What it did.** The patch got 204, and Sue was staff again. The token request got 201 and a working staff token, and the one that the admin had just made got 401.

A request that was held for 3 s or more was refused, but she needn't know when the change will come. I began a new one each second, and finished the previous one as soon as `GET /people` was refused. That worked 6 times of 6.

### 2. One small audience a second can keep a large one from being frozen

**Input.**

1. On a fresh service, import 100,000 people with `{"kind": "staff"}`. Add a list `all` of those having that, and two senders.
2. One sender freezes 100 audiences to `{"people": [2]}`. Wait 75 s, in which Postgres analyzes the tables by itself.
3. That sender goes on with one such audience a second, while the other freezes one to `{"list": "all"}`. Nobody writes anything else.

**Right answer.** 201 in 3 to 5 s, as when it's alone. Neither audience changes whom the other reaches. README.md warned of 503 only for two audiences of everyone at once, with some 30 other writes a second.

**What it did.** Four of 7 tries got 503, "it can't be done now", after 12 to 17 s each. With a plain `analyze` in place of step 2, all 7 did, so asking again didn't help. In one run with switches going on too, a one-person audience got the 503.

It depends on the database's history. I didn't see it when the first audience was a large one and nothing had been analyzed by hand before it, nor in that database after 3,000 more audiences and an `analyze`.

### For the owner to decide

I saw each of these. They follow README.md or NOTES.md, but could hurt someone.

- **A reused address gives a leaver their access back.** Sue, who is staff, is switched off. An import then has a newcomer at her address, with `active` true. Sue's old token works again, as staff. The preview counts the row as `changed`, and says nothing of the role or the token.
- **A changed address makes a new person.** Bo has opted out of `north` and is switched off. A row with his new address and no `active` adds an active person, whom `north` reaches.
- **A switch doesn't stop a freeze that has begun.** An audience was answered 2 s after someone's switch got 204, and had them. A sender who was switched off in the middle of their freeze still got 201. The ticket's first "must hold" makes no such exception.
- **An earlier audience still lists a leaver,** with nothing to say that they've gone, so mail that's sent from it later goes to them.
- **A sender can get around a list's opt-outs** by copying its definition into `to`.
- **Staff can undo anyone's opt-out** by making a token for them.
- **An edit can add people whom its preview didn't show,** if another list was edited in between.
- **An owner can hand a list to any member,** who can then read everyone's attributes and see who has opted out. They can also hand it to someone who's switched off, which only staff can undo.
- **Opting out of `kept` doesn't stop the mail** to "staff except (contractors except kept)", though a contractor only gets it by being in `kept`.
- **A `message` can have a line break and then `Bcc: …`,** so whatever sends the mail has to escape it.

### Tried, and found right

- 3,000 random imports, patches, switches, opt-outs, edits, previews and freezes agreed with a model that I wrote. They used names such as `null`, `0` and `list`, and values with quotes, braces, control characters and emoji. After a restart, all 501 audiences and their explanations were unchanged.
- Strangers, repeats under an `idempotency-key`, duplicate keys, NULs, bad cursors, huge ids, definitions of 16 and of 50,000 levels, and a page of 1,000 people with the largest attributes.
- Two staff switching each other off at once (just one won, 40 times of 40), and 32 callers patching or freezing small audiences at once.
- Switching 20,000 people during opt-outs and freezes, and killing the server in an import and a freeze, which saved nothing of either.
- Lists that named 13 million people between them were frozen in 7 s, so I didn't meet the limit that README.md gives at 12 million.
