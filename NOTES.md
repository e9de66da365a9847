# Notes

## Open questions about the spec

None.

## Rules that must always hold

1. An audience has exactly the active people whom the definitions lead to, and nobody is in it twice.
2. If I opt out of a list, I get nothing that reaches me only through it, and I still get what reaches me another way.
3. My opt-out never adds me to an audience, and never changes anyone else's mail.
4. No list is ever made from itself, however long the circle, and even if two owners edit at once.
5. A frozen audience never changes, and nor does its explanation.
6. An explanation agrees with the audience. If nothing else changes in between, an edit or an import does exactly what its preview said.
7. Only a list's owner or staff can change it, and only my token can opt me out or back in.
8. A member who owns no list learns nothing about who else is in a list or an audience, who else has opted out, or anyone else's attributes.
9. Nobody has more than one token that works, so replacing it shuts out whoever had the last.
10. An import happens whole or not at all. No audience or other answer ever reflects part of one.
11. No change of attributes alters a frozen audience or its explanation, or undoes an opt-out.
12. While someone is switched off, no sender can get them into an audience by any route, and their token can do nothing.
13. Switching someone off or on changes nobody else's mail, and loses none of their opt-outs or attributes.
14. Once my token is replaced or my role is lowered, no request that I was still sending, or that was waiting for an import, can use what I lost.
15. A valid import or audience doesn't fail just because small audiences, or single changes to people, keep coming while it runs.
16. Every audience that was frozen can be explained, for anyone.

## Other rules

### Requests

- A caller who may not make a write gets 401 or 403, even if it has a query. A bare `?` isn't a query.
- A request for a token ignores its body, since its path says whose it is.

### Opt-outs

- Someone can opt out of a list that they aren't in yet, and the opt-out outlasts any edit.
- Being named directly or selected by an attribute, in another list or in a sender's `to`, is a route of its own, which an opt-out elsewhere doesn't stop.
- Opting out of an excluded list doesn't lift the exclusion. A contractor who opts out of `contractors` is still left out of "staff except contractors".
- An overlap reaches someone only through each of its parts. A manager who opts out of `north` no longer gets mail for "managers who are also in north".
- An exception to an exclusion isn't a route. With "staff except (contractors except kept)", a contractor who opts out of `kept` still gets the mail, as it comes through `staff`.

### Lists

- A list's name never changes. It's 1 to 64 lower-case letters, digits and hyphens.
- An empty union has nobody in it. An empty overlap is refused, since it could as well mean everyone.
- An edit isn't refused for making a list too large to send to.
- Any list's owner can see every list's people, along with the directory, as senders and staff can. So only staff add lists and thereby appoint owners, though an owner can hand a list over.
- No list or person can be deleted. To retire a list, empty it. When someone leaves, switch them off.
- A preview speaks for the moment when it's made. An edit is only refused as out of date if that list has been edited since, so an opt-out, another list's edit, a change of attributes or a switch in between can still change the outcome.
- An edit's preview shows the edited list first, and then the others in order of name. It includes dependent lists that wouldn't change, and those of other owners.

### Audiences and explanations

- An audience's `frozen_at` is the moment whose lists, opt-outs and directory it goes by. If its sender loses their token or their role before it's worked out, it's refused.
- An audience may be empty, and asking twice for the same `message` makes two audiences, unless the requests have the same `idempotency-key`.
- Anyone can ask about themselves in any audience. That shows them the names of the lists behind it, but not its message.
- Someone's own explanation shows them how the lists that it names are put together, but not whom else they name.
- A frozen audience is explained by the values that people had then, whether they were in it or not. Someone added since had none. So a value that's changed or removed stays in the database.

### People

- Staff are trusted with the tokens that they hand out. With one they could act as that person, and undo their opt-outs. The person's last token then stops working.
- A request goes by the token and the role that its caller has once its body has arrived, even if the role is higher than before. So a 403 comes after the body.
- A name, an attribute's value or a `message` can have line breaks, so whatever sends the mail has to escape them. None can have a NUL.
- Addresses are ASCII, and two that differ only in case are the same person's.
- Person 1 is the admin, who is always staff and whom only `ADMIN_TOKEN` signs in, so asking for their token gets 409. Their address is a placeholder until staff change it.
- A person has up to 50 attributes, counted once a change is made. A name is spelled like a list's, and a value has 1 to 200 characters.
- A change sets the attributes that it gives, removes those that it gives as null, and keeps the rest. A null for one that the person lacks does nothing, even for a new person, and `"attributes": null` is refused.
- `having` selects by the values that people have now, compared exactly. It's refused if one of its values is one that nobody could have, such as "".
- A change of attributes changes no list's `version`.

### Switching off

- A person is active unless `active` is given as false. A change that leaves it out keeps it, and anything but true or false gets 400, even null.
- Someone who's switched off is explained as `left_out`, even if they've opted out, with the one reason "they are switched off" and no `lists`.
- A frozen audience goes by who was switched off when it was frozen (rule 5). Someone who's switched off later stays in it, and is explained as before. Someone who was off then is still explained that way once they're back.
- An audience that's being frozen as someone is switched off may count as the earlier of the two, and have them.
- Their token gets 401, even for a request that began earlier and was still sending its body or waiting for an import. Staff can still change their details, and give them a new token, which works once they're switched on.
- Definitions may still name them, and a switch changes no list's `version`. Their lists go on working, and they can still be made a list's owner.
- Previews go by who is reached. An edit's never shows someone who's switched off, and an import's shows those whom it switches as leaving or joining, even in a list that only names them.
- The admin can't be switched off, and a patch that tries gets 409. Other staff can switch themselves off, but not on.

### Imports

- A row with an unknown address adds a member, and new ids rise in row order, though they may skip. A known address, in any case, only sets that person's name, and changes their attributes and `active`.
- A row is `unchanged` if the name, the attributes and `active` would stay exactly as they are.
- A row is bad if it repeats an earlier row's address, would leave someone with over 50 attributes, would switch the admin off, or has any other field, such as `role`. If several are bad, the refusal points into one of them.
- An import's preview refuses what the import would, and shows just the lists whose recipients would change, unless it's asked for one.
