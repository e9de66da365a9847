# Notes

## Rules that must always hold

1. An audience has exactly the people whom the definitions lead to, and nobody is in it twice. While someone is switched off, no sender can get them into one by any route.
2. If I opt out of a list, I get nothing that reaches me only through it, and I still get what reaches me another way. No edit, change of attributes or switch undoes my opt-out.
3. My opt-out never adds me to an audience, and never changes anyone else's mail.
4. Switching someone off or on changes nobody else's mail, and loses none of their attributes.
5. No list is ever made from itself, however long the circle, and even if two owners edit at once.
6. A frozen audience never changes, and nor does its explanation, whatever happens later to the lists, the opt-outs or the directory.
7. Every audience that was frozen can be explained, for anyone, and the explanation agrees with the audience.
8. If nothing else changes in between, an edit or an import does exactly what its preview said.
9. Only a list's owner or staff can change it, and only my token can opt me out or back in.
10. A member who owns no list learns nothing about who else is in a list or an audience, who else has opted out, or anyone else's attributes.
11. Only my newest token works, and it can do nothing while I'm switched off. Once I lose a token or a role, no request can use it, even one that I was still sending or that was waiting for an import.
12. An import happens whole or not at all. No audience or other answer ever reflects part of one.
13. A valid import or audience doesn't fail just because small audiences, or single changes to people, keep coming while it runs.

## Other rules

### Requests

- A request goes by the role that its caller has once its body has arrived, even if that's higher than before. So a 403 comes after the body, though a body of over 32 KiB is also refused before it's read.
- A caller who may not make a write gets 401 or 403, even if it has a query. A bare `?` isn't a query.
- A request for a token ignores its body, since its path says whose it is.

### Opt-outs

- Someone can opt out of a list that they aren't in yet.
- Being named directly or selected by an attribute, in another list or in a sender's `to`, is a route of its own, which an opt-out elsewhere doesn't stop.
- Opting out of an excluded list doesn't lift the exclusion. A contractor who opts out of `contractors` is still left out of "staff except contractors".
- An exception to an exclusion isn't a route. With "staff except (contractors except kept)", a contractor who opts out of `kept` still gets the mail, as it comes through `staff`.

### Lists

- A list's name never changes. It's 1 to 64 lower-case letters, digits and hyphens.
- An empty union has nobody in it. An empty overlap is refused, since it could as well mean everyone.
- `having` is refused if one of its values is one that nobody could have, such as "".
- Only an edit changes a list's `version`, and an edit is only refused as out of date if that list has been edited since. So an opt-out, another list's edit, a change of attributes or a switch can still change the outcome after a preview.
- An edit isn't refused for making a list too large to send to.
- No list or person can be deleted. To retire a list, empty it. When someone leaves, switch them off.
- An edit's preview shows the edited list first, and then the others in order of name. It includes dependent lists that wouldn't change, and those of other owners.

### Audiences and explanations

- An audience's `frozen_at` is the moment whose lists, opt-outs and directory it goes by. If its sender loses their token or their role before it's worked out, it's refused.
- An audience may be empty, and asking twice for the same `message` makes two audiences, unless the requests have the same `idempotency-key`.
- Someone's own explanation shows them the lists behind an audience and how they're put together, but not its message.
- A frozen audience is explained by the attributes that people had then, whether they were in it or not. Someone who was added since had none.

### People

- Staff are trusted with the tokens that they hand out. With one they could act as that person, and undo their opt-outs.
- A name, an attribute's value or a `message` can have line breaks, so whatever sends the mail has to escape them. None can have a NUL.
- Addresses are ASCII, and two that differ only in case are the same person's.
- Person 1 is the admin, whose address is a placeholder until staff change it. A patch that would lower their role or switch them off gets 409, and so does asking for their token.
- A person's attributes are counted against the limit once a change is made. A name is spelled like a list's, and a value has 1 to 200 characters.
- A null for an attribute that the person lacks does nothing, even for a new person, and `"attributes": null` is refused.

### Switching off

- A new person is active unless `active` is given as false. Anything but true or false gets 400, even null.
- Staff can switch themselves off, but not on.
- Staff can still change the details of someone who's switched off, and give them a new token, which works once they're switched on.
- Their lists go on working, and they can still be made a list's owner.
- Previews go by who is reached. An edit's never shows someone who's switched off, and an import's shows those whom it switches as leaving or joining, even in a list that only names them.

### Imports

- A row with an unknown address adds a member, and new ids rise in row order, though they may skip. A known address only sets that person's name, and changes their attributes and `active` as a patch would.
- A row is `unchanged` if the name, the attributes and `active` would stay exactly as they are.
- A row is bad if it repeats an earlier row's address, would leave someone with too many attributes, would switch the admin off, or has any other field, such as `role`. If several are bad, the refusal points into one of them.
- An import's preview refuses what the import would.
