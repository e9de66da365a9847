# Notes

## Open questions about the spec

- **Does opting out of an excluded list lift the exclusion?** We say no. A contractor who opts out of `contractors` is still left out of "staff except contractors", because an opt-out should never bring someone more mail.
- **Does an overlap reach someone "only through" each of its parts?** We say yes, since it needs them all. A manager who opts out of `north` no longer gets mail for "managers who are also in north".
- **Does an exception to an exclusion reach someone "through" that list?** We say no. With "staff except (contractors except kept)", a contractor who opts out of `kept` still gets the mail, as it comes through `staff`.
- **Should staff be able to act as someone else?** They can, by making that person a new token, and so can undo their opt-outs, despite rule 7. The person's own token then stops working. To close that, tokens would have to go straight to their owners.
- **Should an edit be refused if its preview is out of date?** It only is if that list has been edited since. If a list that it's made from has, the edit is saved, and can add people whom the preview didn't show.
- **Should an edit be refused if it makes a list too large to send to?** It isn't. README.md has the sizes, which are far above the 100,000 people that one definition can name.
- **Who may see a list's people?** We let any list's owner see every list's, along with the directory, as senders and staff can. An owner could learn them anyway, by making their own list from another. So only staff add lists and thereby appoint owners, though an owner can hand a list over.
- **Can a list or a person be deleted?** The spec doesn't ask for it, so no. Deleting a list and adding it again would clear its opt-outs. To retire a list, empty it. When someone leaves, take them out of the definitions that name them, and replace their token.

## Rules that must always hold

1. An audience has exactly the people whom the definitions lead to, and nobody is in it twice.
2. If I opt out of a list, I get nothing that reaches me only through it, and I still get what reaches me another way.
3. My opt-out never adds me to an audience, and never changes anyone else's mail.
4. No list is ever made from itself, however long the circle, and even if two owners edit at once.
5. A frozen audience never changes, and nor does its explanation.
6. An explanation agrees with the audience, and a preview agrees with what the edit then does.
7. Only a list's owner or staff can change it, and only I can opt myself out or back in.
8. A member who owns no list learns nothing about who else is in a list or an audience, or who else has opted out.
9. Nobody has more than one token that works, so replacing it shuts out whoever had the last.

## Other rules

- Someone can opt out of a list that they aren't in yet, and the opt-out outlasts any edit.
- Being named directly, in another list or in a sender's `to`, is a route of its own, which an opt-out elsewhere doesn't stop.
- A list's name never changes. It's 1 to 64 lower-case letters, digits and hyphens.
- An empty union has nobody in it. An empty overlap is refused, since it could as well mean everyone.
- An audience may be empty, and asking twice for the same `message` makes two audiences, unless the requests have the same `idempotency-key`.
- Anyone can ask about themselves in any audience. That shows them the names of the lists behind it, but not its message.
- Someone's own explanation shows them how the lists that it names are put together, but not whom else they name.
- A preview shows the edited list first, and then the others in order of name. It includes dependent lists that wouldn't change, and those of other owners. Its `version` only covers the list that's edited, so an opt-out or another list's edit in between can still change the outcome.
- A name or a `message` can have line breaks, so whatever sends the mail has to escape them.
- Addresses are ASCII, and two that differ only in case are the same person's.
- Person 1 is the admin, who is always staff and whom only `ADMIN_TOKEN` signs in, so asking for their token gets 409. Their address is a placeholder until staff change it.
