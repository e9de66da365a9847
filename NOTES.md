# Notes

## Open questions about the spec

- **Does opting out of an excluded list lift the exclusion?** We say no. A contractor who opts out of `contractors` is still left out of "staff except contractors", because an opt-out should never bring someone more mail.
- **Does an overlap reach someone "only through" each of its parts?** We say yes, since it needs them all. A manager who opts out of `north` no longer gets mail for "managers who are also in north".

## Rules that must always hold

1. An audience has exactly the people whom the definitions lead to, and nobody is in it twice.
2. If I opt out of a list, I get nothing that reaches me only through it, and I still get what reaches me another way.
3. My opt-out never adds me to an audience, and never changes anyone else's mail.
4. No list is ever made from itself, however long the circle, and even if two owners edit at once.
5. A frozen audience never changes, and nor does its explanation.
6. An explanation agrees with the audience, and a preview agrees with what the edit then does.
7. Only a list's owner or staff can change it, and only I can opt myself out or back in.
