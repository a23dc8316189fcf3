# Notes

## Open questions
SPEC.md doesn't settle these. Each has the answer that shares less.

1. **Should sharing start when the only holder who hadn't approved leaves?** Here it doesn't. The
   account's past is partly theirs, so the others' approvals are suspended until they agree again.
2. **Should a merger add up joint holders' approvals?** If Ann approved one app and Bo the other,
   neither app could see their account. Here the merged app can't either.
3. **Should an app that's sold back get its old consents back?** Here it doesn't. Every sale needs a
   fresh agreement.
4. **Should a merged app ask for the data types of both apps?** Here it keeps its own, and consent to
   any other type ends. Its provider can add types before the merger is recorded.

## What must always hold
1. Combining my consents never lets an app see a pairing of account and data type that wasn't
   already permitted.
2. An app's new owner gets nothing of mine until I agree again.
3. Our joint account is shared only while every one of its current holders approves.
4. Only a holder's own approval starts sharing. Nothing that staff record or a provider changes does.
5. When I withdraw or leave an account, my approval is gone, and never comes back by itself.
6. My overview shows every company that can see my accounts, and on whose approval.
7. Other customers learn nothing about my accounts, and a provider learns only what it may read now.
