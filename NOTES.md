# Notes

## What must always hold
1. Combining my consents never lets an app see a pairing of account and data type that wasn't
   already permitted.
2. An app's new owner gets nothing of mine until I agree again.
3. Our joint account is shared only while every one of its current holders approves.
4. Only a holder's own approval starts sharing. Nothing that staff record or a provider changes does.
5. When I withdraw or leave an account, my approval is gone, and never comes back by itself.
6. My overview shows every company that can see my accounts, and on whose approval.
7. Other customers learn nothing about my accounts, and a provider learns only what it may read now.
8. Whatever consent the register has accepted from me, I can withdraw.
9. Nobody's token is issued or revoked without a record of who did it, and when.

## Other rules
- Joint holders are equals. Each approves for themselves, and any one can stop the sharing.
- Joint holders see each other's approvals on that account, and nothing of their other accounts.
- Sharing doesn't start when the only holder who hadn't approved leaves. The account's past is partly
  theirs, so the others' approvals are suspended until they agree again.
- A merger doesn't add up joint holders' approvals. If Ann approved one app and Bo the other, the
  merged app can't see their account either.
- The app that survives a merger keeps its own data types, and consent to any other type ends. Its
  provider can add types before the merger is recorded.
- A merger shares through an app that I withdrew from, or that was sold, if its owner was reading the
  same data through the absorbed app.
- Every sale needs a fresh agreement, so an app that's sold back doesn't get its old consents back.
- A consent names the company that it's meant for, and gets 409 if that no longer owns the app. A
  sale names its seller in the same way.
- A consent is saved for all of the accounts that it lists, or for none. Someone else's account gets
  404, as if it didn't exist, even if another of them would get 422.
- Consents don't expire.
- Withdrawing a consent that one doesn't have gets 404, or 409 if the app has been retired or merged.
  After a merger, it's to be withdrawn from the app that `merged_into` names.
- A merged or retired app can still be looked up, but never changes again.
- An account may lose all of its holders, which is how to record its closing.
- A provider is shown an account's id, and never its number or its holders.
- A customer's history is newest first, and each entry's `id` is a random UUID.
- While an app is being sold, merged, narrowed or retired, reads show things as they were. A write to
  that app or its accounts, even a withdrawal, may get 503 and has to be sent again. Tokens can
  still be replaced and revoked.
- Only one such change to 500 or more accounts runs at a time, and another gets 503. A consent or a
  withdrawal isn't one of those, however large. So a change to another app that has none of its
  accounts never gets it refused.
- Nothing limits a customer's apps or accounts. A withdrawal ends all of a consent or none of it.
  While a large one runs, reads go on, but other writes to its app or its accounts may get 503.
- A customer or a provider may send 1,000 writes an hour to each copy of the server. Withdrawing and
  retiring don't count.
- An app may be narrowed 20 times an hour, and gets 429 after that.
- A request's body is at most 64 KiB. A name or an account number is 1 to 200 characters. One has to
  be visible, and none may be a control character or change the text's direction.
- A new account number also gets 400 if it begins or ends with a space, or has any other character
  that shows nothing. Private and unassigned codes count as those, and accents don't. Numbers are
  otherwise compared exactly, and a stored one that breaks this rule can still be found and used.
- A party's name and role never change, and the admin can't be issued a token.
- Issuing a token adds a `token_issued` event, and revoking one adds `token_revoked`, even if the
  party had none. Each has the `party_id`, and the member of staff as its `actor_id`. A refused
  request adds none, and nor does a revocation that's repeated under its `idempotency-key`. No event
  holds a token or its hash, and a customer's history doesn't show these.
