# Notes

## Open questions
None.

## What must always hold
1. Combining my consents never lets an app see a pairing of account and data type that wasn't
   already permitted.
2. An app's new owner gets nothing of mine until I agree again.
3. Our joint account is shared only while every one of its current holders approves.
4. Only a holder's own approval starts sharing. Nothing that staff record or a provider changes does.
5. When I withdraw or leave an account, my approval is gone, and never comes back by itself.
6. My overview shows every company that can see my accounts, and on whose approval. If they have too
   many approvals (README.md), it gets 500 and never leaves one out.
7. Other customers learn nothing about my accounts, and a provider learns only what it may read now,
   and until when.
8. Whatever consent the register has accepted from me, I can withdraw.
9. Nobody's token is issued or revoked without a record of who did it, and when.
10. Once my approval has run out, nothing is shared on it until I myself renew it or agree again.
11. Nothing that staff record or a provider changes lets a company read my data for longer than it
    otherwise could.
12. A renewal never brings back an approval that was suspended or withdrawn, and never touches anyone
    else's.
13. If my sharing with an app is going to run out before the time that's asked about, my account is on
    the list of what's due, once, however it's paged.
14. Asking for that list changes nothing, and adds no event or history entry.
15. Once my token's revocation or replacement is answered, a request that was sent with it can't issue
    or revoke a token, or add a party. It gets 401.
16. A customer who shares no account with me can't keep me from withdrawing.
17. If two changes touch one account, the one that took effect later is above the other in the events
    and in each history, with a time that's no earlier.

## Other rules
### Consents and their ends
- A consent, a renewal or a withdrawal is saved for all of its accounts or for none. No rule limits a
  customer's apps or accounts, or an account's holders.
- A consent or a renewal gets 409 if the company that it names doesn't own the app, and so does a sale
  whose seller doesn't.
- In a consent, someone else's account gets 404, as if it didn't exist, even if another of them would
  get 422. An end gets its 422 after any 404 or 409 for the app, the company or an account, and before
  the 404 for having nothing to renew.
- Withdrawing a consent that one doesn't have gets 404, or 409 if the app has been retired or merged.
  After a merger, it's to be withdrawn from the app that `merged_into` names.
- An approval stops counting at the instant of its end, and that adds no event or history entry. An
  expired one can be withdrawn, and a narrowing or a retirement ends it. A suspended one keeps its
  reason and its end.
- A consent that's repeated under its `idempotency-key` gets its first reply, even if it has since
  run out. Neither that nor a repeated renewal moves an end.
- A data type is due if it's shared now, and its sharing stops earlier than `before`. So one joint
  holder's end makes it due even if the others gave none, and a `before` in the past lists nothing.

### Holders, sales and mergers
- Nobody's leaving suspends an expired approval. A leaver's end doesn't outlast them if the pairing
  isn't being shared at the time, as when a newcomer replaces them.
- An account may lose all of its holders, which is how to record its closing.
- An app that's sold back doesn't get its old consents back.
- A merger doesn't add up joint holders' approvals. If Ann approved one app and Bo the other, the
  merged app can't see their account either.
- A merger shares through an app that I withdrew from, or that was sold, if its owner was reading the
  same data through the absorbed app.
- An expired approval that a merger moves arrives as `app_merged`. An expired one for the survivor is
  replaced by the absorbed app's, even if that arrives suspended.
- The survivor keeps its own data types. A merged or retired app can still be looked up, but never
  changes again.

### Who sees what
- Joint holders see each other's approvals on that account, and nothing of their other accounts.
- A provider is shown an account's id, and never its number or its holders. By varying `before`, it
  can work out when each shared data type ends.
- A customer's history is in the events' order, and each entry's `id` is a random UUID.

### Parties and tokens
- A party's name and role never change, and the admin can't be issued a token.
- Issuing a token adds a `token_issued` event, and revoking one adds `token_revoked`, even if the
  party had none. Each has the `party_id`, and the member of staff as its `actor_id`. A refused
  request adds none, and nor does a revocation that's repeated under its `idempotency-key`. No event
  holds a token or its hash, and a customer's history doesn't show these.

### Waiting and quotas
- A change to an app is a sale, a merger, a narrowing or a retirement. It's *long* if it's to 500 or
  more accounts. A customer's write is a consent, a renewal or a withdrawal. It's *large* if its
  accounts have 500 or more holders in all, and it's never a long change.
- A write that can't have its turn gets 503, and has to be sent again. Reads show things as they were,
  tokens can be replaced and revoked, and everything else goes on promptly, however many are refused.

  | While | These may get 503 |
  |-|-|
  | An app is being changed | Writes to that app or to its accounts, even withdrawals |
  | A long change runs | Any other long change |
  | A large write runs | Writes to its accounts, and that customer's next write to that app |
  | A change to an app waits for a large write | Of its other customers' writes, only the large ones |
  | A copy is running four of one customer's writes | That customer's further ones, after waiting 20 s |
- A change to an app waits for the writes that its customers have begun. Renaming an app, or adding
  data types, waits for no customer.
- A customer or a provider may send 1,000 writes an hour to each copy of the server, not counting
  withdrawals and retirements. An app may be narrowed 20 times an hour. Past either, the answer is 429.

### What a request may hold
- A request's body is at most 64 KiB.
- The 400 for a write that has a query, even a bare `?`, comes after any 401 and before any 403. The
  400 for a bad `before` comes after any 404 or 403.
- An `expires_at` of null is the same as none. An end is kept to the microsecond, and one after the
  year 9999 in UTC gets 400, since RFC 3339 can't show it. Its offset may leave out the colon.
  `before` is written in the same way, but counts to the nanosecond.
- A name or an account number is 1 to 200 characters. One has to be visible, and none may be a control
  character or change the text's direction.
- A new account number also gets 400 if it begins or ends with a space, or has any other character
  that shows nothing. Private and unassigned codes count as those, and accents don't. Numbers are
  otherwise compared exactly, and a stored one that breaks this rule can still be found and used.
