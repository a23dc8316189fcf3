# Notes

## Open questions
None.

## What must always hold
1. Combining my consents never lets an app see a pairing of account and data type that wasn't
   already permitted.
2. An app's new owner gets nothing of mine until I agree again.
3. Our joint account is shared only while every one of its current holders approves.
4. Only a holder's own approval starts sharing. Nothing that staff record or a provider changes does.
5. When I withdraw or leave an account, my approval is gone, and never comes back by itself.
6. My overview shows every company that can see my accounts, and on whose approval. If they have too
   many approvals (README.md), it gets 500 and never leaves one out.
7. Other customers learn nothing about my accounts, and a provider learns only what it may read now,
   and until when.
8. Whatever consent the register has accepted from me, I can withdraw.
9. Nobody's token is issued or revoked without a record of who did it, and when.
10. Once my approval has run out, nothing is shared on it until I myself renew it or agree again.
11. Nothing that staff record or a provider changes lets a company read my data for longer than it
    otherwise could.
12. A renewal never brings back an approval that was suspended or withdrawn, and never touches anyone
    else's.
13. If my sharing with an app is going to run out before the time that's asked about, my account is on
    the list of what's due, once, however it's paged.
14. Asking for that list changes nothing, and adds no event or history entry.
15. Once my token's revocation is answered, I can't get a new one by it.
16. A customer who shares no account with me can't keep me from withdrawing.
17. The record gives each account's changes in the order in which they took effect. What was stored
    before this rule keeps its ids, its times and its order.

## Other rules
- Joint holders are equals. Each approves for themselves, and any one can stop the sharing.
- Joint holders see each other's approvals on that account, and nothing of their other accounts.
- Sharing doesn't start when the only holder who hadn't approved leaves. The account's past is partly
  theirs, so the others' approvals are suspended until they agree again.
- A merger doesn't add up joint holders' approvals. If Ann approved one app and Bo the other, the
  merged app can't see their account either.
- The app that survives a merger keeps its own data types, and consent to any other type ends. Its
  provider can add types before the merger is recorded.
- A merger shares through an app that I withdrew from, or that was sold, if its owner was reading the
  same data through the absorbed app.
- Every sale needs a fresh agreement, so an app that's sold back doesn't get its old consents back.
- A consent names the company that it's meant for, and gets 409 if that no longer owns the app. A
  sale names its seller in the same way.
- A consent is saved for all of the accounts that it lists, or for none. Someone else's account gets
  404, as if it didn't exist, even if another of them would get 422.
- An approval stops counting at the instant of its end, and that adds no event or history entry. An
  expired one can be withdrawn, and a narrowing or a retirement ends it. A suspended one keeps its
  reason and its end.
- An `expires_at` of null is the same as none. An end is kept to the microsecond, and one after the
  year 9999 in UTC gets 400, since RFC 3339 can't show it. Its offset may leave out the colon.
- `CONSENT_TERM` caps each new end, and is the default one. It never alters a stored approval. An
  empty one is the same as none. It mustn't reach past the year 9999, which isn't checked.
- An end gets its 422 after any 404 or 409 for the app, the company or an account, and before the 404
  for having nothing to renew.
- A renewal gives all of a customer's active and expired approvals for the app the new end, even an
  earlier one. It's saved whole or not at all, at any size.
- Each joint holder has their own end, and sharing stops at the earliest. One whose approval has
  expired hasn't approved. If holders leave and a pairing goes on being shared, the others' approvals
  are cut back to when it would have stopped. Nobody's leaving suspends an expired approval.
- A holder's end doesn't outlast them if the pairing isn't being shared when they leave, as when a
  newcomer replaces them. Nothing is cut back, and sharing waits for an approval.
- An approval that a merger moves and leaves active ends when the absorbed app's sharing would have.
  An expired one arrives as `app_merged`.
- A merger may replace an expired approval for the survivor with the absorbed app's, even if that
  arrives suspended.
- A data type is due if it's shared now, and its sharing stops earlier than `before`. So one joint
  holder's end makes it due even if the others gave none, and a `before` in the past lists nothing.
  An approval that has run out, is suspended or is waiting for a joint holder isn't due.
- `before` is written as an end is, but counts to the nanosecond. Its 400 comes after any 404 or 403.
  By varying it, a provider can work out when each shared data type ends.
- A consent that's repeated under its `idempotency-key` gets its first reply, even if it has since
  run out. Neither that nor a repeated renewal moves an end. Past about 6,000 approvals for the app,
  the repeat gets 409 `already_done` instead.
- Withdrawing a consent that one doesn't have gets 404, or 409 if the app has been retired or merged.
  After a merger, it's to be withdrawn from the app that `merged_into` names.
- A merged or retired app can still be looked up, but never changes again.
- An account may lose all of its holders, which is how to record its closing.
- A provider is shown an account's id, and never its number or its holders.
- A change is listed and dated as it ends. If two touch one account, the later is above in the events
  and in each history, with a time that's no earlier. Unrelated ones that end together may come in
  either order.
- A customer's history is in the events' order, and each entry's `id` is a random UUID.
- While an app is being sold, merged, narrowed or retired, reads show things as they were. A write to
  that app or its accounts, even a withdrawal, may get 503 and has to be sent again. Everything
  else goes on promptly, however many of those there are, and tokens can be replaced and revoked.
- Only one such change to 500 or more accounts runs at a time, and another gets 503. A consent, a
  renewal or a withdrawal isn't one of those, however large. So a change to another app that has none
  of its accounts never gets it refused.
- No rule limits a customer's apps or accounts, or an account's holders, though README.md gives the
  sizes at which some requests fail. A withdrawal ends all of a consent or none of it.
- While a large consent, renewal or withdrawal runs, a write to one of its accounts may get 503, and
  so may that customer's next write to that app. Other customers' writes to the app go on.
- A sale, a merger, a narrowing or a retirement waits for the writes that the app's customers have
  begun. While it waits for a large one, which is on accounts with 500 holders or more in all, only
  other large ones get 503. Renaming an app, or adding data types, waits for no customer.
- A customer or a provider may send 1,000 writes an hour to each copy of the server. Withdrawing and
  retiring don't count.
- Each copy runs four of a customer's writes at a time. Any more wait their turn, and get 503
  after 20 s.
- An app may be narrowed 20 times an hour, and gets 429 after that.
- A write that has a query, even a bare `?`, gets 400. That comes after any 401, and before any 403.
- A request's body is at most 64 KiB. A name or an account number is 1 to 200 characters. One has to
  be visible, and none may be a control character or change the text's direction. A few blank
  symbols, such as U+FFFC, count as visible in a name.
- A new account number also gets 400 if it begins or ends with a space, or has any other character
  that shows nothing. Private and unassigned codes count as those, and accents don't. Numbers are
  otherwise compared exactly, and a stored one that breaks this rule can still be found and used.
- A party's name and role never change, and the admin can't be issued a token.
- Once a token's revocation or replacement is answered, a request that was sent with it gets 401 if
  it would issue or revoke a token, or add a party. Other changes that are under way may finish.
- Issuing a token adds a `token_issued` event, and revoking one adds `token_revoked`, even if the
  party had none. Each has the `party_id`, and the member of staff as its `actor_id`. A refused
  request adds none, and nor does a revocation that's repeated under its `idempotency-key`. No event
  holds a token or its hash, and a customer's history doesn't show these.
