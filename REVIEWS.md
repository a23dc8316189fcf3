# Reviews

## 2027-01-07, at 93310b3
Two bugs were found. Neither is in the list of what's due, or in the rules of sharing.

### Bugs
**1. A member of staff can outlast the revocation of their token.**
- Input: Sam, of staff, sends `POST /parties/SAM/token` over and over, one request at a time, each
  with the token from the last reply. Meanwhile the admin sends one `DELETE /parties/SAM/token`.
- Right answer: once that has got 204, Sam has no token that works. Either his request came first,
  and its token was revoked, or it came second, and gets 401. README.md says that the route revokes
  his token, and it's the only way to shut out a member of staff.
- What it did: the admin got 204, and Sam still had a working token, in 56 of 60 tries. In the one
  that was followed up, `GET /events` had `token_revoked` by the admin and then `token_issued` by
  Sam. He used that token 35 s later to add another member of staff (201).
- Replacing his token fails in the same way, in 29 of 30 tries. The token that the admin was just
  given gets 401, and Sam's works.

**2. The overview gets 500 if an account has very many approvals.**
- Input: one account has 2,001 holders, and each has approved all six data types for 30 apps, with
  an end. That's 360,000 approvals, loaded by `Portfolio(1, 30, 2000)` and `store_consents` in
  test/portfolio.py. A holder sends `GET /overview`, and staff send `GET /accounts/:id`.
- Right answer: 200, by rule 6 of NOTES.md. README.md gives no limit for these routes, and describes
  an account with 420,000 approvals.
- What it did: both got 500, "this needs more CPU time than a request's limit of 250 ms: ask for less
  at a time", in all seven tries. Two of those had `limit=1`, so there's no less to ask for. With 20
  apps both worked.
- 50 accounts with 10 holders and 250 apps each got the same 500 in two of four tries, though
  `limit=1` worked there.

### For the owner to decide
1. **May one customer keep others from withdrawing?** Ann has approved all six data types on 20,000
   accounts, and renews over and over. Meanwhile 53 of another customer's 55 withdrawals from that app
   got 503, though they were for other accounts. When she renewed from two clients, a withdrawal that
   was sent again a second after each refusal took 50 tries and 76 s. She used about a tenth of her
   hourly quota. The app could read all the while. README.md only warns of waiting for a change to the
   app or to one's own accounts, and narrowings have a limit to prevent just this.
2. **May a merger replace an expired approval with one that doesn't count?** NOTES.md only allows for
   one that does. Ann's approvals for Acme's Saver and Zeta's Budget had both expired, and Budget was
   merged into Saver. Her approval for Saver became `app_merged` and named Zeta, so renewing it got
   404. Nothing more was shared, but she now needs a fresh consent.

### What else was tried, and worked
- 4,000 random consents, renewals, withdrawals, expiries, sales, mergers, narrowings and changes of
  holders, against a separate model. After each, it compared the list of what's due in pages of one
  to three, everyone's consents, and what one customer's overview showed as shared.
- `before` and `expires_at` at an end and a nanosecond after it, with offsets, a leap second, the
  years 0 and 9999, and malformed. Odd values of `after` and `limit`, another provider asking, and a
  holder who's listed twice.
- The ticket's case 6, with its consents given by requests, and again among 5.8 million other
  approvals. 32 callers at once passing 20,000 accounts that weren't due, or weren't shared.
- Withdrawing while a provider flooded the list of what's due, or tried to retire another's app.
- Killing a second copy during a large renewal and a large merger. Neither saved anything.
- Holding a request's body back for 5 s while its token was revoked. It was refused.

## 2027-01-07, a second review, at bfc24a5
Five more bugs were found. None shares anything that wasn't approved. The two above are still open,
and weren't tried again.

### Bugs
**1. Withdrawals from an app that's being sold stall the whole register.**
- Input: Budget has 600,000 linked accounts, loaded by `link_accounts` in test/harness.py, and staff
  record its sale, which takes 48 s. Meanwhile 1,000 more of its customers each send
  `DELETE /consents/BUDGET`, and send it again a second after each 503. There's one copy of the server,
  with the default settings.
- Right answer: those withdrawals get 503 after `LOCK_TIMEOUT`, and everything else goes on. NOTES.md
  says that during a sale "reads show things as they were", and "tokens can still be replaced and
  revoked".
- What it did: requests that had nothing to do with Budget waited 30 s and failed. Another app's
  `GET /apps/:id/permissions/:account_id` and another customer's overview got 504, and revoking a token
  got 503. A withdrawal from the other app took 39 s.
- It starts with far fewer. During a sale of 300,000 accounts, those reads typically took 2 ms with 30
  customers withdrawing, 2.5 s with 100, and 4.8 s with 170. With no sale, 1,000 withdrawals from one
  small app held no read up for more than 0.04 s.

**2. The events and the history can give changes in the wrong order.**
- Input: Ann holds an account. Staff send `POST /accounts/:id/holders` twice at once, with
  `{"joining": [BO]}` and with `{"leaving": [BO]}`.
- Right answer: if both get 204, Bo joined and then left, so his leaving is the newest event.
- What it did: in 59 of 1,000 tries both got 204, and the newest in `GET /events` was his joining. By
  the bank's record he left before he joined, and still holds the account.
- Another input: Ann and Bo share a joint account with Budget, Bo with an end and Ann with none. It's
  the last of Budget's accounts. Three seconds into the sale in bug 1, Bo leaves.
- Right answer: Ann's history is newest first, as NOTES.md says, and its times have her approval
  shortened before it was suspended.
- What it did: `suspended` at 23:57:34 was listed above `shortened` at 23:57:37. Going by the times,
  her approval was active again after the sale. In a like run, the seller was still told that it could
  read her account 27 s after the time at which her history has it suspended.

**3. A large customer's repeated consent gets 409.**
- Input: Cy has approved all six data types on 1,000 accounts, with an end. He approves 500 more under
  an `idempotency-key` (200), and sends the same request again.
- Right answer: the first reply. NOTES.md promises that for a repeated consent, and gives no limit.
- What it did: 409 `already_done`. So did each later repeat, even of a consent for one account.
  Repeats worked while he had approved at most 1,000 accounts.

**4. Reading a long history takes minutes.**
- Input: Ann approves all six data types on 20,000 accounts, and renews four times. She then follows
  `next` through `GET /history`, which has 600,000 entries.
- Right answer: a late page takes about as long as an early one, so the whole takes well under a minute.
- What it did: the first 1,000 pages took 6 s, and the last 1,000 took 57 s. All 6,000 took 203 s.

**5. A name can be blank.**
- Input: `PATCH /apps/:id` with `{"name": "\ud834\udd59"}`, which is just U+1D159. Or `POST /apps` or
  `POST /parties` with that name, or with just U+FFFC, U+13441 or U+13442.
- Right answer: 400, as for U+2800. NOTES.md says that one of a name's characters has to be visible, and
  the program refuses these four in an account number because they show nothing.
- What it did: it accepted them all. Ann's overview then had her account shared with an app whose name
  shows nothing.

### For the owner to decide
1. **May a holder be impossible to remove?** README.md names this limit. An account had 2,001 holders
   and 45 apps, and only Ann's approvals had an end. Recording that she had left got 500, and there's no
   smaller request for it. She stayed a holder, and could still renew.
2. **May a very large customer be unable to list or narrow a consent?** README.md names this too. With
   six data types on 400,000 accounts, `GET /consents?limit=1` got 507, and cutting one account down to
   two types got 500. She could withdraw that account, and her overview worked.
3. **Should someone who follows `GET /events` be able to miss a sale?** During a long one, the list had
   events 912 and 910. The sale appeared later, as 911. A reader who stops at the last event that they've
   seen never gets it.
4. **Should a withdrawal refuse a query that it doesn't know?** `DELETE /consents/1?account_id=2` got
   204, and ended the whole consent, which was for account 1. An unknown field in a body gets 400.
5. **Should a `CONSENT_TERM` that reaches past the year 9999 be refused?** With `3000000d` the server
   starts, and replies have ends such as `+010240-09-27T23:47:09.315568Z`, which isn't RFC 3339.

### What else was tried, and worked
- 13,000 random reads and changes from 24 callers on two copies, over five accounts and four apps. For
  half of the time, the database's connections were cut twice a second. There was no 500 and no
  deadlock, and each customer's history, taken in its listed order, added up to their consents.
- Starting on a database that the first version (a92a02f) had filled, with a sale, a merger and a
  retirement. Its tokens worked, and replies were the same, but for the history's ids.
- A key that's reused by another customer, for another request, or on the other copy after a withdrawal.
- The hourly quota from eight callers at once, and withdrawing once it's spent.
- Misspelt, doubled and wrongly typed fields, odd paths and cursors, other odd names and numbers, and
  reading seven lists one item at a time.
- Opening an account with 11,000 holders, and a merger on one with 2,001, which was then closed. The
  overview and the consents of a customer with 500 accounts and 250 apps.

## 2027-01-08, what became of both reviews
The first review's bug 1 and question 1 have been fixed, and so have the second's bugs 1 and 2 and its
questions 3 and 4. The owner has left the other bugs and settled the other questions as they were
built. README.md has those limits, and NOTES.md those rules.
