# Reviews

## 2027-01-07, at 93310b3
Two bugs were found. Neither is in the list of what's due, or in the rules of sharing.

### Bugs
**1. A member of staff can outlast the revocation of their token.**
- Input: Sam, of staff, sends `POST /parties/SAM/token` over and over, one request at a time, each
  with the token from the last reply. Meanwhile the admin sends one `DELETE /parties/SAM/token`.
- Right answer: once that has got 204, Sam has no token that works. Either his request came first,
  and its token was revoked, or it came second, and gets 401. README.md says that the route revokes
  his token, and it's the only way to shut out a member of staff.
- What it did: the admin got 204, and Sam still had a working token, in 56 of 60 tries. In the one
  that was followed up, `GET /events` had `token_revoked` by the admin and then `token_issued` by
  Sam. He used that token 35 s later to add another member of staff (201).
- Replacing his token fails in the same way, in 29 of 30 tries. The token that the admin was just
  given gets 401, and Sam's works.

**2. The overview gets 500 if an account has very many approvals.**
- Input: one account has 2,001 holders, and each has approved all six data types for 30 apps, with
  an end. That's 360,000 approvals, loaded by `Portfolio(1, 30, 2000)` and `store_consents` in
  test/portfolio.py. A holder sends `GET /overview`, and staff send `GET /accounts/:id`.
- Right answer: 200, by rule 6 of NOTES.md. README.md gives no limit for these routes, and describes
  an account with 420,000 approvals.
- What it did: both got 500, "this needs more CPU time than a request's limit of 250 ms: ask for less
  at a time", in all seven tries. Two of those had `limit=1`, so there's no less to ask for. With 20
  apps both worked.
- 50 accounts with 10 holders and 250 apps each got the same 500 in two of four tries, though
  `limit=1` worked there.

### For the owner to decide
1. **May one customer keep others from withdrawing?** Ann has approved all six data types on 20,000
   accounts, and renews over and over. Meanwhile 53 of another customer's 55 withdrawals from that app
   got 503, though they were for other accounts. When she renewed from two clients, a withdrawal that
   was sent again a second after each refusal took 50 tries and 76 s. She used about a tenth of her
   hourly quota. The app could read all the while. README.md only warns of waiting for a change to the
   app or to one's own accounts, and narrowings have a limit to prevent just this.
2. **May a merger replace an expired approval with one that doesn't count?** NOTES.md only allows for
   one that does. Ann's approvals for Acme's Saver and Zeta's Budget had both expired, and Budget was
   merged into Saver. Her approval for Saver became `app_merged` and named Zeta, so renewing it got
   404. Nothing more was shared, but she now needs a fresh consent.

### What else was tried, and worked
- 4,000 random consents, renewals, withdrawals, expiries, sales, mergers, narrowings and changes of
  holders, against a separate model. After each, it compared the list of what's due in pages of one
  to three, everyone's consents, and what one customer's overview showed as shared.
- `before` and `expires_at` at an end and a nanosecond after it, with offsets, a leap second, the
  years 0 and 9999, and malformed. Odd values of `after` and `limit`, another provider asking, and a
  holder who's listed twice.
- The ticket's case 6, with its consents given by requests, and again among 5.8 million other
  approvals. 32 callers at once passing 20,000 accounts that weren't due, or weren't shared.
- Withdrawing while a provider flooded the list of what's due, or tried to retire another's app.
- Killing a second copy during a large renewal and a large merger. Neither saved anything.
- Holding a request's body back for 5 s while its token was revoked. It was refused.
