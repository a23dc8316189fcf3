# Data Sharing Consent Register

A bank's register of which outside apps may read which details of its customers' accounts. It keeps,
narrows, suspends or ends those permissions as apps are sold and merged and as account holders come
and go. It's an HTTP service on Postgres, and holds no balances. NOTES.md has its rules.

A customer's *consent* to an app is a set of *approvals*. Each is of one data type on one account,
and is given to the company that owns the app. That pairing is *shared* only while every current
holder of the account has an active approval of it. An approval may have an end, so sharing stops at
the earliest of the holders' ends.

| When | The linked approvals |
|-|-|
| Their end comes | Are `expired`, and no longer count |
| The customer renews | Become active with the new end, even an earlier one, if they were active or expired. Suspended ones need a fresh consent |
| An app is sold | Are suspended (`app_sold`), even if they've expired, until the customer agrees again |
| An app is merged into another | Move to the survivor. Those that the same company was already reading stay active, until that reading would have stopped. The rest are suspended (`app_merged`), or end if the survivor doesn't ask for that data type |
| A holder joins | Are kept, but nothing is shared until the new holder approves it too |
| A holder leaves | Theirs end. The others' are kept, or suspended (`holder_left`) if sharing would otherwise start, since the account's past is partly the leaver's. If sharing goes on, they're cut back to when it would have stopped |
| An app drops a data type, or is retired | End, for that type or for all |

## Running it
`stet build` writes the program to tmp/main. It needs Postgres 14 or later, and creates its own
tables. Any number of copies can share the database, if they connect as the same role.

| Setting | |
|-|-|
| `DATABASE_URL` | The database's address |
| `ADMIN_TOKEN` | The first staff member's token, of at least 16 bytes |
| `CONSENT_TERM` | The longest that a consent or a renewal may last, such as `180d`, and how long one lasts if it gives no end. If it's unset or empty, such a one never ends. It never alters a stored approval |
| `HOST`, `PORT`, `HOSTS` | Where it listens (127.0.0.1 and 8080), and the names that it answers to |
| `LOCK_TIMEOUT` | How long a write waits for another before it gets 503 (`500ms`) |

To try it, this starts a development database if `DATABASE_URL` isn't set:

    export ADMIN_TOKEN=$(openssl rand -hex 16)
    kit/bin/with-database tmp/main &

Once it's ready, Ann shares her balances with Acme's app, which is then sold to Zeta:

    api() { curl -s "127.0.0.1:8080$2" -H "Authorization: Bearer $1" ${3:+--json} ${3:+"$3"}; echo; }
    token() { api $ADMIN_TOKEN /parties/$1/token '{}' | cut -d'"' -f4; }

    api $ADMIN_TOKEN /parties '{"name": "Ann", "role": "customer"}'    # id 2
    api $ADMIN_TOKEN /parties '{"name": "Acme", "role": "provider"}'   # id 3
    api $ADMIN_TOKEN /parties '{"name": "Zeta", "role": "provider"}'   # id 4
    api $ADMIN_TOKEN /accounts '{"number": "1001", "holder_ids": [2]}'
    ANN=$(token 2) ACME=$(token 3) ZETA=$(token 4)

    api $ACME /apps '{"name": "Budget", "data_types": ["balances", "transactions"]}'
    api $ANN /consents/1 '{"provider_id": 3, "accounts": [{"account_id": 1, "data_types": ["balances"]}]}'
    api $ACME /apps/1/permissions    # account 1's balances

    api $ADMIN_TOKEN /apps/1/sale '{"seller_id": 3, "buyer_id": 4}'
    api $ZETA /apps/1/permissions    # nothing
    api $ANN /overview               # Zeta is waiting for Ann

## Routes
Each takes a bearer token. A list is `{items, next}`, and takes `?after=NEXT` and `?limit=`. A write
may have an `idempotency-key` header, and gets 400 if it has a query. A refusal is `{error}`, with a
`code` for a 409 or a 422. The data types are `details`, `balances`, `transactions`,
`standing_orders`, `direct_debits` and `statements`.

An `expires_at` is an optional RFC 3339 time. It gets 422 `already_past` if it isn't in the future,
and `too_long` if it's beyond `CONSENT_TERM`. Replies have `expires_at` and `shared_until` in UTC, and
leave them out where there's no end. `before` is an RFC 3339 time too, and is required. In a URL, write
its offset's `+` as `%2B`.

| Who | Route | Body, or what it does |
|-|-|-|
| Customer | `POST /consents/:app_id` | `{provider_id, accounts: [{account_id, data_types}], expires_at}` sets their approvals on those accounts. It's also how to approve a joint account, and to agree again |
| | `POST /consents/:app_id/renewal` | `{provider_id, expires_at}` renews all of their active and expired approvals for the app, and gets 404 if there are none |
| | `DELETE /consents/:app_id` | Withdraws the consent. Add `/accounts/:account_id` for one account |
| | `GET /consents` | Their own approvals, by app |
| | `GET /overview` | For each of their accounts, what's `shared` or `pending`, with which company, and on whose approval. A `shared` entry has `shared_until` |
| | `GET /history` | When each of their approvals was `approved`, `shortened`, `suspended` or `ended`, and why |
| Provider | `POST /apps`, `PATCH /apps/:id` | `{name, data_types}` |
| | `DELETE /apps/:id` | Retires the app |
| App's owner, or staff | `GET /apps/:id/permissions` | What the app may read now, with the earliest end among each account's data types as `shared_until`. Add `/:account_id` for one account |
| | `GET /apps/:id/expiring?before=TIME` | The accounts whose sharing will run out before then, in order of id. Each is `{account_id, data_types, expires_at}`, with just the data types that are due and the earliest of their ends |
| Anyone signed in | `GET /apps`, `GET /apps/:id`, `GET /providers` | `/apps` takes `?provider_id=` |
| Staff | `POST /apps/:id/sale` | `{seller_id, buyer_id}` |
| | `POST /apps/:id/merger` | `{into_app_id}` |
| | `POST /accounts` | `{number, holder_ids}` |
| | `POST /accounts/:id/holders` | `{joining, leaving}`, which are lists of customers' ids |
| | `GET /accounts`, `GET /accounts/:id` | The list takes `?number=`. One account is shown as in an overview |
| | `POST /parties`, `GET /parties` | `{name, role}`, where the role is `customer`, `provider` or `staff` |
| | `POST /parties/:id/token`, `DELETE /parties/:id/token` | Replaces or revokes their token |
| | `GET /events` | Who recorded which change to consents, holders or tokens, and when it took effect. The newest is first |

`GET /healthz` needs no token.

### Following the events
An event gets the next `id` as its change ends, just before that's committed. So if two changes touch
one account, the later has the higher `id`, and an `at` that's no earlier. But unrelated changes that
end together may appear in either order, so 912 can be listed a moment before 911. To miss none:
1. Keep a mark, which is an `id` up to which you have every event.
2. Read `GET /events` from the top, following `next` until you reach the mark. Skip those that you have.
3. Raise the mark, but not past a missing `id`. If one is still missing 20 minutes after you saw a
   higher one, it will never be used, since a change is rolled back after 15.

## What's proved, and what isn't
The proofs below all leave out these jobs, which are only tested:
- **The SQL.** A proof is about the rows that the server was given and those that it chooses to write.
  It doesn't show that a statement finds, locks or saves the right rows, and no others.
- **Telling who is calling.** A token is checked before its request's transaction begins. So a request
  that's under way may still take effect after its token is revoked, unless it would issue or revoke a
  token, or add a party.
- **Doing what was asked.** It isn't proved that a valid request is accepted, or that it acts on the
  app and on all of the accounts and holders that it names.

**Proved of any one account** (src/sharing.stet):
- A data type is shared just when the account has a holder, and every current holder has an active
  approval of it for that app and that company, which hasn't reached its end.
- Approving records just what that holder chose, and until when. Withdrawing removes just their
  approvals for that app, and stops the sharing.
- Renewing gives the new times to just that holder's active and expired approvals for the app and its
  owner. It adds none, and leaves suspended ones and everyone else's as they were.
- A sale suspends each of that app's approvals, deletes none, and leaves nothing shared through it.
- A merger never lets a company read a data type that it couldn't read before, or read one for longer.
  An approval moves to the survivor, unless that doesn't ask for its data type or already has one from
  that holder that counts. It stays active only if the survivor's owner was reading that data through
  the absorbed app, and then ends when that would have stopped. Otherwise it's suspended, and keeps
  its end.
- When a holder joins, the others' approvals stay as they were, and nothing is shared until the new
  holder approves.
- When a holder leaves, their approvals are gone. The others' are suspended just where sharing would
  otherwise start. If someone remains and nobody joins, what was shared stays shared, until just when
  it would have stopped anyway.
- Dropping a data type, or retiring an app, ends just those approvals.

**Proved of every route,** including any that's added later (src/changes.stet, `register.change`, and
the top of src/main.stet):
- The function that changes holders and approvals locks the accounts before it reads them or the
  clock. Each change that it makes keeps SPEC.md's three rules:
  - Sharing only starts or lasts longer, and an approval only comes to count or counts for longer, in
    three ways. A holder may consent, or renew an approval that isn't suspended, until the end of that
    consent or renewal. Or a merger may move what a company was already reading of that account, for
    as long as it would have gone on.
  - A sale leaves no approval for that app counting.
  - Every holder has to approve, until a change says that they've left.
- Those rules hold of the whole account, even when only one or two apps' approvals were read.
- The rows that a change adds and removes are worked out exactly. That all of them are then saved,
  and that nothing else writes holders or approvals, is only tested.
- A consent, a renewal or a withdrawal takes that customer's own request, a narrowing or a retirement
  takes the owner's, and a sale, a merger or a change of holders takes staff's. In the same
  transaction, a customer's change has first locked their consent to that app. A change to an app has
  locked the apps that it names, and shut out their customers.
- A change to holders or approvals has an event, which is only numbered and dated once all of its
  accounts have been locked and changed. That the events and histories are then listed in that order,
  with times to match, is only tested.
- An app only gets a new owner, drops a data type, retires or is merged after the matching change to
  its approvals, in the same transaction. That this finds all of its accounts isn't proved, but
  Postgres checks it. Nor is it proved that no approval is added later in that transaction.
- The function that saves a token only sets or clears one after recording, in the same transaction, an
  event that says which, whose token it is and which member of staff asked. That no other statement
  writes a token isn't proved, but Postgres checks it.
- Before a token is saved or a party is added, the caller's own token has been locked and then checked
  again, in the same transaction. That this check refuses one that has ended is only tested.

**Proved of particular routes** (src/consents.stet, src/ends.stet, src/permissions.stet, src/due.stet and
src/overview.stet):
- A consent goes to the company that its request names, with no other accounts or data types. A
  renewal is for the company that it names too.
- A consent or a renewal has the end that its request gives, or else lasts for the bank's term, if
  there is one. An end is refused just if it isn't in the future or is beyond the term. That this goes
  by the clock and `CONSENT_TERM` is only tested.
- Only an app's owner or staff are told its permissions. Each has just the data types that the
  account shares, whoever holds it and whatever else they've approved. The list and its `next` name
  no account that shares nothing. That the pages leave none out is only tested.
- A `shared_until` is just when the sharing will stop, if nothing changes. In a permission, that's
  when the first of its data types will.
- Only an app's owner or staff are told what's due, and asking writes nothing to the database. Each
  item has just the data types that are shared now and will stop being shared before a deadline, and
  its `expires_at` is just when the first of them will. The list and its `next` name no account with
  nothing due. It's only tested that the deadline is the request's `before`, and that the pages have
  every account that's due, once and in order.
- In an overview, an account's `shared` has just what its apps can read, each with the app's owner and
  the holders who approve. Finding a customer's accounts, and each account's apps, is only tested.

That the permissions, the list of what's due and the overview go by the present time is only tested.

**Checked at run time.** Postgres refuses a write that leaves an approval without its holder, or an
active one with a company that doesn't own the app. It also refuses to narrow, retire or merge an app
that would keep an approval which it shouldn't, and to set or clear a token without a new event for it.
The server checks the first of these again whenever it reads an account.

**Only tested:**
- The SQL, including its locks, and retries, crashes and tokens. The tests race changes against each
  other, and test/popular_app.py runs two real copies on 10,000 accounts. test/during_app_changes.py stops a change to an
  app halfway, and checks what it holds up, and test/neighbors.py does that to a customer's write.
  test/tokens.py, test/customers_at_once.py and test/record.py race two real copies, and slow/large_sale.py
  sells 300,000 accounts while 1,000 customers keep trying to write.
- That a write with a query is refused.
- That a consent of any size can be renewed and withdrawn, whole or not at all. test/many_*.py try
  many apps, accounts, joint holders and ends, and slow/large_customer.py tries every kind of request
  at a size that you give it.
- The list of what's due at size, by test/many_due.py and slow/crowded_accounts.py.
- Which account numbers are refused. src/accounts.tests tries every character in Unicode.
- That a valid request is accepted and changes the accounts that it names, the overview's `pending`,
  the times in `approved_by`, what shows as `expired`, the list of consents and the history.
  src/main.tests compares those with a plain model, over generated lists of every kind of change.
- That a customer's replies don't depend on other people's accounts, and that a provider's other
  replies don't depend on what isn't shared with it. src/privacy.tests plays four scenes with and
  without their secrets, and compares the replies of every route. It doesn't compare how long they
  take. src/access.tests tries each route as another customer.

## Limits
- **The bank's own login is out of scope.** Staff hand out every token, so one of them could take a
  customer's or a colleague's, and act in their name. `GET /events` shows who issued it, and when.
- **Rule 7 of NOTES.md doesn't cover gaps in ids, timing or a 503.** The ids of accounts and parties
  count up, so their gaps show how many were added in between. A 503 shows that the app or an account
  is being changed. A provider's requests take longer the more approvals its app has, even those that don't
  let it read, and the more holders an account has.
- **A withdrawal may have to wait for a sale.** It gets 503 until a change to its app, or to one of
  its accounts, has ended. Until then the seller may still read. Other requests go on, though a crowd of
  such writes can delay them for about `LOCK_TIMEOUT` as the change begins.
- **Each copy goes by its own clock,** so keep them in step. One that's behind, or is set back, counts
  an approval until it reaches that end itself. Events and histories go by the database's clock, and
  their times stand still if that's set back.
- **Stop any copies from before the migration `create_account_lock`** before you start this one, since
  they don't take the same locks. They won't start again on the migrated database. The events that they
  stored were numbered and dated as their changes began, and keep their ids, times and order.
- A change to an app is one transaction, which takes about 15 s for each 100,000 linked accounts. It
  has been run with a million, and is rolled back if it takes over 15 minutes. So is a withdrawal,
  and a renewal. Renewing six data types took 7 s on 20,000 accounts, and 130 s on 400,000.
- A page of what's due may search all of the app's approvals. It took 0.3 s to pass 400,000 accounts
  that weren't due, and 4 s to pass as many that were waiting for a joint holder.
- A change of holders has all of that account's approvals in memory. Cutting back 420,000 of them took
  26 s, and 540,000 got 500 and saved nothing.
- A consent's reply lists all of that customer's approvals for the app, and has to fit in a request's
  256 MiB. Past about a million approvals, a further consent to that app gets 500 and saves nothing.
  `GET /consents` gets 507 if its page doesn't fit. A withdrawal goes in batches, so it still works.
- Past about 6,000 approvals for an app, a consent that's repeated under its `idempotency-key` gets 409
  `already_done`, and not its first reply.
- An overview, or one account's view, may get 500 from about 300,000 approvals.
- A very long history's later pages are slower. Each page also takes about 3 ms for every 1,000 changes
  in the history, however many entries those have.
- A few blank symbols pass as a name, such as U+FFFC and U+1D159.
- `CONSENT_TERM` mustn't reach past the year 9999, or replies will have ends that aren't RFC 3339. The
  server doesn't check that.

These are the largest sizes that were run for one customer, on four cores:

| Accounts | Apps | Data types | Holders of each | A consent for 500 accounts | Withdrawing from one app |
|-:|-:|-:|-:|-:|-:|
| 500 | 250 | 6 | 1 | 0.1 s | 0.1 s |
| 500 | 4 | 6 | 201 | 1 s | 0.7 s |
| 20,000 | 5 | 6 | 1 | 0.2 s on average | 2.5 s |
| 150,000 | 1 | 6 | 1 | 2.4 s | Not run |
| 400,000 | 1 | 6 | 1 | Gets 500 | 43 s |
| 2,000,000 | 1 | 1 | 1 | Gets 500 | 51 s |

The last three were loaded by SQL, and so were the joint holders' approvals.
