# Data Sharing Consent Register

This is a bank's register of which outside apps may read which details of its customers' accounts.
Providers add apps, customers consent to them, and the bank's staff record sales, mergers and changes
of account holder. The register keeps, narrows, suspends or ends each permission to match, and can say
at any time what an app may read. It's an HTTP service on Postgres, and holds no balances. SPEC.md is
its brief, and NOTES.md has the rules that aren't given here.

A customer's *consent* to an app is a set of *approvals*. Each is of one data type on one account,
and is given to the company that owns the app. That pairing is *shared* only while every current
holder of the account has an active approval of it. An approval may have an end, so sharing stops at
the earliest of the holders' ends.

| When | The linked approvals |
|-|-|
| Their end comes | Are `expired`, and no longer count |
| The customer renews | Become active with the new end, even an earlier one, if they were active or expired. Suspended ones need a fresh consent |
| An app is sold | Are suspended (`app_sold`), even if they've expired, until the customer agrees again |
| An app is merged into another | Move to the survivor, unless their holder already has one for it that counts. Those that the same company was already reading stay active, until that reading would have stopped. The rest are suspended (`app_merged`), or end if the survivor doesn't ask for that data type |
| A holder joins | Are kept, but nothing is shared until the new holder approves it too |
| A holder leaves | Theirs end. The others' are kept, or suspended (`holder_left`) if sharing would otherwise start, since the account's past is partly the leaver's. If sharing goes on, they're cut back to when it would have stopped |
| An app drops a data type, or is retired | End, for that type or for all |

## Running it
`stet build` writes the program to tmp/main. It needs Postgres 14 or later, and creates its own
tables. Any number of copies can share the database, if they connect as the same role.

| Setting | |
|-|-|
| `DATABASE_URL` | The database's address |
| `ADMIN_TOKEN` | The first staff member's token, of at least 16 bytes |
| `CONSENT_TERM` | The longest that a consent or a renewal may last, such as `180d`, and how long one lasts if it gives no end. If it's unset or empty, such a one never ends. It never alters a stored approval |
| `HOST`, `PORT`, `HOSTS` | Where it listens (127.0.0.1 and 8080), and the names that it answers to |
| `LOCK_TIMEOUT` | How long a write waits for another before it gets 503 (`500ms`) |

To try it, build it and start it. This also starts a development database if `DATABASE_URL` isn't set.

    stet build
    export ADMIN_TOKEN=$(openssl rand -hex 16)
    DATA=$(mktemp -d) kit/bin/with-database tmp/main > server.log 2>&1 &
    curl -s --retry 30 --retry-connrefused --retry-delay 1 127.0.0.1:8080/healthz > /dev/null

    api() { curl -s "127.0.0.1:8080$2" -H "Authorization: Bearer $1" ${3:+--json} ${3:+"$3"}; echo; }
    token() { api $ADMIN_TOKEN /parties/$1/token '{}' | cut -d'"' -f4; }

Staff add a customer, two providers and an account, and hand out tokens. Each reply is shown after a
`#`, and yours will have other times.

    api $ADMIN_TOKEN /parties '{"name": "Ann", "role": "customer"}'
    # {"id":2,"name":"Ann","role":"customer"}
    api $ADMIN_TOKEN /parties '{"name": "Acme", "role": "provider"}'
    # {"id":3,"name":"Acme","role":"provider"}
    api $ADMIN_TOKEN /parties '{"name": "Zeta", "role": "provider"}'
    # {"id":4,"name":"Zeta","role":"provider"}
    api $ADMIN_TOKEN /accounts '{"number": "1001", "holder_ids": [2]}'
    # {"id":1,"number":"1001"}
    ANN=$(token 2) ACME=$(token 3) ZETA=$(token 4)

Acme adds an app, and Ann lets it read her balances.

    api $ACME /apps '{"name": "Budget", "data_types": ["balances", "transactions"]}'
    # {"id":1,"provider_id":3,"name":"Budget","data_types":["balances","transactions"],"state":"live"}
    api $ANN /consents/1 '{"provider_id": 3, "accounts": [{"account_id": 1, "data_types": ["balances"]}]}'
    # {"app_id":1,"approvals":[{"account_id":1,"data_type":"balances","provider_id":3,
    # "status":"active","given_at":"2027-01-08T09:00:00.000Z"}]}
    api $ACME /apps/1/permissions
    # {"items":[{"account_id":1,"data_types":["balances"]}]}

The app is then sold to Zeta, which may read nothing. Ann's overview shows that it's waiting for her.

    api $ADMIN_TOKEN /apps/1/sale '{"seller_id": 3, "buyer_id": 4}'
    # {"id":1,"provider_id":4,"name":"Budget","data_types":["balances","transactions"],"state":"live"}
    api $ZETA /apps/1/permissions
    # {"items":[]}
    api $ANN /overview
    # {"items":[{"id":1,"number":"1001","holders":[{"id":2,"name":"Ann"}],"shared":[],"pending":[
    # {"company":{"id":4,"name":"Zeta"},"app":{"id":1,"name":"Budget"},"data_type":"balances",
    # "approved_by":[],"waiting_for":[{"id":2,"name":"Ann","suspended":"app_sold"}]}]}]}

To stop the server and its database, run `kill $!`.

## Routes
Each route takes a bearer token. A list is `{items, next}`, and takes `?after=NEXT` and `?limit=`. A write
may have an `idempotency-key` header, and gets 400 if it has a query. A refusal is `{error}`, with a
`code` for a 409 or a 422. The data types are `details`, `balances`, `transactions`,
`standing_orders`, `direct_debits` and `statements`.

An `expires_at` is an optional RFC 3339 time. It gets 422 `already_past` if it isn't in the future,
and `too_long` if it's beyond `CONSENT_TERM`. Replies have `expires_at` and `shared_until` in UTC, and
leave them out where there's no end. `before` is an RFC 3339 time too, and is required. In a URL, write
its offset's `+` as `%2B`.

| Who | Route | Body, or what it does |
|-|-|-|
| Customer | `POST /consents/:app_id` | `{provider_id, accounts: [{account_id, data_types}], expires_at}` sets their approvals on those accounts. It's also how to approve a joint account, and to agree again |
| | `POST /consents/:app_id/renewal` | `{provider_id, expires_at}` renews all of their active and expired approvals for the app, and gets 404 if there are none |
| | `DELETE /consents/:app_id` | Withdraws the consent. Add `/accounts/:account_id` for one account |
| | `GET /consents` | Their own approvals, by app |
| | `GET /overview` | For each of their accounts, what's `shared` or `pending`, with which company, and on whose approval. A `shared` entry has `shared_until` |
| | `GET /history` | When each of their approvals was `approved`, `shortened`, `suspended` or `ended`, and why |
| Provider | `POST /apps`, `PATCH /apps/:id` | `{name, data_types}` |
| | `DELETE /apps/:id` | Retires the app |
| App's owner, or staff | `GET /apps/:id/permissions` | What the app may read now, with the earliest end among each account's data types as `shared_until`. Add `/:account_id` for one account |
| | `GET /apps/:id/expiring?before=TIME` | The accounts whose sharing will run out before then, in order of id. Each is `{account_id, data_types, expires_at}`, with just the data types that are due and the earliest of their ends |
| Anyone signed in | `GET /apps`, `GET /apps/:id`, `GET /providers` | `/apps` takes `?provider_id=` |
| Staff | `POST /apps/:id/sale` | `{seller_id, buyer_id}` |
| | `POST /apps/:id/merger` | `{into_app_id}` |
| | `POST /accounts` | `{number, holder_ids}` |
| | `POST /accounts/:id/holders` | `{joining, leaving}`, which are lists of customers' ids |
| | `GET /accounts`, `GET /accounts/:id` | The list takes `?number=`. One account is shown as in an overview |
| | `POST /parties`, `GET /parties` | `{name, role}`, where the role is `customer`, `provider` or `staff` |
| | `POST /parties/:id/token`, `DELETE /parties/:id/token` | Replaces or revokes their token |
| | `GET /events` | Who recorded which change to consents, holders or tokens, and when it took effect. The newest is first |

`GET /healthz` needs no token.

### Following the events
An event gets the next `id` as its change ends, just before that's committed. So if two changes touch
one account, the later has the higher `id`, and an `at` that's no earlier. But unrelated changes that
end together may appear in either order, so 912 can be listed a moment before 911. To miss none:
1. Keep a mark, which is an `id` up to which you have every event.
2. Read `GET /events` from the top, following `next` until you reach the mark. Skip those that you have.
3. Raise the mark, but not past a missing `id`. If one is still missing 20 minutes after you saw a
   higher one, it will never be used, since a change is rolled back after 15.

## What's proved, and what isn't
`stet prove` checks the proofs, and `stet test --scripts` runs the tests.

### The three rules of SPEC.md
All three are proved of each account that a route changes, including any route that's added later.

| The rule | What's proved | What isn't |
|-|-|-|
| Combining consents permits nothing new | A merger never lets a company read a data type of an account that it couldn't read before, or read one for longer. Otherwise only a holder's own consent or renewal starts or extends sharing. | It isn't proved that a merger finds all of the absorbed app's accounts. Postgres refuses one that misses any. |
| A new owner gets nothing until the customer agrees again | A sale suspends each of the account's approvals for the app, and a renewal brings none back. The owner only changes after that, in the same transaction. A consent goes to the company that it names. | It isn't proved that a sale finds all of the app's accounts. Postgres refuses to leave an active approval with a company that doesn't own the app. |
| A joint account is shared only while all of its holders approve | A data type is shared just when the account has a holder, and every current holder has an active approval of it, for that app and company, that hasn't reached its end. A holder counts from joining until a change says that they've left. An app is told of nothing else. | It's only tested that all of an account's holders are read and saved. Postgres refuses an approval without its holder, and the server checks that again whenever it reads an account. |

Every proof, here and below, leaves out these jobs, which are only tested:
- **The SQL.** A proof is about the rows that the server was given and those that it chooses to write.
  It doesn't show that a statement finds, locks or saves the right rows, and no others.
- **Telling who is calling.** A token is checked before its request's transaction begins. So a request
  that's under way may still take effect after its token is revoked, unless it would issue or revoke a
  token, or add a party.
- **Doing what was asked.** It isn't proved that a valid request is accepted, or that it acts on the
  app and on all of the accounts and holders that it names.

### What else is proved
**What each change does to an account** (src/sharing.stet, src/changes.stet, src/register.stet). A
renewal, a sale, a merger, a change of holders, a narrowing and a retirement each do just what the
table at the top says. A consent records just what that holder chose, and a withdrawal removes just
their approvals for the app. That holds of the whole account, even when only one or two apps'
approvals were read. The rows to add and remove are worked out exactly, but it's only tested that all
of them are saved, and that nothing else writes holders or approvals.

**Who may ask, and under which locks** (src/main.stet, src/register.stet). A consent, a renewal or a
withdrawal takes that customer's own request, and has locked their consent to the app. A narrowing or
a retirement takes the owner's request, and a sale, a merger or a change of holders takes staff's. A
change to an app has locked the apps that it names, and shut out their customers. Accounts are locked
before they or the clock are read. An app only drops a data type, retires or is merged after the
matching change to its approvals. All of that is in the change's own transaction. It isn't proved that
this finds all of its accounts, which Postgres checks, or that no approval is added later in the
transaction.

**What a request means** (src/consents.stet, src/ends.stet). A consent has no accounts or data types
but those that its request names, and a renewal is for the company that it names. Each has the end that
it gives, or else lasts for the bank's term, if there is one. An end is refused just if it isn't in the
future or is beyond the term. That this goes by the clock and `CONSENT_TERM` is only tested.

**What an app is told** (src/listings.stet, src/permissions.stet, src/due.stet). Only its owner or
staff are told its permissions, or what's due. A permission has just the data types that are shared. An
item that's due has just those that will stop being shared before a deadline, and asking writes nothing
to the database. Each says just when the first of its data types will stop, if nothing changes. Neither
a list nor its `next` names an account that has nothing to show. It's only tested that the deadline is
the request's `before`, that both go by the present time, and that the pages have every account, once
and in order.

**What a customer is shown** (src/overview.stet). An account's `shared` has just what its apps can
read, each with the app's owner, the holders who approve and when the sharing will stop. Finding a
customer's accounts and each account's apps, and going by the present time, are only tested.

**The record, and tokens** (src/main.stet). A change to holders or approvals has an event, which is
only numbered and dated once all of its accounts have been locked and changed. That the events and
histories are then listed in that order, with times to match, is only tested. A token is only saved
after an event, in the same transaction, that says whether it's set or cleared, whose it is and which
member of staff asked. That no other statement writes a token isn't proved, but Postgres checks it.
Before a token is saved or a party is added, the caller's own token has been locked and checked again
in the same transaction. That this check refuses one that has ended is only tested.

### What else is only tested
| What | How |
|-|-|
| That a valid request is accepted and changes the accounts that it names, the overview's `pending` and the times in its `approved_by`, what shows as `expired`, the list of consents and the history | src/main.tests compares them with a plain model, over generated lists of every kind of change. |
| That a customer's replies don't depend on other people's accounts, or a provider's on what isn't shared with it | src/privacy.tests plays four scenes with and without their secrets, and compares every route's replies, but not how long they take. src/access.tests tries each route as another customer. |
| Locks, races, retries, crashes and tokens | src/register.tests and src/parties.tests race changes against each other, and the scripts in test/ run two real copies. test/during_app_changes.py stops a change to an app halfway to see what it holds up, and test/neighbors.py does that to a customer's write. |
| That a consent of any size can be renewed and withdrawn, whole or not at all | test/many_*.py try many apps, accounts, joint holders and ends. slow/large_customer.py tries every kind of request at a size that you give it. |
| Large apps, and long lists of what's due | test/popular_app.py merges and sells 10,000 accounts, and slow/large_sale.py sells 300,000 while 1,000 customers keep writing. test/many_due.py and slow/crowded_accounts.py list what's due. |
| Which names and account numbers are refused, and that a write with a query is | src/accounts.tests tries every character in Unicode in a number, src/parties.tests tries names, and src/requests.tests tries every write. |

## Limits
- **The bank's own login is out of scope.** Staff hand out every token, so one of them could take a
  customer's or a colleague's, and act in their name. `GET /events` shows who issued it, and when.
- **Rule 7 of NOTES.md doesn't cover gaps in ids, timing or a 503.** The ids of accounts and parties
  count up, so their gaps show how many were added in between. A 503 shows that the app or an account
  is being changed. A provider's requests take longer the more approvals its app has, even those that don't
  let it read, and the more holders an account has.
- **A withdrawal may have to wait for a sale.** It gets 503 until a change to its app, or to one of
  its accounts, has ended. Until then the seller may still read. Other requests go on, though a crowd of
  such writes can delay them for about `LOCK_TIMEOUT` as the change begins.
- **Each copy goes by its own clock,** so keep them in step. One that's behind, or is set back, counts
  an approval until it reaches that end itself. Events and histories go by the database's clock, and
  their times stand still if that's set back.
- **Stop any copies from before the migration `create_account_lock`** before you start this one, since
  they don't take the same locks. They won't start again on the migrated database. The events that they
  stored were numbered and dated as their changes began, and keep their ids, times and order.
- A change to an app is one transaction, which takes about 15 s for each 100,000 linked accounts. It
  has been run with a million, and is rolled back if it takes over 15 minutes. So is a withdrawal,
  and a renewal. Renewing six data types took 7 s on 20,000 accounts, and 130 s on 400,000.
- A page of what's due may search all of the app's approvals. It took 0.3 s to pass 400,000 accounts
  that weren't due, and 4 s to pass as many that were waiting for a joint holder.
- A change of holders has all of that account's approvals in memory. Cutting back 420,000 of them took
  26 s, and 540,000 got 500 and saved nothing.
- A consent's reply lists all of that customer's approvals for the app, and has to fit in a request's
  256 MiB. Past about a million approvals, a further consent to that app gets 500 and saves nothing.
  `GET /consents` gets 507 if its page doesn't fit. A withdrawal goes in batches, so it still works.
- Past about 6,000 approvals for an app, a consent that's repeated under its `idempotency-key` gets 409
  `already_done`, and not its first reply.
- An overview, or one account's view, may get 500 from about 300,000 approvals.
- A very long history's later pages are slower. Each page also takes about 3 ms for every 1,000 changes
  in the history, however many entries those have.
- A few blank symbols pass as a name, such as U+FFFC and U+1D159.
- `CONSENT_TERM` mustn't reach past the year 9999, or replies will have ends that aren't RFC 3339. The
  server doesn't check that.

These are the largest sizes that were run for one customer, on four cores:

| Accounts | Apps | Data types | Holders of each | A consent for 500 accounts | Withdrawing from one app |
|-:|-:|-:|-:|-:|-:|
| 500 | 250 | 6 | 1 | 0.1 s | 0.1 s |
| 500 | 4 | 6 | 201 | 1 s | 0.7 s |
| 20,000 | 5 | 6 | 1 | 0.2 s on average | 2.5 s |
| 150,000 | 1 | 6 | 1 | 2.4 s | Not run |
| 400,000 | 1 | 6 | 1 | Gets 500 | 43 s |
| 2,000,000 | 1 | 1 | 1 | Gets 500 | 51 s |

The last three were loaded by SQL, and so were the joint holders' approvals.
