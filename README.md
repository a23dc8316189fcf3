# Data Sharing Consent Register

A bank's register of which outside apps may read which details of its customers' accounts. It keeps,
narrows, suspends or ends those permissions as apps are sold and merged and as account holders come
and go. It's an HTTP service on Postgres, and holds no balances. NOTES.md has its rules.

A customer's *consent* to an app is a set of *approvals*. Each is of one data type on one account,
and is given to the company that owns the app. That pairing is *shared* only while every current
holder of the account has an active approval of it.

| When | The linked approvals |
|-|-|
| An app is sold | Are suspended (`app_sold`) until the customer agrees again |
| An app is merged into another | Move to the survivor. Those that the same company was already reading stay active. The rest are suspended (`app_merged`), or end if the survivor doesn't ask for that data type |
| A holder joins | Are kept, but nothing is shared until the new holder approves it too |
| A holder leaves | Theirs end. The others' are kept, or suspended (`holder_left`) if sharing would otherwise start |
| An app drops a data type, or is retired | End, for that type or for all |

## Running it
`stet build` writes the program to tmp/main. It needs Postgres 14 or later, and creates its own
tables. Any number of copies can share the database.

| Setting | |
|-|-|
| `DATABASE_URL` | The database's address |
| `ADMIN_TOKEN` | The first staff member's token, of at least 16 bytes |
| `HOST`, `PORT`, `HOSTS` | Where it listens (127.0.0.1 and 8080), and the names that it answers to |
| `LOCK_TIMEOUT` | How long a write waits for another before it gets 503 (`500ms`) |

To try it, this starts a development database if `DATABASE_URL` isn't set:

    export ADMIN_TOKEN=$(openssl rand -hex 16)
    kit/bin/with-database tmp/main &

Once it's ready, Ann shares her balances with Acme's app, which is then sold to Zeta:

    api() { curl -s "127.0.0.1:8080$2" -H "Authorization: Bearer $1" ${3:+--json} ${3:+"$3"}; echo; }
    token() { api $ADMIN_TOKEN /parties/$1/token '{}' | cut -d'"' -f4; }

    api $ADMIN_TOKEN /parties '{"name": "Ann", "role": "customer"}'    # id 2
    api $ADMIN_TOKEN /parties '{"name": "Acme", "role": "provider"}'   # id 3
    api $ADMIN_TOKEN /parties '{"name": "Zeta", "role": "provider"}'   # id 4
    api $ADMIN_TOKEN /accounts '{"number": "1001", "holder_ids": [2]}'
    ANN=$(token 2) ACME=$(token 3) ZETA=$(token 4)

    api $ACME /apps '{"name": "Budget", "data_types": ["balances", "transactions"]}'
    api $ANN /consents/1 '{"provider_id": 3, "accounts": [{"account_id": 1, "data_types": ["balances"]}]}'
    api $ACME /apps/1/permissions    # account 1's balances

    api $ADMIN_TOKEN /apps/1/sale '{"seller_id": 3, "buyer_id": 4}'
    api $ZETA /apps/1/permissions    # nothing
    api $ANN /overview               # Zeta is waiting for Ann

## Routes
Each takes a bearer token. A list is `{items, next}`, and takes `?after=NEXT` and `?limit=`. A write
may have an `idempotency-key` header. A refusal is `{error}`, with a `code` for a 409 or a 422. The
data types are `details`, `balances`, `transactions`, `standing_orders`, `direct_debits` and
`statements`.

| Who | Route | Body, or what it does |
|-|-|-|
| Customer | `POST /consents/:app_id` | `{provider_id, accounts: [{account_id, data_types}]}` sets their approvals on those accounts. It's also how to approve a joint account, and to agree again |
| | `DELETE /consents/:app_id` | Withdraws the consent. Add `/accounts/:account_id` for one account |
| | `GET /consents` | Their own approvals, by app |
| | `GET /overview` | For each of their accounts, what's `shared` or `pending`, with which company, and on whose approval |
| | `GET /history` | What became of each of their approvals, and why |
| Provider | `POST /apps`, `PATCH /apps/:id` | `{name, data_types}` |
| | `DELETE /apps/:id` | Retires the app |
| App's owner, or staff | `GET /apps/:id/permissions` | What the app may read now. Add `/:account_id` for one account |
| Anyone signed in | `GET /apps`, `GET /apps/:id`, `GET /providers` | `/apps` takes `?provider_id=` |
| Staff | `POST /apps/:id/sale` | `{seller_id, buyer_id}` |
| | `POST /apps/:id/merger` | `{into_app_id}` |
| | `POST /accounts` | `{number, holder_ids}` |
| | `POST /accounts/:id/holders` | `{joining, leaving}`, which are lists of customers' ids |
| | `GET /accounts`, `GET /accounts/:id` | The list takes `?number=`. One account is shown as in an overview |
| | `POST /parties`, `GET /parties` | `{name, role}`, where the role is `customer`, `provider` or `staff` |
| | `POST /parties/:id/token`, `DELETE /parties/:id/token` | Replaces or revokes their token |
| | `GET /events` | Who recorded which change to consents or holders, and when |

`GET /healthz` needs no token.

## What's proved, and what isn't
The rules are in src/sharing.stet. These are **proved** of them, for any one account:
- A data type is shared only if the account has a holder, and every current holder has an active
  approval of it for that app and that company.
- A merger never lets a company read a data type that it couldn't read before. The surviving app
  reads just what it did, plus the types that it asks for and that its owner read through the other.
- After a sale, nothing is shared through that app, and none of its approvals is active.
- Approving records just what that holder chose. Withdrawing removes just their approvals for that
  app, and stops the sharing. No other rule starts sharing or makes an approval count, except that a
  merger carries them between one company's apps.
- When a holder joins, nothing is shared until they approve. When one leaves, their approvals are
  gone, and what was shared stays shared if someone remains and nobody joins.

**Postgres checks** on every write that each approval belongs to a current holder, and that an active
one names the app's present owner.

These are **only tested**: that each route runs the right rule on all of the right accounts, loading
and saving, locks, retries and crashes, who may call what, what the overview and the other replies
show, and the history. The tests compare the server with a plain model, race changes against each
other, and try each route as another customer. test/large.py runs two real copies on 10,000 accounts.

A change to an app is one transaction, which takes about 15 s for each 100,000 linked accounts. It
has been run with 500,000, and is rolled back if it takes over 15 minutes.
