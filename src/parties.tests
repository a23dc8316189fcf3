import keys
import tasks
import server/db { Schema }
import server/scenarios { anonymous, kill, start }
import server/test_db
import ./characters { chars_with }
import ./database
import ./main
import ./scenes { Actor, Bank, admin, enroll, with_bank, with_server, with_token }

with scenarios
with Keys, keys.KeyChecks = scenes.server_keys()

test "the admin adds a party, and a stranger can't" {
  with_server(() => {
    ann = `{"name":"Ann","role":"customer"}`
    expect anonymous().post("/parties", ann).status() == 401
    expect with_token("guess", "not the admin's token").post("/parties", ann).status() == 401
    expect admin().post("/parties", ann).body == `{"id":2,"name":"Ann","role":"customer"}`
  })
}

fn check_admin_token_is_refused() {
  test_db.run(main.main, database.Migrations.steps, autostart: false, () => {
    since = scenarios.checkpoint()
    start([])
    expect since.exit_codes() == [2] and since.was_logged("ADMIN_TOKEN")
  })
}

test "the server refuses to start with no admin's token"
    with Keys, keys.KeyChecks = scenes.server_keys(admin: none) {
  check_admin_token_is_refused()
}

test "the server refuses to start with an admin's token of 15 bytes"
    with Keys, keys.KeyChecks = scenes.server_keys(admin: "fifteen bytes!!") {
  check_admin_token_is_refused()
}

test "a party needs a readable name and a known role" {
  with_server(() => {
    for name in ["", "  ", `a\nb`, `a\u0000`, `Acme\u202e`, "x".repeat(201)] {
      expect admin().post("/parties", "\{\"name\":\"{name}\",\"role\":\"provider\"}").status()
        == 400
    }

    expect admin().post("/parties", `{"name":"Ann","role":"owner"}`).status() == 400
  })
}

test "only staff list parties and hand out tokens" {
  with_server(() => {
    for role in [access.Role.customer, :provider] {
      party = enroll("outsider", role)
      expect party.client.get("/parties").status() == 403
      expect party.client.post("/parties", `{"name":"Me","role":"staff"}`).status() == 403
      expect party.client.post("/parties/{party.id}/token", "").status() == 403
      expect party.client.delete("/parties/{party.id}/token").status() == 403
    }

    expect enroll("clerk", :staff).client.get("/parties").int_at("items.size") == 4
  })
}

test "a token ends when it's replaced or revoked" {
  with_server(() => {
    clerk = enroll("clerk", :staff)
    renewed = scenes.sign_in(clerk.id, "clerk").client
    expect clerk.client.get("/parties").status() == 401
    expect renewed.get("/parties").status() == 200

    expect admin().delete("/parties/{clerk.id}/token").status() == 204
    expect renewed.get("/parties").status() == 401
    expect admin().post("/parties/99/token", "").status() == 404
  })
}

test "nobody is issued a token for the admin" {
  with_server(() => {
    expect enroll("clerk", :staff).client.post("/parties/1/token", "").status() == 409
  })
}

// Returns each event as "ACTOR DETAILS", newest first.
fn who_did_what() -> List<Text> {
  scenes.events().map(event => "{event.actor_id} {event.details.text()}")
}

fn token_event(actor: Actor, kind: Str, party_id: Int) -> Text {
  "{actor.id} \{\"kind\":\"{kind}\",\"party_id\":{party_id}}"
}

test "the events show who had a customer's token when a consent was given with it" {
  with_bank((Bank { ann, acme, budget, own, .. }) => {
    sam = enroll("Sam", :staff)
    sam_as_ann = scenes.sign_in(ann.id, "Ann", issuer: sam.client)
    scenes.consent(sam_as_ann, budget, acme, [(own, [:balances])])
    expect sam.client.delete("/parties/{ann.id}/token").status() == 204
    expect who_did_what().first_items(3) == [
      token_event(sam, "token_revoked", ann.id),
      "{ann.id} \{\"kind\":\"consent_given\",\"app_id\":{budget}}",
      token_event(sam, "token_issued", ann.id),
    ]

    history = scenes.sign_in(ann.id, "Ann", issuer: sam.client).client.get("/history")
    expect history.int_at("items.size") == 1 and history.text_at("items.0.cause") == "consent_given"
    expect not history.contains("token")
  })
}

test "a refused request for a token adds no event, and revoking one that's missing does" {
  with_bank((Bank { ann, .. }) => {
    sam = enroll("Sam", :staff)
    before = who_did_what()
    for (caller, id, status) in [(sam, 1, 409), (sam, 99, 404), (ann, sam.id, 403)] {
      expect caller.client.post("/parties/{id}/token", "").status() == status
      expect caller.client.delete("/parties/{id}/token").status() == status
    }

    expect who_did_what() == before

    id = admin().post("/parties", `{"name":"New","role":"provider"}`).int_at("id")
    expect sam.client.delete("/parties/{id}/token").status() == 204
    expect who_did_what() == [token_event(sam, "token_revoked", id)] + before
  })
}

test "when a token is issued and revoked at once, the newest event says whether it works" {
  with_server(() => {
    (ann, sam, tia) = (enroll("Ann", :customer), enroll("Sam", :staff), enroll("Tia", :staff))
    (issued, revocation) = simulate(
      only: [],
      () => tasks.all(
        () => scenes.sign_in(ann.id, "Ann", issuer: sam.client),
        () => tia.client.delete("/parties/{ann.id}/token").status(),
      ),
    )
    both: List<Text> = [
      token_event(sam, "token_issued", ann.id),
      token_event(tia, "token_revoked", ann.id),
    ]
    works = issued.client.get("/overview").status() == 200
    expect revocation == 204
      and who_did_what().first_items(2) == if works { both } else { both.reversed() }
  })
}

type Errand = issue_own | revoke_own | issue_anothers | revoke_anothers | add_staff

fn run_errand(errand: Errand, sam: Actor, other: Actor) -> Int {
  reply = match errand {
    :issue_own => sam.client.post("/parties/{sam.id}/token", "")
    :revoke_own => sam.client.delete("/parties/{sam.id}/token")
    :issue_anothers => sam.client.post("/parties/{other.id}/token", "")
    :revoke_anothers => sam.client.delete("/parties/{other.id}/token")
    :add_staff => sam.client.post("/parties", `{"name":"Sam again","role":"staff"}`)
  }

  reply.status()
}

fn stored_parties() -> List<List<Text?>> {
  test_db.rows("select party::text from party order by id")
}

test "once a token's end is answered, nothing that was sent with it changes a party" {
  set_time_limit(10m)
  with_server(() => {
    (ann, sam) = (enroll("Ann", :customer), enroll("Sam", :staff))
    (errand, is_replaced) = (each(Errand.all), each(false, true))
    (status, when_answered) = simulate(
      only: [],
      () => tasks.all(
        () => run_errand(errand, sam, ann),
        () => {
          path = "/parties/{sam.id}/token"
          reply = if is_replaced { admin().post(path, "") } else { admin().delete(path) }
          expect reply.status() == if is_replaced { 201 } else { 204 }
          stored_parties()
        },
      ),
    )
    expect status is 201 | 204 | 401
    expect stored_parties() == when_answered
    expect admin().get("/events").int_at("items.0.actor_id") == 1
  })
}

test "a revocation and its event are saved together, whatever fails, and a retry adds no other" {
  set_time_limit(10m)
  with_server(() => {
    ann = enroll("Ann", :customer)
    clerk = admin().with_header("idempotency-key", "revoke")
    _ = simulate(() => clerk.delete("/parties/{ann.id}/token"))
    kill()
    start([])

    expect (ann.client.get("/overview").status(), scenes.events().size) is (200, 1) | (401, 2)
    expect clerk.delete("/parties/{ann.id}/token").status() == 204 and scenes.events().size == 2
  })
}

fn is_refused(statement: sql.Statement) -> Bool {
  with db.Pool = db.new_pool(), db.Db = test_db.of_scene() {
    _ = db.execute(statement) catch error.Error { status: 500, .. } { return true }
  }

  false
}

// No claim sees what a statement does, so this covers one that's added to any function that writes.
test "the database refuses to set or clear a token without its event" {
  with_bank((Bank { ann, bo, .. }) => {
    expect admin().delete("/parties/{bo.id}/token").status() == 204
    for id in [ann.id, bo.id] {
      expect is_refused(db.unchecked("update party set token_hash = 'stolen' where id = {id}"))
    }

    expect is_refused(db.unchecked("update party set token_hash = null where id = {ann.id}"))
    expect is_refused(db.unchecked("insert into party values (99, 'Cy', 'staff', 'stolen')"))
    expect ann.client.get("/overview").status() == 200
  })
}

test "the database only takes an event of the right kind and party as a token's record" {
  with_bank((Bank { ann, bo, .. }) => {
    for (kind, party_id, is_wrong) in [
      ("token_revoked", ann.id, true),
      ("token_issued", bo.id, true),
      ("token_issued", ann.id, false),
    ] {
      expect is_wrong == is_refused(db.unchecked("""
        with added as (
          insert into event (at, actor_id, details) values (now(), 1,
            jsonb_build_object('kind', {kind}::text, 'party_id', {party_id}::bigint))
          returning id)
        update party set token_hash = 'new', token_event_id = (select id from added)
        where id = {ann.id}
        """))
    }
  })
}

test "no name is made only of characters that show nothing by themselves" {
  // The last three are accents and the like, and controls and codes that have no agreed meaning.
  for c in chars_with(each("White_Space", "Default_Ignorable_Code_Point", "Mn", "Me", "C")) {
    expect Name.of("{c} {c}") is none
  }
}

test "any visible letter or number makes a name, even beside a joiner or an accent" {
  invisible = Set.of(chars_with("Default_Ignorable_Code_Point"))
  for c in chars_with(each("L", "N")).filter(c => not invisible.has(c)) {
    expect Name.of("{c}\u{301}\u{200c}") is not none
  }
}
