import keys
import sql
import server/scenarios
import server/test_db
import ./characters { chars_with }
import ./main
import ./scenes {
  Bank, admin, approvals_of, consent, enroll, permitted, try_change_holders, with_bank, with_server,
}

with scenarios
with Keys, keys.KeyChecks = scenes.server_keys()

test "staff record an account once, and find it by its number" {
  with_server(() => {
    ann = enroll("Ann", :customer)
    _ = scenes.open_account("1001", [ann])
    id = scenes.open_account("1002", [ann, ann])
    expect admin().get("/accounts").int_at("items.size") == 2
    expect admin().get("/accounts?number=1002").int_at("items.0.id") == id

    again = admin().post("/accounts", "\{\"number\":\"1001\",\"holder_ids\":[{ann.id}]}")
    expect again.status() == 409 and again.text_at("code") == "number_taken"
    expect ann.client.get("/accounts").status() == 403
  })
}

test "an account's holders have to be customers" {
  with_server(() => {
    expect admin().post("/accounts", `{"number":"1001","holder_ids":[]}`).status() == 400
    for id in [enroll("Acme", :provider).id, 1, 99] {
      expect admin().post("/accounts", "\{\"number\":\"1\",\"holder_ids\":[{id}]}").status() == 422
    }

    expect admin().get("/accounts").int_at("items.size") == 0
  })
}

test "sharing waits for a new holder's approval" {
  with_bank((Bank { ann, bo, acme, budget, own, .. }) => {
    consent(ann, budget, acme, [(own, [:balances, :transactions])])
    scenes.change_holders(own, joining: [bo])
    expect permitted(acme, budget).is_empty()

    consent(bo, budget, acme, [(own, [:balances])])
    expect permitted(acme, budget) == ["1 balances"]
  })
}

test "a holder who leaves loses that account from their consent, even if they come back" {
  with_bank((Bank { ann, bo, acme, budget, own, joint, .. }) => {
    consent(ann, budget, acme, [(own, [:balances]), (joint, [:balances])])
    consent(bo, budget, acme, [(joint, [:balances])])
    scenes.change_holders(joint, leaving: [ann])
    expect approvals_of(ann) == ["1 1 balances active"]
    expect permitted(acme, budget) == ["1 balances", "2 balances"]
    expect not ann.client.get("/overview").contains("1002")

    scenes.change_holders(joint, joining: [ann])
    expect permitted(acme, budget) == ["1 balances"]
  })
}

test "sharing doesn't start because the holder who hadn't approved leaves" {
  with_bank((Bank { ann, bo, acme, budget, joint, .. }) => {
    consent(ann, budget, acme, [(joint, [:balances, :transactions])])
    consent(bo, budget, acme, [(joint, [:balances])])
    scenes.change_holders(joint, leaving: [bo])
    expect permitted(acme, budget) == ["2 balances"]
    expect ann.client.get("/overview").json_at("items.1.pending.0.waiting_for")
      == `[{"id":2,"name":"Ann","suspended":"holder_left"}]`

    consent(ann, budget, acme, [(joint, [:balances, :transactions])])
    expect permitted(acme, budget) == ["2 balances", "2 transactions"]
  })
}

test "an account with no holders shares nothing, and its next holder inherits no consent" {
  with_bank((Bank { ann, bo, acme, budget, own, .. }) => {
    consent(ann, budget, acme, [(own, [:balances])])
    scenes.change_holders(own, leaving: [ann])
    expect acme.client.get("/apps/{budget}/permissions/{own}").json_at("data_types") == "[]"

    scenes.change_holders(own, joining: [bo])
    expect permitted(acme, budget).is_empty()
  })
}

test "a change of holders has to match the account" {
  with_bank((Bank { ann, bo, acme, own, .. }) => {
    expect try_change_holders(own, joining: [ann]).text_at("code") == "already_a_holder"
    expect try_change_holders(own, leaving: [bo]).text_at("code") == "not_a_holder"
    expect try_change_holders(own, joining: [bo], leaving: [bo]).status() == 409
    expect try_change_holders(own, joining: [acme]).status() == 422
    expect try_change_holders(own).status() == 400
    expect try_change_holders(99, joining: [bo]).status() == 404
    expect bo.client.post("/accounts/{own}/holders", "\{\"joining\":[{bo.id}]}").status() == 403
    expect admin().get("/accounts/{own}").int_at("holders.size") == 1
  })
}

test "an account can't be opened again under a number that only looks the same" {
  with_bank((Bank { ann, .. }) => {
    for number in ["1001 ", " 1001", "1001\u{a0}", "1001\u{200b}", "10\u{a0}01", "10\u{200b}01"] {
      refusal = scenes.try_open_account(number, [ann])
      expect refusal.status() == 400 and refusal.text_at("field") == "number"
    }

    taken = scenes.try_open_account("1001", [ann])
    expect taken.status() == 409 and taken.text_at("code") == "number_taken"
    expect admin().get("/accounts").int_at("items.size") == 2
    expect scenes.try_open_account("10 01", [ann]).status() == 201
  })
}

test "a stored number that would now be refused is still found, shared and changed" {
  old_rows: Sql = """
    insert into party (name, role) values ('Ann', 'customer');
    insert into account (number) values ('1001 ');
    insert into holder values (1, 2)
    """
  old_steps = scenes.migrations_before("alter table party add token_event_id")
  test_db.run(main.main, old_steps, inserts: [old_rows], () => {
    expect admin().get("/accounts?number=1001%20").body == `{"items":[{"id":1,"number":"1001 "}]}`
    expect admin().get("/accounts?number=1001").int_at("items.size") == 0

    ann = scenes.sign_in(2, "Ann")
    acme = enroll("Acme", :provider)
    budget = scenes.add_app(acme, "Budget", [:balances])
    consent(ann, budget, acme, [(1, [:balances])])
    expect permitted(acme, budget) == ["1 balances"]

    scenes.change_holders(1, joining: [enroll("Bo", :customer)], leaving: [ann])
    expect admin().get("/accounts/1").json_at("holders") == `[{"id":4,"name":"Bo"}]`
  })
}

fn is_accepted(number: Str) -> Bool {
  body = json.object().put("number", number).put("holder_ids", [2]).finish()
  json.try_decode<NewAccount>(body) is not none
}

// Unicode calls these symbols, letters or marks, but they're drawn as nothing.
const blanks = "\u{2800}\u{fffc}\u{13441}\u{13442}\u{16fe4}\u{1d159}"

test "no new number has a character that shows nothing, apart from a plain space inside it" {
  // The last has controls, and codes that have no agreed meaning.
  hidden = chars_with(each("White_Space", "Default_Ignorable_Code_Point", "C"))
  for c in hidden + blanks.char_list() {
    expect not is_accepted("{c}1001") and not is_accepted("1001{c}")
    expect is_accepted("10{c}01") == (c == ' ')
  }
}

test "any character that shows may be part of a number, even an accent" {
  hidden = Set.of(chars_with("Default_Ignorable_Code_Point") + blanks.char_list())
  for c in chars_with(each("L", "M", "N", "P", "S")).filter(c => not hidden.has(c)) {
    expect is_accepted("{c}1{c}  1{c}")
  }
}

expect is_accepted("1".repeat(200)) and not is_accepted("1".repeat(201)) and not is_accepted("")
