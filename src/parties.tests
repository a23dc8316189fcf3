import keys
import server/scenarios { anonymous }
import ./characters { chars_with }
import ./scenes { enroll, admin, with_server, with_token }

with scenarios
with Keys, keys.KeyChecks = scenes.server_keys()

test "the admin adds a party, and a stranger can't" {
  with_server(() => {
    ann = `{"name":"Ann","role":"customer"}`
    expect anonymous().post("/parties", ann).status() == 401
    expect with_token("guess", "not the admin's token").post("/parties", ann).status() == 401
    expect admin().post("/parties", ann).body == `{"id":2,"name":"Ann","role":"customer"}`
  })
}

test "a party needs a readable name and a known role" {
  with_server(() => {
    for name in ["", "  ", `a\nb`, `a\u0000`, `Acme\u202e`, "x".repeat(201)] {
      expect admin().post("/parties", "\{\"name\":\"{name}\",\"role\":\"provider\"}").status()
        == 400
    }

    expect admin().post("/parties", `{"name":"Ann","role":"owner"}`).status() == 400
  })
}

test "only staff list parties and hand out tokens" {
  with_server(() => {
    for role in [access.Role.customer, :provider] {
      party = enroll("outsider", role)
      expect party.client.get("/parties").status() == 403
      expect party.client.post("/parties", `{"name":"Me","role":"staff"}`).status() == 403
      expect party.client.post("/parties/{party.id}/token", "").status() == 403
      expect party.client.delete("/parties/{party.id}/token").status() == 403
    }

    expect enroll("clerk", :staff).client.get("/parties").int_at("items.size") == 4
  })
}

test "a token ends when it's replaced or revoked" {
  with_server(() => {
    clerk = enroll("clerk", :staff)
    renewed = with_token("clerk", admin().post("/parties/{clerk.id}/token", "").text_at("token"))
    expect clerk.client.get("/parties").status() == 401
    expect renewed.get("/parties").status() == 200

    expect admin().delete("/parties/{clerk.id}/token").status() == 204
    expect renewed.get("/parties").status() == 401
    expect admin().post("/parties/99/token", "").status() == 404
  })
}

test "nobody is issued a token for the admin" {
  with_server(() => {
    expect enroll("clerk", :staff).client.post("/parties/1/token", "").status() == 409
  })
}

test "no name is made only of characters that show nothing by themselves" {
  // The last three are accents and the like, and controls and codes that have no agreed meaning.
  for c in chars_with(each("White_Space", "Default_Ignorable_Code_Point", "Mn", "Me", "C")) {
    expect Name.of("{c} {c}") is none
  }
}

test "any visible letter or number makes a name, even beside a joiner or an accent" {
  invisible = Set.of(chars_with("Default_Ignorable_Code_Point"))
  for c in chars_with(each("L", "N")).filter(c => not invisible.has(c)) {
    expect Name.of("{c}\u{301}\u{200c}") is not none
  }
}
