import keys
import server/scenarios { anonymous }
import ./scenes { admin, with_server, with_token }

with scenarios
with Keys, keys.KeyChecks = scenes.server_keys()

test "the admin adds a party, and a stranger can't" {
  with_server(() => {
    ann = `{"name":"Ann","role":"customer"}`
    expect anonymous().post("/parties", ann).status() == 401
    expect with_token("guess", "not the admin's token").post("/parties", ann).status() == 401
    expect admin().post("/parties", ann).body == `{"id":2,"name":"Ann","role":"customer"}`
  })
}

test "a party needs a readable name and a known role" {
  with_server(() => {
    for name in ["", "  ", `a\nb`, `a\u0000`, `Acme\u202e`, "x".repeat(201)] {
      expect admin().post("/parties", "\{\"name\":\"{name}\",\"role\":\"provider\"}").status()
        == 400
    }

    expect admin().post("/parties", `{"name":"Ann","role":"owner"}`).status() == 400
  })
}
