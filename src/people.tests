import keys
import server/scenarios { anonymous }
import ./scenes { elder, with_server, with_token }

with scenarios
with Keys, keys.KeyChecks = scenes.test_keys()

test "the elder signs in by her token, and a stranger can't" {
  with_server(() => {
    expect elder().get("/me").body == `{"id":1,"name":"Elder","is_available":true}`
    expect anonymous().get("/me").status() == 401
    expect with_token("stranger", "a token that was never issued").get("/me").status() == 401
  })
}
