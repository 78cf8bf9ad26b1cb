import server/scenarios { anonymous }
import ../shop { outcome, with_server }

test "nobody can sign up under an email address, which may be someone else's" with scenarios {
  with_server(() => {
    login = `{"name":"ann@example.com","password":"a long password"}`
    expect outcome(anonymous().post("/join", login)) == "400 bad_name"
    expect anonymous().post("/login", login).status() == 401
  })
}
