import server/scenarios { anonymous, day, hour, move_clock }
import ../shop { outcome, sign_up, with_server }

test "nobody can sign up under an email address, which may be someone else's" with scenarios {
  with_server(() => {
    login = `{"name":"ann@example.com","password":"a long password"}`
    expect outcome(anonymous().post("/join", login)) == "400 bad_name"
    expect anonymous().post("/login", login).status() == 401
  })
}

test "a new password takes the old one, and ends the old tokens" with scenarios {
  with_server(() => {
    ann = sign_up("ann")
    guess = `{"old_password":"a wild guess","new_password":"a longer password"}`
    expect outcome(ann.post("/password", guess)) == "403 bad_password"

    changed = ann.post("/password", guess.replace("a wild guess", "ann password"))
    expect ann.get("/repairs").status() == 401
    expect anonymous().with_login(changed).get("/repairs").status() == 200
  })
}

test "a token lasts 30 days, however much it's used" with scenarios {
  with_server(() => {
    (busy, idle) = (sign_up("ann"), sign_up("bo"))
    for _ in 0..30 {
      move_clock(day - hour / 30)
      expect busy.get("/repairs").status() == 200
    }

    expect idle.get("/repairs").status() == 200
    move_clock(hour * 2)
    expect busy.get("/repairs").status() == 401 and idle.get("/repairs").status() == 401
  })
}
