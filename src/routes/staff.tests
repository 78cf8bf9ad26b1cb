import tasks
import server/scenarios
import ../shop { hire, manager, open_repair, sign_up, with_server }

test "only the manager appoints and dismisses watchmakers" with scenarios {
  with_server(() => {
    (ann, walt) = (sign_up("ann"), hire("walt"))
    for client in [ann, walt] {
      expect client.put("/watchmakers/ann", "").status() == 403
      expect client.delete("/watchmakers/walt").status() == 403
    }

    expect manager().put("/watchmakers/nobody", "").status() == 404
    expect manager().delete("/watchmakers/meg").status() == 403
    expect manager().put("/watchmakers/meg", "").status() == 403
  })
}

test "only a manager lists the staff, and finds whoever the last one appointed" with scenarios {
  with_server(() => {
    (meg, walt, ann, _) = (manager(), hire("walt"), sign_up("ann"), sign_up("bo"))
    expect shop.staff(meg) == [("meg", 2), ("walt", 1)]
    for client in [walt, ann] { expect client.get("/watchmakers").status() == 403 }
    expect scenarios.anonymous().get("/watchmakers").status() == 401

    expect shop.appoint(meg, "bo").status() == 204
    nora = shop.start_as("nora")
    expect shop.dismiss(nora, "meg").status() == 204
    expect shop.staff(nora) == [("bo", 1), ("nora", 3), ("walt", 1)]
    expect meg.get("/watchmakers").status() == 403
  })
}

test "a dismissed watchmaker loses the shop's repairs at once, and keeps their own" with scenarios {
  with_server(() => {
    (_, walt) = (sign_up("ann"), hire("walt"))
    (anns, walts) = (open_repair(walt, "ann"), open_repair(walt, "walt"))
    expect manager().delete("/watchmakers/walt").status() == 204
    expect walt.get(anns).status() == 404 and walt.get(walts).status() == 200
    expect walt.post("/repairs", `{"customer":"ann","watch":"Omega"}`).status() == 403
  })
}

test "a dismissed watchmaker can't get an old reply by repeating its request" with scenarios {
  with_server(() => {
    (ann, walt) = (sign_up("ann"), hire("walt"))
    repair = open_repair(walt, "ann")
    retrying = walt.with_header("idempotency-key", "remove")
    expect shop.remove(retrying, repair, "crown").status() == 201
    expect manager().delete("/watchmakers/walt").status() == 204
    expect shop.remove(retrying, repair, "crown").status() == 403
    expect ann.get(repair).int_at("parts.size") == 1
  })
}

test "an entry that races with its watchmaker's dismissal is saved or refused whole"
    with scenarios {
  with_server(() => {
    (ann, walt, meg) = (sign_up("ann"), hire("walt"), manager())
    repair = open_repair(walt, "ann")
    (dismissal, removal) = simulate(only: [], () => {
      tasks.all(
        () => meg.delete("/watchmakers/walt").status(),
        () => shop.remove(walt, repair, "crown").status(),
      )
    })

    expect dismissal == 204
    expect (removal, ann.get(repair).int_at("parts.size")) is (201, 1) | (403, 0)
  })
}
