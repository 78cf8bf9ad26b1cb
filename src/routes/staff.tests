import server/scenarios
import ../shop { hire, manager, open_repair, sign_up, with_server }

test "only the manager appoints and dismisses watchmakers" with scenarios {
  with_server(() => {
    (ann, walt) = (sign_up("ann"), hire("walt"))
    for client in [ann, walt] {
      expect client.put("/watchmakers/ann", "").status() == 403
      expect client.delete("/watchmakers/walt").status() == 403
    }

    expect manager().put("/watchmakers/nobody", "").status() == 404
    expect manager().delete("/watchmakers/meg").status() == 403
  })
}

test "a dismissed watchmaker loses the shop's repairs at once, and keeps their own" with scenarios {
  with_server(() => {
    (_, walt) = (sign_up("ann"), hire("walt"))
    (anns, walts) = (open_repair(walt, "ann"), open_repair(walt, "walt"))
    expect manager().delete("/watchmakers/walt").status() == 204
    expect walt.get(anns).status() == 404 and walt.get(walts).status() == 200
    expect walt.post("/repairs", `{"customer":"ann","watch":"Omega"}`).status() == 403
  })
}
