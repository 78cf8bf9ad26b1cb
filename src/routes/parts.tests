import server/scenarios { TestClient }
import ../shop { give_back, hire, open_repair, outcome, remove, sign_up, with_server, write_off }

// Walt has taken the crown out of Ann's watch.
fn with_removed_part(scene: fn(TestClient, TestClient, Str)) {
  with_server(() => {
    (ann, walt) = (sign_up("ann"), hire("walt"))
    repair = open_repair(walt, "ann")
    expect remove(walt, repair, "crown").int_at("number") == 1
    scene(ann, walt, repair)
  })
}

test "a removed part is held by the shop until it's returned" with scenarios {
  with_removed_part((ann, walt, repair) => {
    expect ann.get(repair).text_at("parts.0.description") == "crown"
    expect ann.get(repair).text_at("parts.0.status") == "held"
    expect remove(ann, repair, "dial").status() == 403 and give_back(ann, repair, 1).status() == 403
    expect give_back(walt, repair, 2).status() == 404

    expect give_back(walt, repair, 1).text_at("settled.by") == "walt"
    expect outcome(write_off(walt, repair, 1, "Lost.")) == "409 already_settled"
    expect ann.get(repair).text_at("parts.0.status") == "returned"
  })
}

test "a write-off needs an explanation, which the owner reads" with scenarios {
  with_removed_part((ann, walt, repair) => {
    expect walt.post("{repair}/parts/1/write-off", `{}`).status() == 400
    for blank in ["", " \n", "...", "\u{200b}", "\u{3164}"] {
      expect write_off(walt, repair, 1, blank).text_at("field") == "explanation"
    }

    expect write_off(walt, repair, 1, "It crumbled with rust.").status() == 200
    expect outcome(write_off(walt, repair, 1, "Another story.")) == "409 already_settled"
    expect ann.get(repair).text_at("parts.0.status") == "written_off"
    expect ann.get(repair).text_at("parts.0.explanation") == "It crumbled with rust."
  })
}
