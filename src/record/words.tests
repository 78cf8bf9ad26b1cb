import json
import server/scenarios
import ../shop

// The letters that Unicode names as a FILLER or a BLANK, and some characters that aren't letters.
const blanks: List<Text> = [
  "\u{115f}",
  "\u{1160}",
  "\u{3164}",
  "\u{ffa0}",
  "\u{13441}",
  "\u{13442}",
  " ",
  "\n",
  "\u{a0}",
  "\u{200b}",
  "\u{2800}",
  "\u{fe0f}",
]

test "no route takes blanks alone for a name or an explanation, and each takes words among them"
    with scenarios {
  shop.with_server(() => {
    (ann, meg) = (shop.sign_up("ann"), shop.manager())
    for blank in blanks + [blanks.join("")] {
      repair = shop.open_repair(meg, "ann")
      _ = (shop.quote(meg, repair, [("clean", 1)]), shop.accept(ann, repair, 1))
      _ = (shop.charge(meg, repair, "clean", 1), shop.remove(meg, repair, "crown"))
      _ = shop.pay(meg, repair, 1)
      closed = List.filled_by(2, _ => shop.open_repair(meg, "ann"))
      for path in closed { _ = shop.close(meg, path) }
      for (text, is_taken) in [(blank, false), ("{blank}Rust{blank}", true)] {
        statuses = [
          meg.post("/repairs", json.object().put("customer", "ann").put("watch", text).finish()),
          shop.quote(meg, repair, [("clean", 1), (text, 1)]),
          shop.remove(meg, repair, text),
          shop.void(meg, repair, 1, text),
          shop.write_off(meg, repair, 1, text),
          shop.void_payment(meg, repair, 1, text),
          shop.hand_over(meg, closed[0], to: text),
          shop.hand_over(meg, closed[1], why: text),
        ].map(reply => reply.status())
        expect statuses
          == if is_taken { [201, 201, 201, 200, 200, 200, 201, 201] } else { [400; 8] }
      }
    }
  })
}

test "nothing that Unicode calls invisible or unprintable is readable" {
  for code in 0..0x11_0000 {
    char = Char.of(u32(code)) else continue
    if unicode.is_default_ignorable(char) or not unicode.is_printable(char) {
      expect not is_fit_for_store("{char}")
    }
  }
}
