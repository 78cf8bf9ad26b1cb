// Runs generated steps on both the server and a plain model of the shop, which is written from
// SPEC.md and NOTES.md and calls none of the server's code.
import json { Json }
import server/scenarios { Reply, TestClient, checkpoint, kill, minute, move_clock, start }
import ./shop

type Item = clean | spring
type Price = Int where 0 <= it <= 3
type Position = Int where 0 <= it <= 1
type Disposal = returned | kept | written_off
type Sum = Int where 1 <= it <= 4
type Way = cash | card | transfer | other
type Ending = completed | canceled | abandoned

// Each owns a repair. Walt starts as a watchmaker, and the manager, who at first is Meg, always is
// one.
type Member = ann | bo | walt

// The member whose repair starts on the bench owns a second one too.
type Target = second | first_of(Member)

// Those up to `close` are taken on the repair that was last turned to.
type Step =
  | quote(clean: Price?, spring: Price?)
  | answer(is_yes: Bool, from_newest: Position)
  | charge(Item, Price)
  | void(Position)
  | remove
  | consent(Position, Bool)
  | settle(Position, Disposal)
  | pay(is_refund: Bool, cents: Sum, way: Way)
  | void_payment(Position)
  | move_credit(Target)
  | hand_over(is_explained: Bool)
  | close(Ending)
  | crash
  | turn_to(Member)
  | turn_to_second
  | hand_to(Member)
  | appoint(Member)
  | dismiss(Member)
  | replace_manager

type Steps = List<Step> where it.size <= 36

// The model is the record as a client reads it, so that all of a reply can be compared.
data Record is Json {
  id: Text,
  customer: Text,
  watch: Text,
  status: Text,
  opened: Signed,
  bill_cents: Int,
  paid_cents: Int,
  balance_cents: Int,
  closed: Ended? = none,
  handover: Gone? = none,
  agreed_estimate: Int? = none,
  estimates: List<Offer> = [],
  work: List<Charge> = [],
  parts: List<Removed> = [],
  payments: List<Money> = [],
}

data Signed { by: Text, at: Moment }
data Ended { outcome: Text, note: Text, recorded: Signed }
data Gone { collected_by: Text, explanation: Text?, balance_cents: Int, recorded: Signed }
data Priced is Json { item: Text, kind: Text, price_cents: Int }

data Offer {
  number: Int,
  status: Text,
  lines: List<Priced>,
  total_cents: Int,
  note: Text,
  written: Signed,
  answered: Signed? = none,
}

data Charge {
  number: Int,
  item: Text,
  charge_cents: Int,
  note: Text,
  recorded: Signed,
  voided: Voided? = none,
}

data Voided { explanation: Text, recorded: Signed }

data Removed {
  number: Int,
  description: Text,
  status: Text,
  explanation: Text? = none,
  removed: Signed,
  consent: Word? = none,
  settled: Signed? = none,
}

data Word { shop_may_keep: Bool, given: Signed }

data Money {
  number: Int,
  kind: Text,
  amount_cents: Int,
  method: Text,
  note: Text,
  recorded: Signed,
  voided: Voided? = none,
}

fn kind_of(is_refund: Bool) -> Text {
  if is_refund { "refund" } else { "payment" }
}

fn fits(charges: [Charge], lines: [Priced]) -> Bool {
  var left = Map.of(lines, line => (line.item, line.price_cents))
  for charge in charges.filter(charge => charge.voided is none) {
    edit room = left.get(charge.item) else return false
    room -= charge.charge_cents
  }

  left.all((_, room) => room >= 0)
}

fn lines_of(clean: Price?, spring: Price?) -> List<Priced> {
  var lines = List<Priced>()
  if clean is some(price_cents) {
    lines.push(Priced { item: "clean", kind: "task", price_cents })
  }

  if spring is some(price_cents) {
    lines.push(Priced { item: "spring", kind: "part", price_cents })
  }

  lines
}

// Returns whether the step is allowed. `words` is its note, explanation or description.
fn Record.apply(edit self, step: Step, words: Str, signed: Signed, is_manager: Bool) -> Bool {
  goes_on_after_closing =
    step is :pay(_, _, _) | :void_payment(_) | :hand_over(_) or (is_manager and step is :void(_))
  if @closed is not none and not goes_on_after_closing { return false }

  match step {
    :quote(clean, spring) => {
      lines = lines_of(clean, spring)
      if lines.is_empty() or not fits(@work, lines) { return false }
      (number, total_cents) = (@estimates.size + 1, lines.sum(line => line.price_cents))
      @estimates.push(Offer {
        number,
        status: "",
        lines,
        total_cents,
        note: words,
        written: signed,
      })
    }
    :answer(is_yes, from_newest) => {
      edit offer = @estimates.last() else return false
      if from_newest > 0 or offer.answered is not none { return false }
      if is_yes and not fits(@work, offer.lines) { return false }
      offer.answered = signed
      offer.status = if is_yes { "accepted" } else { "declined" }
      if is_yes { @agreed_estimate = offer.number }
    }
    :charge(item, charge_cents) => {
      agreed = @estimates[(@agreed_estimate else return false) - 1]
      number = @work.size + 1
      work =
        @work + [Charge { number, item: item.name, charge_cents, note: words, recorded: signed }]
      if not fits(work, agreed.lines) { return false }
      @work = work
      @bill_cents += charge_cents
    }
    :void(at) => {
      if at >= @work.size or @work[at].voided is not none { return false }
      @work[at].voided = Voided { explanation: words, recorded: signed }
      @bill_cents -= @work[at].charge_cents
    }
    :remove => {
      number = @parts.size + 1
      @parts.push(Removed { number, description: words, status: "held", removed: signed })
    }
    :consent(at, shop_may_keep) => {
      if at >= @parts.size or @parts[at].status != "held" { return false }
      @parts[at].consent = Word { shop_may_keep, given: signed }
    }
    :settle(at, disposal) => {
      if at >= @parts.size or @parts[at].status != "held" { return false }
      if disposal is :kept and @parts[at].consent?.shop_may_keep != true { return false }
      @parts[at].status = disposal.name
      @parts[at].settled = signed
      if disposal is :written_off { @parts[at].explanation = words }
    }
    :pay(is_refund, cents, way) => return @pay(is_refund, cents, way, words, signed)
    :void_payment(at) => return @void_payment(at, words, signed)
    :hand_over(is_explained) => {
      if @status == "open" or @handover is not none { return false }
      if @balance_cents > 0 and not (is_manager and is_explained) { return false }
      explanation: Text? = if is_explained { words } else { none }
      @handover = Gone {
        collected_by: "Ann",
        explanation,
        balance_cents: @balance_cents,
        recorded: signed,
      }
    }
    :close(ending) => {
      if @parts.any(part => part.status == "held") { return false }
      @status = "closed"
      @closed = Ended { outcome: ending.name, note: words, recorded: signed }
    }
    else => panic("that step isn't about a repair")
  }

  @balance_cents = @bill_cents - @paid_cents
  for at in 0..@estimates.size {
    if @estimates[at].answered is none { @estimates[at].status = @unanswered_status(at) }
  }

  true
}

fn Record.pay(
  edit self,
  is_refund: Bool,
  amount_cents: Int,
  way: Way,
  words: Str,
  signed: Signed,
) -> Bool {
  agreed = @estimates.last_where(offer => offer.status == "accepted")?.total_cents else 0
  limit = if @status == "open" { agreed } else { @bill_cents }
  room = if is_refund { @paid_cents } else { limit - @paid_cents }
  if amount_cents > room { return false }
  (number, kind) = (@payments.size + 1, kind_of(is_refund))
  @payments.push(Money {
    number,
    kind,
    amount_cents,
    method: way.name,
    note: words,
    recorded: signed,
  })

  @paid_cents += if is_refund { -amount_cents } else { amount_cents }
  @balance_cents = @bill_cents - @paid_cents
  true
}

fn Record.void_payment(edit self, at: Int, words: Str, signed: Signed) -> Bool {
  edit entry = @payments.get(at) else return false
  change = if entry.kind == "refund" { entry.amount_cents } else { -entry.amount_cents }
  if entry.voided is not none or @paid_cents + change < 0 { return false }
  entry.voided = Voided { explanation: words, recorded: signed }
  @paid_cents += change
  @balance_cents = @bill_cents - @paid_cents
  true
}

// Returns the refusal's code, if there is one. A move is a refund and a payment, so it's under
// their limits.
fn Record.move_credit(edit self, edit other: Record, signed: Signed) -> Text? {
  if @status == "open" { return "not_closed" }
  if @balance_cents >= 0 { return "no_credit" }
  if other.customer != @customer { return "different_owner" }
  cents = -@balance_cents
  if not other.pay(false, cents, :other, "Moved from repair {@id}", signed) { return "overpayment" }
  is_refunded = @pay(true, cents, :other, "Moved to repair {other.id}", signed)
  expect is_refunded
  none
}

fn Record.unanswered_status(self, at: Int) -> Text {
  if at < @estimates.size - 1 { return "superseded" }
  if @closed is not none { return "lapsed" }
  if fits(@work, @estimates[at].lines) { "awaiting_answer" } else { "outdated" }
}

// What a list shows of it.
fn Record.summary(self) -> Record {
  Record { ..self, agreed_estimate: none, estimates: [], work: [], parts: [], payments: [] }
}

fn Record.path(self) -> Text { "/repairs/{@id}" }

fn send(client: TestClient, record: Record, step: Step, words: Str) -> Reply {
  (repair, newest) = (record.path(), record.estimates.size)
  noted = json.object().put("note", words)
  match step {
    :quote(clean, spring) => {
      client.post("{repair}/estimates", noted.put("lines", lines_of(clean, spring)).finish())
    }
    :answer(true, from_newest) => shop.accept(client, repair, newest - from_newest)
    :answer(false, from_newest) => shop.decline(client, repair, newest - from_newest)
    :charge(item, cents) => {
      client.post("{repair}/work", noted.put("item", item.name).put("charge_cents", cents).finish())
    }
    :void(at) => shop.void(client, repair, at + 1, words)
    :remove => shop.remove(client, repair, words)
    :consent(at, may_keep) => shop.consent(client, repair, at + 1, may_keep)
    :settle(at, :returned) => shop.give_back(client, repair, at + 1)
    :settle(at, :kept) => shop.keep(client, repair, at + 1)
    :settle(at, :written_off) => shop.write_off(client, repair, at + 1, words)
    :pay(is_refund, cents, way) => {
      body =
        noted.put("kind", kind_of(is_refund)).put("amount_cents", cents).put("method", way.name)
      client.post("{repair}/payments", body.finish())
    }
    :void_payment(at) => shop.void_payment(client, repair, at + 1, words)
    :hand_over(is_explained) =>
      shop.hand_over(client, repair, if is_explained { words } else { none })
    :close(ending) => client.post("{repair}/close", noted.put("outcome", ending.name).finish())
    else => panic("that step isn't about a repair")
  }
}

// Where the reply to a step has that step's stamp.
table stamp_in_reply(step: Step) -> Str {
  :quote(_, _)     => "written"
  :answer(_, _)    => "answered"
  :charge(_, _)    => "recorded"
  :void(_)         => "voided.recorded"
  :remove          => "removed"
  :consent(_, _)   => "consent.given"
  :settle(_, _)    => "settled"
  :pay(_, _, _)    => "recorded"
  :void_payment(_) => "voided.recorded"
  :hand_over(_)    => "recorded"
  else             => "closed.recorded"
}

// Returns the entry that a step made or changed, as JSON. A closing changes the repair as a whole.
fn entry_in(seen: Reply, record: Record, step: Step) -> Text? {
  match step {
    :quote(_, _) | :answer(_, _) => seen.json_at("estimates.{record.estimates.size - 1}")
    :charge(_, _) => seen.json_at("work.{record.work.size - 1}")
    :void(at) => seen.json_at("work.{at}")
    :remove => seen.json_at("parts.{record.parts.size - 1}")
    :consent(at, _) | :settle(at, _) => seen.json_at("parts.{at}")
    :pay(_, _, _) => seen.json_at("payments.{record.payments.size - 1}")
    :void_payment(at) => seen.json_at("payments.{at}")
    :hand_over(_) => seen.json_at("handover")
    else => none
  }
}

// Returns the stamp that the client's request should have, and its reply. Only the server has the
// exact time, which has to fall within the request. `find_time` returns it as JSON.
fn timed(
  client: TestClient,
  request: fn() -> Reply,
  find_time: fn(Reply) -> Text,
) -> (Signed, Reply) {
  move_clock(minute)
  sent = Moment.from_ms(checkpoint().at)
  reply = request()
  answered = Moment.from_ms(checkpoint().at)
  at = if reply.status() < 300 { json.decode<Moment>(find_time(reply)) } else { sent }
  expect sent <= at <= answered
  (Signed { by: client.name, at }, reply)
}

fn open(watchmaker: TestClient, customer: Str) -> Record {
  watch = "{customer}'s Omega"
  body = json.object().put("customer", customer).put("watch", watch).finish()
  (opened, reply) =
    timed(watchmaker, () => watchmaker.post("/repairs", body), it => it.json_at("opened.at"))
  record = Record {
    id: reply.text_at("id"),
    customer,
    watch,
    status: "open",
    opened,
    bill_cents: 0,
    paid_cents: 0,
    balance_cents: 0,
  }

  expect json.decode_strict<Record>(reply.body) == record
  record
}

// Takes the step on the server and in the model, and compares the reply.
fn take_step(client: TestClient, edit record: Record, step: Step, words: Str, is_manager: Bool) {
  (signed, reply) = timed(
    client,
    () => send(client, record, step, words),
    it => it.json_at("{stamp_in_reply(step)}.at"),
  )
  is_allowed = record.apply(step, words, signed, is_manager)
  expect reply.status() < 500 and (reply.status() < 300) == is_allowed
  if not is_allowed { return }

  match entry_in(client.get(record.path()), record, step) {
    some(entry) => expect reply.body == entry
    none => expect json.decode_strict<Record>(reply.body) == record.summary()
  }
}

// One entry of a move, by the positions of its repair and of its payment or refund.
type Half { record: Int, at: Int }

type Shop {
  clients: List<TestClient>,  // each Member's, and then each manager's, in order
  records: List<Record>,      // each Member's, and then the second one
  watchmakers: Set<Text>,
  bench: Int,  // the position of the repair that's on the bench
  moves: List<List<Half>> = [],
  worker: Member = :walt,  // who takes the shop's steps, unless the manager has to
}

fn Shop.manager(self) -> TestClient { @clients[@clients.size - 1] }

fn Shop.owner(self) -> TestClient {
  @clients.first_where(client => client.name == @records[@bench].customer) else panic("no owner")
}

fn Shop.watchmaker(self) -> TestClient {
  if @watchmakers.has(@worker.name) { @clients[Int(@worker)] } else { @manager() }
}

// Everyone who mustn't take a step on the repair tries to, before someone who may.
fn Shop.work_on_repair(edit self, step: Step, words: Str) {
  is_owners = step is :answer(_, _) | :consent(_, _)
  for client in @clients {
    is_watchmaker = @watchmakers.has(client.name)
    if (if is_owners { client.name == @owner().name } else { is_watchmaker }) { continue }

    status = send(client, @records[@bench], step, words).status()
    match (is_owners, is_watchmaker) {
      (true, true) => expect status is 403 | 404 | 409
      (true, false) => expect status == 404
      (false, _) => expect status == 403
    }
  }

  client = if is_owners { @owner() } else { @watchmaker() }
  if step is :void_payment(at) {
    named = Half { record: @bench, at }
    if @moves.first_where(halves => halves.has(named)) is some(halves) {
      return @undo_move(client, halves, at, words)
    }
  }

  is_manager = client.name == @manager().name
  take_step(client, edit @records[@bench], step, words, is_manager)
}

// Voids the entry at `at` on the bench, which is one of these two.
fn Shop.undo_move(edit self, client: TestClient, halves: [Half], at: Int, words: Str) {
  path = @records[@bench].path()
  (signed, reply) = timed(
    client,
    () => shop.void_payment(client, path, at + 1, words),
    it => it.json_at("voided.recorded.at"),
  )
  var records = copy @records
  for half in halves {
    if not records[half.record].void_payment(half.at, words, signed) {
      is_voided = @records[@bench].payments[at].voided is not none
      expect shop.outcome(reply) == if is_voided { "409 already_voided" } else { "409 over_refund" }
      return
    }
  }

  expect reply.status() == 200 and reply.body == client.get(path).json_at("payments.{at}")
  @records = records
}

fn Shop.move_credit(edit self, to_at: Int) {
  var from = copy @records[@bench], to = copy @records[to_at]
  for client in @clients.filter(client => not @watchmakers.has(client.name)) {
    expect shop.move_credit(client, from.path(), to.path()).status() == 403
  }

  // This reply has no stamp, so the exact time comes from the new refund.
  client = @watchmaker()
  (signed, reply) = timed(
    client,
    () => shop.move_credit(client, from.path(), to.path()),
    _ => client.get(from.path()).json_at("payments.{from.payments.size}.recorded.at"),
  )

  if to_at == @bench {
    expect reply.status() == 400
    return
  }

  credit = -from.balance_cents
  match from.move_credit(edit to, signed) {
    some(code) => expect shop.outcome(reply) == "409 {code}"
    none => {
      expect reply.status() == 201 and reply.int_at("amount_cents") == credit
      @moves.push([
        Half { record: @bench, at: from.payments.size - 1 },
        Half { record: to_at, at: to.payments.size - 1 },
      ])
    }
  }

  @records[@bench] = from
  @records[to_at] = to
}

fn Shop.take(edit self, step: Step, words: Str) {
  match step {
    :crash => {
      kill()
      start([])
    }
    :move_credit(:first_of(member)) => @move_credit(Int(member))
    :move_credit(:second) => @move_credit(@records.size - 1)
    :turn_to(member) => @bench = Int(member)
    :turn_to_second => @bench = @records.size - 1
    :hand_to(member) => @worker = member
    :appoint(member) => {
      expect @manager().put("/watchmakers/{member}", "").status() == 204
      @watchmakers.add(member.name)
    }
    :dismiss(member) => {
      expect @manager().delete("/watchmakers/{member}").status() == 204
      @watchmakers.retain(name => name != member.name)
    }
    :replace_manager => {
      leaver = copy @manager().name
      successor = shop.start_as("manager{@clients.size}")
      expect shop.dismiss(successor, leaver).status() == 204
      @watchmakers.retain(name => name != leaver)
      @watchmakers.add(successor.name)
      @clients.push(successor)
    }
    else => @work_on_repair(step, words)
  }
}

data Listing is Json { repairs: List<Record>, next: Text? }

// Everyone reads every repair, and their list of them.
fn Shop.compare(self) {
  for client in @clients {
    var listed = List<Record>()
    for _, record in reverse @records {
      seen = client.get(record.path())
      if record.customer == client.name or @watchmakers.has(client.name) {
        expect json.decode_strict<Record>(seen.body) == record
        listed.push(record.summary())
      } else {
        expect seen.status() == 404
      }
    }

    expect json.decode_strict<Listing>(client.get("/repairs").body)
      == Listing { repairs: listed, next: none }
  }
}

fn Record.waits_for(self, what: Str) -> Bool {
  match what {
    "collection" => @status == "closed" and @handover is none
    "payment" => @status == "closed" and @balance_cents > 0
    "refund" => @status == "closed" and @balance_cents < 0
    else => true
  }
}

// The manager and the owner of the repair on the bench read each list of what's waiting, both for
// everyone and for Ann.
fn Shop.compare_filters(self) {
  for client in [@manager(), @owner()] {
    visible = @records.reversed().filter(record => {
      record.customer == client.name or @watchmakers.has(client.name)
    })

    for waiting in ["", "collection", "payment", "refund"] {
      for customer in ["", "ann"] {
        expected = visible.filter(record => {
          record.waits_for(waiting) and (customer == "" or record.customer == customer)
        })

        expect shop.listed(client, "waiting={waiting}&customer={customer}")
          == expected.map(record => record.path())
      }
    }
  }
}

fn play(owner: Member, steps: [Step]) {
  shop.with_server(() => {
    walt = shop.hire("walt")
    clients: List<TestClient> = [shop.sign_up("ann"), shop.sign_up("bo"), walt, shop.manager()]
    records = Member.all.map(member => open(walt, member.name)) + [open(walt, owner.name)]
    var model = Shop { clients, records, watchmakers: Set.of(["walt", "meg"]), bench: Int(owner) }
    for at, step in steps {
      model.take(step, "Step {at}")
      model.compare()
      model.compare_filters()
    }
  })
}

// Random steps seldom get far before one closes the repair, so a run may begin with these.
const under_way: List<Step> = [
  :quote(3, 2),
  :answer(true, 0),
  :charge(:clean, 1),
  :remove,
  :quote(2, 1),
]

test "the server agrees with a plain model" (owner: Member, is_under_way: Bool, steps: Steps)
    with scenarios {
  set_time_limit(120s)
  play(owner, under_way.first_items(if is_under_way { under_way.size } else { 0 }) + steps)
}

// These go on from `under_way`, through every status of an estimate and of a part.
const to_the_end: List<Step> = [
  :charge(:spring, 2),
  :answer(true, 0),
  :void(1),
  :answer(false, 0),
  :quote(1, none),
  :quote(3, 3),
  :answer(true, 1),
  :answer(true, 0),
  :quote(3, none),
  :remove,
  :consent(0, true),
  :consent(0, false),
  :settle(0, :kept),
  :consent(1, true),
  :close(:canceled),
  :settle(1, :kept),
]

test "it agrees through a whole repair, even a watchmaker's own" with scenarios {
  disposal = each(Disposal.returned, :written_off)
  ending: List<Step> = [:settle(0, disposal), :close(:abandoned), :crash, :remove]
  play(each(Member.ann, :walt), under_way + to_the_end + ending)
}

test "it agrees as a repair changes hands, and its owner joins and leaves the shop" with scenarios {
  steps: List<Step> = [
    :appoint(:bo),
    :hand_to(:bo),
    :void(0),
    :dismiss(:walt),
    :answer(true, 0),
    :charge(:spring, 1),
    :turn_to(:bo),
    :remove,
    :consent(0, true),
    :dismiss(:bo),
    :settle(0, :kept),
  ]

  play(:walt, under_way + steps)
}

test "it agrees through a whole repair whose managers are replaced" with scenarios {
  takeover: List<Step> = [:dismiss(:walt), :replace_manager]
  ending: List<Step> = [:replace_manager, :settle(0, :written_off), :close(:completed)]
  play(:ann, under_way + takeover + to_the_end + ending)
}

// These go on from `under_way`, through each limit on money before and after closing.
const settling_up: List<Step> = [
  :pay(false, 4, :card),
  :pay(false, 2, :cash),
  :answer(true, 0),
  :pay(false, 1, :cash),
  :settle(0, :returned),
  :close(:completed),
  :pay(true, 4, :transfer),
  :pay(true, 1, :cash),
  :pay(false, 2, :other),
  :pay(false, 1, :other),
  :void_payment(0),
  :void_payment(1),
  :void_payment(1),
  :void_payment(0),
  :hand_over(false),
  :hand_over(true),
  :crash,
]

test "it agrees as a repair is paid for and collected, even a watchmaker's own" with scenarios {
  play(each(Member.ann, :walt), under_way + settling_up)
}

// These go on from `under_way` to a closed repair with 2 owing.
const to_the_counter: List<Step> = [
  :charge(:spring, 2),
  :pay(false, 1, :card),
  :settle(0, :returned),
  :close(:completed),
]

test "it agrees when a watch leaves with money owing, which is paid later" with scenarios {
  tries: List<Step> = [:hand_over(true), :dismiss(:walt), :hand_over(false), :hand_over(true)]
  play(:ann, under_way + to_the_counter + tries + [:pay(false, 2, :transfer)])
}

test "it agrees as a closed bill is lowered, before and after the handover" with scenarios {
  by_walt: List<Step> = [:void(1), :dismiss(:walt)]
  by_meg: List<Step> = [
    :void(1),
    :void(1),
    :charge(:spring, 1),
    :hand_over(false),
    :void(0),
    :crash,
  ]
  play(
    each(Member.ann, :walt),
    under_way + to_the_counter + by_walt + by_meg + [:pay(true, 1, :cash)],
  )
}

// Random steps seldom close a repair that has a bill, so these begin with one.
test "it agrees on whatever follows a closing" (owner: Member, is_with_manager: Bool, steps: Steps)
    with scenarios {
  set_time_limit(120s)
  worker: Step = if is_with_manager { :dismiss(:walt) } else { :hand_to(:walt) }
  play(owner, under_way + to_the_counter + [worker] + steps)
}

// These go on from `under_way` to a closed repair with a refund of 2 due. Its owner has accepted an
// estimate of 3 for their second one.
const in_credit: List<Step> = [
  :pay(false, 3, :card),
  :settle(0, :returned),
  :close(:canceled),
  :turn_to_second,
  :quote(3, none),
  :answer(true, 0),
]

test "it agrees as a credit goes to a second repair and comes back, even a watchmaker's own"
    with scenarios {
  owner = each(Member.ann, :walt)
  steps: List<Step> = [
    :move_credit(:first_of(owner)),
    :turn_to(owner),
    :move_credit(:first_of(owner)),
    :move_credit(:first_of(:bo)),
    :move_credit(:second),
    :crash,
    :move_credit(:second),
    :void_payment(1),
    :turn_to_second,
    :void_payment(0),
    :pay(false, 2, :cash),
    :turn_to(owner),
    :move_credit(:second),
    :pay(true, 3, :cash),
    :turn_to_second,
    :charge(:clean, 1),
    :close(:completed),
    :move_credit(:first_of(owner)),
  ]

  play(owner, under_way + in_credit + steps)
}

type FewSteps = List<Step> where it.size <= 8

// Random steps seldom leave a credit, so these begin with one, and try to move it after each step.
test "it agrees on whether a credit can be moved" (owner: Member, steps: FewSteps) with scenarios {
  set_time_limit(120s)
  var tries: List<Step> = []
  for at, step in steps {
    bench: Step = if at % 2 == 0 { :turn_to_second } else { :turn_to(owner) }
    tries += [bench, step, :turn_to(owner), :move_credit(:second)]
  }

  play(owner, under_way + in_credit + tries)
}
