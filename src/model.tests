// Runs generated steps on both the server and a plain model of one repair, which is written from
// SPEC.md and NOTES.md and calls none of the server's code.
import server/scenarios { Reply, TestClient, kill, start }
import ./shop

type Item = clean | spring
type Price = Int where 0 <= it <= 3
type Position = Int where 0 <= it <= 1
type Disposal = returned | kept | written_off

// Walt, the watchmaker, takes every step but the owner's. He tries those too, before Ann does.
type Step =
  | quote(clean: Price?, spring: Price?)
  | answer(is_yes: Bool, from_newest: Position)
  | charge(Item, Price)
  | void(Position)
  | remove
  | consent(Position, Bool)
  | settle(Position, Disposal)
  | close
  | crash

type Steps = List<Step> where it.size <= 24

type Offer { prices: List<(Text, Int)>, is_answered: Bool = false }
type Charge { item: Text, cents: Int, is_void: Bool = false }
type Removed { may_keep: Bool = false, status: Text = "held" }

type Model {
  offers: List<Offer> = [],
  agreed: List<(Text, Int)> = [],
  charges: List<Charge> = [],
  parts: List<Removed> = [],
  is_closed: Bool = false,
}

fn fits(charges: [Charge], prices: [(Text, Int)]) -> Bool {
  var left = Map.of_pairs(prices)
  for charge in charges.filter(charge => not charge.is_void) {
    edit room = left.get(charge.item) else return false
    room -= charge.cents
  }

  left.all((_, room) => room >= 0)
}

fn prices_of(clean: Price?, spring: Price?) -> List<(Text, Int)> {
  var prices = List<(Text, Int)>()
  if clean is some(price) { prices.push(("clean", price)) }
  if spring is some(price) { prices.push(("spring", price)) }
  prices
}

// Returns whether the step is allowed.
fn Model.apply(edit self, step: Step) -> Bool {
  if @is_closed { return step is :crash }
  match step {
    :quote(clean, spring) => {
      prices = prices_of(clean, spring)
      if prices.is_empty() or not fits(@charges, prices) { return false }
      @offers.push(Offer { prices })
    }
    :answer(is_yes, from_newest) => {
      edit offer = @offers.last() else return false
      if from_newest > 0 or offer.is_answered { return false }
      if is_yes and not fits(@charges, offer.prices) { return false }
      offer.is_answered = true
      if is_yes { @agreed = offer.prices }
    }
    :charge(item, cents) => {
      var charges = copy @charges
      charges.push(Charge { item: item.name, cents })
      if not fits(charges, @agreed) { return false }
      @charges = charges
    }
    :void(at) => {
      if at >= @charges.size or @charges[at].is_void { return false }
      @charges[at].is_void = true
    }
    :remove => @parts.push(Removed {})
    :consent(at, may_keep) => {
      if at >= @parts.size or @parts[at].status != "held" { return false }
      @parts[at].may_keep = may_keep
    }
    :settle(at, disposal) => {
      if at >= @parts.size or @parts[at].status != "held" { return false }
      if disposal is :kept and not @parts[at].may_keep { return false }
      @parts[at].status = disposal.name
    }
    :close => {
      if @parts.any(part => part.status == "held") { return false }
      @is_closed = true
    }
    :crash => {}
  }

  true
}

fn send(client: TestClient, repair: Str, step: Step, newest: Int) -> Reply {
  match step {
    :quote(clean, spring) => shop.quote(client, repair, prices_of(clean, spring))
    :answer(true, from_newest) => shop.accept(client, repair, newest - from_newest)
    :answer(false, from_newest) => shop.decline(client, repair, newest - from_newest)
    :charge(item, cents) => shop.charge(client, repair, item.name, cents)
    :void(at) => shop.void(client, repair, at + 1)
    :remove => shop.remove(client, repair, "crown")
    :consent(at, may_keep) => shop.consent(client, repair, at + 1, may_keep)
    :settle(at, :returned) => shop.give_back(client, repair, at + 1)
    :settle(at, :kept) => shop.keep(client, repair, at + 1)
    :settle(at, :written_off) => shop.write_off(client, repair, at + 1, "Lost.")
    :close => shop.close(client, repair)
    :crash => {
      kill()
      start([])
      client.get(repair)
    }
  }
}

// Random steps seldom get far before one closes the repair, so a run may begin with these.
const under_way: List<Step> = [
  :quote(3, 2),
  :answer(true, 0),
  :charge(:clean, 1),
  :remove,
  :quote(2, 1),
]

test "the server agrees with a plain model" (is_under_way: Bool, steps: Steps) with scenarios {
  set_time_limit(120s)
  shop.with_server(() => {
    (ann, walt) = (shop.sign_up("ann"), shop.hire("walt"))
    repair = shop.open_repair(walt, "ann")
    var model = Model {}
    for step in under_way.first_items(if is_under_way { under_way.size } else { 0 }) + steps {
      is_owners = step is :answer(_, _) | :consent(_, _)
      if is_owners {
        expect send(walt, repair, step, model.offers.size).status() is 403 | 404 | 409
      }

      status = send(if is_owners { ann } else { walt }, repair, step, model.offers.size).status()
      expect status < 500 and (status < 300) == model.apply(step)

      seen = ann.get(repair)
      billed = model.charges.filter(charge => not charge.is_void)
      expect seen.int_at("bill_cents") == billed.sum(charge => charge.cents)
      expect seen.int_at("estimates.size") == model.offers.size
      expect seen.int_at("work.size") == model.charges.size
      expect seen.int_at("parts.size") == model.parts.size
      expect (seen.text_at("status") == "closed") == model.is_closed
      for at, part in model.parts { expect seen.text_at("parts.{at}.status") == part.status }
    }
  })
}
