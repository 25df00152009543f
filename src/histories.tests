// Sends random histories to the real server and to model.tests, and compares them after each step.
// Several lines compete for few copies, while deadlines pass, the catalog is corrected and old
// requests are repeated.
import json { Json }
import keys
import random
import server/scenarios { Reply, TestClient, move_clock, wait }
import server/test_db
import ./model { Model, Quote, Seat, Status, Step, places }
import ./scenes {
  Shop, bookseller, column, leave, merge, move, new_account, new_edition, new_group, new_offer,
  new_printing, new_work, offer_json, test_keys, with_clock_off, with_shop,
}

with scenarios
with Keys, keys.KeyChecks = test_keys()

const max_lines = 4
const group_size = 5

// A parcel, a spare or a return that the server has recorded, and its reply.
data Recorded { step: Step, key: Text, at: Moment, reply: Text }

// The server's ids are listed in the model's order.
type Run {
  shop: Shop,
  dealers: List<TestClient>,
  model: Model,
  offer_ids: List<Int> = [],
  order_ids: List<Int> = [],
  keys_used: Int = 0,
  recorded: List<Recorded> = [],
}

fn Run.new(shop: Shop) -> Run {
  // No line should ever order these, since they're of another work.
  _ = new_offer(
    new_account("gil", "dealer"),
    new_printing(new_edition(new_work("Odes"), "Teubner")),
    99,
    1,
  )

  penguin = new_edition(shop.work, "Penguin")
  edition_of = Map.of_pairs([
    (shop.oxford_1969, shop.oxford),
    (shop.oxford_1990, shop.oxford),
    (shop.loeb_1999, shop.loeb),
    (new_printing(penguin), penguin),
  ])
  Run {
    shop,
    dealers: [shop.dee, shop.eli, shop.fay],
    model: Model { editions: [shop.oxford, shop.loeb, penguin], edition_of },
  }
}

// ## Choosing a step

fn one_of(edit rng: random.Rng, choices: [Int]) -> Int? { copy rng.choice(choices) }

// How often each kind of step is drawn, in each mix. With `churn`, members come and go, so that
// many copies arrive after their orders gave them back.
table Kind        | usual: Size | churn: Size | retiring: Size | returning: Size | sparing: Size {
  make_offer      | 11          | 4           | 14             | 14              | 10
  withdraw        | 2           | 0           | 0              | 0               | 2
  open_line       | 4           | 6           | 3              | 3               | 3
  join            | 3           | 8           | 6              | 3               | 5
  leave           | 4           | 14          | 1              | 1               | 5
  accept          | 3           | 1           | 3              | 2               | 2
  refuse          | 6           | 1           | 1              | 2               | 4
  arrive          | 3           | 2           | 5              | 9               | 8
  arrive_unwanted | 0           | 4           | 2              | 2               | 5
  merge           | 1           | 0           | 1              | 1               | 0
  move            | 3           | 0           | 1              | 1               | 1
  retire          | 0           | 0           | 3              | 2               | 1
  take_back       | 0           | 0           | 0              | 6               | 4
  switch          | 0           | 0           | 0              | 5               | 2
  give_spare      | 0           | 0           | 0              | 0               | 14
}

// Returns none if there's nothing yet for that kind of step to act on.
fn draw_step(edit rng: random.Rng, model: Model, mix: [Kind]) -> Step? {
  printing = try one_of(edit rng, model.edition_of.keys())
  edition = try one_of(edit rng, model.editions)
  line = one_of(edit rng, places(model.lines.size))
  (member, copies) = (rng.below(group_size), 1 + rng.below(3))

  // Most steps are on an open order, or few would be accepted.
  is_open_only = rng.below(3) > 0
  order = one_of(
    edit rng,
    places(model.orders.size).filter(at => model.orders[at].due > 0 or not is_open_only),
  )

  kind = mix[rng.below(mix.size)]
  match kind {
    :make_offer => :make_offer(rng.below(3), printing, copies, 100 * (1 + rng.below(3)))
    :withdraw => :withdraw(try one_of(edit rng, places(model.offers.size)))
    :open_line => if model.lines.size < max_lines { :open_line(1 + rng.below(4)) } else { none }
    :join => :join(try line, member)
    :leave => :leave(try line, member)
    :accept => :accept(try order, 1 + rng.below(model.orders[try order].ordered + 1))
    :refuse => :refuse(try order)
    :arrive | :arrive_unwanted => {
      at = try one_of(
        edit rng,
        places(model.orders.size)
          .filter(each => kind is :arrive or model.orders[each].released > 0),
      )
      ordered = model.orders[at]
      sent = if rng.below(3) == 0 { printing } else { model.offers[ordered.offer].printing }
      :arrive(at, sent, 1 + rng.below(ordered.ordered))
    }
    :merge => :merge(try one_of(edit rng, model.editions), edition)
    :move => :move(printing, edition)
    :retire => :retire(model.offers[model.orders[try order].offer].printing)
    :take_back => {
      seats = model.lines[try line].seats
      holders = seats.filter(seat => seat.cents is not none).map(seat => seat.member)
      :take_back(try line, one_of(edit rng, holders) else member, rng.below(4) == 0)
    }
    :switch => {
      quoted = model.quotes(try line).map(quote => quote.edition_id)
      :switch(try line, try one_of(edit rng, quoted + quoted + [edition]))
    }
    :give_spare => {
      seats = model.lines[try line].seats
      waiting = seats.filter(seat => seat.cents is none).map(seat => seat.member)
      parcels = places(model.parcels.size)
      parcel = one_of(edit rng, parcels.filter(at => model.parcels[at].spare > 0))
        else try one_of(edit rng, parcels)
      :give_spare(try line, try one_of(edit rng, waiting + waiting + [member]), parcel)
    }
  }
}

// ## Taking it

// Each line has a group of its own.
fn member_id(line: Int, member: Int) -> Int { line * group_size + member + 1 }

fn Run.dealer_of(self, order: Int) -> TestClient {
  @dealers[@model.offers[@model.orders[order].offer].dealer]
}

fn Run.send(self, step: Step, key: Str) -> Reply {
  match step {
    :make_offer(dealer, printing, copies, cents) =>
      @dealers[dealer].post("/offers", offer_json(printing, copies, cents))
    :withdraw(offer) =>
      @dealers[@model.offers[offer].dealer].post("/offers/{@offer_ids[offer]}/withdraw", "")
    :open_line(members) => {
      ids = places(members).map(member => member_id(@model.lines.size, member))
      body = json.object().int("work_id", @shop.work).put("member_ids", ids).finish()
      @shop.ann.post("/groups/{new_group(@shop.ann, group_size)}/lines", body)
    }
    :join(line, member) => scenes.join(@shop.ann, line + 1, member_id(line, member))
    :leave(line, member) => scenes.leave(@shop.ann, line + 1, member_id(line, member))
    :accept(order, copies) => scenes.accept(@dealer_of(order), @order_ids[order], copies)
    :refuse(order) => scenes.refuse(@dealer_of(order), @order_ids[order])
    :arrive(order, printing, copies) => scenes.arrive(key, @order_ids[order], printing, copies)
    :merge(edition, into) => scenes.merge(edition, into)
    :move(printing, into) => scenes.move(printing, into)
    :retire(printing) => scenes.retire(printing)
    :take_back(line, member, is_leaving) => {
      reason = if is_leaving { "leaving" } else { "damaged" }
      scenes.take_back(key, line + 1, member_id(line, member), reason)
    }
    :switch(line, edition) => scenes.switch(line + 1, edition)
    :give_spare(line, member, parcel) =>
      scenes.give_spare(key, line + 1, member_id(line, member), parcel + 1)
  }
}

// The model isn't told of a repeat, so the next comparison shows whatever it changed.
fn Run.repeat(self, first: Recorded) {
  reply = @send(first.step, first.key)
  if @model.now - first.at < 24h {
    expect reply.body == first.reply
  } else {
    expect reply.status() == 409 and reply.contains("already_done")
  }
}

// The step follows `delay`, and comes before the job has noticed that. Then something that was
// recorded earlier is sent again.
fn Run.take_step(edit self, delay: Duration, step: Step, edit rng: random.Rng) {
  move_clock(delay)
  @model.pass(delay)
  was_retired = copy @model.retired
  @keys_used += 1
  key = "{@keys_used}"
  reply = @send(step, key)
  expect reply.status() == @model.apply(step)

  if reply.status() >= 400 {
    if delay > 1s { wait(3s) }  // A refusal saves nothing, so the deadlines are left to the job.
  } else if step is :arrive(_, _, _) {
    expect reply.int_at("spare") == @model.parcels.last()?.spare
  } else if step is :merge(_, _) {
    @model.editions.push(new_edition(@shop.work, "Another"))  // so that they never run out
  } else if step is :retire(printing) and not was_retired.has(printing) {
    edition = @model.edition(printing)
    @model.edition_of[new_printing(edition)] = edition  // nor these
  }

  if reply.status() < 400
      and step is :arrive(_, _, _) | :give_spare(_, _, _) | :take_back(_, _, _) {
    @recorded.push(Recorded { step, key, at: @model.now, reply: reply.body })
  }

  if rng.choice(@recorded) is some(first) { @repeat(first) }
  @expect_same()
}

fn Run.let_job_run(edit self, delay: Duration) {
  move_clock(delay)
  @model.pass(delay)
  wait(3s)
  @expect_same()
}

// ## Comparing

data SeenOrder is Json {
  line_id: Int,
  offer_id: Int,
  printing_id: Int,
  price_cents: Int,
  status: Status,
  ordered: Int,
  due: Int,
  received: Int,
}

data SeenMember is Json { id: Int, printing_id: Int?, charged_cents: Int? }

data SeenLine is Json {
  edition_id: Int?,
  has_retired_copy: Bool,
  waiting: Int,
  on_order: Int,
  members: List<SeenMember>,
}

data SeenReturn is Json {
  line_id: Int,
  member_id: Int,
  order_id: Int?,
  printing_id: Int?,
  credited_cents: Int?,
  reason: Text,
}

// Offers and orders come first, since the others need the ids that those comparisons find.
fn Run.expect_same(edit self) {
  @expect_same_offers()
  @expect_same_orders()
  @expect_same_lines()
  @expect_same_quotes()
  @expect_same_returns()
  @expect_same_spares()
}

fn Run.expect_same_offers(edit self) {
  offers = bookseller().get("/offers?work_id={@shop.work}")
  @offer_ids = column(offers, "id")
  expect column(offers, "remaining") == places(@model.offers.size).map(at => @model.remaining(at))
}

fn Run.expect_same_orders(edit self) {
  orders = bookseller().get("/orders")
  @order_ids = column(orders, "id")
  expect json.decode<List<SeenOrder>>(orders.json_at("items"))
    == @model.orders.map(order => SeenOrder {
      line_id: order.line + 1,
      offer_id: @offer_ids[order.offer],
      printing_id: @model.offers[order.offer].printing,
      price_cents: @model.offers[order.offer].cents,
      status: order.status,
      ordered: order.ordered,
      due: order.due,
      received: order.right + order.wrong,
    })
}

fn Run.expect_same_lines(self) {
  for at, line in @model.lines {
    expect json.decode<SeenLine>(@shop.ann.get("/lines/{at + 1}").body) == SeenLine {
      edition_id: line.edition,
      has_retired_copy: @model.has_retired_copy(at),
      waiting: @model.waiting(at),
      on_order: @model.due(at),
      members: line.seats.map(seat => SeenMember {
        id: member_id(at, seat.member),
        printing_id: seat.printing,
        charged_cents: seat.cents,
      }),
    }
  }
}

fn Run.expect_same_quotes(self) {
  for at in places(@model.lines.size) {
    quotes = @shop.ann.get("/lines/{at + 1}/quotes").json_at("items")
    expect json.decode<List<Quote>>(quotes) == @model.quotes(at)
  }
}

fn Run.expect_same_returns(self) {
  expect json.decode<List<SeenReturn>>(@shop.ann.get("/returns").json_at("items"))
    == @model.returns.map(returned => SeenReturn {
      line_id: returned.line + 1,
      member_id: member_id(returned.line, returned.seat.member),
      order_id: returned.seat.order.map(at => @order_ids[at]),
      printing_id: returned.seat.printing,
      credited_cents: returned.seat.cents,
      reason: returned.reason,
    })
}

fn Run.expect_same_spares(self) {
  expect column(bookseller().get("/arrivals"), "spare")
    == @model.parcels.map(parcel => parcel.spare)
}

// Asks the rows themselves, in case the model has misread a rule in the same way as the server. A
// line may use any offer from a dealer who has never fallen short on it, unless it has a retired
// copy.
fn expect_nobody_left_short() {
  expect test_db.rows("""
    select line.id, printing.edition_id
    from line
      join offer on offer.work_id = line.work_id and not offer.is_withdrawn
      join printing on printing.id = offer.printing_id
      cross join lateral (
        select count(*) as readers from reader where line_id = line.id) members
      cross join lateral (
        select count(*) as held, count(*) filter (where sent.is_retired) as retired
        from held_copy join printing sent on sent.id = printing_id where line_id = line.id) copies
      cross join lateral (
        select coalesce(sum(due), 0) as due, count(*) filter (where status = 'accepted') as accepted
        from dealer_order where line_id = line.id) orders
    where held + due < readers and retired = 0 and offer.dealer_id not in (
      select dealer_id from dealer_order where line_id = line.id and fell_short_at is not null)
    group by line.id, printing.edition_id, readers, held, due, accepted
    having ((printing.edition_id = line.edition_id and held + due > 0 and sum(remaining) > 0)
      or (held + accepted = 0 and sum(remaining) >= readers))
    """)
    .is_empty()
}

// Nor does this go by the model, or by what the orders say that they gave back.
fn expect_nobody_asked_for_what_has_come() {
  expect test_db.rows("""
    select offer.id from offer join dealer_order on dealer_order.offer_id = offer.id
    group by offer.id having bool_or(status = 'placed') and sum(due + received - received_wrong) > copies
    """)
    .is_empty()
}

// About one step in `pace` waits for the job, and as many race it.
fn play_history(seed: u64, weight: fn(Kind) -> Size, pace: Int) {
  mix = Kind.all.flat_map(kind => List.filled(weight(kind), kind))
  with_shop(shop => {
    var run = Run(shop), rng = random.new(seed)
    for _ in 0..80 {
      step = draw_step(edit rng, run.model, mix) else continue

      // No sum of these comes near a deadline, so the seconds that requests take don't matter, and
      // nor should a clock that's wrong by some minutes. The model's is always right.
      delay = [25h, 50h, 50h, 350h][rng.below(4)]
      with_clock_off(5m * (rng.below(3) - 1), () => match rng.below(pace) {
        0 => run.let_job_run(delay)
        1 => run.take_step(delay, step, edit rng)
        else => run.take_step(1s, step, edit rng)
      })

      expect_nobody_left_short()
      expect_nobody_asked_for_what_has_come()
    }
  })
}

test "the server agrees with a plain model, on lines that compete for copies" (seed: u64) {
  set_time_limit(10m)
  play_history(seed, kind => kind.usual, pace: 12)
}

test "the server agrees with a plain model, on copies that come after they were given back" (
  seed: u64,
) {
  set_time_limit(10m)
  play_history(seed, kind => kind.churn, pace: 60)
}

test "the server agrees with a plain model, while printings are retired" (seed: u64) {
  set_time_limit(10m)
  play_history(seed, kind => kind.retiring, pace: 40)
}

test "the server agrees with a plain model, while copies are taken back and lines are switched" (
  seed: u64,
) {
  set_time_limit(10m)
  play_history(seed, kind => kind.returning, pace: 40)
}

test "the server agrees with a plain model, while spares are given out" (seed: u64) {
  set_time_limit(10m)
  play_history(seed, kind => kind.sparing, pace: 40)
}

// Random histories seldom correct the catalog at just this point, so these are all tried. Dee's
// order for 1969 has closed, and the line has Eli's Penguins on order. Oxford, Loeb and Penguin are
// editions 1, 2 and 4, and their printings are 1 and 2, 3, and 5.
test "the server agrees with a plain model, whatever is corrected while a parcel is in the post" {
  set_time_limit(10m)
  closing = each(Step.refuse(0), :switch(0, 4))
  corrections: List<List<Step>> = [
    [],
    [:move(1, 2)],
    [:move(1, 4)],
    [:move(2, 2)],
    [:move(3, 1)],
    [:move(1, 2), :move(1, 1)],
    [:merge(1, 2)],
    [:merge(2, 1)],
    [:merge(4, 2)],
    [:move(1, 2), :merge(1, 4)],
    [:move(1, 2), :merge(2, 4)],
    [:retire(1), :move(1, 2)],
    [:retire(2)],
  ]
  (correction, sent) = (each(corrections), each(1, 2, 3, 5))
  with_shop(shop => {
    var run = Run(shop), rng = random.new(0)
    expect run.model.edition_of == Map.of_pairs([(1, 1), (2, 1), (3, 2), (5, 4)])
    opening: List<Step> = [:make_offer(0, 1, 2, 900), :open_line(2), :make_offer(1, 5, 2, 300)]
    parcels: List<Step> = [:arrive(0, sent, 2), :arrive(0, 1, 2), :arrive(0, sent, 1)]
    for step in opening + [closing] + correction + parcels { run.take_step(1s, step, edit rng) }
  })
}
