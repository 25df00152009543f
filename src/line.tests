const start = Moment.epoch()

// Each dealer has one offer, with the dealer's own id.
fn offer(dealer_id: Int, edition_id: Int, remaining: Count, price_cents: Cents = 500) -> Offer {
  Offer {
    id: dealer_id,
    dealer_id,
    printing_id: edition_id,
    edition_id,
    price_cents,
    remaining,
    made_at: start,
  }
}

fn line_for(members: Int) -> Line {
  var line = Line {}
  for member_id in 1..=members { line.join(member_id) }
  line
}

// Each open order's dealer, and how many copies they owe.
fn Line.owed(self) -> List<(Int, Int)> {
  @orders.filter(order => order.due > 0).map(order => (order.dealer_id, Int(order.due)))
}

test "a group's copies are ordered from several dealers, in one edition" {
  var line = line_for(12)
  line.source([offer(1, 1, 5), offer(2, 2, 11, 100), offer(3, 1, 5, 400), offer(4, 1, 5)], start)
  expect line.edition_id == 1 and line.owed() == [(3, 5), (1, 5), (4, 2)]
}

test "nothing is ordered until one edition can cover the group" {
  var line = line_for(12)
  line.source([offer(1, 1, 11), offer(2, 2, 11)], start)
  expect line.edition_id is none and line.orders.is_empty() and line.unsourced() == 12
}

test "a line that's covered orders no more, even for less" {
  var line = line_for(2)
  line.source([offer(1, 1, 2)], start)
  line.source([offer(2, 1, 2, 1), offer(3, 2, 2, 1)], start)
  expect line.owed() == [(1, 2)]
}

test "a group that outgrows its edition moves to one that covers it" {
  var line = line_for(2)
  line.source([offer(1, 1, 2)], start)
  line.join(3)
  line.source([offer(2, 2, 3)], start)
  expect line.edition_id == 2 and line.owed() == [(2, 3)]
  expect line.orders[0].status == :canceled and line.orders[0].released == 2
}

test "a member joins only once" {
  var line = line_for(1)
  expect line.join(1) fails :already_reading
}

test "a dealer who refused is passed over, until they make a new offer" {
  var line = line_for(2)
  line.source([offer(1, 1, 2)], start)
  line.refuse(0, start + 1h)
  line.source([Offer { ..offer(1, 1, 2), id: 7, made_at: start + 1h }], start + 2h)
  expect line.owed() == []

  line.source([Offer { ..offer(1, 1, 2), id: 8, made_at: start + 2h }], start + 2h)
  expect line.owed() == [(1, 2)]
}

test "when no edition can cover the group, its open orders stand and it orders what there is" {
  var line = line_for(5)
  line.source([offer(1, 1, 2), offer(2, 1, 3)], start)
  line.refuse(1, start)
  line.source([offer(3, 1, 1), offer(4, 2, 4)], start)
  expect line.owed() == [(1, 2), (3, 1)] and line.unsourced() == 2
}

test "a line that has lost all of its orders doesn't begin again with too few copies" {
  var line = line_for(5)
  line.source([offer(1, 1, 5)], start)
  line.refuse(0, start)
  line.source([offer(2, 1, 4)], start)
  expect line.owed() == []
}

test "an order is accepted once, and can be refused until it's closed" {
  var line = line_for(2)
  line.source([offer(1, 1, 2)], start)
  line.accept(0, 2, start)
  expect line.accept(0, 2, start + 1h) fails :already_accepted
  line.refuse(0, start)
  expect line.accept(0, 2, start) fails :order_closed
  expect line.refuse(0, start) fails :order_closed
}

test "an order lapses at its deadline and not before, and accepting sets a new one" {
  var line = line_for(2)
  line.source([offer(1, 1, 1), offer(2, 1, 1)], start)
  line.accept(1, 1, start + 1h)
  line.lapse(start + 48h - 1us)
  expect line.owed() == [(1, 1), (2, 1)]
  line.lapse(start + 48h)
  expect line.owed() == [(2, 1)]
  line.lapse(start + 1h + 24h * 14)
  expect line.owed() == [] and line.orders.all(order => order.status is :lapsed)
}

fn parcel(edition_id: Int, copies: Copies) -> Parcel {
  Parcel { order_id: 1, printing_id: edition_id, edition_id, copies }
}

// What each member is charged, if they have a copy.
fn Line.charges(self) -> List<Cents?> { @readers.map((_, reader) => reader.held?.price_cents) }

// The first dealer's order has lapsed, and its copies are on order with the second.
fn reordered_line(members: Count) -> Line {
  var line = line_for(members)
  line.source([offer(1, 1, members, 400)], start)
  line.lapse(start + 48h)
  line.source([offer(2, 1, members, 700)], start + 48h)
  line
}

test "a late copy isn't charged to a member who already has one" {
  var line = reordered_line(2)
  expect line.receive(1, parcel(1, 2), start) == 0
  expect line.receive(0, parcel(1, 2), start) == 2
  expect line.charges() == [700, 700]
    and line.orders.map(order => order.status) == [:lapsed, :delivered]
}

test "a late copy goes to a member who's waiting, and the order that replaced it is cut" {
  var line = reordered_line(3)
  line.accept(1, 3, start)
  expect line.receive(0, parcel(1, 2), start) == 0
  expect line.owed() == [(2, 1)] and line.orders[1].released == 0

  // The second dealer had already sent all three.
  expect line.receive(1, parcel(1, 3), start) == 2
  expect line.charges() == [400, 400, 700]
  expect line.receive(1, parcel(1, 1), start) fails :too_many_copies
}

test "an order that hasn't been accepted is cut before one that has" {
  var line = line_for(4)
  line.source([offer(1, 1, 4)], start)
  line.refuse(0, start)
  line.source([offer(2, 1, 2), offer(3, 1, 2)], start)
  line.accept(2, 2, start)
  _ = line.receive(0, parcel(1, 3), start)
  expect line.owed() == [(3, 1)] and line.orders[1].released == 2
}

// The first dealer's order has lapsed, and the line has moved to the second's edition.
fn moved_line() -> Line {
  var line = line_for(2)
  line.source([offer(1, 1, 2, 400)], start)
  line.lapse(start + 48h)
  line.source([offer(2, 2, 2)], start + 48h)
  line
}

test "late copies of the edition that a group has left are spare, if they're too few" {
  var line = moved_line()
  expect line.receive(0, parcel(1, 1), start) == 1 and line.owed() == [(2, 2)]
}

test "they're spare too if a dealer has accepted an order for the new edition" {
  var line = moved_line()
  line.accept(1, 2, start)
  expect line.receive(0, parcel(1, 2), start) == 2 and line.owed() == [(2, 2)]
}

test "otherwise they bring the group back to their edition" {
  var line = moved_line()
  expect line.receive(0, parcel(1, 2), start) == 0
  expect line.edition_id == 1 and line.charges() == [400, 400] and line.owed() == []
}

test "a copy of the wrong edition is spare, and the right one is sought from the next dealer" {
  var line = line_for(2)
  line.source([offer(1, 1, 9)], start)
  expect line.receive(0, parcel(2, 1), start) == 1
  line.source([offer(1, 1, 7), offer(2, 1, 1, 900)], start)
  expect line.owed() == [(1, 1), (2, 1)] and line.waiting() == 2
}

test "once a member has a copy, the rest wait for that edition" {
  var line = line_for(2)
  line.source([offer(1, 1, 2)], start)
  _ = line.receive(0, parcel(1, 1), start)
  line.refuse(0, start)
  line.source([offer(2, 2, 9)], start)
  expect line.edition_id == 1 and line.owed() == [] and line.unsourced() == 1
}

// ## Retired printings

// Printings 1 and 9 are both of edition 1. Dealer 1 owes two of the first, and dealer 2 two of the
// other.
fn line_of_two_printings() -> Line {
  var line = line_for(4)
  line.source([offer(1, 1, 2), Offer { ..offer(2, 1, 2, 800), printing_id: 9 }], start)
  line
}

const misfiled = Parcel { order_id: 2, printing_id: 9, edition_id: 1, copies: 1 }

test "a line on which nobody has a retired printing cancels its orders for it, and is never handed it" {
  var line = line_of_two_printings()
  line.accept(1, 2, start)
  line.retire(9)
  expect line.owed() == [(1, 2)] and line.orders[1].released == 0
  expect line.receive(1, misfiled, start) == 1

  line.source([Offer { ..offer(3, 1, 2, 1), printing_id: 9 }, offer(2, 1, 2)], start)
  expect line.owed() == [(1, 2), (2, 2)]
}

test "a line that has only a retired printing is handed that and no other, and orders no more" {
  var line = line_of_two_printings()
  _ = line.receive(1, misfiled, start)
  line.retire(9)
  line.source([offer(3, 1, 9)], start)
  expect line.owed() == [(2, 1)] and line.orders[0].released == 2
  expect line.receive(0, parcel(1, 1), start) == 1 and line.receive(1, misfiled, start) == 0
}

test "a line that has a retired printing beside another is handed neither" {
  var line = line_of_two_printings()
  _ = line.receive(0, parcel(1, 1), start)
  _ = line.receive(1, misfiled, start)
  line.retire(each(1, 9))
  line.source([offer(3, 1, 9)], start)
  expect line.owed() == []
  expect line.receive(0, parcel(1, 1), start) == 1 and line.receive(1, misfiled, start) == 1
}

test "late copies of a retired printing don't bring a group back to their edition" {
  var line = moved_line()
  line.retire(1)
  expect line.receive(0, parcel(1, 2), start) == 2
  expect line.edition_id == 2 and line.owed() == [(2, 2)]
}

test "a dealer falls short by sending a retired printing in place of another, but not the reverse" {
  var line = line_of_two_printings()
  line.retire(9)
  expect line.receive(0, misfiled, start) == 1 and line.receive(1, parcel(1, 1), start) == 0
  expect line.orders.map(order => order.fell_short_at) == [some(start), none]
}

// ## Returns

// Dealer 1's copies have come for the first two of three members, and dealer 2 owes the last.
fn line_with_two_copies() -> Line {
  var line = line_for(3)
  line.source([offer(1, 1, 2), offer(2, 1, 1, 800)], start)
  _ = line.receive(0, parcel(1, 2), start)
  line
}

// Each return's member, what they're credited, and why.
fn Line.credits(self) -> List<(Int, Cents, Reason)> {
  @returns.map(returned => (returned.member_id, returned.held.price_cents, returned.reason))
}

test "a member whose copy was damaged waits in their old place, and pays the next one's price" {
  var line = line_with_two_copies()
  line.take_back(1, :damaged)
  expect line.charges() == [none, 500, none] and line.unsourced() == 1
  expect line.receive(1, parcel(1, 1), start) == 0 and line.charges() == [800, 500, none]

  line.take_back(1, :damaged)
  expect line.credits() == [(1, 500, :damaged), (1, 800, :damaged)]
}

test "a member who leaves with a return needs no copy, and the others keep their order" {
  var line = line_with_two_copies()
  line.take_back(1, :leaving)
  expect line.readers.keys() == [2, 3] and line.credits() == [(1, 500, :leaving)]
  expect line.owed() == [(2, 1)] and line.unsourced() == 0
}

test "only a copy that a member has can be taken back" {
  var line = line_with_two_copies()
  expect line.take_back(3, :leaving) fails :no_copy
  expect line.take_back(4, :damaged) fails :not_reading
  expect line == line_with_two_copies()
}

test "orders for a retired printing stand until the line's last copy of it is back" {
  var line = line_for(3)
  line.source([offer(1, 1, 3)], start)
  line.accept(0, 3, start)
  _ = line.receive(0, parcel(1, 2), start)
  line.retire(1)
  line.take_back(1, :damaged)
  expect line.owed() == [(1, 1)]

  line.take_back(2, :leaving)
  expect line.owed() == [] and line.orders[0].fell_short_at is none and not line.is_settled()
}

test "a line orders again once the retired copy that was beside another is back" {
  var line = line_of_two_printings()
  _ = line.receive(0, parcel(1, 1), start)
  _ = line.receive(1, misfiled, start)
  line.retire(9)
  line.take_back(2, :damaged)
  line.source([offer(3, 1, 9), offer(4, 2, 9, 1)], start)
  expect line.owed() == [(3, 3)]
}

// ## Spares

fn spares_of(sent: Parcel, left: Count = 1) -> Spares {
  Parcel { order_id, printing_id, edition_id, .. } = sent
  Spares { each: HeldCopy { order_id, printing_id, edition_id, price_cents: 300 }, left }
}

fn spare(edition_id: Int, left: Count = 1) -> Spares { spares_of(parcel(edition_id, 1), left) }

test "a spare goes to the member who's named, and cuts an unanswered order before an accepted one" {
  var line = line_for(3)
  line.source([offer(1, 1, 1), offer(2, 1, 2)], start)
  line.accept(1, 2, start)
  expect line.give_spare(3, spare(1, left: 2), [], start) == 1
  expect line.charges() == [none, none, 300] and line.owed() == [(2, 2)]
  expect line.give_spare(2, spare(1), [], start) == 0 and line.owed() == [(2, 1)]
  expect line.orders.map(order => order.released) == [1, 0]
  expect line.orders.all(order => order.fell_short_at is none)
}

test "a spare's refusals come in order, and change nothing" {
  var line = line_with_two_copies()
  expect line.give_spare(4, spare(2, left: 0), [], start) fails :not_reading
  expect line.give_spare(1, spare(2, left: 0), [], start) fails :has_copy
  expect line.give_spare(3, spare(2, left: 0), [], start) fails :no_spare
  expect line.give_spare(3, spare(2), [offer(3, 2, 9)], start) fails :cannot_give
  expect line == line_with_two_copies()
}

test "a spare only chooses an edition that has enough on offer for the others" {
  var line = line_for(3)
  expect line.give_spare(
    2,
    spare(1, left: 3),
    [offer(1, 1, 1), offer(2, 2, 2)],
    start,
  ) fails :cannot_give
  _ = line.give_spare(2, spare(1), [offer(1, 1, 2)], start)
  expect line.edition_id == 1 and line.charges() == [none, 300, none] and line.owed() == [(1, 2)]
}

test "a spare takes a line that's short to its edition, but not by a dealer who fell short" {
  var line = line_for(3)
  line.source([offer(1, 1, 1), offer(2, 1, 2)], start)
  line.refuse(1, start)
  expect line.give_spare(1, spare(2), [offer(2, 2, 2)], start) fails :cannot_give
  _ = line.give_spare(1, spare(2), [offer(3, 2, 2)], start)
  expect line.edition_id == 2 and line.owed() == [(3, 2)] and line.orders[0].released == 1
}

test "a spare doesn't take other members from an edition that covers them" {
  var line = line_for(2)
  line.source([offer(1, 1, 2)], start)
  expect line.give_spare(1, spare(2), [offer(2, 2, 9)], start) fails :cannot_give
  line.leave(2)
  _ = line.give_spare(1, spare(2), [], start)
  expect line.edition_id == 2 and line.charges() == [300] and line.owed() == []
}

test "a spare of another edition is refused once a dealer has accepted" {
  var line = line_for(each(1, 2))
  line.source([offer(1, 1, 2)], start)
  line.accept(0, 1, start)
  expect line.give_spare(1, spare(2), [offer(2, 2, 9)], start) fails :cannot_give
}

test "a spare of a line's own edition is given even if all its orders have fallen through" {
  var line = line_for(3)
  line.source([offer(1, 1, 3)], start)
  line.refuse(0, start)
  _ = line.give_spare(1, spare(1), [], start)
  expect line.is_settled() and line.unsourced() == 2
}

test "a retired spare only goes to a line that has just that printing, which takes no other" {
  var without = line_of_two_printings(), only = line_of_two_printings()
  _ = only.receive(1, misfiled, start)
  var mixed = copy only
  _ = mixed.receive(0, parcel(1, 1), start)
  without.retire(9)
  only.retire(9)
  mixed.retire(9)

  expect without.give_spare(4, spares_of(misfiled), [], start) fails :cannot_give
  expect mixed.give_spare(4, each(spares_of(misfiled), spare(1)), [], start) fails :cannot_give
  expect only.give_spare(4, spare(1), [], start) fails :cannot_give
  expect only.give_spare(4, spares_of(misfiled), [], start) == 0
}

// ## Whole histories

type Few = Int where 1 <= it <= 3
type Choice = Int where 0 <= it <= 5

// A step picks one of the line's orders by counting back from the newest.
type Step =
  | make_offer(dealer_id: Few, edition_id: Few, copies: Few)
  | join(Choice)
  | leave(Choice)
  | accept(Choice, Few)
  | refuse(Choice)
  | deliver(Choice, Few)
  | misdeliver(Choice, edition_id: Few)
  | pass_days(Choice)
  | take_back(Choice, SingleReason)
  | switch(edition_id: Few)
  | give_spare(Choice, edition_id: Few)

// A line and its surroundings, with books that are kept apart from the line's own.
type World {
  line: Line,
  now: Moment = start,
  offers: List<Offer> = [],  // As they were made. An offer's id is its place here.
  arrived: Int = 0,
  spare: Int = 0,
  charged: Map<Int, HeldCopy> = Map(),
  credited: Size = 0,        // How many of the line's returns are in these books.
  switched_to: Int? = none,  // Until the line leaves that edition.
}

fn World.taken_from(self, listed: Offer) -> Int {
  @line.orders
    .filter(order => order.offer_id == listed.id)
    .sum(order => order.ordered - order.released)
}

fn World.on_offer(self) -> List<Offer> {
  @offers.map(listed => Offer { ..listed, remaining: listed.remaining - @taken_from(listed) })
}

fn World.number(self, choice: Choice) -> Size? {
  if @line.orders.is_empty() { none } else { @line.orders.size - 1 - choice % @line.orders.size }
}

fn World.deliver(edit self, number: Size, sent: Parcel) {
  is_covered = @line.unsourced() == 0
  @spare += @line.receive(number, sent, @now)
  @arrived += sent.copies
  if @switched_to is some(edition_id) and is_covered { expect @line.edition_id == edition_id }
}

fn World.apply(edit self, step: Step) {
  match step {
    :make_offer(dealer_id, edition_id, copies) => {
      id = @offers.size
      @offers.push(Offer {
        ..offer(dealer_id, edition_id, copies, 100 + id % 3),
        id,
        made_at: @now,
      })
    }
    :join(member_id) => @line.join(member_id)
    :leave(member_id) => @line.leave(member_id)
    :accept(choice, copies) => @line.accept(@number(choice) else return, copies, @now)
    :refuse(choice) => @line.refuse(@number(choice) else return, @now)
    :deliver(choice, copies) => {
      number = @number(choice) else return
      @deliver(number, parcel(@line.orders[number].edition_id, copies))
    }
    :misdeliver(choice, edition_id) => @deliver(@number(choice) else return, parcel(edition_id, 1))
    :pass_days(days) => {
      @now += 72h * days
      @line.lapse(@now)
    }
    :take_back(member_id, reason) => @line.take_back(member_id, reason)
    :switch(edition_id) => {
      @line.switch(edition_id, @on_offer(), @now)
      expect @line.edition_id == edition_id and @line.unsourced() == 0
      @switched_to = edition_id
    }
    :give_spare(member_id, edition_id) => {
      was = @line.edition_id
      @spare += @line.give_spare(member_id, spare(edition_id), @on_offer(), @now)
      @arrived += 1  // It came for another line.
      expect @line.edition_id == was or @line.unsourced() == 0
    }
  }
}

fn World.expect_no_harm(edit self) {
  for returned in @line.returns[@credited..] {
    expect @charged.swap_remove(returned.member_id) == returned.held
  }

  @credited = @line.returns.size
  for member_id, reader in @line.readers {
    if reader.held is some(held) { _ = @charged.get_or_insert(member_id, held) }
  }

  // Every charge stands until it's credited, and every other copy that came is a spare.
  expect @charged.all((member_id, held) => @line.readers.get(member_id)?.held == held)
  expect @charged.size + @credited + @spare == @arrived

  open = @line.orders.filter(order => order.status is :placed | :accepted)
  editions = @charged.map((_, held) => held.edition_id) + open.map(order => order.edition_id)
  expect Set.of(editions).size <= 1
  expect @charged.size + open.sum(order => order.due) <= @line.readers.size
  expect open.all(order => order.due > 0 and order.deadline > @now)
  expect @offers.all(listed => 0 <= @taken_from(listed) <= listed.remaining)

  // Nobody is left out while a dealer who has never fallen short has a copy that would do.
  if editions.first() is some(edition_id) and @line.unsourced() > 0 {
    for listed in @on_offer()
        .filter(listed => listed.edition_id == edition_id and listed.remaining > 0) {
      expect @line.orders.any(
        order => order.dealer_id == listed.dealer_id and order.fell_short_at is not none
      )
    }
  }
}

test "no history does harm" (members: Few, first: [(Few, Few, Few)], steps: [Step]) {
  var world = World { line: line_for(members) }
  for step in first.map(made => Step.make_offer(made.0, made.1, made.2)) + steps {
    world.now += 1s
    world.line.lapse(world.now)
    before = copy world.line
    world.apply(step) catch _ { expect world.line == before }
    world.line.source(world.on_offer(), world.now)
    if world.line.edition_id != world.switched_to { world.switched_to = none }
    world.expect_no_harm()
  }
}
