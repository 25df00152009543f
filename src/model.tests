// A slow, plain shop with one work, written from NOTES.md. It handles one copy at a time, and
// shares no code with the server. Offers, orders, lines and parcels are known by their places in
// its lists.
import json { Json }

pub type Status = placed | accepted | delivered | refused | lapsed | canceled
pub Status is Json

pub type Step =
  | make_offer(dealer: Int, printing: Int, copies: Int, cents: Int)
  | withdraw(offer: Int)
  | open_line(members: Int)
  | join(line: Int, member: Int)
  | leave(line: Int, member: Int)
  | accept(order: Int, copies: Int)
  | refuse(order: Int)
  | arrive(order: Int, printing: Int, copies: Int)
  | merge(edition: Int, into: Int)
  | move(printing: Int, into: Int)
  | retire(printing: Int)
  | take_back(line: Int, member: Int, is_leaving: Bool)
  | switch(line: Int, edition: Int)
  | give_spare(line: Int, member: Int, parcel: Int)

pub data Offer {
  dealer: Int,
  printing: Int,
  copies: Int,
  cents: Int,
  made_at: Moment,
  is_withdrawn: Bool = false,
}

pub data Order {
  line: Int,
  offer: Int,
  edition: Int,  // The one that it was placed in.
  deadline: Moment,
  status: Status = :placed,
  ordered: Int = 0,
  due: Int = 0,
  right: Int = 0,  // How many copies have come in right parcels,
  wrong: Int = 0,  // and in wrong ones.
  released: Int = 0,
}

// A member who's still waiting has no printing and no charge.
pub data Seat { member: Int, printing: Int? = none, cents: Int? = none, order: Int? = none }

pub data Parcel { order: Int, printing: Int, spare: Int }

// `seat` is as it was before.
pub data Return { line: Int, seat: Seat, reason: Text }

pub data Quote is Json { edition_id: Int, copies: Int, total_cents: Int, credit_cents: Int }

pub data Line {
  seats: List<Seat>,
  edition: Int? = none,
  fell_short_at: Map<Int, Moment> = Map(),  // By dealer.
  is_switched: Bool = false,                // Until it next changes edition.
}

pub data Model {
  editions: List<Int>,
  edition_of: Map<Int, Int>,  // By printing.
  retired: Set<Int> = Set(),
  now: Moment = Moment.epoch(),
  offers: List<Offer> = [],
  orders: List<Order> = [],
  lines: List<Line> = [],
  parcels: List<Parcel> = [],
  returns: List<Return> = [],
}

pub fn places(size: Int) -> List<Int> { List.filled_by(size, at => Int(at)) }

pub fn Model.edition(self, printing: Int) -> Int {
  @edition_of.get(printing) else panic("every printing has an edition")
}

// How many of the offer's copies have been ordered, or have come in a right parcel.
fn Model.taken(self, offer: Int) -> Int {
  @orders
    .filter(order => order.offer == offer)
    .sum(order => max(order.ordered - order.released, order.right))
}

pub fn Model.remaining(self, offer: Int) -> Int { max(@offers[offer].copies - @taken(offer), 0) }

pub fn Model.waiting(self, line: Int) -> Int {
  @lines[line].seats.count(seat => seat.cents is none)
}

pub fn Model.due(self, line: Int) -> Int {
  @orders.filter(order => order.line == line).sum(order => order.due)
}

pub fn Model.is_settled(self, line: Int) -> Bool {
  @lines[line].seats.any(seat => seat.cents is not none)
    or @orders.any(order => order.line == line and order.status is :accepted)
}

// The printings that the line's members have.
fn Model.held(self, line: Int) -> Set<Int> {
  Set.of(@lines[line].seats.filter_map(seat => seat.printing))
}

pub fn Model.has_retired_copy(self, line: Int) -> Bool { @held(line).has_any(@retired) }

// Whether any retired printing keeps the line from being handed this one, or from expecting it.
fn Model.is_barred(self, line: Int, printing: Int) -> Bool {
  held = @held(line)
  @retired.any(retired => {
    if not held.has(retired) { return printing == retired }
    if held.size == 1 { return printing != retired }
    true
  })
}

// The offer of each copy of the edition that the line may order, best first.
pub fn Model.copies_for(self, line: Int, edition: Int?) -> List<Int> {
  places(@offers.size)
    .filter(at => {
      offer = @offers[at]
      is_passed_over =
        @lines[line].fell_short_at.get(offer.dealer) is some(then) and then >= offer.made_at
      edition == @edition(offer.printing) and not offer.is_withdrawn and not is_passed_over
    })
    .sorted_by(at => @offers[at].cents)
    .flat_map(at => List.filled(@remaining(at), at))
}

// The places of the line's members who lack an unretired printing of the edition.
fn Model.lacking(self, line: Int, edition: Int) -> List<Int> {
  places(@lines[line].seats.size).filter(at => {
    printing = @lines[line].seats[at].printing else return true
    @retired.has(printing) or @edition(printing) != edition
  })
}

pub fn Model.quotes(self, line: Int) -> List<Quote> {
  seats = @lines[line].seats
  @editions.sorted().filter_map(edition => {
    if seats.is_empty() { return none }
    if @lines[line].edition == edition and not @has_retired_copy(line) { return none }
    (lacking, copies) = (@lacking(line, edition), @copies_for(line, edition))
    if copies.size < lacking.size { return none }
    Quote {
      edition_id: edition,
      copies: lacking.size,
      total_cents: copies[..lacking.size].sum(offer => @offers[offer].cents),
      credit_cents: lacking.filter_map(at => seats[at].cents).sum(),
    }
  })
}

// ## What happens

pub fn Model.pass(edit self, time: Duration) {
  @now += time
  for at in places(@orders.size) {
    if @orders[at].due > 0 and @orders[at].deadline <= @now {
      @fall_through(at, :lapsed, @orders[at].deadline)
    }
  }

  @fill_lines()
}

// Returns the status that the server should answer with.
pub fn Model.apply(edit self, step: Step) -> Int {
  status = @change(step)
  @fill_lines()
  status
}

fn Model.change(edit self, step: Step) -> Int {
  match step {
    :make_offer(dealer, printing, copies, cents) => {
      if @retired.has(printing) { return 409 }
      @offers.push(Offer { dealer, printing, copies, cents, made_at: @now })
      201
    }
    :withdraw(offer) => {
      @offers[offer].is_withdrawn = true
      200
    }
    :open_line(members) => {
      @lines.push(Line { seats: places(members).map(member => Seat { member }) })
      201
    }
    :join(line, member) => {
      if @lines[line].seats.any(seat => seat.member == member) { return 409 }
      @lines[line].seats.push(Seat { member })
      201
    }
    :leave(line, member) => {
      at = @lines[line].seats.find_where(seat => seat.member == member) else return 404
      if @lines[line].seats[at].cents is not none { return 409 }
      @lines[line].seats.remove(at)
      @cut_to(line, @waiting(line))
      204
    }
    :accept(at, copies) => {
      order = @orders[at]
      if order.status is not :placed or copies > order.due { return 409 }
      if copies < order.due { @fall_short(at, @now) }
      @orders[at] = Order { ..order, status: :accepted, due: copies, deadline: @now + 24h * 14 }
      200
    }
    :refuse(at) => {
      if @orders[at].due == 0 { return 409 }
      @fall_through(at, :refused, @now)
      200
    }
    :arrive(at, printing, copies) => {
      so_far = if @is_wrong(at, printing) { @orders[at].wrong } else { @orders[at].right }
      if so_far + copies > @orders[at].ordered { return 409 }
      @arrive(at, printing, copies)
      201
    }
    :merge(edition, into) => {
      if edition == into { return 400 }
      for _, edit each in @edition_of {
        if each == edition { each = into }
      }

      for edit line in @lines {
        if line.edition == edition { line.edition = into }
      }

      for edit order in @orders {
        if order.edition == edition { order.edition = into }
      }

      @editions.retain(each => each != edition)
      200
    }
    :move(printing, into) => {
      if @edition(printing) != into and @is_in_use(printing) { return 409 }
      @edition_of[printing] = into
      200
    }
    :retire(printing) => {
      @retired.add(printing)
      for edit offer in @offers {
        if offer.printing == printing { offer.is_withdrawn = true }
      }

      for at in places(@orders.size) {
        while @orders[at].due > 0
            and @is_barred(@orders[at].line, @offers[@orders[at].offer].printing) {
          @cut_one(at)
        }
      }

      200
    }
    :take_back(line, member, is_leaving) => {
      at = @lines[line].seats.find_where(seat => seat.member == member) else return 404
      printing = @lines[line].seats[at].printing else return 409
      @take_back(line, at, if is_leaving { "leaving" } else { "damaged" })
      if is_leaving { @lines[line].seats.remove(at) }
      if @retired.has(printing) and not @held(line).has(printing) {
        for order in places(@orders.size) {
          if @orders[order].line == line and @offers[@orders[order].offer].printing == printing {
            while @orders[order].due > 0 { @cut_one(order) }
          }
        }
      }

      201
    }
    :switch(line, edition) => {
      if not @quotes(line).any(quote => quote.edition_id == edition) { return 409 }
      for at in @lacking(line, edition) {
        if @lines[line].seats[at].printing is not none { @take_back(line, at, "switched") }
      }

      @cut_to(line, 0)
      @lines[line].edition = edition
      @lines[line].is_switched = true
      @order(line, copy @copies_for(line, edition)[..@waiting(line)])
      200
    }
    :give_spare(line, member, parcel) => {
      at = @lines[line].seats.find_where(seat => seat.member == member) else return 404
      Parcel { order, printing, spare } = @parcels[parcel]
      if @lines[line].seats[at].cents is not none or spare == 0 { return 409 }
      if @is_barred(line, printing) { return 409 }

      edition = @edition(printing)
      others = @waiting(line) - 1
      if @lines[line].edition != edition {
        copies = @copies_for(line, edition)
        if @is_settled(line) or copies.size < others { return 409 }
        if others > 0 and @due(line) == @waiting(line) { return 409 }
        @cut_to(line, 0)
        @set_edition(line, edition)
        @order(line, copies[..others])
      }

      cents = @offers[@orders[order].offer].cents
      @lines[line].seats[at] = Seat { member, printing, cents, order }
      @parcels[parcel].spare -= 1
      @cut_to(line, others)
      200
    }
  }
}

fn Model.set_edition(edit self, line: Int, edition: Int) {
  if @lines[line].edition != edition { @lines[line].is_switched = false }
  @lines[line].edition = edition
}

fn Model.take_back(edit self, line: Int, at: Int, reason: Str) {
  seat = @lines[line].seats[at]
  @returns.push(Return { line, seat, reason })
  @lines[line].seats[at] = Seat { member: seat.member }
}

fn Model.is_in_use(self, printing: Int) -> Bool {
  @orders.any(order => order.due > 0 and @offers[order.offer].printing == printing)
    or @lines.any(line => line.seats.any(seat => seat.printing == printing))
}

fn Model.fall_short(edit self, order: Int, at: Moment) {
  dealer = @offers[@orders[order].offer].dealer
  edit latest = @lines[@orders[order].line].fell_short_at.get_or_insert(dealer, at)
  if at > latest { latest = at }
}

fn Model.fall_through(edit self, order: Int, status: Status, at: Moment) {
  @fall_short(order, at)
  @orders[order].status = status
  @orders[order].due = 0
}

fn Model.is_wrong(self, order: Int, printing: Int) -> Bool {
  if printing == @offers[@orders[order].offer].printing { return false }
  @retired.has(printing) or @edition(printing) != @orders[order].edition
}

fn Model.arrive(edit self, at: Int, printing: Int, copies: Int) {
  (line, offer, edition) = (@orders[at].line, @offers[@orders[at].offer], @edition(printing))
  is_wrong = @is_wrong(at, printing)
  must_stay = @lines[line].is_switched and @due(line) == @waiting(line)
  for _ in 0..copies {
    edit order = @orders[at]
    if is_wrong { order.wrong += 1 } else { order.right += 1 }
    if order.due == 1 { order.status = :delivered }
    if order.due > 0 { order.due -= 1 }
  }

  is_barred = @is_barred(line, printing)
  if is_wrong {
    @fall_short(at, @now)
  } else if not is_barred and not @is_settled(line) and copies >= @waiting(line) {
    if not must_stay { @set_edition(line, edition) }
  }

  var left = copies
  if @lines[line].edition == edition and not is_barred and not is_wrong {
    for edit seat in @lines[line].seats {
      if left > 0 and seat.cents is none {
        seat = Seat { member: seat.member, printing, cents: offer.cents, order: at }
        left -= 1
      }
    }
  }

  @parcels.push(Parcel { order: at, printing, spare: left })
  @cut_to(line, @waiting(line))

  source = @orders[at].offer
  while @taken(source) > offer.copies {
    @cut_one(
      @orders.find_last_where(order => order.offer == source and order.status is :placed) else break
    )
  }
}

fn Model.cut_to(edit self, line: Int, needed: Int) {
  while @due(line) > needed {
    at = @orders.find_last_where(order => order.line == line and order.status is :placed)
      else @orders.find_last_where(order => order.line == line and order.status is :accepted)
      else panic("a copy that's due is on an open order")
    @cut_one(at)
  }
}

fn Model.cut_one(edit self, at: Int) {
  edit order = @orders[at]
  order.due -= 1
  if order.status is :placed { order.released += 1 }
  if order.due == 0 { order.status = :canceled }
}

// ## Ordering

// The oldest line that can order something does, until none can.
fn Model.fill_lines(edit self) {
  while places(@lines.size).find_where(line => not @next_copies(line).is_empty()) is some(line) {
    copies = @next_copies(line)
    edition = @edition(@offers[copies[0]].printing)
    if @lines[line].edition != edition { @cut_to(line, 0) }
    @set_edition(line, edition)
    @order(line, copies)
  }
}

fn Model.order(edit self, line: Int, copies: [Int]) {
  for offer in Set.of(copies) {
    count = copies.count(each => each == offer)
    edition = @edition(@offers[offer].printing)
    @orders.push(Order { line, offer, edition, deadline: @now + 48h, ordered: count, due: count })
  }
}

fn Model.next_copies(self, line: Int) -> List<Int> {
  if @has_retired_copy(line) { return [] }
  (waiting, due) = (@waiting(line), @due(line))
  own = @copies_for(line, @lines[line].edition)
  if own.size >= waiting - due or @is_settled(line) { return copy own.first_items(waiting - due) }

  choices = @editions.sorted()
    .map(edition => copy @copies_for(line, edition).first_items(waiting))
    .filter(copies => copies.size == waiting)
  if choices.min_by(copies => copies.sum(offer => @offers[offer].cents)) is some(best) {
    return best
  }

  if due > 0 { own } else { [] }
}
