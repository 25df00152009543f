import keys
import tasks
import server/scenarios { checkpoint, move_clock, wait }
import ./scenes {
  Shop, accept, bookseller, column, leave, merge, move, new_edition, new_group, new_offer,
  new_printing, offer_json, refuse, remaining_of, test_keys, with_clock_off, with_shop,
}

with scenarios
with Keys, keys.KeyChecks = test_keys()

fn status_of(order: Int) -> Text { bookseller().get("/orders/{order}").text_at("status") }

// The job takes a moment to notice `move_clock`, so the next request gets there first.
test "an overdue order lapses, and isn't canceled, when a new offer comes before the job" {
  with_shop(shop => {
    _ = new_offer(shop.dee, shop.oxford_1969, 2)
    _ = new_offer(shop.eli, shop.oxford_1990, 1)
    _ = shop.new_line(3)
    _ = refuse(shop.eli, 2)
    move_clock(48h + 1m)
    _ = new_offer(shop.fay, shop.loeb_1999, 3)
    expect status_of(1) == "lapsed" and remaining_of(shop.dee) == [0]
    expect shop.due() == [0, 0, 3]
  })
}

test "a line whose order is overdue gets the next copies before a newer line, and before the job" {
  with_shop(shop => {
    for dealer in [shop.dee, shop.eli] { _ = new_offer(dealer, shop.oxford_1969, 2) }
    oldest = shop.new_line(2)
    group = new_group(shop.ann, 2)
    move_clock(48h + 1m)
    _ = shop.request_line(group)
    expect column(shop.eli.get("/orders"), "line_id") == [oldest]
  })
}

test "a dealer who refuses isn't asked again, though a fast clock dated their offer" {
  with_shop(shop => {
    with_clock_off(1m, () => _ = new_offer(shop.dee, shop.oxford_1969, 9, 100))
    _ = new_offer(shop.eli, shop.oxford_1969, 9, 900)
    _ = shop.new_line(3)
    _ = refuse(shop.dee, 1)
    expect shop.due() == [0, 3, 0]
  })
}

test "an offer that's made after a refusal is used, though a slow clock dated it" {
  with_shop(shop => {
    _ = new_offer(shop.dee, shop.oxford_1969, 3)
    _ = shop.new_line(3)
    _ = refuse(shop.dee, 1)
    with_clock_off(-1m, () => _ = new_offer(shop.dee, shop.oxford_1990, 3))
    expect shop.due() == [3, 0, 0]
  })
}

test "copies that a line gives back can move an older one, whose copies then fill the oldest" {
  with_shop(shop => {
    penguin = new_edition(shop.work, "Penguin")
    _ = new_offer(shop.dee, new_printing(penguin), 2)
    (oldest, older, _) = (shop.new_line(1), shop.new_line(1), shop.new_line(2))
    _ = accept(shop.dee, 1, 1)
    _ = new_offer(shop.dee, shop.oxford_1969, 1)
    _ = new_offer(shop.eli, shop.oxford_1990, 1)
    for line in [oldest, older, older] { _ = shop.add_newcomer(line) }

    // Eli's next two copies are too few for the older line, and the newest passes over them.
    _ = new_offer(shop.eli, shop.oxford_1990, 2)
    _ = refuse(shop.eli, 4)
    expect column(shop.ann.get("/lines"), "unsourced") == [1, 2, 1]

    _ = new_offer(shop.fay, shop.loeb_1999, 2)
    lines = shop.ann.get("/lines")
    expect column(lines, "edition_id") == [penguin, shop.oxford, shop.loeb]
    expect column(lines, "unsourced") == [0, 0, 0]
  })
}

type Windfall = new_offer | member_leaves | editions_merge | printing_moves

// Whichever request comes second has to notice what the first did, or the line would wait for good.
test "a line isn't left short if it opens just as the copies that it lacks turn up" {
  set_time_limit(5m)
  windfall = each(Windfall.all)
  with_shop(shop => {
    _ = new_offer(shop.dee, shop.oxford_1969, 2)
    _ = new_offer(shop.eli, shop.loeb_1999, 1, 900)
    first = shop.new_line(1)
    group = new_group(shop.ann, 2)

    (opened, freed) = simulate(
      only: [],
      () => tasks.all(
        () => shop.request_line(group),
        () => match windfall {
          :new_offer => shop.fay.post("/offers", offer_json(shop.oxford_1990, 1, 500))
          :member_leaves => leave(shop.ann, first, 1)
          :editions_merge => merge(shop.loeb, shop.oxford)
          :printing_moves => move(shop.loeb_1999, shop.oxford)
        },
      ),
    )

    expect opened.status() == 201 and freed.status() < 300
    expect column(shop.ann.get("/lines"), "unsourced") == [0, 0]
  })
}

// ## What a backlog costs

type Obstacle = edition_ran_out | group_is_too_large
type Cause = new_offer | deadline

// Opens `count` lines that can't use any of the copies that come later.
fn Shop.open_stuck_lines(self, count: Int, obstacle: Obstacle) {
  match obstacle {
    :group_is_too_large => for _ in 0..count { _ = @new_line(2 * count + 1) }
    :edition_ran_out => {
      _ = new_offer(@fay, new_printing(new_edition(@work, "Penguin")), 2 * count)
      for _ in 0..count { _ = @new_line(2) }
      for order in column(@fay.get("/orders"), "id") { _ = accept(@fay, order, 1) }
    }
  }
}

// Opens `count` lines for two. Each has an order with Eli that lapses in a day, and one with Dee
// that doesn't.
fn Shop.open_lines_that_will_move(self, count: Int) {
  _ = new_offer(@eli, @oxford_1990, count)
  lines = List.filled_by(count, _ => @new_line(1))
  move_clock(24h)
  offer = new_offer(@dee, @oxford_1969, count)
  for line in lines { _ = @add_newcomer(line) }
  _ = @dee.post("/offers/{offer}/withdraw", "")
}

// Returns how many requests the database gets while `count` lines move to another edition, behind
// as many that stay short.
fn cost_of_moving(count: Int, obstacle: Obstacle, cause: Cause) -> Int {
  var cost = 0
  with_shop(shop => {
    shop.open_stuck_lines(count, obstacle)
    shop.open_lines_that_will_move(count)
    for event in Cause.all.sorted_by(event => event == cause) {
      since = checkpoint()
      match event {
        :new_offer => _ = new_offer(shop.fay, shop.loeb_1999, 2 * count)
        :deadline => move_clock(25h)
      }

      wait(3s)
      cost = checkpoint().requests - since.requests
    }

    expect shop.ann.get("/lines").body.count("\"edition_id\":{shop.loeb},") == count
  })

  cost
}

test "twice as many waiting lines cost the database at most twice as much" {
  set_time_limit(5m)
  (obstacle, cause) = (each(Obstacle.all), each(Cause.all))
  expect cost_of_moving(10, obstacle, cause) <= 2 * cost_of_moving(5, obstacle, cause)
}
