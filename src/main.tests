// These tests run the real main on a simulated network, disk and clock.
import tasks
import server/scenarios { power_loss, set_disk_fault, start, write_bytes }
import ./clients {
  ask, change, count_of, expect_closed_with, expect_lines, expect_replaced, full_menu, Kiosk,
  name_sides, north_token, number_in, open_kiosk, open_planner, planner_token, send, send_at_once,
  south_token,
}
import ./helpers { one_by_one, with_extras }

with scenarios

fn with_flags(flags: [Text], scenario: fn()) {
  settings: List<Text> = [
    "KIOSK_TOKENS=north:{north_token},south:{south_token}",
    "PLANNER_TOKENS=pat:{planner_token}",
    "--listen",
    "127.0.0.1:8090",
  ]
  scenarios.run(main, settings: settings + flags, scenario)
}

fn with_default_server(scenario: fn()) { with_flags([], scenario) }

fn with_batches_of_three(scenario: fn()) { with_flags(["--bucket", "3"], scenario) }

// ## Signing in and counting

test "a kiosk signs in with its restaurant's token" {
  with_batches_of_three(() => {
    expect send("a", "KIOSK door {north_token}") == "OK 0"
    expect send("b", "KIOSK door wrong-0123456789abcdef") == "ERR bad_token"
    expect send("c", "KIOSK Door {north_token}") == "ERR bad_name"
    expect send("d", "KIOSK door {"x".repeat(2_000)}") == "ERR too_long"
  })
}

test "a line that isn't a greeting closes the connection, and the lines after it aren't run" {
  with_batches_of_three(() => {
    reply = write_bytes("stranger", "HELLO\nKIOSK door {north_token}\n", 1s)
    expect reply.bytes() == "ERR bad_request\n"
    expect reply.is_closed()
  })
}

test "a kiosk is told where to carry on after a power failure" {
  with_batches_of_three(() => {
    expect send("a", "KIOSK door {north_token}") == "OK 0"
    expect send("a", "MENU 1 burger pie\nOFF 2 pie") == "OK 1 saved\nOK 2 saved"

    power_loss()
    start([])
    expect send("b", "KIOSK door {north_token}") == "OK 2"
    expect send("b", "OFF 2 pie\nON 3 pie") == "OK 2 repeat\nOK 3 saved"
    expect send("c", "KIOSK door {south_token}") == "OK 0"
  })
}

test "a rejected event closes the connection, and the events after it aren't saved" {
  with_batches_of_three(() => {
    reply = write_bytes("a", "KIOSK door {north_token}\nMENU 1 Pie\nMENU 1 pie\n", 1s)
    expect reply.bytes() == "OK 0\nERR bad_name\n"
    expect reply.is_closed()
    expect send("b", "KIOSK door {north_token}") == "OK 0"
  })
}

test "kiosks can't read reports, and planners can't send events" {
  with_batches_of_three(() => {
    expect send("a", "PLANNER {north_token}") == "ERR bad_token"
    expect send("b", "KIOSK door {planner_token}") == "ERR bad_token"
    expect send("c", "STATUS lunch") == "ERR bad_request"
    expect send("d", "KIOSK door {north_token}\nSTATUS lunch") == "OK 0\nERR bad_request"
    expect send("e", "PLANNER {planner_token}\nMENU 1 pie") == "OK\nERR bad_request"
  })
}

test "a planner can carry on after a mistake" {
  with_batches_of_three(() => {
    expect send("a", "PLANNER {planner_token}") == "OK"
    expect send("a", "STATUS brunch") == "ERR bad_daypart"
    expect send("a", "COUNT lunch pie+pie") == "ERR bad_combination"
    expect send("a", "COUNT lunch pie+") == "ERR bad_name"
    expect send("a", "TOP lunch best 5") == "ERR bad_listing"
    expect send("a", "TOP lunch common {each(0, 10_001)}") == "ERR bad_number"
    expect send("a", "TOP lunch common 5 pie") == "OK 0"
    expect send("a", "STATUS late") == "OK 1\norders=0 combinations=0 max_error=0"
  })
}

test "a planner reads each count with its error" {
  with_batches_of_three(() => {
    _ = open_kiosk("door")
    _ = send("door", "ORDER 2 12:00 burger*2 fries*3\nORDER 3 12:01 cola pie")
    expect count_of("pie+cola") == "count=1 error=0"

    _ = send("door", "ORDER 4 12:02 fries burger\nORDER 5 18:00 fries burger")
    expect count_of("burger+fries") == "count=2 error=0"
    expect ask("COUNT lunch pie+cola")
      == "cola+pie count=0 error=1 chosen=0 deal=0 prompted=0 unavailable=0 judged=0 expected=0.0 lift=- pairing=no"
    expect ask("COUNT lunch fries+burger")
      == "burger+fries count=2 error=0 chosen=2 deal=0 prompted=0 unavailable=0 judged=3 expected=1.3 lift=1.50 pairing=no"
    expect ask("STATUS lunch") == "orders=3 combinations=1 max_error=1"
  })
}

test "a printed figure that's exactly halfway is rounded up" {
  (slaw_orders, fries_orders, combination, figure) = each(
    (1, 3, "fish+slaw", "expected=0.3"),
    (1, 3, "burger+fries", "expected=2.3"),
    (8, 1, "fish+slaw", "lift=1.13"),
  )
  with_default_server(() => {
    var door = open_kiosk("door")
    door.send_orders(slaw_orders, ["fish slaw"])
    door.send_orders(fries_orders, ["burger fries"])
    expect ask("COUNT lunch {combination}").contains(" {figure} ")
  })
}

test "a line may have tabs, extra spaces, leading zeros and a carriage return" {
  gap = each("\t", "   ")
  with_default_server(() => {
    _ = open_kiosk("door", "cola pie")
    expect send("door", "ORDER 002 12:00 cola:chosen pie\r".replace(" ", gap)) == "OK 2 saved"
    expect ask("COUNT lunch cola+pie").starts_with("cola+pie count=1 error=0 chosen=1 ")
  })
}

// The power fails with the orders in a batch, and again once the batch has been counted.
test "an order is judged by its own kiosk's menu at the time, even after a power failure" {
  with_batches_of_three(() => {
    for name in ["a", "b"] { _ = open_kiosk(name) }
    expect send("a", "OFF 2 pie\nORDER 3 12:00 cola pie\nON 4 pie\nOFF 5 cola").count("saved") == 4
    expect send("b", "ORDER 2 12:01 cola pie") == "OK 2 saved"
    figures = "cola+pie count=2 error=0 chosen=1 deal=0 prompted=0 unavailable=1 judged=1 expected=1.0 lift=1.00 pairing=no"

    power_loss()
    start([])
    expect ask("COUNT lunch cola+pie") == figures
    expect send("a-again", "KIOSK a {north_token}\nORDER 6 12:02 pie") == "OK 5\nOK 6 saved"

    power_loss()
    start([])
    expect ask("COUNT lunch cola+pie") == figures
  })
}

test "kiosks that send at once are all counted, and one with two connections is counted once" {
  with_batches_of_three(() => {
    for name in ["a", "b"] { _ = open_kiosk(name) }
    expect send("a-again", "KIOSK a {north_token}") == "OK 1"

    orders = "ORDER 2 12:00 burger fries\nORDER 3 12:01 burger fries"
    replies = simulate(only: [], () => tasks.map(["a", "a-again", "b"], name => send(name, orders)))
    expect replies == ["ERR replaced", "OK 2 saved\nOK 3 saved", "OK 2 saved\nOK 3 saved"]
    expect count_of("burger+fries") == "count=4 error=0"
  })
}

test "an order that can't be saved isn't confirmed or counted" {
  with_batches_of_three(() => {
    _ = open_kiosk("door")
    set_disk_fault(:full)
    expect send("door", "ORDER 2 12:00 burger fries") == "ERR try_later"
    expect count_of("burger+fries") == "count=0 error=0"
  })
}

// The third order closes a batch, so the faults reach that as well as a plain save.
test "whatever fails, a confirmed order is kept, and one that's sent again counts once" {
  with_batches_of_three(() => {
    _ = open_kiosk("door")
    expect send("door", "ORDER 2 12:00 burger fries") == "OK 2 saved"
    orders = "ORDER 3 12:01 burger fries\nORDER 4 12:02 burger fries"
    confirmed = simulate(() => send("door", orders)).count("saved")

    last = number_in(send("door-again", "KIOSK door {north_token}"))
    expect last >= 2 + confirmed
    expect count_of("burger+fries") == "count={last - 1} error=0"

    expect send("door-again", orders).count("OK") == 2
    power_loss()
    start([])
    expect count_of("burger+fries") == "count=3 error=0"
  })
}

test "a repeat isn't confirmed until the first copy is safe" {
  with_batches_of_three(() => {
    _ = open_kiosk("door")
    order = "ORDER 2 12:00 burger fries"
    replies = simulate(() => {
      send_at_once([("door", order), ("door-again", "KIOSK door {north_token}\n{order}")])
    })

    power_loss()
    start([])
    count = count_of("burger+fries")
    was_confirmed = replies.any(reply => reply.contains("OK 2"))
    expect count == "count=1 error=0" or (count == "count=0 error=0" and not was_confirmed)
  })
}

// ## Kiosks that share a name

test "an older connection isn't told that a number which the newer one used is a repeat" {
  with_default_server(() => {
    _ = open_kiosk("door")
    expect send("door-again", "KIOSK door {north_token}") == "OK 1"
    expect send("door-again", "ORDER 2 12:00 burger fries") == "OK 2 saved"
    expect_replaced("door", "ORDER 2 12:00 fish slaw")
    expect count_of("burger+fries") == "count=1 error=0"
    expect count_of("fish+slaw") == "count=0 error=0"
  })
}

test "an older connection can't use up the newer one's next number" {
  with_default_server(() => {
    _ = open_kiosk("door")
    expect send("door-again", "KIOSK door {north_token}") == "OK 1"
    expect_replaced("door", "ORDER 2 12:00 fish slaw")
    expect send("door-again", "ORDER 2 12:00 burger fries") == "OK 2 saved"
    expect send("door-again", "ORDER 2 12:00 burger fries") == "OK 2 repeat"
  })
}

test "another restaurant, another name or a wrong token replaces nobody" {
  with_default_server(() => {
    _ = open_kiosk("door")
    expect send("south", "KIOSK door {south_token}") == "OK 0"
    expect send("till", "KIOSK till {north_token}") == "OK 0"
    expect send("stranger", "KIOSK door wrong-0123456789abcdef") == "ERR bad_token"
    expect send("door", "ORDER 2 12:00 fish slaw") == "OK 2 saved"
  })
}

test "a replaced connection is refused and logged, whatever it sends, though the newer has gone" {
  event = each(
    "SKIP 1",
    "SKIP 2",
    "MENU 2 pie",
    "OFF 2 pie",
    "ON 9 pie",
    "ORDER 9 12:00 pie",
    "SUGGEST 12:00 3 fish",
  )
  with_default_server(() => {
    _ = open_kiosk("door")
    since = scenarios.checkpoint()
    expect send("door-again", "KIOSK door {north_token}") == "OK 1"
    scenarios.close("door-again")
    expect_replaced("door", event)
    expect since.log_lines()
      == ["kiosk door in north was replaced, so two kiosks may share that name"]
    expect send("third", "KIOSK door {north_token}") == "OK 1"
  })
}

test "a kiosk can reconnect while the disk is full" {
  with_default_server(() => {
    _ = open_kiosk("door")
    _ = open_kiosk("till")
    set_disk_fault(:full)
    expect send("till", "SKIP 2") == "ERR try_later"
    expect send("door-again", "KIOSK door {north_token}") == "OK 1"
    expect_replaced("door", "SKIP 2")
  })
}

test "a failed save undoes no sign-in, and one that's refused because of it replaces nobody" {
  with_default_server(() => {
    _ = open_kiosk("door")
    _ = open_kiosk("till")
    expect send("door-again", "KIOSK door {north_token}") == "OK 1"
    set_disk_fault(:error)
    expect send("till", "SKIP 2") == "ERR try_later"
    expect send("third", "KIOSK door {north_token}") == "ERR try_later"

    set_disk_fault(:ok)
    scenarios.wait(1m)
    expect_replaced("door", "SKIP 2")
    expect send("door-again", "SKIP 2") == "OK 2 saved"
  })
}

test "whatever fails, a sign-in that's refused replaces nobody" {
  with_default_server(() => {
    _ = open_kiosk("door")
    _ = open_kiosk("till")
    replies = simulate(() => {
      send_at_once([
        ("till", "SKIP 2"),
        ("door-again", "KIOSK door {north_token}"),
        ("door", "SKIP 2"),
      ])
    })

    if replies[1].starts_with("ERR") {
      expect not "{replies[2]}{send("door", "SKIP 2")}".contains("replaced")
    }
  })
}

// Three machines, each of which sells its own pair, so that the counts show whose orders were kept.
table Machine | items: Str {
  a           | "burger fries"
  b           | "cola pie"
  c           | "fish slaw"
}

type Step =
  | sign_in(Machine, is_north: Bool, is_door: Bool)
  | use_wrong_token
  | order(Machine)
  | send_again(Machine)
  | hang_up(Machine)
  | lose_power

type Steps = List<Step> where it.size <= 30

// What a machine knows of its connection. `last` is the latest number that it was told is saved.
data Link { greeting: Text, last: Int, is_replaced: Bool = false }

// Signs in, sends a menu if the kiosk has none, and returns the number of its last event.
fn resume(connection: Str, greeting: Str) -> Int {
  last = number_in(send(connection, greeting))
  if last > 0 { return last }
  var kiosk = Kiosk { connection, last_event: 0 }
  kiosk.save("MENU", [full_menu])
  kiosk.last_event
}

test "however names are shared, a machine's confirmed orders are counted, and no others" (
  steps: Steps,
) {
  with_default_server(() => {
    var links = Map<Machine, Link>(), confirmed = List<Machine>()
    all_as_door: List<Step> = Machine.all.map(machine => :sign_in(machine, true, true))
    for step in all_as_door + steps {
      match step {
        :sign_in(machine, is_north, is_door) => {
          name = if is_door { "door" } else { "till" }
          greeting = "KIOSK {name} {if is_north { north_token } else { south_token }}"
          if links.has(machine) { scenarios.close(machine.name) }
          for _, edit link in links {
            if link.greeting == greeting { link.is_replaced = true }
          }

          links[machine] = Link { greeting, last: resume(machine.name, greeting) }
        }
        :use_wrong_token => {
          expect send("stranger", "KIOSK door wrong-0123456789abcdef") == "ERR bad_token"
          scenarios.close("stranger")
        }
        :order(machine) | :send_again(machine) => {
          link = links.get(machine) else continue
          is_new = step is :order(_)
          number = link.last + Int(is_new)
          line = "ORDER {number} 12:00 {machine.items}"
          if link.is_replaced {
            expect_replaced(machine.name, line)
            scenarios.close(machine.name)
            links.swap_remove(machine)
            continue
          }

          expect send(machine.name, line) == "OK {number} {if is_new { "saved" } else { "repeat" }}"
          links[machine].last = number
          if is_new { confirmed.push(machine) }
        }
        :hang_up(machine) => {
          if links.swap_remove(machine) is not none { scenarios.close(machine.name) }
        }
        :lose_power => {
          power_loss()
          start([])
          for machine, _ in links { scenarios.close(machine.name) }
          links.clear()
        }
      }
    }

    for machine in Machine.all {
      expect count_of(machine.items.replace(" ", "+"))
        == "count={confirmed.count(each => each == machine)} error=0"
    }
  })
}

test "whatever fails, an older connection saves nothing past the number in a newer one's greeting" {
  with_default_server(() => {
    _ = open_kiosk("door")
    orders = "ORDER 2 12:00 fish slaw\nORDER 3 12:00 fish slaw\nORDER 4 12:00 fish slaw"
    replies =
      simulate(() => send_at_once([("door", orders), ("door-again", "KIOSK door {north_token}")]))
    if not replies[1].starts_with("OK") { return }

    saved = number_in(replies[1]) - 1
    expect replies[0].count("saved") <= saved
    expect count_of("fish+slaw") == "count={saved} error=0"
  })
}

// ## Sides

test "sides start empty, are listed by name, and survive a power failure" {
  with_batches_of_three(() => {
    open_planner("pat")
    expect_lines("pat", "SIDES", [])
    name_sides("pat", ["slaw", "beans", "fries", "pie", "rings", "slaw"])
    expect_lines("pat", "SIDES", ["beans", "fries", "pie", "rings", "slaw"])
    change("pat", ["SIDE fries no", "SIDE fries no", "SIDE cola no"])

    power_loss()
    start([])
    open_planner("sam")
    expect_lines("sam", "SIDES", ["beans", "pie", "rings", "slaw"])
  })
}

test "there are at most 200 sides, even if two planners name the last at once" {
  with_batches_of_three(() => {
    for name in ["pat", "sam"] { open_planner(name) }
    name_sides("pat", List.filled_by(199, n => "side{n}"))
    replies = send_at_once([("pat", "SIDE slaw yes"), ("sam", "SIDE beans yes")])
    expect replies.sorted() == ["ERR too_many_items", "OK 0"]

    expect send("pat", "SIDE pie yes") == "ERR too_many_items"
    expect send("pat", "SIDES").lines()[0] == "OK 200"
    change("pat", ["SIDE side7 yes", "SIDE pie no", "SIDE side7 no", "SIDE pie yes"])
  })
}

test "a side that can't be saved isn't confirmed, and the planner can carry on" {
  with_batches_of_three(() => {
    open_planner("pat")
    set_disk_fault(:full)
    expect send("pat", "SIDE slaw yes") == "ERR try_later"
    expect_lines("pat", "SIDES", [])

    set_disk_fault(:ok)
    scenarios.wait(1m)
    name_sides("pat", ["slaw"])
    expect_lines("pat", "SIDES", ["slaw"])
  })
}

// ## Named deals

test "what goes with a deal is only found if the deal comes to at most five items" {
  (toy, figures) = each(
    ("", "judged=500 expected=12.0 lift=3.33 pairing=yes"),
    (" toy:deal", "judged=500 expected=42.6 lift=0.94 pairing=no"),
  )
  deal = "meal1 burger:deal fries:deal cola:deal sauce:deal{toy}"
  with_default_server(() => {
    var door = open_kiosk("door")
    door.send_orders(40, ["{deal} pie"])
    door.send_orders(60, [deal])
    door.send_orders(20, ["fish pie"])
    door.send_orders(380, ["fish cola"])
    expect ask("COUNT lunch meal1+pie").ends_with(figures)
  })
}

test "a name has to be in deal orders over 99 times as often, and not just 99" {
  with_default_server(() => {
    var door = open_kiosk("door")
    door.send_orders(50, ["meal1 burger:deal pie"])
    door.send_orders(49, ["meal1 burger:deal cola"])
    door.send_orders(1, ["meal1 cola"])
    door.send_orders(290, ["fish cola"])
    door.send_orders(10, ["fish pie"])
    expect ask("COUNT lunch meal1+pie").ends_with("judged=400 expected=50.0 lift=1.00 pairing=no")

    door.send_orders(1, ["meal1 burger:deal cola"])
    expect ask("COUNT lunch meal1+pie").ends_with("judged=401 expected=15.1 lift=3.31 pairing=yes")
  })
}

test "what goes with a named deal is listed and suggested, and can be kept" {
  deal = "meal1 burger:deal fries:deal cola:deal"
  others = ["chicken cola", "chicken water", "fish cola", "fish water"]
  with_default_server(() => {
    var door = open_kiosk("door")
    var round = with_extras(deal, 20, [("pie", 8), ("sundae", 4), ("cookie", 4)])
    for meal in others {
      round += with_extras(meal, 20, [("pie", 1), ("sundae", 4), ("cookie", 4)])
    }

    for _ in 0..10 { door.send_orders(10, one_by_one(round)) }
    open_planner("pat")
    listing = send("pat", "TOP lunch pairings 10000")
    expect listing.starts_with("OK 1\nmeal1+pie count=800 error=0 chosen=800 ")

    name_sides("pat", ["pie", "sundae", "cookie"])
    door.expect_suggestions(deal, ["pie from=meal1+pie lift=3.33"])
    change("pat", ["RULE lunch meal1+pie keep"])
  })
}

// ## Suggestions

const usual_sides: List<Text> = ["slaw", "beans", "fries", "pie", "rings"]

const slaw = "slaw from=fish+slaw lift=2.67"
const beans = "beans from=beans+fish lift=1.78"
const fries = "fries from=burger+fries lift=2.22"

fn usual_round(slaw_line: Str = "slaw") -> List<Text> {
  List<Text>.filled(3, "fish {slaw_line}")
    + List<Text>.filled(2, "fish beans")
    + List<Text>.filled(5, "burger fries")
    + ["fish fries", "burger beans", "wrap cola pie", "wrap shake rings"]
    + ["chicken cola rings", "chicken shake pie"]
}

// The kiosk "door" has sent so many of the usual round, and "pat" has named the usual sides.
fn with_restaurant(rounds: Size, scenario: fn(edit Kiosk)) {
  with_default_server(() => {
    var door = open_kiosk("door")
    door.send_orders(rounds, usual_round())
    open_planner("pat")
    name_sides("pat", usual_sides)
    scenario(edit door)
  })
}

test "a kiosk is told the sides that pair with its basket, and asking changes nothing" {
  with_default_server(() => {
    var door = open_kiosk("door")
    door.send_orders(100, usual_round())
    open_planner("pat")
    door.expect_suggestions("fish", [])

    name_sides("pat", usual_sides)
    door.expect_suggestions("fish", [slaw, beans])
    expect ask("COUNT lunch fish+fries").ends_with("lift=0.44 pairing=no")
    expect_lines("door", "SUGGEST 12:00 1 fish", [slaw])
    expect_lines("door", "SUGGEST 18:00 3 fish", [])
    expect_lines("pat", "SIDES", ["beans", "fries", "pie", "rings", "slaw"])

    change("pat", ["SIDE slaw no"])
    door.expect_suggestions("fish", [beans])
    expect ask("STATUS lunch").starts_with("orders=1600 ")
    door.expect_next_number_is_free()
  })
}

test "choices and deals are reasons, prompts aren't, and nothing in the basket is suggested" {
  with_restaurant(100, door => {
    door.expect_suggestions("fish burger", [slaw, fries, beans])
    door.expect_suggestions("fish*2:deal slaw:prompt", [beans])
    door.expect_suggestions("fish:prompt fish", [slaw, beans])
    for basket in ["fish:prompt", "slaw", ""] { door.expect_suggestions(basket, []) }
  })
}

test "a kiosk is only told what's on its own menu, as of its latest event" {
  with_restaurant(100, door => {
    next = door.last_event + 1
    expect send("door", "OFF {next} slaw\nSUGGEST 12:00 3 fish") == "OK {next} saved\nOK 1\n{beans}"
    open_kiosk("till").expect_suggestions("fish", [slaw, beans])
    expect send("door", "ON {next + 1} slaw\nSUGGEST 12:00 3 fish\nOFF {next + 2} fish")
      == "OK {next + 1} saved\nOK 2\n{slaw}\n{beans}\nOK {next + 2} saved"

    // Only the side has to be available.
    door.expect_suggestions("fish", [slaw, beans])
  })
}

test "a side is suggested as soon as its combination is a pairing" {
  with_restaurant(29, door => {
    door.expect_suggestions("wrap", [])
    door.send_orders(1, usual_round())
    door.expect_suggestions("wrap", [
      "pie from=pie+wrap lift=4.00",
      "rings from=rings+wrap lift=4.00",
    ])
  })
}

test "a kiosk that asks wrongly is told why, and closed" {
  items = List.filled_by(33, n => "{n}".pad_end(40, 'x'))
  with_restaurant(100, door => {
    expect_lines("door", "SUGGEST 12:00 10 {items[1..].join(" ")} {items[1]}", [])
    expect send("till", "KIOSK till {north_token}") == "OK 0"
    expect_closed_with("till", "SUGGEST 12:00 3 fish", "no_menu")

    for (line, reason) in [
      ("SUGGEST 12:00 0 fish", "bad_number"),
      ("SUGGEST 12:00 11 fish", "bad_number"),
      ("SUGGEST 24:00 3 fish", "bad_time"),
      ("SUGGEST 12:00 3 {items.join(" ")}", "too_many_items"),
      ("SIDE slaw no", "bad_request"),
      ("SIDES", "bad_request"),
      ("RULE lunch fish+slaw ban", "bad_request"),
      ("RULES lunch", "bad_request"),
    ] {
      expect send("door-again", "KIOSK door {north_token}") == "OK {door.last_event}"
      expect_closed_with("door-again", line, reason)
      scenarios.close("door-again")
    }

    expect_replaced("door", "SUGGEST 12:00 3 fish")
  })
}

test "while the disk is failing, a kiosk can still ask, and a replaced one still can't" {
  fault = each(scenarios.DiskFault.full, scenarios.DiskFault.error)
  with_restaurant(30, door => {
    expect send("door-again", "KIOSK door {north_token}") == "OK {door.last_event}"
    set_disk_fault(fault)
    expect send("pat", "SIDE slaw no") == "ERR try_later"
    expect_lines("door-again", "SUGGEST 12:00 1 fish", [slaw])
    expect_replaced("door", "SUGGEST 12:00 1 fish")
  })
}

test "a kiosk that reconnects while the disk is full can ask at once" {
  with_restaurant(30, door => {
    set_disk_fault(:full)
    expect send("pat", "SIDE slaw no") == "ERR try_later"
    expect send("door-again", "KIOSK door {north_token}\nSUGGEST 12:00 1 fish")
      == "OK {door.last_event}\nOK 1\n{slaw}"
    expect_replaced("door", "SUGGEST 12:00 1 fish")
  })
}

// ## Rules

test "a rule replaces the last for its combination and time of day, and they're listed by name" {
  with_restaurant(100, _ => {
    change("pat", ["RULE lunch slaw+fish keep", "RULE lunch fish+beans ban", "RULE late a+b ban"])
    change("pat", ["RULE lunch beans+fish+pie ban", "RULE lunch beans+fish-pie ban"])
    expect_lines("pat", "RULES lunch", [
      "beans+fish ban",
      "beans+fish+pie ban",
      "beans+fish-pie ban",
      "fish+slaw keep lift=2.67",
    ])

    change("pat", ["RULE lunch beans+fish keep", "RULE lunch fish+slaw ban"])
    change("pat", ["RULE lunch beans+fish+pie auto", "RULE lunch beans+fish-pie auto"])
    change("pat", ["RULE lunch beans+fish-pie auto", "RULE lunch fish+slaw ban"])
    expect_lines("pat", "RULES lunch", ["beans+fish keep lift=1.78", "fish+slaw ban"])
    expect_lines("pat", "RULES late", ["a+b ban"])
  })
}

test "a planner's refused change does nothing, and leaves the connection open" {
  with_restaurant(100, _ => {
    for (line, reason) in [
      ("RULE lunch fish+fries keep", "not_pairing"),
      ("RULE dinner fish+slaw keep", "not_pairing"),
      ("RULE lunch fish ban", "bad_combination"),
      ("RULE lunch fish+slaw maybe", "bad_request"),
      ("SIDE slaw maybe", "bad_request"),
      ("SUGGEST 12:00 3 fish", "bad_request"),
    ] {
      expect send("pat", line) == "ERR {reason}"
    }

    expect_lines("pat", "RULES lunch", [])
    name_sides("pat", List.filled_by(195, n => "side{n}"))
    expect send("pat", "SIDE one-more yes") == "ERR too_many_items"
    name_sides("pat", ["slaw"])

    change("pat", ["RULE lunch fish+fries ban"])
    expect send("pat", "RULE lunch fish+fries keep") == "ERR not_pairing"
    expect_lines("pat", "RULES lunch", ["fish+fries ban"])
  })
}

test "each time of day has room for 1,000 rules, which can still be changed when it's full" {
  with_restaurant(30, _ => {
    change("pat", List.filled_by(999, n => "RULE lunch fish+side{n} ban"))
    change("pat", ["RULE lunch fish+slaw ban"])
    expect send("pat", "RULE lunch burger+fries {each("ban", "keep")}") == "ERR too_many_rules"
    expect send("pat", "RULE lunch fish+fries keep") == "ERR not_pairing"
    expect send("pat", "RULES lunch").lines()[0] == "OK 1000"

    change("pat", ["RULE dinner burger+fries ban", "RULE lunch burger+fries auto"])
    change("pat", ["RULE lunch fish+slaw keep", "RULE lunch fish+side7 ban"])
    change("pat", ["RULE lunch fish+side7 auto", "RULE lunch burger+fries keep"])
  })
}

test "whatever fails, a confirmed side or rule is kept, and sending it again is harmless" {
  with_batches_of_three(() => {
    for name in ["pat", "sam"] { open_planner(name) }
    changes = "SIDE slaw yes\nRULE lunch fish+slaw ban"
    replies = simulate(() => send_at_once([("pat", changes), ("sam", changes)]))

    power_loss()
    start([])
    open_planner("kim")
    if replies.any(reply => reply.lines().get(0) == "OK 0") {
      expect_lines("kim", "SIDES", ["slaw"])
    }

    if replies.any(reply => reply.lines().get(1) == "OK 0") {
      expect_lines("kim", "RULES lunch", ["fish+slaw ban"])
    }

    expect send("kim", "{changes}\nSIDES\nRULES lunch")
      == "OK 0\nOK 0\nOK 1\nslaw\nOK 1\nfish+slaw ban"
  })
}

test "a banned pair stops a kept triple too, and no rule changes a report" {
  with_restaurant(100, door => {
    pairings = send("pat", "TOP lunch pairings 100")
    expect pairings.lines()[0] == "OK 19"
    rings = "rings from=cola+rings lift=4.00"
    door.expect_suggestions("wrap cola", ["pie from=cola+pie+wrap lift=8.00", rings])

    change("pat", ["RULE lunch wrap+cola+pie keep", "RULE lunch wrap+pie ban"])
    door.expect_suggestions("wrap cola", ["pie from=cola+pie lift=4.00", rings])
    door.expect_suggestions("wrap", ["rings from=rings+wrap lift=4.00"])
    expect_lines("pat", "RULES lunch", ["cola+pie+wrap keep lift=8.00", "pie+wrap ban"])
    expect_lines("pat", "RULES dinner", [])
    expect send("pat", "TOP lunch pairings 100") == pairings
  })
}

test "a ban of the basket's own pair stops its triples, and a triple's ban doesn't stop its pairs" {
  banned = each("cola+wrap", "cola+pie+wrap")
  with_restaurant(100, _ => {
    change("pat", ["RULE dinner cola+pie ban", "RULE lunch {banned} ban"])
    expect_lines("door", "SUGGEST 12:00 1 wrap cola", ["pie from=cola+pie lift=4.00"])
    change("pat", ["RULE lunch {banned} auto"])
    expect_lines("door", "SUGGEST 12:00 1 wrap cola", ["pie from=cola+pie+wrap lift=8.00"])
  })
}

test "a kept pairing is still suggested once prompting has worn it away, even after a crash" {
  with_restaurant(100, door => {
    change("pat", ["RULE lunch fish+slaw keep"])
    door.send_orders(200, usual_round("slaw:prompt"))
    figures = ask("COUNT lunch fish+slaw")
    expect figures.contains(" chosen=300 deal=0 prompted=600 ")
    expect figures.ends_with(" lift=0.89 pairing=no")
    change("pat", ["RULE lunch fish+slaw keep"])

    scenarios.kill()
    start([])
    for name in ["door", "pat"] { scenarios.close(name) }
    expect send("door", "KIOSK door {north_token}") == "OK {door.last_event}"
    open_planner("pat")
    door.expect_suggestions("fish", [slaw, beans])
    expect_lines("pat", "RULES lunch", ["fish+slaw keep lift=2.67"])

    change("pat", ["RULE lunch fish+slaw auto"])
    door.expect_suggestions("fish", [beans])
    expect send("pat", "RULE lunch fish+slaw keep") == "ERR not_pairing"
  })
}

test "a kept pairing has its kept lift when its own has risen, and when it's forgotten" {
  with_flags(["--bucket", "100", "--capacity", "2"], () => {
    var door = open_kiosk("door")
    open_planner("pat")
    name_sides("pat", ["slaw"])
    kept: List<Text> = ["slaw from=fish+slaw lift=4.00"]
    door.send_orders(50, ["fish slaw", "cola pie", "cola pie", "cola pie"])
    change("pat", ["RULE lunch fish+slaw keep"])

    door.send_orders(200, ["cola pie"])
    expect ask("COUNT lunch fish+slaw").ends_with(" lift=8.00 pairing=yes")
    change("pat", ["RULE lunch fish+slaw keep"])
    door.expect_suggestions("fish", kept)

    door.send_orders(100, ["burger fries"])
    expect count_of("fish+slaw") == "count=0 error=50"
    door.expect_suggestions("fish", kept)
  })
}

test "a pairing that's kept again after a ban has its present lift" {
  with_default_server(() => {
    var door = open_kiosk("door")
    open_planner("pat")
    door.send_orders(100, ["fish slaw"])
    door.send_orders(300, ["burger fries"])
    change("pat", ["SIDE slaw yes", "RULE lunch fish+slaw keep"])
    door.send_orders(400, ["burger fries"])
    expect_lines("pat", "RULES lunch", ["fish+slaw keep lift=4.00"])

    change("pat", ["RULE lunch fish+slaw ban", "RULE lunch fish+slaw keep"])
    expect_lines("pat", "RULES lunch", ["fish+slaw keep lift=8.00"])
    expect_lines("door", "SUGGEST 12:00 1 fish", ["slaw from=fish+slaw lift=8.00"])
  })
}

test "a kiosk that asks while a planner bans gets an answer from before or after, and then after" {
  with_restaurant(30, door => {
    replies = simulate(only: [], () => {
      send_at_once([("door", "SUGGEST 12:00 1 fish"), ("pat", "RULE lunch fish+slaw ban")])
    })

    expect replies[0] == "OK 1\n{slaw}" or replies[0] == "OK 0"
    expect replies[1] == "OK 0"
    door.expect_suggestions("fish", [])
  })
}

test "lines go by lift before rounding, and then by the side's name, whenever it was named" {
  with_restaurant(100, door => {
    (pie, rings) = ("pie from=pie+wrap lift=4.00", "rings from=rings+wrap lift=4.00")
    change("pat", ["SIDE pie no", "SIDE pie yes", "RULE lunch pie+wrap keep"])
    door.expect_suggestions("wrap", [pie, rings])

    // This takes the lift that isn't kept to 4.0025.
    door.send_orders(1, ["burger fries"])
    door.expect_suggestions("wrap", [rings, pie])
  })
}

test "equal lifts tie, whether or not they're kept" {
  (with_beans, with_slaw) = each((150, 100), (100, 150))
  by_name: List<Text> = ["beans+fish", "fish+slaw"]
  by_count = if with_beans > with_slaw { by_name } else { by_name.reversed() }
  with_default_server(() => {
    var door = open_kiosk("door")
    open_planner("pat")
    name_sides("pat", ["beans", "slaw"])
    door.send_orders(with_beans, ["fish beans"])
    door.send_orders(with_slaw, ["fish slaw"])
    door.send_orders(350, ["burger fries"])

    lines = send("pat", "TOP lunch pairings 5 fish").lines()[1..]
    expect lines.map(line => copy line.cut(' ').0) == by_count
    expect lines.all(line => line.ends_with(" lift=2.40 pairing=yes"))

    expect_lines("door", "SUGGEST 12:00 1 fish", ["beans from=beans+fish lift=2.40"])
    for combination in by_name.reversed() {
      change("pat", ["RULE lunch {combination} keep"])
      expect_lines("door", "SUGGEST 12:00 1 fish", ["beans from=beans+fish lift=2.40"])
    }
  })
}

test "whatever fails, an answer reflects the kiosk's sign-in and events, beside others' saves" {
  with_restaurant(30, door => {
    _ = open_kiosk("till")
    next = door.last_event + 1
    lines = "KIOSK door {north_token}\nSUGGEST 12:00 1 fish\nOFF {next} slaw\nSUGGEST 12:00 1 fish"
    replies = simulate(() => {
      send_at_once([("till", "SKIP 2\nSKIP 3"), ("door-again", lines), ("pat", "SIDE cola yes")])
    })

    // A fault may cut the replies short, but can't change them.
    expect "OK {door.last_event}\nOK 1\n{slaw}\nOK {next} saved\nOK 0".starts_with(
      replies[1].trim_suffix("ERR try_later")
    )
  })
}

// ## The whole day

const coffee_and_pie = "coffee+pie count=10 error=0 chosen=6 deal=0 prompted=3 unavailable=1"
const burger_and_fries = "burger+fries count=8 error=0 chosen=2 deal=6 prompted=0 unavailable=0"
const day_status = "orders=23 combinations=6 max_error=0"

fn only_in_deals(combination: Str) -> Text {
  "{combination} count=6 error=0 chosen=0 deal=6 prompted=0 unavailable=0"
}

// The kiosk "door" has sent a day's orders, and "pat" has signed in.
fn with_day_of_orders(scenario: fn(edit Kiosk)) {
  with_default_server(() => {
    var door = open_kiosk("door")
    open_planner("pat")
    door.send_orders(5, ["coffee muffin"], "08:00")
    door.send_orders(3, ["coffee pie"], "08:00")
    door.send_orders(6, ["burger:deal fries:deal cola"], "12:00")
    door.send_orders(3, ["coffee pie*2"], "12:00")
    door.send_orders(2, ["burger fries"], "18:00")
    door.send_orders(3, ["coffee pie:prompt"], "18:00")
    door.save("OFF", ["pie"])
    door.send_orders(1, ["coffee pie"], "23:00")
    scenario(edit door)
  })
}

test "a whole day's count totals the times of day, and judges no pairing" {
  with_day_of_orders(_ => {
    expect ask("COUNT all pie+coffee") == coffee_and_pie
    expect ask("COUNT all burger+fries") == burger_and_fries
    expect ask("COUNT lunch coffee+pie")
      == "coffee+pie count=3 error=0 chosen=3 deal=0 prompted=0 unavailable=0 judged=9 expected=3.0 lift=1.00 pairing=no"
  })
}

test "a combination can lead the whole day without leading breakfast or lunch" {
  with_day_of_orders(_ => {
    expect_lines("pat", "TOP all common 1", [coffee_and_pie])
    expect_lines("pat", "TOP all common 3", [
      coffee_and_pie,
      burger_and_fries,
      only_in_deals("burger+cola"),
    ])
    expect_lines("pat", "TOP all common 10 coffee", [
      coffee_and_pie,
      "coffee+muffin count=5 error=0 chosen=5 deal=0 prompted=0 unavailable=0",
    ])
  })
}

test "a whole day's deals and prompts are listed with all of the day's figures" {
  with_day_of_orders(_ => {
    expect_lines("pat", "TOP all deals 10", [
      burger_and_fries,
      only_in_deals("burger+cola"),
      only_in_deals("burger+cola+fries"),
      only_in_deals("cola+fries"),
    ])

    expect_lines("pat", "TOP all prompted 10", [coffee_and_pie])
    expect_lines("pat", "TOP all deals 10 muffin", [])
  })
}

test "a whole day has a status, but no pairings or rules, and a mistake leaves the connection open" {
  with_day_of_orders(_ => {
    expect_lines("pat", "STATUS all", [day_status])
    for (line, reason) in [
      ("TOP all pairings 5", "bad_listing"),
      ("RULE all coffee+pie ban", "bad_daypart"),
      ("RULES all", "bad_daypart"),
      ("COUNT all coffee", "bad_combination"),
      ("TOP all common 0", "bad_number"),
    ] {
      expect send("pat", line) == "ERR {reason}"
    }

    expect_lines("pat", "STATUS all", [day_status])
  })
}

test "items may be named all and pairings" {
  with_default_server(() => {
    var door = open_kiosk("door", "all pairings pie")
    open_planner("pat")
    door.send_orders(1, ["all pairings", "all pairings", "all pie"])
    expect_lines("pat", "TOP all common 5 pairings", [
      "all+pairings count=2 error=0 chosen=2 deal=0 prompted=0 unavailable=0",
    ])

    expect_lines("pat", "TOP lunch pairings 5 all", [])
    expect send("pat", "TOP all pairings 5 all") == "ERR bad_listing"
  })
}

test "a day with no orders has nothing in it" {
  with_default_server(() => {
    open_planner("pat")
    expect ask("STATUS all") == "orders=0 combinations=0 max_error=0"
    expect_lines("pat", "TOP all common 5", [])
    expect ask("COUNT all coffee+pie")
      == "coffee+pie count=0 error=0 chosen=0 deal=0 prompted=0 unavailable=0"
  })
}

test "a whole day has both counted and waiting orders, even after a crash" {
  with_default_server(() => {
    var door = open_kiosk("door")
    door.send_orders(1_200, ["coffee pie"], "12:00")
    door.send_orders(1_100, ["coffee pie"], "15:00")
    count = "coffee+pie count=2300 error=0 chosen=2300 deal=0 prompted=0 unavailable=0"
    status = "orders=2300 combinations=1 max_error=0"
    expect (ask("COUNT all coffee+pie"), ask("STATUS all")) == (count, status)

    scenarios.kill()
    start([])
    expect (ask("COUNT all coffee+pie"), ask("STATUS all")) == (count, status)
  })
}

test "asking about the whole day changes no other answer, and uses no kiosk's number" {
  with_day_of_orders(door => {
    questions = ["breakfast", "lunch", "afternoon", "dinner", "late"]
      .map(daypart => "STATUS {daypart}\nTOP {daypart} common 10")
      .join("\n")
    before = send("pat", questions)
    expect send("pat", "STATUS all\nTOP all common 10\nCOUNT all cola+pie").count("OK") == 3
    expect send("pat", questions) == before
    door.expect_next_number_is_free()
  })
}

// The orders go to the day's first part, its last and its first again. So an answer that mixed two
// moments, in either direction, would have a later order without an earlier one.
test "whatever fails, a whole day is of one moment, and has each order that was confirmed" {
  with_batches_of_three(() => {
    _ = open_kiosk("door")
    for name in ["pat", "sam"] { open_planner(name) }
    orders =
      "ORDER 2 08:00 coffee pie\nORDER 3 23:00 coffee pie:deal\nORDER 4 08:00 coffee pie:prompt"
    moments = List.filled_by(4, n => {
      "OK 1\ncoffee+pie count={n} error=0 chosen={Int(n > 0)} deal={Int(n > 1)} prompted={Int(n > 2)} unavailable=0"
    })

    question = "COUNT all coffee+pie"
    replies = simulate(() => send_at_once([("door", orders), ("pat", question), ("sam", question)]))
    for reply in replies[1..] {
      // A fault may cut a reply short, but can't change it.
      expect moments.any(moment => moment.starts_with(reply))
    }

    expect moments[replies[0].count("saved")..].has("OK 1\n{ask(question)}")
  })
}
