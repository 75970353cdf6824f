import random
import ./chance
import ./helpers { default_limits }
import ./order { Source }
import ./report
import ./summary { Summary }

test "a restaurant that has used up its kiosk names keeps them, and doesn't shut out another" {
  var state = State {}
  for n in 0..256 { expect state.sign_in(("north", "k{n}")).1 == 0 }

  expect state.sign_in(("north", "one-more")) fails :too_many_kiosks
  expect state.sign_in(("north", "k7")).1 == 0
  expect state.sign_in(("south", "k7")).1 == 0
}

const door: KioskId = ("north", "door")

// Handles a line as talk.stet does, but without a disk.
fn State.send(edit self, kiosk: KioskId, line: Str, limits: Limits = default_limits) -> Receipt {
  (session, _) = @sign_in(kiosk)
  :event(number, event) = protocol.parse_kiosk_request(line) else panic("not an event")
  @receive(session, number, event, limits)
}

fn State.items_at(self, kiosk: KioskId) -> Text {
  (@menus.get(kiosk) else panic("no menu")).keys().sorted().join(" ")
}

test "each kiosk has its own menu" {
  var state = State {}
  expect state.send(("south", "door"), "MENU 1 burger pie") == :saved
  for line in ["MENU 1 burger pie pie", "OFF 2 pie", "OFF 3 pie", "ON 4 cola", "ON 5 cola"] {
    expect state.send(door, line) == :saved
  }

  expect state.items_at(door) == "burger cola"
  expect state.items_at(("south", "door")) == "burger pie"
  expect state.send(door, "MENU 6") == :saved
  expect state.items_at(door) == ""
}

test "events are applied once, in order" {
  var state = State {}
  expect state.send(door, "MENU 1 burger pie") == :saved
  expect state.send(door, "OFF 2 pie") == :saved
  expect state.send(door, "MENU 1 burger pie") == :repeat
  expect state.send(door, "ON 4 cola") fails :gap
  expect state.send(door, "SKIP 3") == :saved
  expect state.items_at(door) == "burger"
  expect state.sign_in(door).1 == 3
}

test "a menu is sent whole at first, and has at most 1,000 items" {
  var state = State {}
  expect state.send(door, "ON 1 pie") fails :no_menu

  items = List.filled_by(1_000, n => "item{n}").join(" ")
  expect state.send(door, "MENU 1 {items} pie") fails :too_many_items
  expect state.send(door, "MENU 1 {items}") == :saved
  expect state.send(door, "ON 2 item7") == :saved
  expect state.send(door, "ON 3 pie") fails :too_many_items
}

test "an order comes after a menu, and counts once however often it's sent" {
  var state = State {}
  expect state.send(door, "ORDER 1 12:00 burger pie") fails :no_menu
  expect state.send(door, "MENU 1 burger pie") == :saved
  expect state.send(door, "ORDER 2 12:00 burger*3 pie pie*2") == :saved
  expect state.send(door, "ORDER 2 12:00 burger*3 pie pie*2") == :repeat
  expect state.counts.summary(:lunch).entries.map((key, entry) => "{key.text()} {entry.count}")
    == ["burger+pie 1"]
}

test "the largest order is accepted, and one that's too large changes nothing" {
  var state = State {}
  items = List.filled_by(32, n => "item{n}").join(" ")
  expect state.send(door, "MENU 1 {items}") == :saved
  expect state.send(door, "ORDER 2 12:00 {items} pie") fails :too_many_items
  expect state.counts.summary(:lunch).order_count == 0
  expect state.send(door, "ORDER 2 12:00 {items} {items}") == :saved
  expect state.counts.summary(:lunch).entries.size == 5_456
}

// ## Against a model that remembers every order

type Dish = a | b | c | d

type Step =
  | place(at_south: Bool, is_late: Bool, first: (Dish, Source), others: List<(Dish, Source)>)
  | switch(at_south: Bool, dish: Dish, is_on: Bool)
  | restart_with(bucket: Small, capacity: Small)

type Small = Int where 1 <= it <= 12

data Placed { is_late: Bool, lines: List<(Dish, Source)>, missing: Set<Dish> }

// Returns the field of a report that this order counts toward, if it has all of the dishes.
fn Placed.field_for(self, dishes: [Dish]) -> Str? {
  if not dishes.all(dish => @lines.any(line => line.0 == dish)) { return none }
  if dishes.any(dish => @missing.has(dish)) { return "unavailable" }
  if dishes.any(dish => @lines.has((dish, :deal))) { return "deal" }
  if dishes.all(dish => @lines.has((dish, :chosen))) { "chosen" } else { "prompted" }
}

fn State.ask(self, line: Str) -> List<Text> {
  :query(query) = protocol.parse_planner_request(line) else panic("not a query")
  report.answer(@counts, query)
}

fn number_in(line: Str, field: Str) -> Int {
  line.words().filter_map(word => word.strip_prefix("{field}=")?.to_int()).first()
    else panic("no {field} in {line}")
}

fn check_reports(state: State, daypart: Str, orders: [Placed]) {
  for subset in 0..16 {
    dishes = Dish.all.filter(dish => ((subset >> Int(dish)) & 1) == 1)
    if dishes.size is not 2 | 3 { continue }
    line = state.ask("COUNT {daypart} {dishes.map(dish => dish.name).join("+")}")[0]
    (fields, error) =
      (orders.filter_map(order => order.field_for(dishes)), number_in(line, "error"))
    expect 0 <= fields.size - number_in(line, "count") <= error
    for field in ["chosen", "deal", "prompted", "unavailable"] {
      expect 0 <= fields.count(each => each == field) - number_in(line, field) <= error
    }

    if daypart == "all" { continue }  // A whole day isn't judged.
    expect number_in(line, "judged")
      <= orders.count(order => dishes.all(dish => not order.missing.has(dish)))
  }
}

// The proofs say which lines a listing has, but not their order, or that none comes twice.
fn check_listings(state: State, daypart: Str) {
  for (listing, field) in [("common", "count"), ("deals", "deal"), ("prompted", "prompted")] {
    lines = state.ask("TOP {daypart} {listing} 10000")
    ranks = lines.map(line => (-number_in(line, field), -number_in(line, "count"), line.cut(' ').0))
    for at in 1..ranks.size { expect ranks[at - 1] < ranks[at] }

    expect state.ask("TOP {daypart} {listing} 2") == lines.first_items(2)
    with_c = lines.filter(line => line.cut(' ').0.contains("c"))
    expect state.ask("TOP {daypart} {listing} 2 c") == with_c.first_items(2)
  }
}

test "every reported count is within its error of the truth, and listed in order" (
  steps: List<Step>,
) {
  kiosks: List<KioskId> = [door, ("south", "door")]
  var state = State {}, limits = Limits { bucket: 3, capacity: 6 }
  var missing = List.filled(2, Set<Dish>()), placed = List<Placed>()
  for kiosk in kiosks { _ = state.send(kiosk, "MENU 1 a b c d") }

  for step in steps {
    match step {
      :place(at_south, is_late, first, others) => {
        (kiosk, lines) = (kiosks[Int(at_south)], [first] + others)
        items = lines.map(((dish, source)) => "{dish.name}*2:{source.name}").join(" ")
        time = if is_late { "23:00" } else { "12:00" }
        _ = state.send(kiosk, "ORDER {state.last_event(kiosk) + 1} {time} {items}", limits)
        placed.push(Placed { is_late, lines, missing: missing[Int(at_south)] })
      }
      :switch(at_south, dish, is_on) => {
        (kiosk, command) = (kiosks[Int(at_south)], if is_on { "ON" } else { "OFF" })
        _ = state.send(kiosk, "{command} {state.last_event(kiosk) + 1} {dish.name}", limits)
        edit dishes = missing[Int(at_south)]
        if is_on { dishes.swap_remove(dish) } else { dishes.add(dish) }
      }
      :restart_with(bucket, capacity) => limits = Limits { bucket, capacity }
    }
  }

  check_reports(state, "lunch", placed.filter(order => not order.is_late))
  check_reports(state, "late", placed.filter(order => order.is_late))
  check_reports(state, "all", placed)
  for daypart in ["lunch", "late", "all"] { check_listings(state, daypart) }
  check_whole_day(state)
}

// What a planner gets by asking about each time of day, and adding up these fields of the answers.
fn added_by_hand(state: State, command: Str, rest: Str, fields: [Text]) -> Text {
  lines = Daypart.all.map(daypart => state.ask("{command} {daypart.name} {rest}")[0])
  fields.map(field => "{field}={lines.sum(line => number_in(line, field))}").join(" ")
}

fn check_whole_day(state: State) {
  var held = Set<Text>()
  for daypart in Daypart.all {
    for line in state.ask("TOP {daypart.name} common 10000") { held.add(line.cut(' ').0) }
  }

  orders = added_by_hand(state, "STATUS", "", ["orders"])
  max_error = added_by_hand(state, "STATUS", "", ["max_error"])
  expect state.ask("STATUS all") == ["{orders} combinations={held.size} {max_error}"]

  fields: List<Text> = ["count", "error", "chosen", "deal", "prompted", "unavailable"]
  lines = held.map(name => "{name} {added_by_hand(state, "COUNT", name, fields)}")
  for line in lines { expect state.ask("COUNT all {line.cut(' ').0}") == [line] }
  for (listing, field) in [("common", "count"), ("deals", "deal"), ("prompted", "prompted")] {
    expect state.ask("TOP all {listing} 10000").sorted()
      == lines.filter(line => number_in(line, field) > 0).sorted()
  }
}

// Generated steps are few, and have two times of day. These runs make all five forget.
test "the whole day is the five times of day added up, and is within its error of the truth" {
  var rng = random.new(u64(each(0..8))), state = State {}, placed = List<Placed>()
  limits = each(Limits { bucket: 3, capacity: 100 }, Limits { bucket: 9, capacity: 3 })
  expect state.send(door, "MENU 1 a b c") == :saved
  for step in 1..=200 {
    var lines = List<(Dish, Source)>()
    for _ in 0..3 {
      lines.push((Dish.all[rng.below(4)], Source.all[rng.below(3)]))
    }

    items = lines.map(((dish, source)) => "{dish.name}:{source.name}").join(" ")
    time = ["08:00", "12:00", "15:00", "18:00", "23:00"][rng.below(5)]
    state.send_next("ORDER", "{time} {items}", limits)
    placed.push(Placed { is_late: time == "23:00", lines, missing: Set.of([Dish.d]) })
    if step % 20 == 0 {
      check_reports(state, "all", placed)
      check_listings(state, "all")
      check_whole_day(state)
    }
  }

  expect Daypart.all.all(daypart => state.counts.summary(daypart).max_error > 0)
}

// ## Suggestions, against a model that knows only what was sent and what the reports say

const on_sale: List<Name> = ["a", "a-b", "ab", "c", "d", "e", "f", "g", "h", "i"]

// Every pair and triple of those, each sorted.
fn all_combinations() -> List<List<Name>> {
  subsets = List.filled_by(1 << on_sale.size, bits => {
    List.filled_by(on_sale.size, at => at).filter(at => ((bits >> at) & 1) == 1)
  })

  subsets.filter(subset => subset.size is 2 | 3).map(subset => subset.map(at => on_sale[at]))
}

data Model {
  menu: Set<Name> = Set.of(on_sale),
  sides: Set<Name> = Set(),
  kept: Map<List<Name>, F64> = Map(),
  banned: Set<List<Name>> = Set(),
}

// The lift as a float, if COUNT says that it's a pairing.
fn reported_lift(summary: Summary, items: [Name]) -> F64? {
  key = combination.of(items) else panic("not a combination")
  if not report.answer_for_daypart(summary, :count(key))[0].ends_with("pairing=yes") { return none }
  chance.judge(summary.entry(key).evidence, key.size()).lift?.to_float()
}

fn Model.answer(self, summary: Summary, basket: [Line], limit: Int) -> List<Text> {
  var options = List<(F64, Text, Text)>()
  for items in all_combinations() {
    if @banned.any(ban => ban.all(item => items.has(item))) { continue }
    others = items.filter(item => {
      not basket.any(line => line.item == item and line.source is not :prompt)
    })

    [side] = others else continue
    if basket.any(line => line.item == side) { continue }
    if not @sides.has(side) or not @menu.has(side) { continue }
    lift = (@kept.get(items) else reported_lift(summary, items)) else continue
    options.push((lift, side, items.join("+")))
  }

  var lines = List<Text>()
  while lines.size < limit {
    best = options.min_by(((lift, side, name)) => (-lift, side[..], name[..])) else break
    (lift, side, name) = copy best
    lines.push("{side} from={name} lift={lift.to_fixed(2)}")
    options.retain(option => option.1 != side)
  }

  lines
}

fn Model.set_rule(edit self, summary: Summary, items: List<Name>, word: Str) -> Rejection? {
  if word == "keep" {
    lift = (@kept.get(items) else reported_lift(summary, items)) else return :not_pairing
    @kept[items] = lift
  } else {
    @kept.swap_remove(items)
  }

  if word == "ban" { @banned.add(items) } else { @banned.swap_remove(items) }
  none
}

fn State.try_rule(edit self, line: Str) -> Rejection? {
  :set_rule(daypart, key, change) = protocol.parse_planner_request(line) else panic("not a rule")
  @set_rule(daypart, key, change) catch reason { return reason }
  none
}

fn State.send_next(edit self, command: Str, rest: Str, limits: Limits) {
  expect @send(door, "{command} {@last_event(door) + 1} {rest}", limits) == :saved
}

fn random_lines(edit rng: random.Rng, size: Int) -> List<Line> {
  var lines = List<Line>()
  for _ in 0..size {
    source = if rng.below(3) > 0 { Source.chosen } else { Source.all[rng.below(3)] }
    lines.push(Line { item: on_sale[rng.below(on_sale.size)], source })
  }

  lines
}

// A pairing takes many orders, which generated steps would seldom reach. So each seed makes a long
// run, with favorite meals that change now and then.
test "suggestions are those of the model, as orders, menus, sides and rules change" {
  var rng = random.new(u64(each(0..12))), state = State {}, model = Model {}
  limits = Limits { bucket: [70, 1_000][rng.below(2)], capacity: [12, 100][rng.below(2)] }
  expect state.send(door, "MENU 1 {on_sale.join(" ")}") == :saved
  combinations = all_combinations()
  var meals = List<List<Name>>(), lines_seen = 0
  for step in 0..120 {
    if step % 40 == 0 {
      meals.clear()
      for _ in 0..6 { meals.push(combinations[rng.below(combinations.size)]) }
    }

    for meal in meals + meals + meals { state.send_next("ORDER", "12:00 {meal.join(" ")}", limits) }
    odd = random_lines(edit rng, 3).map(line => "{line.item}:{line.source.name}")
    state.send_next("ORDER", "12:00 {odd.join(" ")}", limits)

    (dish, is_yes) = (on_sale[rng.below(on_sale.size)], rng.below(6) > 0)
    if rng.below(2) == 0 {
      state.set_side(dish, is_yes)
      if is_yes { model.sides.add(dish) } else { model.sides.swap_remove(dish) }
    } else {
      state.send_next(if is_yes { "ON" } else { "OFF" }, dish, limits)
      if is_yes { model.menu.add(dish) } else { model.menu.swap_remove(dish) }
    }

    summary = state.counts.summary(:lunch)
    meal = meals[rng.below(meals.size)]
    from_meal = combinations.filter(items => items.all(item => meal.has(item)))
    items = from_meal[rng.below(from_meal.size)]
    word = ["keep", "keep", "keep", "ban", "auto", "auto"][rng.below(6)]
    expect state.try_rule("RULE lunch {items.reversed().join("+")} {word}")
      == model.set_rule(summary, items, word)

    (session, _) = state.sign_in(door)
    for size in 0..6 {
      basket = random_lines(edit rng, size)
      limit = suggestions.Limit.of(1 + rng.below(4)) else panic("not a limit")
      lines = state.suggest(session, :lunch, limit, basket).map(each => each.text())
      expect lines == model.answer(summary, basket, limit)
      lines_seen += lines.size
    }
  }

  expect lines_seen > 30
}

// ## The order of lifts

// A side is bought with fish so many times, and perhaps as often again with cola.
data Side { with_fish: Times, is_also_with_cola: Bool, is_kept: Bool }
type Times = Int where 60 <= it <= 120
type Repeats = Int where 0 <= it <= 2

// The trade is repeated after a lift is kept, which changes every count and no lift.
test "exactly equal lifts tie, and others go by the higher, kept or not" (
  trade: [Side; 4],
  repeats: Repeats,
) {
  names: List<Name> = ["s0", "s1", "s2", "s3"]
  var state = State {}, orders = List<Text>()
  expect state.send(door, "MENU 1 burger cola fish fries {names.join(" ")}") == :saved
  for at, side in trade {
    state.set_side(names[at], true)
    orders += List.filled(side.with_fish, "fish {names[at]}")
    if side.is_also_with_cola { orders += List.filled(side.with_fish, "cola {names[at]}") }
  }

  orders += List<Text>.filled(1_500, "burger fries")
  for _ in 0..=repeats {
    for items in orders { state.send_next("ORDER", "12:00 {items}", default_limits) }
    for at, side in trade {
      if side.is_kept {
        expect state.try_rule("RULE lunch fish+{names[at]} keep") is none
      }
    }
  }

  // A side's lift is halved if it's also bought with cola, and its count makes no difference.
  by_lift = [0, 1, 2, 3].sorted_by(at => trade[at].is_also_with_cola)
  by_count = by_lift.sorted_by(at => (trade[at].is_also_with_cola, -trade[at].with_fish))
  expect state.ask("TOP lunch pairings 10 fish").map(line => copy line.cut(' ').0)
    == by_count.map(at => "fish+{names[at]}")

  (session, _) = state.sign_in(door)
  basket = [Line { item: "fish", source: :chosen }]
  expect state.suggest(session, :lunch, 10, basket).map(each => each.side)
    == by_lift.map(at => names[at])
}
