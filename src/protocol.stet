// Parses the lines that clients send. PROTOCOL.md lists the commands.
import ./combination { Combination }
import ./daypart { Daypart, Hour }
import ./menu
import ./names { Name }
import ./order { Line, Source }
import ./rejection { Rejection }
import ./report { Figure, Limit, Listing, Query, Question }
import ./rulebook
import ./suggestions

pub type Greeting = kiosk(name: Name, token: Text) | planner(token: Text)

// A kiosk numbers its events from 1, so that it's safe to send one again.
pub type EventNumber = Int where it >= 1
pub type Event = order(Daypart, List<Line>) | change_menu(menu.Change) | skip

pub type KioskRequest =
  | event(EventNumber, Event)
  | suggest(Daypart, suggestions.Limit, basket: List<Line>)

pub type PlannerRequest =
  | query(Query)
  | set_side(Name, is_side: Bool)
  | list_sides
  | set_rule(Daypart, Combination, rulebook.Change)
  | list_rules(Daypart)

pub fn parse_greeting(line: [u8]) -> Greeting {
  match words_of(line) {
    ["KIOSK", name, token] => :kiosk(parse_name(name), token)
    ["PLANNER", token] => :planner(token)
    else => fail Rejection.bad_request
  }
}

pub fn parse_kiosk_request(line: [u8]) -> KioskRequest {
  words = words_of(line)
  match words {
    ["SUGGEST", time, limit, ..] =>
      :suggest(parse_time(time), parse_suggestion_limit(limit), words[3..].map(parse_line))
    else => parse_event(words)
  }
}

fn parse_event(words: [Str]) -> KioskRequest {
  event: Event = match words {
    ["ORDER", _, time, _, ..] => :order(parse_time(time), words[3..].map(parse_line))
    ["MENU", _, ..] => :change_menu(:replace(menu.of(words[2..].map(parse_name))))
    ["ON", _, item] => :change_menu(:turn_on(parse_name(item)))
    ["OFF", _, item] => :change_menu(:turn_off(parse_name(item)))
    ["SKIP", _] => :skip
    else => fail Rejection.bad_request
  }

  :event(EventNumber.of(parse_number(words[1])) else fail Rejection.bad_number, event)
}

pub fn parse_planner_request(line: [u8]) -> PlannerRequest {
  words = words_of(line)
  match words {
    ["SIDE", item, "yes"] => :set_side(parse_name(item), true)
    ["SIDE", item, "no"] => :set_side(parse_name(item), false)
    ["SIDES"] => :list_sides
    ["RULE", name, items, word] => {
      change = rulebook.Change.from_name(word) else fail Rejection.bad_request
      :set_rule(parse_daypart(name), parse_combination(items), change)
    }
    ["RULES", name] => :list_rules(parse_daypart(name))
    else => :query(parse_query(words))
  }
}

// A bad time of day is only reported if the rest is well formed.
fn parse_query(words: [Str]) -> Query {
  if words is [_, "all", ..] { return :whole_day(parse_question(words, parse_figure)) }
  question = parse_question(words, parse_listing)
  :part_of_day(parse_daypart(words[1]), question)
}

fn parse_question<By>(words: [Str], parse_by: fn(Str) -> By fails Rejection) -> Question<By> {
  match words {
    ["STATUS", _] => :status
    ["COUNT", _, items] => :count(parse_combination(items))
    ["TOP", _, by, limit] => :list(parse_by(by), parse_limit(limit), none)
    ["TOP", _, by, limit, item] => :list(parse_by(by), parse_limit(limit), parse_name(item))
    else => fail Rejection.bad_request
  }
}

fn parse_daypart(word: Str) -> Daypart { Daypart.from_name(word) else fail Rejection.bad_daypart }

fn parse_listing(word: Str) -> Listing {
  if word == "pairings" { :pairings } else { :highest(parse_figure(word)) }
}

fn parse_figure(word: Str) -> Figure { Figure.from_name(word) else fail Rejection.bad_listing }

fn parse_limit(word: Str) -> Limit { Limit.of(parse_number(word)) else fail Rejection.bad_number }

fn parse_suggestion_limit(word: Str) -> suggestions.Limit {
  suggestions.Limit.of(parse_number(word)) else fail Rejection.bad_number
}

// Reads ITEM+ITEM[+ITEM].
fn parse_combination(word: Str) -> Combination {
  combination.of(word.split('+').map(parse_name)) else fail Rejection.bad_combination
}

// Reads HH:MM.
fn parse_time(word: Str) -> Daypart {
  (hours, rest) = word.cut(':')
  minutes = rest else fail Rejection.bad_time
  if hours.size != 2 or minutes.size != 2 { fail Rejection.bad_time }
  if minutes.parse_digits(10) is not some(0..=59) { fail Rejection.bad_time }
  hour = hours.parse_digits(10) else fail Rejection.bad_time
  daypart.at(Hour.of(hour) else fail Rejection.bad_time)
}

// Reads ITEM[*QUANTITY][:SOURCE].
fn parse_line(word: Str) -> Line {
  (rest, source) = word.cut(':')
  (item, quantity) = rest.cut('*')
  if quantity is some(digits) and parse_number(digits) == 0 { fail Rejection.bad_number }
  Line {
    item: parse_name(item),
    source: Source.from_name(source else "chosen") else fail Rejection.bad_source,
  }
}

fn words_of(line: [u8]) -> List<Str> {
  (line.utf8() else fail Rejection.bad_request).words().list()
}

fn parse_name(word: Str) -> Name { Name.of(word) else fail Rejection.bad_name }

fn parse_number(word: Str) -> Int { word.parse_digits(10) else fail Rejection.bad_number }
