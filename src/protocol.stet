// Parses the lines that clients send. README.md lists the commands.
import ./menu
import ./names { Name }
import ./rejection { Rejection }

pub type Greeting = kiosk(name: Name, token: Text)

// A kiosk numbers its events from 1, so that it's safe to send one again.
pub type EventNumber = Int where it >= 1
pub type Event = change_menu(menu.Change) | skip

pub fn parse_greeting(line: [u8]) -> Greeting {
  match words_of(line) {
    ["KIOSK", name, token] => :kiosk(parse_name(name), token)
    else => fail Rejection.bad_request
  }
}

pub fn parse_event(line: [u8]) -> (EventNumber, Event) {
  words = words_of(line)
  event: Event = match words {
    ["MENU", _, ..] => :change_menu(:replace(menu.of(words[2..].map(parse_name))))
    ["ON", _, item] => :change_menu(:turn_on(parse_name(item)))
    ["OFF", _, item] => :change_menu(:turn_off(parse_name(item)))
    ["SKIP", _] => :skip
    else => fail Rejection.bad_request
  }

  (EventNumber.of(parse_number(words[1])) else fail Rejection.bad_number, event)
}

fn words_of(line: [u8]) -> List<Str> {
  (line.utf8() else fail Rejection.bad_request).words().list()
}

fn parse_name(word: Str) -> Name { Name.of(word) else fail Rejection.bad_name }

fn parse_number(word: Str) -> Int { word.parse_digits(10) else fail Rejection.bad_number }
