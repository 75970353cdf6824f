// Parses the lines that clients send. README.md lists the commands.
import ./names { Name }
import ./rejection { Rejection }

pub type Greeting = kiosk(name: Name, token: Text)

pub fn parse_greeting(line: [u8]) -> Greeting {
  match words_of(line) {
    ["KIOSK", name, token] => :kiosk(parse_name(name), token)
    else => fail Rejection.bad_request
  }
}

fn words_of(line: [u8]) -> List<Str> {
  (line.utf8() else fail Rejection.bad_request).words().list()
}

fn parse_name(word: Str) -> Name { Name.of(word) else fail Rejection.bad_name }
