// The input of `run`, which has a request on each line.
import ./cards { Card, Details }
import ./store { Request }

pub data BadLine { number: Size }

// Visits each request with the number of its line, and skips blank lines.
pub fn each_request<E>(input: [u8], visit: fn(Size, Request) fails E | BadLine) {
  var number = 0
  for line in input.split('\n') {
    number += 1
    if line.trim().is_empty() { continue }
    visit(number, parse(line.strip_suffix("\r") else line) else fail BadLine { number })
  }
}

fn parse(line: [u8]) -> Request? {
  (verb, operands) = (try line.utf8()).cut(' ')
  (digits, details) = (try operands).cut(' ')
  card = try Card.of(try digits.to_u64())
  match verb {
    "put" => :put(card, try Details.of("{try details}"))
    "get" if details is none => :get(card)
    "delete" if details is none => :delete(card)
    else => none
  }
}

test "each kind of request reads back" (card: Card, details: Details) {
  var found = List<(Size, Request)>()
  input = "put {card} {details}\r\n\nget {card}\ndelete {card}"
  each_request(input, (line, request) => found.push((line, request)))
  expect found == [(1, :put(card, details)), (3, :get(card)), (4, :delete(card))]
}

test "a bad line is reported by its number" {
  bad = each("put 1", "put 1 ", "get", "get 1 2", "get -1", "get 10000000000000000000", "drop 1")
  expect each_request("get 1\n\n{bad}\n", (_, _) => {}) fails BadLine { number: 3 }
}
