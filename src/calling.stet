// A calling, such as pppb, says what's called in each lead. It repeats until the touch comes round.
import ./notation

pub table Call | letter: Str {
  plain        | "p"
  bob          | "b"
  single       | "s"
}

// A call is made this many rows before the first change that it replaces.
pub const rows_of_notice = 2

// The most changes in a touch that has calls.
pub const max_changes = 6000

// Why a calling can't be rung. Leads count from 1 here.
pub type Refusal = unknown_letter(Char) | no_calls | comes_round_early(lead: Int) | too_long

pub fn Refusal.reason(self) -> Text {
  claim result.size > 0

  match self {
    :unknown_letter(char) => "{notation.quoted(char)} isn't p for plain, b for bob or s for single."
    :no_calls => "This method has no calls."
    :comes_round_early(lead) => "It comes round after lead {lead}, with letters still to ring."
    :too_long => "It's too long: it runs to over {max_changes.with_commas()} changes."
  }
}

spec fn call_named(byte: u8) -> Call? {
  match byte {
    'p' | 'P' => :plain
    'b' | 'B' => :bob
    's' | 'S' => :single
    else => none
  }
}

// True if `typed` has a letter for each of these calls, in order, and otherwise only spaces.
pub spec fn spells(typed: [u8], calls: [Call]) -> Bool {
  is_readable(typed) and calls == typed.filter_map(byte => call_named(byte))
}

spec fn is_readable(typed: [u8]) -> Bool {
  every byte in typed { byte == ' ' or call_named(byte) is not none }
}

pub fn parse(typed: Str) -> List<Call> {
  claim if is_readable(typed) { succeeds and spells(typed, result) } else { fails }

  var calls = List<Call>()
  for char in typed.chars {
    invariant _rest.size <= typed.size and _rest == typed.bytes[typed.size - _rest.size..]
    invariant spells(typed.bytes[..typed.size - _rest.size], calls)

    match char {
      'p' | 'P' => calls.push(:plain)
      'b' | 'B' => calls.push(:bob)
      's' | 'S' => calls.push(:single)
      ' ' => {}
      else => fail Refusal.unknown_letter(char)
    }
  }

  calls
}

pub fn letters(calls: [Call]) -> Text { calls.map(call => call.letter).join("") }

// Returns the shortest calling that, repeated, has these calls in its first leads.
pub fn shortest_for(calls: [Call]) -> List<Call> {
  claim result.size <= calls.size
    and every at, call in calls { result.get(at % max(result.size, 1)) == call }

  for size in 1..calls.size {
    if repeats_after(size, calls) { return copy calls[..size] }
  }

  copy calls
}

fn repeats_after(size: Int, calls: [Call]) -> Bool {
  require size >= 1

  for at, call in calls {
    if call != calls[at % size] { return false }
  }

  true
}

test "the shortest calling may be cut off partway through a repeat" {
  expect ["bbb", "pppbpppbpppb", "bsbsbsbsb", "ppb", "s"].map(
    typed => letters(shortest_for(parse(typed)))
  ) == ["b", "pppb", "bs", "ppb", "s"]
}

test "capitals work, and spaces are ignored" {
  expect letters(parse(" pB  sPbS ")) == "pbspbs" and parse("  ").is_empty()
}

test "any other character is refused" {
  char = each('x', '-', '\t', 'é', '1')
  expect parse("pb{char}b") fails Refusal.unknown_letter(char)
}
