// The requests that this node makes of another, and what their replies mean. README.md lists them.
import ./link { CallFailure, Link }
import ./offers { Decision, Objection }
import ./swaps { Terms }
import ./units { Location, Mib }

// Both the offer and a counter are as this node sees them, so each is turned around on the way.
pub fn propose(edit link: Link, home: Location, offer: Terms) -> Decision {
  match link.ask("PROPOSE {home} {offer.takes} {offer.gives}") {
    ["accepted"] => :accept
    ["counter", takes, gives] =>
      :counter(Terms { gives: parse_mib(gives), takes: parse_mib(takes) })
    ["declined", word] => :decline(Objection.from_name(word) else fail CallFailure.junk)
    else => fail CallFailure.junk
  }
}

fn parse_number(word: Str) -> Int { word.parse_digits(10) else fail CallFailure.junk }

fn parse_mib(word: Str) -> Mib { Mib.of(parse_number(word)) else fail CallFailure.junk }
