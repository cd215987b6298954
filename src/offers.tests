const newcomer = Facts { availability: 50, is_new_location: true, in_use: terms(0, 0), room: 1000 }

fn terms(gives: Mib, takes: Mib) -> Terms { Terms { gives, takes } }

test "an even swap needs a new location, or a partner who is always there" {
  neighbor = Facts { ..newcomer, is_new_location: false }
  expect decide(terms(100, 100), newcomer) == :accept
  expect decide(terms(100, 101), newcomer) == :counter(terms(100, 100))
  expect decide(terms(100, 100), neighbor) == :counter(terms(100, 50))
  expect decide(terms(100, 100), Facts { ..neighbor, availability: 100 }) == :accept
}

test "when space is short, a counter asks for less in return" {
  expect decide(terms(5000, 5000), newcomer) == :counter(terms(1000, 1000))
  expect decide(terms(5000, 5000), Facts { ..newcomer, availability: 30 })
    == :counter(terms(1667, 1000))
}

test "an offer that no counter can mend is declined" {
  expect decide(terms(100, 1), Facts { ..newcomer, availability: 19 }) == :decline(:unavailable)
  expect decide(terms(100, 1), Facts { ..newcomer, availability: 20 }) == :accept
  expect decide(terms(100, 1), Facts { ..newcomer, room: 0 }) == :decline(:no_space)
  expect decide(terms(0, 1), newcomer) == :decline(:too_small)
  expect decide(terms(1, 0), newcomer) == :decline(:too_small)
}

test "a counter is accepted when it's proposed" (offer: Terms, facts: Facts) {
  if decide(offer, facts) is :counter(counter) { expect decide(counter, facts) == :accept }
}

test "new terms leave room for what's already stored" {
  partner = Facts { ..newcomer, in_use: terms(80, 60) }
  expect decide(terms(80, 60), partner) == :accept
  expect decide(terms(80, 59), partner) == :decline(:in_use)
  expect decide(terms(79, 60), partner) == :decline(:in_use)
  expect decide(terms(100, 100), Facts { ..partner, room: 60 }) == :counter(terms(80, 60))
}
