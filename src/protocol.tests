const fingerprint = "a".repeat(64)

fn address_in(word: Str) -> (Text, Int)? {
  request = parse("PEER ana {word} {fingerprint} secret") catch :syntax { return none }
  :of_owner(:peer(_, peer)) = request else panic("it's a PEER")
  (peer.host, peer.port)
}

test address_in {
  "ana.example:7400"  => ("ana.example", 7400)
  "192.168.1.9:65535" => ("192.168.1.9", 65_535)
  "[::1]:1"           => ("::1", 1)
  "ana.example"       => none
  ":7400"             => none
  "::1:7400"          => none
  "ana.example:0"     => none
  "ana.example:65536" => none
  "/run/node.sock:1"  => none
}

test "a fingerprint is a SHA-256 in lower case, or the word plain" {
  expect parse("PEER ana ana:1 plain secret") succeeds
  expect parse("PEER ana ana:1 {each("A".repeat(64), "a".repeat(63), "none")} secret") fails :syntax
}
