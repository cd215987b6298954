// Offering a swap to another member's node, with a whole node on each side.
import tasks
import server/scenarios { checkpoint, host, wait }
import ./nodes { add, call, mine, offer_to, start_node, start_peer, tell, with_my_node }
import ./scene { ask, ask_at, pass_hours, with_node }
import ./units { id_of }

with scenarios

test "a peer can be saved and replaced" {
  with_node(() => {
    expect ask("owner", "PEER ana ana:8090 plain secret") == "OK"
    expect ask("owner", "PEER ana 10.0.0.2:8090 {"a".repeat(64)} secret") == "OK"
    expect ask("owner", "PEER ana ana plain secret") == "ERR syntax"
  })
}

test "an offer that the other node accepts makes a swap on both sides" {
  with_my_node(() => {
    start_peer("ana")
    host("ana").kill()
    expect mine("OFFER ana cordoba 80 1001") == "OK declined no_space"
    host("ana").start()
    for _ in 0..2 { expect mine("OFFER ana cordoba 80 100") == "OK accepted" }
    expect mine("PARTNERS").contains("ana availability=50 location=cordoba gives=80 takes=100 ")
    expect tell("ana", "PARTNERS").contains("location=rosario gives=100 takes=80 ")
    expect mine("SPACE") == "OK set_aside=1000 promised=100"
    expect tell("ana", "SPACE") == "OK set_aside=1000 promised=80"

    expect mine("OFFER ana salta 80 100") == "OK declined moved"
    expect mine("OFFER ana cordoba 900 1000") == "OK accepted"
    expect mine("SPACE") == "OK set_aside=1000 promised=1000"
  })
}

test "a counter or a refusal is passed on, and changes nothing" {
  with_my_node(() => {
    start_peer("dani")
    expect mine("OFFER dani rosario 80 100") == "OK counter 50 100"
    expect mine("OFFER dani rosario 0 100") == "OK declined too_small"
    expect mine("PARTNERS") == "OK lines=0"
    expect mine("OFFER dani rosario 50 100") == "OK accepted"
    expect mine("OFFER dani rosario 900 200") == "OK counter 100 200"
    expect mine("PARTNERS").contains("gives=50 takes=100 ")
  })
}

test "my node's own objections come in order" {
  with_my_node(() => {
    expect mine("OFFER nadie salta 80 1001") == "ERR no_peer"
    start_peer("ana")
    offer_to("ana")
    host("ana").kill()
    expect mine("OFFER ana salta 80 1001") == "OK declined moved"
    expect mine("END ana") == "OK"
    expect mine("OFFER ana salta 80 1001") == "OK declined ending"
  })
}

test "a call that fails is logged with its reason, and without the token" {
  with_my_node(() => {
    start_node("ana")
    (address, why) = each(("ana:8091", "can't connect"), ("ana:8090", "HELLO with ERR token"))
    since = checkpoint()
    expect mine("PEER ana {address} plain a-wrong-token") == "OK"
    expect mine("OFFER ana cordoba 80 100") == "ERR call_failed"
    expect since.was_logged(why, on: host("rosa"))
    expect not since.was_logged("a-wrong-token", on: host("rosa"))
    expect mine("PARTNERS") == "OK lines=0"
  })
}

test "offers that wait at the same time can't promise the same space" {
  with_my_node(() => {
    members = ["ana", "beto", "caro"]
    for member in members { start_peer(member) }
    for member in members { host(member).set_disk_fault(:slow(1s)) }
    replies = tasks.map(members, member => mine("OFFER {member} {member}-town 400 400"))
    expect replies.sorted() == ["OK accepted", "OK accepted", "OK declined no_space"]
    expect mine("SPACE") == "OK set_aside=1000 promised=800"
  })
}

test "a member who proposed its own swap can't be offered one, even while the offer waits" {
  with_my_node(() => {
    start_peer("beto")
    host("beto").set_disk_fault(:slow(5s))
    delay = each(0s, 2s)
    (offered, proposed) = tasks.all(
      () => {
        wait(1s)
        mine("OFFER beto salta 10 10")
      },
      () => {
        wait(delay)
        ask_at("rosa", "beto", "PROPOSE salta 20 20\n")
      },
    )

    expect (offered, proposed) == ("ERR called", "OK accepted")
    expect mine("SPACE") == "OK set_aside=1000 promised=20"
  })
}

test "a member whose swap I offered can only list and fetch" {
  with_my_node(() => {
    start_peer("ana")
    offer_to("ana")
    id = id_of("LIST\n")
    nonce = "0".repeat(32)
    requests = [
      "POLL\n",
      "PROPOSE cordoba 10 10\n",
      "ACK\n",
      "LEAVE\n",
      "DEPOSIT {id} 5\nLIST\n",
      "WITHDRAW {id}\n",
      "PROVE {id} {nonce} 0 1\n",
      "COLLECT {id}\n",
      "ANSWER {id} {nonce} {id}\n",
      "RELEASED {id}\n",
      "WANTED\n",
      "RETURN {id} 5\njunk\n",
    ]

    expect ask_at("rosa", "ana", "{requests.join("")}LIST\nFETCH {id}\n")
      == "{"ERR called\n".repeat(requests.size)}OK lines=0\nERR missing"

    // Her node has no swap that it offered, so it asks mine.
    expect tell("ana", "PEER rosa-too rosa:8090 plain secret-token-of-ana") == "OK"
    expect tell("ana", "OFFER rosa-too rosario 10 10") == "ERR called"
    expect mine("PARTNERS")
      .ends_with("gives=80 takes=100 deposited=0 entrusted=0 strikes=0 swap=active")
  })
}

test "offers that crossed can be undone by ending my side, or at once under a new name" {
  set_time_limit(120s)
  with_my_node(() => {
    start_peer("ana")
    expect ask_at("rosa", "ana", "PROPOSE cordoba 80 80\n") == "OK accepted"
    expect ask_at("ana", "rosa", "PROPOSE rosario 80 80\n") == "OK accepted"
    expect mine("OFFER ana cordoba 80 80") == "ERR called"
    expect mine("END ana") == "OK" and mine("TOLD ana") == "OK"

    name = each("ana", "ana-2")
    if name == "ana" {
      for _ in 0..31 {
        expect ask_at("ana", "beto", "POLL\n").starts_with("OK")
        pass_hours(24, at: "rosa")
      }

      expect mine("OFFER ana cordoba 80 80") == "OK declined ending"
      expect tell("ana", "PARDON rosa") == "OK"
    } else {
      expect mine("PEER ana-2 ana:8090 plain secret-token-of-rosa") == "OK"
    }

    expect mine("OFFER {name} cordoba 80 80") == "OK accepted"
    for member in ["rosa", "ana"] { add(member, "work of {member}") }
    call(name)
    for member in ["rosa", "ana"] { expect tell(member, "PIECES").ends_with(":passed") }
  })
}

test "my offer of a second swap makes her a newcomer, and new terms don't" {
  set_time_limit(120s)
  with_my_node(() => {
    start_peer("ana")
    offer_to("ana")
    expect mine("END ana") == "OK"
    call("ana")
    pass_hours(721, at: "rosa")
    for member in ["rosa", "ana"] { expect tell(member, "PARTNERS") == "OK lines=0" }

    pass_hours(720, at: "rosa")
    offer_to("ana")
    expect mine("PARTNERS").contains("availability=50 ")
    for _ in 0..8 {
      call("ana")
      pass_hours(15, at: "rosa")
      call("ana")
      host("ana").kill()
      pass_hours(9, at: "rosa")
      host("ana").start()
    }

    expect mine("PARTNERS").contains("availability=66 ")
      and mine("PARTNERS").ends_with("swap=active")
    expect mine("OFFER ana cordoba 90 100") == "OK accepted"
    expect mine("PARTNERS").contains("availability=66 ")
  })
}
