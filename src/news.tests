import server/scenarios {
  Behavior, Checkpoint, checkpoint, kill, set_peer, set_peer_behavior, start, wait,
}
import ./account { joined, signed_in }
import ./descriptions
import ./helpers { approving, black_bag, calling_off, confirming, hold, log, lose, red_bag }
import ./main { play }

with scenarios

// The first line of each mail that someone has been sent.
pub fn mailed(name: Str, since: Checkpoint) -> List<Text> {
  wait(10s)
  since.outgoing_calls("MAIL {name}@example.com").map(call => copy call.body.lines()[0])
}

test "each traveler is mailed when there's something for them to do or know" {
  play(() => {
    (agent, ann, bo, cy) = (signed_in("admin"), joined("ann"), joined("bo"), joined("cy"))
    (held, wrong, right) = (hold(ann, black_bag), lose(bo, black_bag), lose(cy, black_bag))
    since = checkpoint()
    for _ in 0..2 { agent.send(Server.descriptions.ask_for_more(right)) }
    expect mailed("cy", since) == ["The desk needs more detail about a bag."]

    introduced = "The desk has introduced you to another traveler."
    agent.send(approving(held, wrong))
    expect mailed("bo", since) == [introduced]
    agent.send(calling_off(agent, held))
    expect mailed("bo", since) == [introduced, "An introduction has been called off."]
    expect mailed("ann", since) == mailed("bo", since)

    agent.send(approving(held, right))
    wait(10s)
    cy.send(confirming(cy, right))
    expect mailed("ann", since)[2..]
      == [introduced, "The bag that you took is back with its owner."]
  })
}

test "a mail has nothing in it about the other traveler" {
  play(() => {
    approval = approving(hold(joined("ann"), black_bag, "A panda"), lose(joined("bo"), black_bag))
    since = checkpoint()
    signed_in("admin").send(approval)
    wait(10s)
    expect since.outgoing_calls("MAIL bo@example.com")[0].body
        .lines()
        .filter(line => not line.is_blank())
      == [
        "The desk has introduced you to another traveler.",
        "This is about the medium black bag from BA 117. Sign in to see more:",
        "https://app.example",
      ]
  })
}

const at_desk = "Your bag is at the luggage desk."
const called_off = "An introduction has been called off."

fn put_off_mail_to(name: Str) {
  set_peer_behavior("smtp", Behavior { response: :status(451), path: "{name}@example.com" })
}

test "a mail that the relay put off doesn't arrive after a later one" {
  (status, is_restarted) = (each(451, 421), each(false, true))
  play(() => {
    (agent, ann, bo) = (signed_in("admin"), joined("ann"), joined("bo"))
    (held, lost, since) = (hold(ann, black_bag), lose(bo, black_bag), checkpoint())
    agent.send(approving(held, lost))
    expect mailed("bo", since).size == 1 and mailed("ann", since).size == 1

    set_peer("smtp", :status(status))
    agent.send(calling_off(agent, held))
    wait(10s)
    set_peer("smtp", :ok)
    if is_restarted {
      kill()
      start([])
    }

    agent.send(approving(log(agent, black_bag), lost))
    wait(1h)
    expect mailed("bo", since).last() == at_desk
    expect mailed("ann", since).last() == called_off
  })
}

test "nor does one that's put off for one traveler, who holds up nobody else's" {
  play(() => {
    (agent, bo, cy) = (signed_in("admin"), joined("bo"), joined("cy"))
    (black, red, since) = (log(agent, black_bag), log(agent, red_bag), checkpoint())
    put_off_mail_to("bo")
    agent.send(approving(black, lose(bo, black_bag)))
    agent.send(approving(red, lose(cy, red_bag), red_bag))
    expect mailed("cy", since) == [at_desk]
    wait(110s)
    set_peer("smtp", :ok)
    agent.send(calling_off(agent, black))
    expect mailed("bo", since).last() == called_off
    wait(1h)
    expect mailed("bo", since).last() == called_off
  })
}
