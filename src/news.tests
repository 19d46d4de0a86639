import calls
import server/scenarios {
  Behavior, Checkpoint, TestClient, checkpoint, kill, set_peer, set_peer_behavior, start, wait,
}
import ./account { joined, signed_in }
import ./descriptions
import ./earlier_data { edit_while_stopped }
import ./helpers {
  approving, black_bag, calling_off, closing, confirming, handing_in, hold, log, lose, red_bag,
}
import ./mailbox {
  asked_for_more_mail, called_off_mail, first_mail, introduced_mail, mail_about_black_bag, mailed,
  ready_to_collect_mail, returned_mail,
}
import ./main { play }
import ./people { invited }

with scenarios

test "each traveler is mailed when there's something for them to do or know" {
  play(() => {
    (agent, ann, bo, cy) = (signed_in("admin"), joined("ann"), joined("bo"), joined("cy"))
    (held, wrong, right) = (hold(ann, black_bag), lose(bo, black_bag), lose(cy, black_bag))
    since = checkpoint()
    for _ in 0..2 { agent.send(Server.descriptions.ask_for_more(right)) }
    expect mailed("cy", since) == [asked_for_more_mail]

    agent.send(approving(held, wrong))
    expect mailed("bo", since) == [introduced_mail]
    agent.send(calling_off(agent, held))
    expect mailed("bo", since) == [introduced_mail, called_off_mail]
    expect mailed("ann", since) == mailed("bo", since)

    agent.send(approving(held, right))
    wait(10s)
    cy.send(confirming(cy, right))
    expect mailed("ann", since)[2..] == [introduced_mail, returned_mail]
  })
}

test "a mail has nothing in it about the other traveler" {
  play(() => {
    approval = approving(hold(joined("ann"), black_bag, "A panda"), lose(joined("bo"), black_bag))
    since = checkpoint()
    signed_in("admin").send(approval)
    expect first_mail("bo", since) == mail_about_black_bag(introduced_mail)
  })
}

fn put_off_mail_to(name: Str) {
  refusal = Behavior { response: :status(451), path: "{name}@example.com" }
  set_peer_behavior("smtp", refusal, optional: true)
}

test "a mail that the relay put off doesn't arrive after a later one" {
  (status, is_restarted) = (each(451, 421), each(false, true))
  play(() => {
    (agent, ann, bo) = (signed_in("admin"), joined("ann"), joined("bo"))
    (held, lost, since) = (hold(ann, black_bag), lose(bo, black_bag), checkpoint())
    agent.send(approving(held, lost))
    expect mailed("bo", since).size == 1 and mailed("ann", since).size == 1

    set_peer("smtp", :status(status))
    agent.send(calling_off(agent, held))
    wait(10s)
    set_peer("smtp", :ok)
    if is_restarted {
      kill()
      start([])
    }

    agent.send(approving(log(agent, black_bag), lost))
    wait(1h)
    expect mailed("bo", since).last() == ready_to_collect_mail
    expect mailed("ann", since).last() == called_off_mail
  })
}

test "a mail that's put off for one traveler doesn't arrive late, or hold up another's" {
  play(() => {
    (agent, bo, cy) = (signed_in("admin"), joined("bo"), joined("cy"))
    (black, red, since) = (log(agent, black_bag), log(agent, red_bag), checkpoint())
    put_off_mail_to("bo")
    agent.send(approving(black, lose(bo, black_bag)))
    agent.send(approving(red, lose(cy, red_bag), red_bag))
    expect mailed("cy", since) == [ready_to_collect_mail]
    wait(110s)
    set_peer("smtp", :ok)
    agent.send(calling_off(agent, black))
    expect mailed("bo", since).last() == called_off_mail
    wait(1h)
    expect mailed("bo", since).last() == called_off_mail
  })
}

test "a slow mail holds up its traveler's next one, but nobody else's" {
  play(() => {
    (agent, bo, cy) = (signed_in("admin"), joined("bo"), joined("cy"))
    (black, red) = (log(agent, black_bag), log(agent, red_bag))
    (bo_lost, cy_lost, since) = (lose(bo, black_bag), lose(cy, red_bag), checkpoint())
    set_peer("smtp", :slow(5s))
    agent.send(approving(black, bo_lost))
    wait(1s)
    set_peer("smtp", :ok)
    agent.send(calling_off(agent, black))
    agent.send(approving(red, cy_lost, red_bag))

    // The fake relay lists a mail as soon as it begins on it, and is still busy with Bo's first.
    wait(3s)
    expect since.outgoing_calls("MAIL bo@example.com").size == 1
    expect since.outgoing_calls("MAIL cy@example.com").size == 1
    expect mailed("bo", since) == [ready_to_collect_mail, called_off_mail]
  })
}

test "mails that an earlier release queued keep their order" {
  is_last_new = each(true, false)
  play(() => {
    (agent, (bo, bo_id)) = (signed_in("admin"), invited("bo"))
    (lost, since) = (lose(bo, black_bag), checkpoint())
    put_off_mail_to("bo")
    queue_in_earlier_release(bo_id, Notice { report_id: lost, topic: :ready_to_collect })
    wait(10s)
    set_peer("smtp", :ok)
    queue_in_earlier_release(bo_id, Notice { report_id: lost, topic: :called_off })
    if is_last_new { agent.send(approving(log(agent, black_bag), lost)) }
    wait(1h)
    expect mailed("bo", since)
      == if is_last_new { [called_off_mail, ready_to_collect_mail] } else { [called_off_mail] }
  })
}

fn queue_in_earlier_release(traveler_id: Str, notice: Notice) {
  edit_while_stopped(tx => Outbox {}.add(edit tx, traveler_id, notice))
}

test "a crowd whose mail is put off holds up nobody else's" {
  set_time_limit(2m)
  play(() => {
    (agent, cy) = (signed_in("admin"), joined("cy"))
    crowd = List.filled_by(12, n => "bo{n}")
    ids = crowd.map(name => lose(joined(name), black_bag))
    since = checkpoint()
    for n, id in ids {
      put_off_mail_to(crowd[n])
      agent.send(Server.descriptions.ask_for_more(id))
      agent.send(closing(id))
      wait(100ms)
    }

    agent.send(approving(log(agent, red_bag), lose(cy, red_bag), red_bag))
    expect mailed("cy", since) == [ready_to_collect_mail]
    expect crowd.all(name => since.outgoing_calls("MAIL {name}@example.com").is_empty())
  })
}

// ## Any trouble at all

type Step =
  | next_news
  | relay_works
  | relay_is_slow
  | relay_puts_off_bo
  | relay_is_busy
  | relay_is_down
  | relay_hangs_up
  | seconds_pass
  | minutes_pass
  | server_crashes

type Steps = List<Step> where it.size <= 16

// Each event is of a different kind, so a mail's place in the story shows in its subject.
table Event | to_owner: Topic?        | to_holder: Topic? {
  ask       | some(:asked_for_more)   | some(:asked_for_more)
  introduce | some(:introduced)       | some(:introduced)
  hand_in   | some(:ready_to_collect) | some(:handed_in)
  call_off  | some(:called_off)       | none
  close     | some(:closed)           | none
}

fn make_happen(event: Event, agent: TestClient, held: Str, lost: Str) {
  match event {
    :ask => for id in [held, lost] { agent.send(Server.descriptions.ask_for_more(id)) }
    :introduce => agent.send(approving(held, lost))
    :hand_in => agent.send(handing_in(held))
    :call_off => agent.send(calling_off(agent, held))
    :close => agent.send(closing(lost))
  }
}

// Returns the places in `told` of the mails that someone got about one bag.
fn check_order(name: Str, color: Str, told: [Topic], since: Checkpoint) -> List<Int> {
  mails = since.outgoing_calls("MAIL {name}@example.com").filter(it => it.body.contains(color))
  places =
    mails.map(it => Int(told.find_where(topic => it.body.contains(topic.subject)) else never))
  expect places == places.sorted()
  expect (places.last() else -1) == told.size - 1
  places
}

fn check_mail(steps: [Step]) {
  play(() => {
    (agent, bo) = (signed_in("admin"), joined("bo"))
    (held, lost, other) = (hold(joined("ann"), black_bag), lose(bo, black_bag), lose(bo, red_bag))
    since = checkpoint()
    var events = List<Event>()
    for step in steps {
      match step {
        :next_news => if Event.all.get(events.size) is some(event) {
          if events.is_empty() { agent.send(Server.descriptions.ask_for_more(other)) }
          make_happen(event, agent, held, lost)
          events.push(event)
        }
        :relay_works => set_peer("smtp", :ok, optional: true)
        :relay_is_slow => set_peer("smtp", :slow(2s), optional: true)
        :relay_puts_off_bo => put_off_mail_to("bo")
        :relay_is_busy => set_peer("smtp", :status(421), optional: true)
        :relay_is_down => set_peer("smtp", :down, optional: true)
        :relay_hangs_up => set_peer("smtp", :drop, optional: true)
        :seconds_pass => wait(3s)
        :minutes_pass => wait(6m, jumps: 20)
        :server_crashes => {
          kill()
          start([])
        }
      }
    }

    set_peer("smtp", :ok, optional: true)
    wait(1h, jumps: 20)
    _ = check_order("ann", "black", events.filter_map(it => it.to_holder), since)
    _ = check_order("bo", "red", if events.is_empty() { [] } else { [:asked_for_more] }, since)
    places = check_order("bo", "black", events.filter_map(it => it.to_owner), since)
    if steps.all(it => it is :next_news | :relay_works | :relay_is_slow | :seconds_pass) {
      expect places == List.filled_by(events.size, i => i)
    }
  })
}

test "whatever goes wrong, a report's mails arrive in order, and the latest does arrive" (
  steps: Steps,
) {
  set_time_limit(5m)
  check_mail(steps + [Step.relay_works, :next_news])
}

test "a report's mails keep their order through each trouble, at each point in its story" {
  set_time_limit(5m)
  trouble: Step = each(:relay_is_slow, :relay_puts_off_bo, :relay_is_busy, :relay_hangs_up)
  recovery: List<Step> = each([:relay_works], [:server_crashes, :relay_works])
  earlier = List.filled(each(0..4), Step.next_news)
  check_mail(earlier + [trouble, :next_news, :seconds_pass] + recovery + [Step.next_news])
}

test "while the relay works, no mail is dropped, however closely they follow each other" {
  relay: Step = each(:relay_works, :relay_is_slow)
  check_mail([relay] + List.filled(Event.all.size, Step.next_news))
}
