// A queue's minute of temporary refusals. These tests play a relay that chooses its answer to each
// mail's text.
import server/scenarios { listen_at, move_clock, start_command, wait, write_bytes }
import ./shop {
  approved, arguments, clock_now, flipped, in_shop, no_clock, save, save_dated, shifts,
}

with scenarios

type Lane = summaries | reports

// Starts a watcher, whose mails are all in one queue of this lane.
fn start_lane(lane: Lane) {
  times = if lane is :reports { shifts } else { "" }
  _ = start_command(arguments("--no-tls {times}", relay: "127.0.0.1:2525"))
  wait(1s)
}

// A text that the relay was sent. `mail` is its place in its queue, from 1.
data Offer { mail: Int, at: Moment, code: Int }

// Plays the relay for a while. `answer` is given the mail's place and the offers so far.
fn play_relay(length: Duration, answer: fn(Int, [Offer]) -> Int) -> List<Offer> {
  end = clock_now() + length
  var offers = List<Offer>()
  while clock_now() < end {
    listen_at("relay", 2525)
    if not say("220 relay", end - clock_now()).starts_with("EHLO") { break }
    for _ in ["EHLO", "MAIL", "RCPT"] { _ = say("250 ok") }
    id = say("354 go ahead").cut_text("Message-ID: <").1 else panic("it has one")
    mail = id.cut('-').0.to_int() else panic("it begins with its number")
    code = answer(mail, offers)
    offers.push(Offer { mail, at: clock_now(), code })
    _ = say("{code} so be it")
  }

  offers
}

fn say(reply: Str, patience: Duration = 1s) -> Text {
  write_bytes("relay", "{reply}\r\n", patience).bytes().utf8_lossy()
}

fn arrivals(offers: [Offer]) -> List<Int> {
  offers.filter(offer => offer.code == 250).map(offer => offer.mail)
}

fn refuse_first(_mail: Int, offers: [Offer]) -> Int {
  if offers.is_empty() { 451 } else { 250 }
}

test "a mail that's told once to try later still arrives before the next" {
  in_shop(_ => {
    start_lane(:summaries)
    save("mill-3/day", approved)
    save("mill-3/night", flipped)
    expect arrivals(play_relay(1m, refuse_first)) == [1, 2]
  })
}

test "a mail that's always told to try later is overtaken in two minutes, and arrives in the end" {
  in_shop(_ => {
    start_lane(:summaries)
    save("mill-3/day", approved)
    save("mill-3/night", flipped)
    offers = play_relay(3m, (mail, _) => if mail == 1 { 451 } else { 250 })
    expect arrivals(offers) == [2]
    expect offers.any(offer => offer.mail == 2 and offer.at - offers[0].at <= 2m)
    expect arrivals(play_relay(6m, (_, _) => 250)) == [1]
  })
}

// How the relay treats one mail's text: it has this answer until that long after the first offer.
table Welcome | code: Int | lasts: Duration {
  taken       | 250       | 0s
  deferred    | 451       | 1s
  shutting    | 421       | 25s
  greylisted  | 450       | 50s
  full        | 452       | 4m
  refused     | 554       | 45s
}

type Welcomes = List<Welcome> where 2 <= it.size <= 5

// Queues a mail for each welcome while the relay is down, and then checks what the relay is sent.
fn check_episode(lane: Lane, welcomes: [Welcome], earlier_mails: Int, outage: Duration) {
  for at, _ in welcomes {
    if lane is :reports { move_clock(8h) } else { save("mill-3/{earlier_mails + at}", flipped) }
    wait(14s)
  }

  wait(outage)
  offers = play_relay(15m, (mail, earlier) => {
    welcome = welcomes[mail - earlier_mails - 1]
    first = earlier.first_where(offer => offer.mail == mail)?.at else clock_now()
    if clock_now() - first < welcome.lasts { welcome.code } else { 250 }
  })

  expect arrivals(offers).sorted() == List.filled_by(welcomes.size, at => earlier_mails + at + 1)
  first_deferral = offers.first_where(offer => offer.code is 400..=499)?.at
  for at, offer in offers {
    // Nothing passes a mail that was told to try later, until that has gone on for a minute.
    for ahead in earlier_mails + 1..offer.mail {
      last = offers[..at].last_where(other => other.mail == ahead) else panic("it was skipped")
      expect last.code is not 400..=499
        or (first_deferral is some(first) and last.at - first >= 59s)
    }
  }

  // However many are refused, none waits over two minutes for its first try.
  last_mail = offers.first_where(offer => offer.mail == earlier_mails + welcomes.size)
  expect last_mail is some(offer) and offer.at - offers[0].at <= 2m
}

test "mails keep their order for a minute of temporary refusals, and none waits for two" (
  lane: Lane,
  first: Welcomes,
  later: Welcomes,
  follows_long_outage: Bool,
) {
  in_shop(_ => {
    start_lane(lane)
    check_episode(lane, first, 0, if follows_long_outage { 9m } else { 0s })
    check_episode(lane, later, first.size, 0s)
  })
}

test "the minute is for a whole queue, whatever came before, and begins again at later trouble" {
  lane = each(Lane.all)
  in_shop(_ => {
    start_lane(lane)
    welcome = each(Welcome.greylisted, :full)
    check_episode(lane, [welcome, welcome, welcome, :taken], 0, each(0s, 9m))
    check_episode(lane, [:deferred, :taken], 4, 0s)
  })
}

test "a mail that's now refused for good doesn't keep the minute running" {
  in_shop(_ => {
    start_lane(:summaries)
    save("mill-3/a", approved)
    _ = play_relay(3m, (_, offers) => if offers.is_empty() { 451 } else { 554 })
    save("mill-3/b", approved)
    save("mill-3/c", flipped)
    offers = play_relay(1m, (mail, earlier) => match mail {
      1 => 554
      2 if not earlier.any(offer => offer.mail == 2) => 451
      else => 250
    })

    expect arrivals(offers) == [2, 3]
  })
}

test "the minute goes on through an outage, so there's no second one after it" {
  in_shop(_ => {
    save_dated("mill-3/day", approved)
    save_dated("mill-3/night", flipped, no_clock + 8h)
    start_lane(:summaries)
    expect play_relay(12s, (_, _) => 451).map(offer => offer.mail) == [1]

    back_at = clock_now() + 65s
    while clock_now() < back_at {
      listen_at("relay", 2525)
      _ = say("421 not now", back_at - clock_now())
    }

    offers = play_relay(1m, (mail, _) => if mail == 1 { 451 } else { 250 })
    expect offers.map(offer => offer.mail) == [1, 2] and offers[1].at - offers[0].at <= 5s
  })
}
