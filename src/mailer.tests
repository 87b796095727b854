// These tests run the real main, and play a relay that chooses its answer to each mail's text.
import server/scenarios {
  checkpoint, listen_at, move_clock, start_command, wait, write_bytes, write_file,
}
import ./main

with scenarios

const approved = "G54 X=-125400 Y=88250\n%END\n"
const flipped = "G54 X=125400 Y=88250\n%END\n"

// Starts a watcher, whose mails are all in one queue of this lane.
fn in_shop(lane: Lane, scene: fn()) {
  files: [(Str, [u8])] = [("approved/mill.txt", approved), ("share/mill/.keep", "")]
  scenarios.run(main.main, autostart: false, settings: ["TZ=UTC"], files: files, () => {
    _ = start_command(
      "--backups share --baselines approved --state state --tolerance 10 --no-tls "
        + "--relay 127.0.0.1:2525 --from cnc@shop.example --to lead@shop.example"
        + if lane is :reports { " --report-at 06:15,14:15,22:15" } else { "" }
    )
    wait(1s)
    scene()
  })
}

fn save(name: Str, contents: Str) {
  path: Text = "share/mill/{name}"
  write_file(path, contents)
}

fn now() -> Moment { Moment.from_ms(checkpoint().at) }

// A text that the relay was sent. `mail` is its place in its queue, from 1.
data Offer { mail: Int, at: Moment, code: Int }

// Plays the relay for a while. `answer` is given the mail's place and the offers so far.
fn play_relay(length: Duration, answer: fn(Int, [Offer]) -> Int) -> List<Offer> {
  end = now() + length
  var offers = List<Offer>()
  while now() < end {
    listen_at("relay", 2525)
    if not say("220 relay", end - now()).starts_with("EHLO") { break }
    for _ in ["EHLO", "MAIL", "RCPT"] { _ = say("250 ok") }
    id = say("354 go ahead").cut_text("Message-ID: <").1 else panic("it has one")
    mail = id.cut('-').0.to_int() else panic("it begins with its number")
    code = answer(mail, offers)
    offers.push(Offer { mail, at: now(), code })
    _ = say("{code} so be it")
  }

  offers
}

fn say(reply: Str, patience: Duration = 1s) -> Text {
  write_bytes("relay", "{reply}\r\n", patience).bytes().utf8_lossy()
}

fn arrivals(offers: [Offer]) -> List<Int> {
  offers.filter(offer => offer.code == 250).map(offer => offer.mail)
}

fn refuse_first(_mail: Int, offers: [Offer]) -> Int {
  if offers.is_empty() { 451 } else { 250 }
}

test "a mail that's told once to try later still arrives before the next" {
  in_shop(:summaries, () => {
    save("day", approved)
    save("night", flipped)
    expect arrivals(play_relay(1m, refuse_first)) == [1, 2]
  })
}

test "a mail that's always told to try later is overtaken in two minutes, and arrives in the end" {
  in_shop(:summaries, () => {
    save("day", approved)
    save("night", flipped)
    offers = play_relay(3m, (mail, _) => if mail == 1 { 451 } else { 250 })
    expect arrivals(offers) == [2]
    expect offers.any(offer => offer.mail == 2 and offer.at - offers[0].at <= 2m)
    expect arrivals(play_relay(6m, (_, _) => 250)) == [1]
  })
}
