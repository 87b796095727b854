// Sends one summary through the shop's mail relay.
import error
import net
import settings
import smtp
import tasks
import tls
import ./ids
import ./summary { Summary }

const reply_limit = 1m

// The standard's own limit. Giving up sooner would send a slow relay a copy at every attempt.
const last_reply_limit = 10m

// A refusal that the mailer has an answer to. It shortens a mail that's `too_large`, and waits for
// one whose text was `deferred` by a 4xx.
pub data Refused { kind: RefusalKind, code: Int, reply: Text }

pub type RefusalKind = too_large | deferred

Refused is Shown {
  fn text(self) -> LogLine { "the relay answered {@code} {@reply}" }
}

// Any other failure that may be down to the mail's text, so that another mail could still get
// through.
pub data Rejected { cause: error.Error }

Rejected is Shown {
  fn text(self) -> LogLine { "{@cause}" }
}

// RFC 1870 has 552 for this, but some relays only say it by one of RFC 3463's codes.
fn is_size_refusal(code: Int, reply: Str) -> Bool {
  code == 552 or (code >= 500 and reply.words().first() is some("5.3.4" | "5.2.3"))
}

fn refusal_kind(code: Int, reply: Str, has_sent_body: Bool) -> RefusalKind? {
  if is_size_refusal(code, reply) { return :too_large }
  if has_sent_body and code is 400..=499 { :deferred } else { none }
}

pub data Relay {
  peer: settings.Peer,
  start_tls: smtp.StartTls,
  sender: smtp.Address,
  shift_lead: smtp.Address,
}

// Fails unless the relay has accepted the mail. `id` gives the Message-ID, so a mailbox can tell
// a second copy of it from a new summary.
pub fn Relay.send(self, id: Str, summary: Summary) {
  claim before smtp.Mail.write(mail, _, _, _) {
    mail.subject == summary.subject and mail.text == summary.body
  }

  claim if succeeds { Relay.deliver returned _ }

  mail = smtp.Mail {
    sender: smtp.Mailbox { name: "Offset drift watcher", address: @sender },
    to: [smtp.Mailbox { name: "", address: @shift_lead }],
    subject: summary.subject,
    text: summary.body,
  }

  var message = ""
  mail.write(Clock.now(), ids.message_id(id), edit message) catch e {
    fail Rejected { cause: error.other("it isn't a valid mail: {e}") }
  }

  var has_sent_body = false
  @deliver(message, edit has_sent_body) catch error.Error(cause) {
    if has_sent_body { fail Rejected { cause } }
    fail cause
  }
}

// The relay is greeted with the sender's domain, so that has to be a host name.
pub fn can_send_from(address: Str) -> Bool {
  sender = smtp.Address.parse(address) else return false
  new_client(sender, sender, smtp.Options {}) is not none
}

fn new_client(sender: smtp.Address, to: smtp.Address, options: smtp.Options) -> smtp.Client? {
  smtp.Client.new(try sender.as_str().cut_last('@').1, sender, [to], options)
}

fn Relay.deliver(self, message: Str, edit has_sent_body: Bool) {
  claim if succeeds {
    smtp.Client.read returned :sent
      or smtp.Client.end_data returned :sent
      or smtp.Client.confirm_tls returned :sent
  }

  options = smtp.Options { start_tls: @start_tls, size: message.size }
  var client = new_client(@sender, @shift_lead, options)
    else fail error.other("the sender's domain isn't a host name")
  var out = List<u8>()
  connection = net.connect(@peer.host, @peer.port)
  var step: smtp.Step = :need_input
  loop {
    step = match step {
      :need_input => {
        limit = if has_sent_body { last_reply_limit } else { reply_limit }
        reply = tasks.limit_waits(limit, () => exchange(connection, edit out))
        client.read(reply, edit out)
      }
      :start_tls => {
        outcome = Tls.connect(connection, @peer.host, [], none, none)
        if outcome is not :secured {
          fail error.other("TLS failed: {tls.describe_connect(outcome)}")
        }

        client.confirm_tls(edit out)
      }
      :send_body => {
        if not client.write_data(message, edit out) { panic("the client asked for the body") }
        has_sent_body = true
        client.end_data(edit out)
      }
      :sent => {
        // This is only QUIT, so the mail is delivered whether or not it gets through.
        tasks.limit_waits(reply_limit, () => connection.add(out)) catch _ {}
        return
      }
      :failed(:refused) => {
        (code, reply) = (client.code, client.last_reply_text)
        kind = refusal_kind(code, reply, has_sent_body)
          else fail error.other("the relay answered {code} {reply}")
        fail Refused { kind, code, reply }
      }
      :failed(:no_tls) => fail error.other("the relay doesn't offer STARTTLS (see --no-tls)")
      :failed(failure) => fail client.to_error(failure, has_sent_body)
      :sign_in | :partly_sent => panic("there's no login, and only one recipient")
    }
  }
}

// Sends what's in `out`, and returns the relay's next bytes.
fn exchange(connection: net.Conn, edit out: List<u8>) -> List<u8> {
  // The relay can't have accepted what it never got, so only a refusal is believed then.
  claim if succeeds and net.Conn.add failed _ { result.first() is some('4' | '5') }

  if not out.is_empty() {
    connection.add(out) catch e {
      // A relay may refuse a mail and hang up before it has had all of it.
      if e.cause is not :gone { fail e }
      reply = (connection.next() catch _ { none }) else fail e
      return if reply.first() is some('4' | '5') { reply } else { fail e }
    }
  }

  out.clear()
  connection.next() else fail error.other("the relay closed the connection")
}
