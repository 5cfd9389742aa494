// A set of messages, read and sorted into series.
part proofs/reading

import ./ical
import ./letter { Letter }
import ./message { Message }
import ./notice { Notice }
import ./series { are_merged, has_plan, invitations_in, is_among }

// `text` is the message itself, by which the caller can tell which file it came from.
pub data Rejected { text: Text, reason: Text }
pub data Unreadable { messages: List<Rejected> }

pub type Mailbox {
  pub readonly by_series: Map<Text, List<Notice>>,
  pub readonly warnings: List<Text>,  // of what was in the messages that can't change a rota
}

// Takes the texts that `ical.split_messages` returns. It fails if any can't be read, since that one
// might be the message that moves a duty or withdraws an answer.
pub fn Mailbox.of(texts: [Text]) -> Mailbox {
  claim succeeds == every text in texts { is_readable(text) }

  read_all(in_standard_order(texts))
}

pub fn Mailbox.about(self, series: Str) -> [Notice] { @by_series.get(series) else return [] }

// Says whether any invitation has this attendee, even one that isn't in force.
pub fn Mailbox.has_attendee(self, address: Str) -> Bool {
  @by_series.any((_, notices) => notices.any(told => told.has_attendee(address)))
}

pub proof fn order_is_ignored(a: [Text], b: [Text]) {
  require (every text in a { b.has(text) }), (every text in b { a.has(text) })

  claim identical(in_standard_order(a), in_standard_order(b))
  claim if Mailbox.of(a) returns mailbox { identical(Mailbox.of(b), mailbox) }

  same_members_sorted(in_standard_order(a), in_standard_order(b), (x, y) => x < y)
}

// Nothing after this can tell what order the messages came in, or how often each did.
fn in_standard_order(texts: [Text]) -> List<Text> {
  claim result.strictly_sorted((x, y) => x < y)
  claim (every text in texts { result.has(text) }), (every text in result { texts.has(text) })

  var sorted = texts.sorted()
  sorted.dedup()
  sorted
}

fn read_all(texts: [Text]) -> Mailbox {
  claim succeeds == every text in texts { is_readable(text) }
  claim if succeeds {
    every id: Text { identical(result.about(id), all_about(texts, id)) }
  }

  var mailbox = Mailbox { by_series: Map(), warnings: [] }, rejected = List<Rejected>()
  for at, text in texts {
    invariant rejected.is_empty() == every each in texts[..at] { is_readable(each) }
    invariant if rejected.is_empty() {
      every id: Text { identical(mailbox.about(id), all_about(texts[..at], id)) }
    }

    parsed = message.read(text) catch problem {
      rejected.push(Rejected { text, reason: problem.reason })
      continue
    }

    prove texts[..at + 1] == texts[..at] + [text]
    Message { notices, warnings } = take parsed
    mailbox.warnings.append(warnings)
    for done, each in take notices {
      invariant if rejected.is_empty() {
        every id: Text {
          identical(
            mailbox.about(id),
            all_about(texts[..at], id)
              + (notices_in(text) else [])[..done].filter(told => told.series == id),
          )
        }
      }

      mailbox.by_series.get_or_insert(each.series, []).push(each)
    }
  }

  if not rejected.is_empty() { fail Unreadable { messages: rejected } }
  mailbox
}
