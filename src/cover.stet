// Asks free people to stand in on the services that are short.
import ./changes { Refusal }
import ./letter { Letter }
import ./mailbox { Mailbox }
import ./notice { Revision, includes }
import ./report { Window }
import ./schedule { Scheduled, Schedule }

pub data Cover { letters: List<Letter> = [], warnings: List<Text> = [] }

// `preferred` has the addresses of those to ask first, in order.
pub fn arrange(mailbox: Mailbox, window: Window, preferred: [Text], now: Moment) -> Cover {
  claim if succeeds and Schedule.of(mailbox, window) returns found {
    every letter in result.letters { asks_only_free(letter, found) }
  }

  claim if succeeds {
    every letter in result.letters { changes.outranks(letter, mailbox.about(letter.series)) }
  }

  claim if succeeds {
    every address in preferred { is_attendee(mailbox, address) }
  }

  refuse_strangers(mailbox, preferred)
  var all = Schedule.of(mailbox, window), cover = Cover {}, last_used = Map<Text, Revision>()
  spec found = all
  stand_ins = all.fill(window, preferred)
  for at, service in all.services {
    invariant every letter in cover.letters { asks_only_free(letter, found) }
    invariant every id, used in last_used {
      every told in mailbox.about(id) { told.revision < used }
    }

    if not window.has(service.day) { continue }
    asked = stand_ins[at]
    if service.expected() < service.need { cover.warnings.push(still_short(service)) }
    if asked.is_empty() { continue }
    letter = {
      revision = match last_used.get(service.series) {
        some(used) => changes.revision_after(used)
        none => changes.next_revision(mailbox.about(service.series))
      }

      changes.add_stand_ins(all.series[service.series], service.date, asked, revision, now)
    } catch refusal {
      fail refusal.naming(service.series)
    }

    prove letter.series == service.series and letter.series == found.services[at].series
    prove letter.date() == found.services[at].date
    prove every person in letter.to { found.is_free(found.services[at], person.address) }
    prove asks_only_free(letter, found)
    last_used[service.series] = letter.revision
    cover.letters.push(letter)
  }

  cover
}

// An address that has never been invited has been mistyped.
fn refuse_strangers(mailbox: Mailbox, addresses: [Text]) {
  claim succeeds == every address in addresses { is_attendee(mailbox, address) }

  strangers = Set.of(addresses).keys().filter(address => not mailbox.has_attendee(address))
  if not strangers.is_empty() {
    fail Refusal { reason: "no invitation has {strangers.join(" or ")} as an attendee" }
  }
}

spec fn is_attendee(mailbox: Mailbox, address: Text) -> Bool {
  any _, notices in mailbox.by_series {
    any told in notices {
      match told.body {
        :plan(plan, extras) => includes(plan.duty.people, address) or extras.bystanders.has(address)
        :event(event, bystanders) => includes(event.duty.people, address) or bystanders.has(address)
        else => false
      }
    }
  }
}

spec fn asks_only_free(letter: Letter, all: Schedule) -> Bool {
  any service in all.services {
    letter.series == service.series
      and letter.date() == service.date
      and every person in letter.to { all.is_free(service, person.address) }
  }
}

fn still_short(service: Scheduled) -> Text {
  moved = if service.day == service.date { "" } else { " (moved to {service.day})" }
  "{service.series} on {service.date}{moved}: too few are free, so it has {service.expected()} of {service.need}"
}
