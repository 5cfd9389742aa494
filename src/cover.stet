// Asks free people to stand in on the services that are short.
import ./changes { Refusal }
import ./letter { Letter }
import ./mailbox { Mailbox }
import ./notice { Revision }
import ./report { Window }
import ./schedule { Held, Schedule }

pub data Cover { letters: List<Letter> = [], warnings: List<Text> = [] }

pub fn arrange(mailbox: Mailbox, window: Window, now: Moment) -> Cover {
  var all = Schedule.of(mailbox, window), cover = Cover {}, last_used = Map<Text, Revision>()
  for at in 0..all.services.size {
    if not window.has(all.services[at].day) { continue }
    asked = all.fill(at)
    held = all.services[at]
    if held.expected() < held.need { cover.warnings.push(still_short(held)) }
    if asked.is_empty() { continue }
    letter = {
      revision = match last_used.get(held.series) {
        some(used) => changes.revision_after(used)
        none => changes.next_revision(mailbox.about(held.series))
      }

      changes.add_stand_ins(all.series[held.series], held.date, asked, revision, now)
    } catch refusal {
      fail Refusal { reason: "{held.series}: {refusal.reason}" }
    }

    last_used[held.series] = letter.revision
    cover.letters.push(letter)
  }

  cover
}

fn still_short(held: Held) -> Text {
  moved = if held.day == held.date { "" } else { " (moved to {held.day})" }
  "{held.series} on {held.date}{moved}: too few are free, so it has {held.expected()} of {held.need}"
}
