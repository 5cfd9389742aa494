// A volunteer's calendar, for tests. Unlike rota, it knows one date by its exact RECURRENCE-ID.
import ./ical

// It holds one series. Each duty is the DTSTART of a date that was sent by itself.
pub data Calendar { duties: Map<Text, Text> = Map() }

pub fn Calendar.receive(edit self, file: Str) {
  message = ical.parse(ical.split_messages(file)[0])
  event = message.children.first_where(child => child.name == "VEVENT") else panic("an event")

  // A message about the whole series takes the place of all that came before it.
  id = event.optional("RECURRENCE-ID") else return @duties.clear()
  if message.keyword("METHOD") == "CANCEL" {
    _ = @duties.swap_remove(id.value)
  } else {
    @duties[id.value] = event.required("DTSTART").value
  }
}
