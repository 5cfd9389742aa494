// The services that are short of people, as they're printed.
import ./mailbox { Mailbox }
import ./report { Listing, Rota, Window }
import ./schedule { Scheduled, Schedule, dependable }
import ./series { Series }

pub fn rota(mailbox: Mailbox, window: Window) -> Rota {
  all = Schedule.of(mailbox, window)
  report.compile(mailbox, window, "No gaps.", (series, listing) => lines_for(all, series, listing))
}

// Returns none if the service is canceled, or has enough people.
fn lines_for(all: Schedule, series: Series, listing: Listing) -> List<Text>? {
  claim (result is not none)
    == (Scheduled.of(series, listing) is some(service)
      and dependable(all.services, service) < listing.need)

  service = try Scheduled.of(series, listing)
  short = try all.shortfall(service)
  unsure = service.standings.filter(each => each.status is :tentative | :ask_again | :no_answer)
  var lines = report.heading(series, listing)
  lines.push("  {short.confirmed} of {service.need} confirmed")
  add_list(edit lines, "double-booked", short.double_booked)
  add_list(edit lines, "chase", unsure.map(each => each.person.address))
  add_list(edit lines, "free", all.free_for(service).map(person => person.address))
  lines
}

fn add_list(edit lines: List<Text>, label: Str, addresses: [Text]) {
  if not addresses.is_empty() { lines.push("  {label}: {addresses.join(", ")}") }
}
