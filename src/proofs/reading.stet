// What saving more messages in a folder does to the notices of a series.
part of mailbox

spec fn is_readable(text: Text) -> Bool { notices_in(text) is not none }

// Returns none if the message can't be read.
fn notices_in(text: Str) -> List<Notice>? {
  parsed = message.read(text) catch _ { return none }
  parsed.notices
}

spec fn one_about(text: Text, id: Text) -> List<Notice> {
  (notices_in(text) else []).filter(told => told.series == id)
}

// The notices about one series that these messages hold.
pub spec fn all_about(texts: [Text], id: Text) -> [Notice] {
  texts.flat_map(text => one_about(text, id))
}

// A series gains just the notices about it that are in the new messages, wherever those are read.
pub proof fn new_messages_are_merged(before: [Text], written: [Text], after: [Text], id: Text) {
  require every text in before + written { after.has(text) }
  require every text in after { before.has(text) or written.has(text) }

  claim if Mailbox.of(before) returns was and Mailbox.of(after) returns now {
    are_merged(was.about(id), all_about(written, id), now.about(id))
  }

  if in_standard_order(before) returns was and in_standard_order(after) returns now {
    sorted_are_merged(was, written, now, id)
  }
}

proof fn sorted_are_merged(before: [Text], written: [Text], after: [Text], id: Text) {
  require before.strictly_sorted((x, y) => x < y), after.strictly_sorted((x, y) => x < y)
  require (every text in before { after.has(text) }), (every text in written { after.has(text) })
  require every text in after { before.has(text) or written.has(text) }

  claim are_merged(all_about(before, id), all_about(written, id), all_about(after, id))

  all_about_has(before, id)
  all_about_has(written, id)
  all_about_has(after, id)
  if not has_plan(all_about(written, id)) {
    prove every text in written { invitations_in(one_about(text, id)).size == 0 }
    invitations_by_text(before, id)
    invitations_by_text(after, id)
    same_members_sorted(after.filter(text => before.has(text)), before, (x, y) => x < y)
    filter_flat_map(after, text => before.has(text), text => invitations_about(text, id))
  }
}

proof fn all_about_has(texts: [Text], id: Text) {
  claim every told in all_about(texts, id) {
    any text in texts { is_among(told, one_about(text, id)) }
  }

  claim every text in texts {
    every told in one_about(text, id) { is_among(told, all_about(texts, id)) }
  }
}

spec fn invitations_about(text: Text, id: Text) -> List<Notice> {
  one_about(text, id).filter(told => told.body is :plan(_, _))
}

proof fn invitations_by_text(texts: [Text], id: Text) {
  claim identical(
    invitations_in(all_about(texts, id)),
    texts.flat_map(text => invitations_about(text, id)),
  )
}

// Once a letter that reads back is saved, its series gains just what the letter says.
pub proof fn saved_letter_is_read(letter: Letter, written: [Text]) {
  require letter.reads_back(), ical.split_messages(letter.text()) succeeds
  require written == ical.split_messages(letter.text())

  claim all_about(written, letter.series).size <= Size.max_items()
    and letter.is_read_as(all_about(written, letter.series))

  prove notices_in(written[0]) is some(notices) and letter.is_read_as(notices)

  filter_all(notices_in(written[0]) else [], told => told.series == letter.series)
}
