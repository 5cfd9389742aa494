// The text of iCalendar (RFC 5545): folded lines, their parameters, and nested components.

// Why some calendar text can't be used, in words for the person who has to mend it.
pub data Problem { reason: Text }

// Names are in capitals. A value is as it was written, so use `unescape` if it's text.
pub data Property { name: Text, parameters: List<(Text, Text)> = [], value: Text }
pub data Component { name: Text, properties: List<Property> = [], children: List<Component> = [] }

// The standard's own components nest only four deep.
const max_depth = 16
const max_line_bytes = 75
const name_bytes = ascii_set_where(c => c is 'a'..='z' | 'A'..='Z' | '0'..='9' | '-' | '_' | '.')

pub fn Property.parameter(self, name: Str) -> Str? {
  found = try @parameters.first_where(parameter => parameter.0 == name)
  found.1
}

pub fn Component.all(self, name: Str) -> List<Property> {
  @properties.filter(property => property.name == name)
}

// Finds a property that may appear at most once.
pub fn Component.optional(self, name: Str) -> Property? {
  [only, ..] = @all(name) else return none
  if @properties.any(other => other.name == name and other != only) {
    fail Problem { reason: "a {@name} has more than one {name}" }
  }

  only
}

pub fn Component.required(self, name: Str) -> Property {
  @optional(name) else fail Problem { reason: "a {@name} has no {name}" }
}

// Returns a property that holds text, which is empty if it's missing.
pub fn Component.text(self, name: Str) -> Text {
  property = @optional(name) else return ""
  unescape(property.value)
}

// Returns a property that holds a keyword, in capitals. It's empty if it's missing.
pub fn Component.keyword(self, name: Str) -> Text { @text(name).trim().upper_ascii() }

// Joins folded lines. This works on bytes, because a fold may fall inside a character.
fn unfold(file: [u8]) -> List<u8> {
  var unfolded = List<u8>()
  for ended in (file.strip_prefix("\u{feff}") else file).split('\n') {
    line = ended.strip_suffix("\r") else ended
    if line.first() is some(' ' | '\t') {
      unfolded.extend(line[1..])
    } else if not line.is_empty() {
      unfolded.push('\n')
      unfolded.extend(line)
    }
  }

  unfolded
}

// Returns the unfolded text of each message in a file.
pub fn split_messages(file: [u8]) -> List<Text> {
  text = unfold(file).into_text() else fail Problem { reason: "it isn't UTF-8 text" }
  var messages = List<Text>(), message = ""
  for line in text.split('\n') {
    if line.is_blank() { continue }
    if message.is_empty() and not line.trim().equals_no_case_ascii("BEGIN:VCALENDAR") {
      fail Problem { reason: "expected BEGIN:VCALENDAR, but found {excerpt(line)}" }
    }

    message.add("{line}\n")
    if line.trim().equals_no_case_ascii("END:VCALENDAR") {
      messages.push(replace(edit message, ""))
    }
  }

  if not message.is_empty() { fail Problem { reason: "it ends before END:VCALENDAR" } }
  if messages.is_empty() { fail Problem { reason: "it's empty" } }
  messages
}

// Parses one of the messages that `split_messages` returns.
pub fn parse(message: Str) -> Component {
  var open = List<Component>()
  for line in message.split('\n') {
    if line.is_empty() { continue }
    property = parse_property(line) else fail Problem { reason: "can't read {excerpt(line)}" }
    if property.name == "BEGIN" {
      if open.size == max_depth { fail Problem { reason: "its components nest too deeply" } }
      open.push(Component { name: property.value.trim().upper_ascii() })
      continue
    }

    if open.is_empty() {
      fail Problem { reason: "{excerpt(line)} is outside the calendar" }
    }

    if property.name != "END" {
      open[open.size - 1].properties.push(property)
      continue
    }

    ended = open.remove(open.size - 1)
    if not property.value.trim().equals_no_case_ascii(ended.name) {
      fail Problem { reason: "expected END:{ended.name}, but found {excerpt(line)}" }
    }

    if open.is_empty() { return ended }
    open[open.size - 1].children.push(ended)
  }

  fail Problem { reason: "it ends before END:VCALENDAR" }
}

fn parse_property(line: Str) -> Property? {
  var at = line.skip(0, name_bytes), parameters = List<(Text, Text)>()
  if at == 0 { return none }
  name = line[..at].upper_ascii()
  while line.get(at) == ';' {
    equals = line.skip(at + 1, name_bytes)
    if line.get(equals) != '=' { return none }
    end = try parameter_end(line, equals + 1)
    parameters.push((line[at + 1..equals].upper_ascii(), decode_parameter(line[equals + 1..end])))
    at = end
  }

  if line.get(at) != ':' { return none }
  Property { name, parameters, value: line[at + 1..] }
}

// Finds the first ; or : that isn't in quotes.
fn parameter_end(line: Str, start: Int) -> Int? {
  var is_quoted = false
  for at in start..line.size {
    if line[at] == '"' { is_quoted = not is_quoted }
    if not is_quoted and line[at] is ';' | ':' { return at }
  }

  none
}

// Calendar text has only one kind of line break, so a CR that was kept couldn't be written again.
pub fn one_line_break(text: Str) -> Text { text.replace("\r", "\n") }

// Removes a parameter's quotes, and the escapes of RFC 6868.
fn decode_parameter(written: Str) -> Text {
  one_line_break(written)
    .replace("\"", "")
    .split_text("^^")
    .map(part => part.replace("^'", "\"").replace("^n", "\n"))
    .join("^")
}

pub fn unescape(value: Str) -> Text {
  var text = "", is_escaped = false
  for c in one_line_break(value).chars {
    if is_escaped {
      // Some writers don't escape a backslash, so one that starts no escape is kept.
      if c is not 'n' | 'N' | '\\' | ',' | ';' { text.push('\\') }
      text.push_char(if c is 'n' | 'N' { '\n' } else { c })
    } else if c != '\\' {
      text.push_char(c)
    }

    is_escaped = not is_escaped and c == '\\'
  }

  text
}

// Quotes the start of some input, for a Problem.
pub fn excerpt(text: Str) -> Text {
  if text.size > 60 { "\"{text.first_bytes(60)}...\"" } else { "\"{text}\"" }
}

pub fn escape(text: Str) -> Text {
  var value = ""
  for c in text.chars {
    match c {
      '\n' | '\r' => value.add("\\n")
      '\\' | ',' | ';' => value.add("\\{c}")
      else => value.push_char(c)
    }
  }

  value
}

fn encode_parameter(text: Str) -> Text {
  escaped = text.replace("^", "^^").replace("\"", "^'").replace("\n", "^n").replace("\r", "^n")
  if escaped.bytes.any(c => c is ',' | ';' | ':') { "\"{escaped}\"" } else { escaped }
}

pub fn Component.add(edit self, name: Str, value: Str) {
  @properties.push(Property { name, value })
}

pub fn write(component: Component) -> Text {
  var text = fold("BEGIN:{component.name}")
  for property in component.properties {
    parameters = property.parameters.map(((name, value)) => ";{name}={encode_parameter(value)}")
    text.add(fold("{property.name}{parameters.join("")}:{property.value}"))
  }

  for child in component.children { text.add(write(child)) }
  text + fold("END:{component.name}")
}

// Breaks a line between characters, so that no part is longer than the standard allows.
fn fold(line: Str) -> Text {
  var folded = "", width = 0
  for c in line.chars {
    if width + c.utf8_size() > max_line_bytes {
      folded.add("\r\n ")
      width = 1
    }

    folded.push_char(c)
    width += c.utf8_size()
  }

  folded + "\r\n"
}
