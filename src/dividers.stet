// Finds the dividers that mailers such as Outlook put above their copy of an earlier message.

// A line without its ">" marks and the spaces among them, which took up `indent` bytes.
pub data Line { marks: Size, indent: Size, text: Str }

const quote_marks = ascii_set("> \t")

pub fn Line.new(written: Str) -> Line {
  indent = written.bytes.skip(0, quote_marks)
  Line { marks: written[..indent].count(">"), indent, text: written[indent..] }
}

pub type Kind =
  | rule          // "-----Original Message-----", or underscores above "From:"
  | bare_headers  // "From:" above "Sent:"
  | attribution   // "Bo wrote on 03/02/2004 10:00:"

// `text_start` is the index of the first line below its headers that isn't blank. The text is
// marked if that line has more marks than the divider.
pub data Divider { kind: Kind, text_start: Size, is_text_marked: Bool }

// Returns the divider that begins on this line, if one does.
pub fn find(lines: [Line], at: Size) -> Divider? {
  kind = try kind_at(lines, at)
  text_start = skip_headers(lines, if kind is :bare_headers { at } else { at + 1 }, lines[at].marks)
  is_text_marked = lines.get(text_start) is some(first) and first.marks > lines[at].marks
  Divider { kind, text_start, is_text_marked }
}

fn kind_at(lines: [Line], at: Size) -> Kind? {
  line = lines[at].text
  if is_banner(line, "original message") { return :rule }
  if line.starts_with("____") and has_below(lines, at, "From:") { return :rule }
  if line.starts_with("From:") and has_below(lines, at, "Sent:") { return :bare_headers }
  if line.ends_with(":") and says_when(line) { :attribution } else { none }
}

fn says_when(line: Str) -> Bool {
  line.split_text(" wrote on ").list()[1..].any(after => after.get(0) is some('0'..='9'))
}

fn has_below(lines: [Line], at: Size, name: Str) -> Bool {
  lines.get(at + 1) is some(next) and next.marks == lines[at].marks and next.text.starts_with(name)
}

pub fn is_banner(line: Str, words: Str) -> Bool {
  line.starts_with("--") and line.lower_ascii().contains(words)
}

// A line between two headers was wrapped from the first. The search stops at the next divider or a
// second "From:", which keeps the work linear.
fn skip_headers(lines: [Line], start: Size, marks: Size) -> Size {
  var end = start, is_among_headers = false, has_sender = false
  for at in start..lines.size {
    line = lines[at]
    is_sender = line.text.starts_with("From:")
    is_next_copy = if is_sender { has_sender } else { kind_at(lines, at) is not none }
    if line.marks != marks or is_next_copy { break }

    if line.text.is_blank() {
      if end < at { break }
      is_among_headers = false
      end = at + 1
    } else if is_copied_header(line.text) {
      has_sender = has_sender or is_sender
      is_among_headers = true
      end = at + 1
    } else if not is_among_headers {
      if not has_header_name(line.text) { break }
    } else if end == at and (has_header_name(line.text) or is_wrapped(lines[at - 1], line)) {
      end = at + 1
    }
  }

  end
}

pub fn is_copied_header(line: Str) -> Bool {
  ["From:", "Sent:", "Date:", "To:", "Cc:", "Subject:"].any(name => line.starts_with(name))
}

// As in "Importance: High".
fn has_header_name(line: Str) -> Bool {
  (name, some(_)) = line.cut_text(": ") else return false
  name.bytes.all(byte => byte.is_letter() or byte == '-')
}

const wrap_width = 72  // Mailers wrap their lines at this width or a little more.

fn is_wrapped(header: Line, next: Line) -> Bool {
  unwrapped = header.indent + header.text.size + 1 + next.text.cut(' ').0.size
  is_copied_header(header.text) and (next.indent > header.indent or unwrapped > wrap_width)
}
