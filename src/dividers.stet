// Finds the dividers that mailers such as Outlook put above their copy of an earlier message.

// A line without its ">" marks and the spaces among them, which took up `indent` bytes.
pub data Line { marks: Size, indent: Size, text: Str }

const quote_marks = ascii_set("> \t")

pub fn Line.new(written: Str) -> Line {
  indent = written.bytes.skip(0, quote_marks)
  Line { marks: written[..indent].count(">"), indent, text: written[indent..] }
}

// `text_start` is the index of the first line below its headers that isn't blank. The text is
// marked if that line has more marks than the divider.
pub data Divider { text_start: Size, is_text_marked: Bool }

// Returns the divider that begins on this line, if one does.
pub fn find(lines: [Line], at: Size) -> Divider? {
  if not is_divider(lines, at) { return none }

  text_start = skip_headers(lines, at)
  is_text_marked = lines.get(text_start) is some(first) and first.marks > lines[at].marks
  Divider { text_start, is_text_marked }
}

fn is_divider(lines: [Line], at: Size) -> Bool {
  is_banner(lines[at].text, "original message")
    or (lines[at].text.starts_with("____") and has_below(lines, at, "From:"))
}

fn has_below(lines: [Line], at: Size, name: Str) -> Bool {
  lines.get(at + 1) is some(next) and next.marks == lines[at].marks and next.text.starts_with(name)
}

pub fn is_banner(line: Str, words: Str) -> Bool {
  line.starts_with("--") and line.lower_ascii().contains(words)
}

// A line between two headers was wrapped from the first. The search stops at the next divider,
// which keeps the work linear.
fn skip_headers(lines: [Line], divider: Size) -> Size {
  var end = divider + 1, is_among_headers = false
  for at in divider + 1..lines.size {
    line = lines[at]
    if line.marks != lines[divider].marks or is_divider(lines, at) { break }

    if line.text.is_blank() {
      if end < at { break }
      is_among_headers = false
      end = at + 1
    } else if is_copied_header(line.text) {
      is_among_headers = true
      end = at + 1
    } else if not is_among_headers {
      break
    } else if end == at and (has_header_name(line.text) or is_wrapped(lines[at - 1], line)) {
      end = at + 1
    }
  }

  end
}

pub fn is_copied_header(line: Str) -> Bool {
  ["From:", "Sent:", "Date:", "To:", "Cc:", "Subject:"].any(name => line.starts_with(name))
}

// As in "Importance: High".
fn has_header_name(line: Str) -> Bool {
  (name, some(_)) = line.cut_text(": ") else return false
  name.bytes.all(byte => byte.is_letter() or byte == '-')
}

const wrap_width = 72  // Mailers wrap their lines at this width or a little more.

fn is_wrapped(header: Line, next: Line) -> Bool {
  unwrapped = header.indent + header.text.size + 1 + next.text.cut(' ').0.size
  is_copied_header(header.text) and (next.indent > header.indent or unwrapped > wrap_width)
}
