// Finds the dividers that mailers such as Outlook put above their copy of an earlier message.
import ./text_lines { Line }

pub type Kind =
  | rule          // "-----Original Message-----", or underscores above "From:"
  | bare_headers  // "From:" above "Sent:"
  | wrote_on      // "Bo wrote on 03/02/2004 10:00:"

// `text_start` is the index of the first line below its headers that isn't blank. The text is
// marked if that line has more marks than the divider.
pub data Divider { kind: Kind, text_start: Size, is_text_marked: Bool }

// Returns the divider that begins on this line, if one does.
pub fn find(lines: [Line], at: Size) -> Divider? {
  kind = try kind_at(lines, at)
  (start, marks) = (if kind is :bare_headers { at } else { at + 1 }, lines[at].marks)
  text_start = start + heading_size(lines[start..], marks)
  is_text_marked = lines.get(text_start) is some(first) and first.marks > marks
  Divider { kind, text_start, is_text_marked }
}

fn kind_at(lines: [Line], at: Size) -> Kind? {
  line = lines[at]
  if line.starts_original() { return :rule }
  if line.text.starts_with("____") and has_below(lines, at, "From:") { return :rule }
  if line.is_from_header() and has_below(lines, at, "Sent:") { return :bare_headers }
  if line.is_dated_attribution() { :wrote_on } else { none }
}

fn has_below(lines: [Line], at: Size, name: Str) -> Bool {
  lines.get(at + 1) is some(next) and next.marks == lines[at].marks and next.text.starts_with(name)
}

// Counts a divider's headers at the top of these lines, with any blank lines around them. They may
// fill several paragraphs, and they end in the first that has any text.
fn heading_size(lines: [Line], marks: Size) -> Size {
  var at: Size = 0
  while is_same_copy(lines, at, marks) {
    if lines[at].is_blank() {
      at += 1
      continue
    }

    if not lines[at].is_usual_header() and not lines[at].could_be_header() { break }
    end = paragraph_end(lines, at, marks)
    at += header_count(lines[at..end])
    if at < end { break }
  }

  at
}

fn paragraph_end(lines: [Line], start: Size, marks: Size) -> Size {
  var end = start + 1
  while is_same_copy(lines, end, marks) and not lines[end].is_blank() { end += 1 }
  end
}

// Other marks, a second "From:" or another divider show that a line is from some other copy.
// Stopping there keeps the work linear, however many dividers a text has.
fn is_same_copy(lines: [Line], at: Size, marks: Size) -> Bool {
  line = lines.get(at) else return false
  if line.marks != marks { return false }
  if line.is_from_header() { return not lines[..at].any(above => above.is_from_header()) }
  kind_at(lines, at) is none
}

// Counts the headers that a paragraph begins with. There are none unless it has a usual one.
fn header_count(paragraph: [Line]) -> Size {
  first = paragraph.first_where(line => line.is_usual_header() or not line.could_be_header())
  if not (first?.is_usual_header() else false) { return 0 }

  // Whatever is between two usual headers is another header, or was wrapped from one.
  last = paragraph.find_last_where(line => line.is_usual_header()) else panic("it has one")
  for at in last + 1..paragraph.size {
    line = paragraph[at]
    if not line.could_be_header() and not is_wrapped(paragraph[at - 1], line) { return at }
  }

  paragraph.size
}

const wrap_width = 72  // Mailers wrap their lines at this width or a little more.

fn is_wrapped(header: Line, next: Line) -> Bool {
  unwrapped = header.indent + header.text.size + 1 + next.text.cut(' ').0.size
  header.is_usual_header() and (next.indent > header.indent or unwrapped > wrap_width)
}
