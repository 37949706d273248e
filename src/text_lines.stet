// Says what one line of a message's text is, by itself. dividers.stet looks at several together.

// A line without its ">" marks and the spaces among them, which took up `indent` bytes.
pub data Line { marks: Size, indent: Size, text: Str }

const marks_and_spaces = ascii_set("> \t")

pub fn Line.new(written: Str) -> Line {
  indent = written.bytes.skip(0, marks_and_spaces)
  Line { marks: written[..indent].count(">"), indent, text: written[indent..] }
}

pub fn Line.is_blank(self) -> Bool { @text.is_blank() }

// As in "Ann wrote:".
pub fn Line.is_attribution(self) -> Bool {
  @text.ends_with(":") and ["wrote", "writes", "schrieb", "écrit"].any(verb => @text.contains(verb))
}

// As in "Bo wrote on 03/02/2004 10:00:". The digit has to come straight after "on", or "Here's what
// I wrote on the 3 jars:" would be one.
pub fn Line.is_dated_attribution(self) -> Bool {
  @text.ends_with(":")
    and @text.split_text(" wrote on ").list()[1..].any(after => after.get(0) is some('0'..='9'))
}

// Whether a signature or a list's footer is below it.
pub fn Line.starts_footer(self) -> Bool { @text == "--" or @text.starts_with("________") }

pub fn Line.starts_forward(self) -> Bool { @is_banner("forwarded message") }

pub fn Line.starts_original(self) -> Bool { @is_banner("original message") }

fn Line.is_banner(self, words: Str) -> Bool {
  @text.starts_with("--") and @text.lower_ascii().contains(words)
}

// Whether it's one of the headers that mailers usually put above their copy of a post.
pub fn Line.is_usual_header(self) -> Bool {
  ["From:", "Sent:", "Date:", "To:", "Cc:", "Subject:"].any(name => @text.starts_with(name))
}

pub fn Line.is_from_header(self) -> Bool { @text.starts_with("From:") }

// As in "Importance: High", though prose such as "Tip: warm it" looks the same.
pub fn Line.could_be_header(self) -> Bool {
  (name, some(_)) = @text.cut_text(": ") else return false
  name.bytes.all(byte => byte.is_letter() or byte == '-')
}
