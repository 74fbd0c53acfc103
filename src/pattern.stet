// The tree patterns that teachers write, and how they're read. README.md describes the notation.
import scan

// A placeholder such as `$total`, or `here`, with its offset in the text of the rules.
pub data Name { text: Text, offset: Size }

// Names the node that a hint points at.
pub const here = "here"

pub type Pattern =
  | anything
  | variable
  | token(Text)
  | construct(Construct)
  | named(Name, Pattern)
  | contains(Pattern)
  | either(List<Pattern>)

// With no kinds, it matches any kind.
pub data Construct { kinds: List<Text>, children: List<Child>, final_gap: Gap? }
pub data Child { gap_before: Gap?, pattern: Pattern }
pub data Gap { without: Pattern? }

// Reading, compiling and matching each recurse once for a part, on the server's own stack.
pub const max_parts = 256

pub const name_bytes = ascii_set_where(c => c is 'a'..='z' | 'A'..='Z' | '0'..='9' | '_')
const word_bytes = ascii_set_where(c => c is 'a'..='z' | 'A'..='Z' | '0'..='9' | '_' | '-')

// `parts` counts the parts of the current rule's patterns.
pub data Reader { input: scan.Scanner, parts: Size = 0 }

pub fn Reader.new(text: Str) -> Reader {
  Reader { input: scan.new(text, scan.Comments { line: "#" }) }
}

// Skips to the next token, and returns its offset.
pub fn Reader.next_offset(edit self) -> Size {
  _ = @input.skip_to_token()
  @input.offset()
}

pub fn Reader.eat_keyword(edit self, keyword: Str) -> Bool {
  @input.eat_keyword(keyword, word_bytes)
}

pub fn Reader.read_word(edit self, what: Str) -> Text {
  word = @input.eat_word(word_bytes)
  if word.is_empty() { fail @input.error("expected {what}") }
  word
}

// Reads a placeholder or `here`, if one comes next.
pub fn Reader.read_name(edit self) -> Name? {
  offset = @next_offset()
  if @eat_keyword(here) { return Name { text: here, offset } }
  if not @input.eat("$") { return none }
  if @input.eat_while(name_bytes).is_empty() { fail @input.error("expected a name after $") }
  Name { text: @input.text_since(offset), offset }
}

// Reads the next character between quotes. Returns none after reading the closing quote.
pub fn Reader.read_quoted_char(edit self) -> Char? {
  offset = @input.offset()
  match @input.next() {
    none | some('\n') => fail @input.error_at(offset, "expected a closing quote")
    some('"') => none
    some('\\') => match @input.next() {
      some('n') => '\n'
      some(c) if c is '"' | '\\' | '$' => c
      else => fail @input.error_at(offset, `expected n, ", \ or $ after a backslash`)
    }
    some(c) => c
  }
}

// Reads a text in quotes, if one comes next.
fn Reader.read_quoted(edit self) -> Text? {
  if not @input.eat_token(`"`) { return none }
  var text = ""
  while @read_quoted_char() is some(c) { text.push_char(c) }
  text
}

pub fn Reader.read_pattern(edit self) -> Pattern {
  var start = @next_offset()

  // allow(may-not-terminate): read_part counts its calls, and fails after max_parts of them.
  first = @read_part()
  if @input.skip_to_token() != '|' { return first }

  var alternatives: List<Pattern> = [first]
  loop {
    bar = @next_offset()
    if not @input.eat("|") { return :either(alternatives) }
    alternatives.push(@read_part())
    @check_bar(start, bar)
    start = bar + 1
  }
}

// Refuses a `|` if the alternative at `start` has a prefix, and the one after the `|` has none. It
// looks at the text, since a Pattern has no brackets, and `$x` and `$x:_` are the same Pattern.
fn Reader.check_bar(self, start: Size, bar: Size) {
  prefix = prefix_of(@input.text[start..]) else return
  if prefix_of(@input.text[bar + 1..]) is none {
    advice = "write `{prefix}[A | B]` to cover both alternatives, or `[{prefix}A] | B` for just one"
    fail @input.error_at(bar, advice)
  }
}

// Returns the `$name:`, `here ` or `contains ` that an alternative begins with.
fn prefix_of(alternative: Str) -> Text? {
  var reader = Reader(alternative)
  if reader.eat_keyword("contains") { return "contains " }
  name = try reader.read_name()
  if name.text == here { return "here " }
  if reader.input.eat_token(":") { "{name.text}:" } else { none }
}

fn Reader.read_part(edit self) -> Pattern {
  offset = @next_offset()
  if @parts >= max_parts {
    fail @input.error_at(offset, "a rule's patterns can have at most {max_parts} parts")
  }

  @parts += 1
  if @eat_keyword("_") { return :anything }
  if @eat_keyword("variable") { return :variable }
  if @eat_keyword("contains") { return :contains(@read_part()) }
  if @input.eat_token("(") { return :construct(@read_construct()) }
  if @read_quoted() is some(text) { return :token(text) }
  if @read_name() is some(name) {
    has_pattern = name.text == here or @input.eat_token(":")
    return :named(name, if has_pattern { @read_part() } else { :anything })
  }

  if not @input.eat_token("[") { fail @input.error("expected a pattern") }
  grouped = @read_pattern()
  @input.expect_token("]")
  grouped
}

fn Reader.read_construct(edit self) -> Construct {
  kinds = @read_kinds()
  var children = List<Child>()
  loop {
    gap = @read_gap()
    if @input.eat_token(")") { return Construct { kinds, children, final_gap: gap } }
    children.push(Child { gap_before: gap, pattern: @read_pattern() })
  }
}

fn Reader.read_kinds(edit self) -> List<Text> {
  if @eat_keyword("_") { return [] }
  var kinds: List<Text> = [@read_kind()]
  while @input.eat_token("|") {
    offset = @next_offset()
    if @eat_keyword("_") {
      fail @input.error_at(offset, "write `(_ ...)` for any kind, or `\"_\"` for a kind named _")
    }

    kinds.push(@read_kind())
  }

  kinds
}

fn Reader.read_kind(edit self) -> Text { @read_quoted() else @read_word("a kind of node") }

fn Reader.read_gap(edit self) -> Gap? {
  if not @input.eat_token("...") { return none }
  if not @eat_keyword("without") { return Gap { without: none } }

  forbidden = @read_part()
  if @input.skip_to_token() == '|' {
    fail @input.error("write `[A | B]` for alternatives after `without`")
  }

  Gap { without: forbidden }
}
