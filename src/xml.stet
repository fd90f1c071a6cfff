// Reads an XML document into a tree of elements. BeerXML keeps nothing in attributes, so they're
// checked and dropped.
import scan { Scanner }

// `text` is all the text that's directly inside the element, with its references replaced.
pub data Element { name: Text, line: Int, text: Text, children: List<Element> }

// Why a file isn't XML.
pub data Malformed { line: Int, message: Text }

const spaces = ascii_set(" \t\r\n")
const markup_starts = ascii_set("<&")
const reference_chars = ascii_set_where(c => c is 'a'..='z' | 'A'..='Z' | '0'..='9' | '#')

pub fn parse(source: Str) -> Element {
  text = source.replace("\r\n", "\n").replace("\r", "\n")  // XML reads each line end as LF.
  var input = scan.new(text)
  parse_document(edit input) catch e {
    match e {
      scan.ParseError(error) => fail Malformed { line: error.line, message: error.message }
      TooDeep(_) => {
        line = scan.position(text, input.offset()).line
        fail Malformed { line, message: "elements are nested too deeply" }
      }
    }
  }
}

// Returns whether there's more than whitespace in this element, or in any below it.
pub fn Element.has_text(self) -> Bool {
  @text.chars.any(c => not c.is_space()) or @children.any(child => child.has_text())
}

// Returns whether an element at any depth below this one has this name, in any case, and has text.
pub fn Element.has_nonblank_descendant(self, name: Str) -> Bool {
  @children.any(child => {
    if child.name.equals_no_case_ascii(name) {
      child.has_text()
    } else {
      child.has_nonblank_descendant(name)
    }
  })
}

pub fn is_name(text: Str) -> Bool {
  var input = scan.new(text)
  not eat_name(edit input).is_empty() and input.is_at_end()
}

fn parse_document(edit input: Scanner) -> Element {
  lines = scan.LineIndex.new(input.text)
  skip_between_elements(edit input)
  if input.eat("<!DOCTYPE") {
    skip_doctype(edit input)
    skip_between_elements(edit input)
  }

  root = parse_element(edit input, lines)
  skip_between_elements(edit input)
  if not input.is_at_end() { fail input.error("there's more after </{root.name}>") }
  root
}

// Reads what follows <!DOCTYPE.
fn skip_doctype(edit input: Scanner) {
  loop {
    _ = input.eat_until_one_of(ascii_set("[>'\""))
    if input.eat(">") { return }
    quote = eat_quote(edit input)
      else fail input.error("a DOCTYPE with its own declarations isn't supported")
    _ = eat_through(edit input, quote)
  }
}

fn parse_element(edit input: Scanner, lines: scan.LineIndex) -> Element {
  max_depth 256  // BeerXML needs 6 levels. This only protects the stack.

  line = lines.line_at(input.offset())
  if not input.eat("<") { fail input.error("expected an element") }
  name = eat_name(edit input)
  if name.is_empty() { fail input.error("expected a name after <") }
  var element = Element { name, line, text: "", children: [] }
  skip_attributes(edit input)
  if input.eat("/>") { return element }
  if not input.eat(">") { fail input.error("expected > after <{element.name}") }

  while not input.eat("</") {
    if input.is_at_end() {
      fail input.error("<{element.name}> on line {line} is never closed")
    }

    if skip_comment(edit input) { continue }
    if input.eat("<![CDATA[") {
      element.text.add(eat_through(edit input, "]]>"))
    } else if input.rest.starts_with("<") {
      element.children.push(parse_element(edit input, lines))
    } else if input.eat("&") {
      element.text.push_char(parse_reference(edit input))
    } else {
      element.text.add(input.eat_until_one_of(markup_starts))
    }
  }

  if eat_name(edit input) != element.name or not input.eat_token(">") {
    fail input.error("expected </{element.name}>, to close the element on line {line}")
  }

  element
}

// Returns an empty text if no name comes next.
fn eat_name(edit input: Scanner) -> Text {
  if input.peek() is some('0'..='9' | '-' | '.') { return "" }
  input.eat_chars_while(c => {
    c is 'a'..='z' | 'A'..='Z' | '0'..='9' | '_' | ':' | '-' | '.' | '·' or Int(c) >= 0xc0
  })
}

fn skip_attributes(edit input: Scanner) {
  loop {
    input.skip_while(spaces)
    if eat_name(edit input).is_empty() { return }
    input.expect_token("=")
    quote = eat_quote(edit input) else fail input.error("expected an attribute's value in quotes")
    if eat_through(edit input, quote).contains("<") { fail input.error("an attribute holds a <") }
  }
}

fn eat_quote(edit input: Scanner) -> Text? {
  if input.eat_token("'") { "'" } else if input.eat_token("\"") { "\"" } else { none }
}

// Reads what follows an &.
fn parse_reference(edit input: Scanner) -> Char {
  name = input.eat_while(reference_chars)
  if not input.eat(";") { fail input.error("a plain & has to be written as &amp;") }
  referenced_char(name) else fail input.error("&{name}; isn't a character that XML knows")
}

fn referenced_char(name: Str) -> Char? {
  match name {
    "amp" => '&'
    "lt" => '<'
    "gt" => '>'
    "quot" => '"'
    "apos" => '\''
    else => {
      number = try name.strip_prefix("#")
      code = try if number.strip_prefix("x") is some(hex) {
        hex.parse_digits(16)
      } else {
        number.parse_digits(10)
      }

      Char.of(try u32.of(code))
    }
  }
}

fn skip_between_elements(edit input: Scanner) {
  input.skip_while(spaces)
  while skip_comment(edit input) { input.skip_while(spaces) }
}

// Skips a comment or a processing instruction, and returns whether there was one.
fn skip_comment(edit input: Scanner) -> Bool {
  end = if input.eat("<!--") { "-->" } else if input.eat("<?") { "?>" } else { return false }
  _ = eat_through(edit input, end)
  true
}

// Consumes everything up to and including `end`, and returns what came before it.
fn eat_through(edit input: Scanner, end: Str) -> Text {
  start = input.offset()
  before = input.eat_until_text(end)
  if not input.eat(end) { fail input.error_at(start, "the closing {end} is missing") }
  before
}
