// Where a described server keeps the parts of a page or a row, and how they're read from there.
import json { Node }
import ./listing { Reply, Row }

// The names that lead to a value, through any nested objects. With none, it's the whole answer.
pub data Field { path: List<Text> }

pub fn Field.new(name: Str) -> Field { Field { path: name.split('/').map(part => copy part) } }

pub data Layout {
  rows: Field,
  total: Field,
  entry: Field,
  id: Field,
  version: Field,
  address: List<Field>,
  closed: ClosedMark?,
}

// A row is closed if this field has one of these values.
pub data ClosedMark { field: Field, values: List<Scalar> }

pub type Scalar = text(Text) | whole_number(Text) | bool(Bool)

// Returns none for any other kind of value.
pub fn Scalar.of(node: Node) -> Scalar? {
  match node.value() {
    :text(text) => :text(text)
    :number(digits) if is_whole_number(digits) => :whole_number(digits)
    :bool(value) => :bool(value)
    else => none
  }
}

// Why an answer can't be read. It never quotes the answer.
pub data Unreadable { reason: LogLine }

pub Unreadable is Shown {
  fn text(self) -> LogLine { @reason }
}

pub fn Layout.read_page(self, body: [u8]) -> Reply {
  page = parse(body)
  rows = @rows.find(page.root()).as_list() else fail @rows.should_be("a list")
  total = Size.of(@total.read_int(page.root())) else fail @total.should_be("a count")
  Reply { rows: rows.map(row => @read_row(row)), total }
}

// Reads the answer to a lookup.
pub fn Layout.read_entry(self, body: [u8]) -> Row {
  answer = parse(body)
  row = @entry.find(answer.root())
  if row.as_object() is none and not @entry.path.is_empty() { fail @entry.should_be("an object") }
  @read_row(row)
}

fn Layout.read_row(self, row: Node) -> Row {
  id = @id.read_text(row) else fail Unreadable { reason: "{@id.name()} is missing or null" }
  is_closed = @closed is some(mark)
    and Scalar.of(mark.field.find(row)) is some(value)
    and mark.values.has(value)
  Row { id, version: @version.read_int(row), address: @read_address(row), is_closed }
}

fn Layout.read_address(self, row: Node) -> Text {
  parts = @address.filter_map(field => field.read_text(row))
  if parts.is_empty() {
    fail Unreadable {
      reason: "{@address.map(field => field.name()).join(", ")} is missing or null",
    }
  }

  parts.filter(part => not part.is_empty()).join(", ")
}

// A field that nothing reads may be repeated, or nested to any depth, as it may with no --server.
fn parse(body: [u8]) -> json.Doc {
  json.parse_with(body, json.Options { allow_duplicates: true, keep_deeper_raw: true }) catch e {
    fail Unreadable { reason: "the answer {e.reason}" }
  }
}

fn Field.name(self) -> Text { @path.join("/") }

fn Field.should_be(self, kind: LogLine) -> Unreadable {
  Unreadable { reason: "{@name()} should be {kind}" }
}

// The field's value, which may be a missing one.
fn Field.find(self, root: Node) -> Node {
  var node = root
  for name in @path {
    var count = 0
    for member in node.as_object() else json.no_members {
      if member.name == name { count += 1 }
    }

    if count > 1 { fail Unreadable { reason: "{@name()} is given twice" } }
    node = node.at(name)
  }

  node
}

// A text, or a whole number as it's written. Returns none if the field is missing or null.
fn Field.read_text(self, row: Node) -> Str? {
  match @find(row).value() {
    :missing | :null => none
    :text(text) => text
    :number(digits) if is_whole_number(digits) => digits
    else => fail @should_be("a text or a whole number")
  }
}

// A whole number, which may be digits in quotes.
fn Field.read_int(self, root: Node) -> Int {
  node = @find(root)
  number = match node.value() {
    :text(digits) => if is_digits(digits) { digits.to_int() } else { none }
    else => node.as_int() else (node.decode<Int>() catch _ { none })  // That also reads 3.0.
  }

  number else fail @should_be("a whole number that fits in 64 bits")
}

// Whether a JSON number has no fraction and no exponent.
fn is_whole_number(number: Str) -> Bool { is_digits(number.trim_prefix("-")) }

fn is_digits(text: Str) -> Bool {
  not text.is_empty() and text.bytes.all(byte => byte.is_digit())
}
