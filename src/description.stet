// The --server file, which describes a server that has its own names for things.
import json { Node }
import ./layout { ClosedMark, Field, Layout, Scalar }
import ./paging { Paging, Query }

pub data Description { query: Query, layout: Layout }

// What's wrong with a description. `key` is empty if no one key is at fault.
pub data Invalid { key: Text, reason: LogLine }

pub Invalid is Shown {
  fn text(self) -> LogLine {
    if @key.is_empty() { @reason } else { "{@key} {@reason}" }
  }
}

pub fn parse(source: [u8], paging: Paging) -> Description {
  // A json.Error's own message would hide the name of an unknown key.
  parse_keys(source, paging) catch e { fail Invalid { key: e.path, reason: e.reason } }
}

fn parse_keys(source: [u8], paging: Paging) -> Description {
  document = json.parse_with(source, json.Options { allow_duplicates: true })
  keys = document.root()
  check_keys(keys, [
    "position", "size", "first", "rows", "total", "entry", "id", "version", "address", "closed",
  ])
  Description { query: parse_query(keys, paging.default_query()), layout: parse_layout(keys) }
}

// The parser could refuse a repeated key too, but wouldn't say which.
fn check_keys(object: Node, known: [Str]) {
  object.deny_unknown_names(known)
  var given = Set<Text>()
  for member in object.entries() {
    if given.has(member.name) { fail member.value.error("is given twice") }
    given.add(member.name)
  }
}

fn parse_query(keys: Node, default: Query) -> Query {
  position = keys.get("position").map(parse_name) else default.position
  size = keys.get("size").map(parse_name) else default.size
  first = keys.get("first").map(node => node.int(0, 1)) else default.first
  if position == size {
    fail keys.error("position and size can't have the same name")
  }

  Query { position, size, first }
}

fn parse_layout(keys: Node) -> Layout {
  Layout {
    rows: keys.get("rows").map(parse_field) else Field("rows"),
    total: keys.get("total").map(parse_field) else Field("total"),
    entry: keys.get("entry").map(parse_field) else Field { path: [] },
    id: keys.get("id").map(parse_field) else Field("id"),
    version: keys.get("version").map(parse_field) else Field("version"),
    address: keys.get("address").map(parse_address) else [Field("address")],
    closed: keys.get("closed").map(parse_closed),
  }
}

fn parse_closed(keys: Node) -> ClosedMark {
  check_keys(keys, ["field", "values"])
  field = parse_field(keys.at("field"))
  values = keys.at("values").list(min_items: 1, f: node => {
    Scalar.of(node) else fail node.error("must be a text, a whole number, true or false")
  })

  ClosedMark { field, values }
}

fn parse_address(node: Node) -> List<Field> {
  if node.value() is :list(_) {
    node.list(min_items: 1, f: parse_field)
  } else {
    [parse_field(node)]
  }
}

fn parse_field(node: Node) -> Field {
  field = Field(parse_name(node))
  if field.path.has("") { fail node.error("needs a name on each side of a slash") }
  field
}

fn parse_name(node: Node) -> Text {
  name = node.text()
  if name.is_empty() { fail node.error("can't be empty") }
  name
}
