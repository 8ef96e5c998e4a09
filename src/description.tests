// Why the description is refused, as the user is told.
fn complaint(source: Str, paging: Paging = :offset) -> Text {
  _ = parse(source, paging) catch e { return "{e}" }
  "accepted"
}

test "a key that's left out keeps the default for that kind of paging" {
  (source, paging, position, size, first) = each(
    (`{}`, Paging.offset, "offset", "limit", 0),
    (`{}`, Paging.numbered, "page", "size", 1),
    (`{"first": 1, "size": "page"}`, Paging.offset, "offset", "page", 1),
    (`{"first": 0, "position": "a/b"}`, Paging.numbered, "a/b", "size", 0),
  )
  expect parse(source, paging).query == Query { position, size, first }
}

test "a bad key is refused by its name" {
  (source, key) = each(
    (`{"positon": "start"}`, "positon"),
    (`{"position": 1}`, "position"),
    (`{"position": null}`, "position"),
    (`{"size": ""}`, "size"),
    (`{"size": "a", "size": "b"}`, "size"),
    (`{"first": 2}`, "first"),
    (`{"first": -1}`, "first"),
    (`{"first": "1"}`, "first"),
    (`{"first": true}`, "first"),
    (`{"rows": ["data", "items"]}`, "rows"),
    (`{"total": "meta//count"}`, "total"),
    (`{"entry": ""}`, "entry"),
    (`{"entry": null}`, "entry"),
    (`{"id": "/ACCT"}`, "id"),
    (`{"id": "ACCT", "version": ""}`, "version"),
    (`{"id": "ACCT", "adress": "STREET"}`, "adress"),
    (`{"address": []}`, "address"),
    (`{"address": ["FLAT", ""]}`, "address"),
    (`{"address": ["FLAT", 2]}`, "address"),
    (`{"address": {}}`, "address"),
    (`{"closed": "STATUS"}`, "closed"),
    (`{"closed": null}`, "closed"),
    (`{"closed": {"values": [9]}}`, "closed.field"),
    (`{"closed": {"field": "", "values": [9]}}`, "closed.field"),
    (`{"closed": {"field": "S"}}`, "closed.values"),
    (`{"closed": {"field": "S", "values": []}}`, "closed.values"),
    (`{"closed": {"field": "S", "values": 9}}`, "closed.values"),
    (`{"closed": {"field": "S", "values": [9, null]}}`, "closed.values"),
    (`{"closed": {"field": "S", "values": [9.5]}}`, "closed.values"),
    (`{"closed": {"field": "S", "values": [9], "valeus": [8]}}`, "closed.valeus"),
  )
  expect complaint(source).contains(key)
}

test "the two parameters can't have one name, even by default" {
  (source, paging) = each(
    (`{"position": "n", "size": "n"}`, Paging.offset),
    (`{"position": "limit"}`, Paging.offset),
    (`{"size": "page"}`, Paging.numbered),
  )
  expect complaint(source, paging).contains("position and size")
}

test "a description has to be an object" {
  expect parse(each("", "[]", "null", "17", `"id"`, `{"first": 1`), :offset) fails _
}
