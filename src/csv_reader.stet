// A strict reader of CSV, a byte at a time. It stands for the billing system in proofs, and is
// never run.

pub spec type Place = field_start | unquoted | quoted | after_quote | after_cr | malformed

// The lines that have been read, and the fields and the bytes of the next one so far.
pub spec data Reader {
  lines: List<List<List<u8>>> = [],
  fields: List<List<u8>> = [],
  value: List<u8> = [],
  place: Place = :field_start,
}

pub spec fn Reader.can_end_field(self) -> Bool { @place is :field_start | :unquoted | :after_quote }

spec fn Reader.step(self, byte: u8) -> Reader {
  if @can_end_field() and byte is ',' | '\r' {
    place: Place = if byte == ',' { :field_start } else { :after_cr }
    return Reader { lines: @lines, fields: @fields + [@value], place }
  }

  match @place {
    :field_start if byte == '"' => Reader { ..self, place: :quoted }
    :field_start | :unquoted if byte is not '"' | '\n' => Reader {
      ..self,
      value: @value + [byte],
      place: :unquoted,
    }
    :quoted if byte == '"' => Reader { ..self, place: :after_quote }
    :quoted => Reader { ..self, value: @value + [byte] }
    :after_quote if byte == '"' => Reader { ..self, value: @value + [byte], place: :quoted }
    :after_cr if byte == '\n' => Reader { lines: @lines + [@fields] }
    else => Reader { ..self, place: :malformed }
  }
}

pub spec fn Reader.feed(self, text: [u8]) -> Reader {
  last = text.last() else return self
  @feed(text[..text.size - 1]).step(last)
}

pub spec fn scan(text: [u8]) -> Reader { Reader {}.feed(text) }

pub proof fn feeds_in_turn(reader: Reader, first: [u8], second: [u8]) {
  claim reader.feed(first + second) == reader.feed(first).feed(second)

  if second.size > 0 { feeds_in_turn(reader, first, second[..second.size - 1]) }
}

pub proof fn reads_unquoted(reader: Reader, text: [u8]) {
  require reader.place is :field_start
  require every byte in text { byte is not ',' | '"' | '\r' | '\n' }
  claim reader.feed(text) == Reader {
    ..reader,
    value: reader.value + text,
    place: if text.is_empty() { :field_start } else { :unquoted },
  }

  if text.size > 0 { reads_unquoted(reader, text[..text.size - 1]) }
}

proof fn reads_up_to_a_quote(reader: Reader, text: [u8]) {
  require reader.place is :quoted and not text.has('"')
  claim reader.feed(text) == Reader { ..reader, value: reader.value + text }

  if text.size > 0 { reads_up_to_a_quote(reader, text[..text.size - 1]) }
}

pub proof fn reads_doubled_quotes(reader: Reader, text: [u8]) {
  require reader.place is :quoted
  decreases text.size
  claim reader.feed(text.replace("\"", "\"\"")) == Reader { ..reader, value: reader.value + text }

  match text.find_bytes("\"") {
    none => reads_up_to_a_quote(reader, text)
    some(at) => {
      reads_up_to_a_quote(reader, text[..at])
      feeds_in_turn(reader, text[..at], "\"\"")
      feeds_in_turn(reader, text[..at] + "\"\"", text[at + 1..].replace("\"", "\"\""))
      prove reader.feed(text[..at]).feed("\"\"")
        == Reader { ..reader, value: reader.value + text[..at + 1] }

      reads_doubled_quotes(
        Reader { ..reader, value: reader.value + text[..at + 1] },
        text[at + 1..],
      )
    }
  }
}
