// What the server's listing is made of.
import json { Json }

// One version of an entry. The server raises the version whenever a clerk changes the entry, so a
// row that's seen twice has kept its place among the other unchanged entries.
pub data Row { id: Text, version: Int, address: Text }
pub Row is Json

// Consecutive rows of the list, as it stood at one moment.
pub data Page {
  rows: List<Row>,
  is_first: Bool,  // nothing came before these rows
  is_last: Bool,   // nothing came after them
}

// The rows to ask the server for. The first row of the list has the offset 0.
pub data Window { offset: Size, limit: Size }
