// A model of the server's list, and of the clerks who change it. It's sorted by address and then by
// id, and a row's address is a number with leading zeros.
import random
import ./coverage { Gap }
import ./listing { Reply, Row, Window }

pub type Register {
  pub readonly rows: List<Row> = [],
  original: List<Row> = [],
  next_id: Int = 0,
  rng: random.Rng,
}

// Entries "e0", "e1" and so on, at the addresses 1000, 2000 and so on.
pub fn Register.new(size: Int, seed: u64 = 1) -> Register {
  var register = Register { rng: random.new(seed) }
  for i in 0..size { register.add((i + 1) * 1000) }
  register.original = register.rows
  register
}

// Just these rows, in this order.
pub fn Register.of(rows: [Row]) -> Register {
  Register { rows: copy rows, original: copy rows, next_id: rows.size, rng: random.new(1) }
}

fn sorts_before(a: Row, b: Row) -> Bool {
  a.address < b.address or (a.address == b.address and a.id < b.id)
}

fn Register.insert(edit self, row: Row) {
  @rows.insert(@rows.partition_point(other => sorts_before(other, row)), row)
}

pub fn Register.add(edit self, address: Int) {
  @insert(Row { id: "e{@next_id}", version: 1, address: address.zero_pad(9) })
  @next_id += 1
}

// Adds this many entries at one address, which no other entry has.
pub fn Register.add_together(edit self, count: Size, address: Int) {
  batch = List.filled_by(count, i => Row {
    id: "e{@next_id + i}",
    version: 1,
    address: address.zero_pad(9),
  })

  at = @rows.partition_point(row => row.address < address.zero_pad(9))
  @rows = @rows[..at] + batch.sorted_by(row => row.id) + @rows[at..]
  @next_id += count
}

pub fn Register.close(edit self, start: Size, end: Size) { @rows.remove_range(start, end) }

pub fn Register.rename(edit self, index: Size, address: Int) {
  row = @rows.remove(index)
  @insert(Row { id: row.id, version: row.version + 1, address: address.zero_pad(9) })
}

// Changes an entry in a way that leaves it where it is.
pub fn Register.touch(edit self, index: Size) { @rows[index].version += 1 }

// Adds, closes or renames this many entries at random.
pub fn Register.churn(edit self, changes: Int) {
  for _ in 0..changes {
    address = @rng.below((@original.size + 1) * 1000)
    kind = @rng.below(3)
    if kind == 0 or @rows.is_empty() {
      @add(address)
    } else {
      index = @rng.below(@rows.size)
      if kind == 1 { @close(index, index + 1) } else { @rename(index, address) }
    }
  }
}

pub fn Register.reply(self, window: Window) -> Reply {
  start = min(window.offset, @rows.size)
  Reply { rows: copy @rows[start..].first_items(window.limit), total: @rows.size }
}

// The entries that never changed and weren't found, though they're in none of the gaps.
pub fn Register.missed(self, found_ids: [Text], gaps: [Gap]) -> List<Row> {
  current = Set.of(@rows)
  found = Set.of(found_ids)
  @original.filter(row => {
    current.has(row) and not found.has(row.id) and not gaps.any(gap => is_in(gap, row))
  })
}

pub fn is_in(gap: Gap, row: Row) -> Bool {
  if gap.after is some(first) and not sorts_before(first, row) { return false }
  if gap.before is some(last) and not sorts_before(row, last) { return false }
  true
}
