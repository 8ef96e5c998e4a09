// Servers whose pages can't be taken at their word, through the real main.
import server/scenarios { CommandResult, Peers }
import ./old_server { OldServer, Pages }
import ./report { Stretch }
import ./samples { Copies, plain_rows, unmarked, with_copies }
import ./scenes {
  after_billing, again, bill, rollcall, rollcall_by_tens, saved_report, with_server,
}
import ./sizing { Sizing }

with scenarios, Peers = OldServer.new()

// ## An order that isn't fixed

const whole_list: List<Stretch> = [Stretch { after: none, before: none }]

fn swap_98_and_99_from_second_page() {
  var rows = plain_rows(1000)
  Peers.hold(rows)
  rows.swap(98, 99)
  Peers.hold_from_page(2, rows)
}

test "nothing is verified once two pages show unchanged entries in opposite orders" {
  with_server(() => {
    swap_98_and_99_from_second_page()
    run = rollcall("--out new.json --paging {each("offset", "numbered")}")
    saved = saved_report()
    expect saved.addresses == unmarked(plain_rows(1000)).sorted_by(row => row.id)
    expect saved.unverified == whole_list and run.exit_code == 1
    expect run.stderr.count("order isn't fixed") == 1
    expect run.stderr.contains("S98") and run.stderr.contains("S99")
  })
}

test "a page that can't be read doesn't hide that entries swapped places" {
  with_server(() => {
    swap_98_and_99_from_second_page()
    Peers.corrupt("S699", status: 400)
    expect rollcall().exit_code == 1
    expect saved_report().unverified == whole_list
  })
}

test "with no swap, only the stretch around a page that can't be read is unverified" {
  with_server(() => {
    Peers.hold(plain_rows(1000))
    Peers.corrupt("S699", status: 400)
    expect rollcall().exit_code == 1
    stretches = saved_report().unverified.map(gap => (gap.after?.id, gap.before?.id))
    expect stretches == [("S669", "S765")]
  })
}

// ## Numbered pages of one fixed size

test "numbered pages of one fixed size are all read, and aren't verified" {
  set_time_limit(120s)
  with_server(() => {
    (count, size, most_requests) =
      each((20_000, 50, 410), (3000, 100, 40), (2000, 500, 14), (26, 25, 12))
    Peers.hold(plain_rows(count))
    Peers.set_sizing(:fixed(size))
    run = rollcall("--out new.json --paging numbered")
    saved = saved_report()
    expect saved.addresses.size == count and Peers.page_queries.size <= most_requests
    expect saved.unverified == whole_list and run.exit_code == 1
    expect run.stderr.count("can't overlap") == 1
  })
}

test "a list that fits on one short page of a fixed size is verified" {
  with_server(() => {
    Peers.hold(plain_rows(25))
    Peers.set_sizing(:fixed(25))
    expect rollcall("--out new.json --paging numbered") == CommandResult {
      stdout: "25 addresses: 25 added, 0 changed, 0 removed. The whole list is verified.\n",
    }
  })
}

test "billed entries that no page of a fixed size showed are looked up" {
  after_billing(() => {
    Peers.set_sizing(:fixed(7))
    Peers.close(3, 4)
    Peers.corrupt("e15")
    expect rollcall_by_tens("{again} --paging numbered").exit_code == 1
    saved = saved_report()
    expect saved.addresses == unmarked(Peers.register.rows).sorted_by(row => row.id)
    expect saved.changes.removed.map(row => row.id) == ["e3"] and saved.unconfirmed == ["e15"]
    expect saved.unverified == whole_list
  })
}

// ## Numbered pages of a few sizes

test "numbered pages that come in a few sizes are all read, and aren't verified" {
  with_server(() => {
    (sizing, count, page_size, most_requests) = each(
      (Sizing.rounds_down, 145, 100, 12),
      (Sizing.rounds_down, 3000, 100, 40),
      (Sizing.rounds_down, 3000, 80, 70),
      (Sizing.defaults_to(25), 120, 100, 12),
      (Sizing.defaults_to(25), 3000, 100, 40),
    )
    Peers.hold(plain_rows(count))
    Peers.set_sizing(sizing)
    run = rollcall("--out new.json --paging numbered --page-size {page_size}")
    saved = saved_report()
    expect saved.addresses.size == count and Peers.page_queries.size <= most_requests
    expect saved.unverified == whole_list and run.exit_code == 1 and Peers.looked_up.is_empty()
    expect run.stderr.lines().size == 1 and run.stderr.contains("doesn't use the page size")
  })
}

test "a list on one short page is verified, and so is one whose pages start where they should" {
  with_server(() => {
    (sizing, pages, count) = each(
      (Sizing.rounds_down, Pages.register, 60),
      (Sizing.honors, Pages.register, 3000),
      (Sizing.caps_at(50), Pages.register, 3000),
      (Sizing.honors, Pages.short_second_page(50), 3000),
    )
    Peers.hold(plain_rows(count))
    Peers.set_sizing(sizing)
    Peers.show(pages)
    run = rollcall("--out new.json --paging numbered")
    expect run.exit_code == 0 and run.stderr == "" and saved_report().addresses.size == count
  })
}

test "a swap and a rounded size are each named, the swap first" {
  with_server(() => {
    var rows = plain_rows(300)
    Peers.hold(rows)
    rows.swap(60, 61)
    Peers.hold_from_page(2, rows)
    Peers.set_sizing(:rounds_down)
    run = rollcall("--out new.json --paging numbered")
    saved = saved_report()
    expect saved.addresses.size == 300 and Peers.looked_up.is_empty()
    expect saved.unverified == whole_list and run.exit_code == 1
    expect run.stderr
      == "rollcall: S60 and S61 swapped, so the order isn't fixed. Nothing is verified\n"
        + "rollcall: the server doesn't use the page size that's asked for, "
        + "so the pages can't overlap. Nothing is verified\n"
  })
}

// ## Repeated rows

test "a copy of a page's last row doesn't hide the entries that slid past" {
  with_server(() => {
    rows = with_copies(plain_rows(300), [Copies { original: 99, place: 150 }])
    Peers.hold(rows)
    Peers.hold_from_page(2, rows[20..])
    _ = rollcall()
    saved = saved_report()
    for row in plain_rows(300)[20..] {
      expect saved.addresses.count(listed => listed.id == row.id) == 1
    }
  })
}

test "a row that comes again far away is named, and nothing is looked up or verified" {
  set_time_limit(120s)
  with_server(() => {
    (count, place, most_requests) =
      each((1000, 1000, 11), (20_000, 20_000, 230), (20_000, 15_000, 230))
    Peers.hold(with_copies(plain_rows(count), [Copies { original: 10, place: u16(place) }]))
    run = rollcall()
    saved = saved_report()
    expect Peers.looked_up.size == 0 and Peers.page_queries.size <= most_requests
    expect saved.addresses.size == count and saved.unverified == whole_list and run.exit_code == 1
    expect run.stderr.lines().size == 1 and run.stderr.contains("S10 came again")
  })
}

test "once a copy is named, an unchanged entry that only a lookup finds isn't named too" {
  with_server(() => {
    bill(plain_rows(1001))
    Peers.show(:in_turn([with_copies(plain_rows(1000), [Copies { original: 10, place: 1000 }])]))
    expect rollcall(again) == CommandResult {
      exit_code: 1,
      stdout: "1,001 addresses: 0 added, 0 changed, 0 removed. "
        + "In doubt: 1 unverified stretch, 0 unconfirmed entries.\n",
      stderr: "rollcall: S10 came again later, so it's listed twice or moved. Nothing is verified\n",
    }

    expect Peers.looked_up == ["S1000"]
  })
}

test "a copy that two pages in a row show as a swap is only reported as that" {
  with_server(() => {
    (original, place) = each((10, 150), (99, 150), (99, 194))
    Peers.hold(with_copies(plain_rows(1000), [
      Copies { original: u16(original), place: u16(place) },
    ]))
    run = rollcall()
    expect Peers.looked_up.size == 0 and saved_report().unverified == whole_list
    expect run.stderr.lines().size == 1 and run.stderr.contains(" swapped")
    expect run.stderr.contains("S{original} ") and Peers.page_queries.size <= 20
  })
}

test "a copy that's near its original can leave the list verified" {
  with_server(() => {
    (original, place) = each((99, 100), (10, 20), (10, 95), (99, 120))
    Peers.hold(with_copies(plain_rows(1000), [
      Copies { original: u16(original), place: u16(place) },
    ]))
    expect rollcall() == CommandResult {
      stdout: "1,000 addresses: 1,000 added, 0 changed, 0 removed. The whole list is verified.\n",
    }
  })
}
