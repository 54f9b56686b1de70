import ./helpers { boot }

// Returns each loop's board, first boot and length.
fn runs_in(resets: [(Name, Int)]) -> List<(Name, Int, Int)> {
  var loops = Loops([])
  for (board, number) in resets { loops.add(board, boot("01 10", :reset, number)) }
  loops.longest_first().map(found => (found.board, found.first_boot, found.resets))
}

test "a loop is three or more resets in a row on one board" {
  expect runs_in([("a", 1), ("a", 2), ("a", 4), ("b", 5), ("b", 6)]).is_empty()
  expect runs_in([("a", 1), ("a", 2), ("a", 3), ("a", 5), ("a", 6), ("a", 7), ("a", 8)])
    == [("a", 5, 4), ("a", 1, 3)]
}

test "a loop is in a window if any of its boots is, even if the clock was set back" {
  chosen = each(1..=8)
  since = Moment.epoch() + 1h
  var loops = Loops([], Window { since })
  for number in 1..=8 {
    one = boot("01 10", if number % 4 == 0 { :hung } else { :reset }, number)
    loops.add("a", if number == chosen { Boot { ..one, began: since } } else { one })
  }

  expected: List<(Int, Int)> = match chosen {
    1..=3 => [(1, 3)]
    5..=7 => [(5, 3)]
    else => []
  }

  expect loops.longest_first().map(found => (found.first_boot, found.resets)) == expected
}

test "hangs aren't resets" {
  var loops = Loops([])
  for number in 1..=3 { loops.add("a", boot("01 10", :hung, number)) }
  expect loops.longest_first().is_empty()
}

test "declared restarts are a loop once they're three more than is usual" {
  var loops = Loops([0, 1, 1, 0, 1, 1])
  loops.add("a", boot("01" + " 2F restart 01".repeat(4), :booting))
  loops.add("b", boot("01" + " 2F restart 01".repeat(5), :booting))
  expect loops.longest_first()
    == [Loop { board: "b", kind: :declared, first_boot: 1, resets: 5, last_code: 0x01 }]
}

// So that loops are common, an outcome that's none is a reset.
data Drawn { board: Bool, outcome: boots.Outcome?, is_in_window: Bool }

test "a loop is three or more resets with only unknown boots between them" (drawn: List<Drawn>) {
  since = Moment.epoch() + 1h
  var loops = Loops([], Window { since }), expected = List<Loop>()
  for side, own in drawn.group_by(it => it.board) {
    board: Name = "{side}"

    // Each boot's last code is its number.
    played = List.filled_by(own.size, at => Boot {
      ..boot("01 {(at + 1).hex(4)}", own[at].outcome else :reset, at + 1),
      began: if own[at].is_in_window { since } else { Moment.epoch() },
    })

    for one in played.filter(it => it.outcome is not :succeeded) { loops.add(board, one) }
    for stretch in played.split_where(it => it.outcome is not :reset | :unknown) {
      run = stretch.filter(it => it.outcome is :reset)
      if run.size < 3 or run.all(it => it.began < since) { continue }
      last_code = u16(run[run.size - 1].number)
      expected.push(Loop {
        board,
        kind: :undeclared,
        first_boot: run[0].number,
        resets: run.size,
        last_code,
      })
    }
  }

  expect loops.longest_first() == expected.sorted_by(it => -it.resets)
}
