// What GROUP shows of one group's endings and boards.
import server/scenarios
import ./rig { ask, described_codes, good_boot, skip, with_rack }

with scenarios

test "a group opens to show how its boots ended, and every board's rate" {
  with_rack(rack => {
    rack.play("a", [good_boot, good_boot, skip])
    rack.play("b", [good_boot, skip, "01 10 30 40 hang", skip, "01 10 20 hang"])
    rack.play("c", [good_boot])
    rack.play("d", [good_boot, good_boot])

    for boot in ["a 1", "a 4", "e 1"] { expect ask("GROUP {boot}") == "ERR not-found" }
    for boot in ["a 3", "b 3"] {
      expect ask("GROUP {boot}") == """
        OK 7
        boots=4 boards=2 after-gap=0 see=b#4,a#3 skipped 20
        end boots=3 hung after 30
        end boots=1 hung after 40
        board b boots=3 of=5 rate=60.00% unknown=0 see=4,3,2
        board a boots=1 of=3 rate=33.33% unknown=0 see=3
        board d boots=0 of=2 rate=0.00% unknown=0 see=-
        board c boots=0 of=1 rate=0.00% unknown=0 see=-
        """
    }
  })
}

test "a group's examples are the five boards with the most boots in it" {
  with_rack(rack => {
    for board in "a b c d e f g".words() { rack.play(board, [good_boot]) }
    for board in "a b c d e f f g g g g g g g".words() { rack.play(board, [skip]) }
    expect ask("FAILURES v1")
      == "OK 1\nboots=14 boards=7 after-gap=0 see=g#8,f#3,a#2,b#2,c#2 skipped 20"
    expect ask("GROUP a 2").lines()[3..].join("\n") == """
      board g boots=7 of=8 rate=87.50% unknown=0 see=8,7,6,5,4
      board f boots=2 of=3 rate=66.67% unknown=0 see=3,2
      board a boots=1 of=2 rate=50.00% unknown=0 see=2
      board b boots=1 of=2 rate=50.00% unknown=0 see=2
      board c boots=1 of=2 rate=50.00% unknown=0 see=2
      board d boots=1 of=2 rate=50.00% unknown=0 see=2
      board e boots=1 of=2 rate=50.00% unknown=0 see=2
      """
  })
}

test "a rate counts boots with gaps, but not those that are unknown, booting or on other firmware" {
  with_rack(rack => {
    rack.play("a", ["{good_boot} ".repeat(30), "01 10 lost 30 40 A0", "01 10 lost lost lost lost"])
    rack.play("a", ["01 10 20 hang", "01 10"])
    rack.play("b", [good_boot], "v2")

    for number in [32, 34] { expect ask("GROUP a {number}") == "ERR not-found" }
    expect ask("GROUP a 33") == """
      OK 3
      boots=1 boards=1 after-gap=1 see=a#33 hung after 20
      end boots=1 hung after 20
      board a boots=1 of=32 rate=3.13% unknown=1 see=33
      """
  })
}

test "a group's ends go by size, then by code, and then hung before reset" {
  with_rack(codes: described_codes, rack => {
    rack.play("b", [
      good_boot,
      "01 20 30",
      "01 20 30 hang",
      "01 20",
      "01 20 30 40 ".repeat(2),
      good_boot,
    ])
    expect ask("GROUP b 2").lines()[2..6].join("\n") == """
      end boots=2 reset after 40
      end boots=1 reset after 20
      end boots=1 hung after 30 (PCIe scan)
      end boots=1 reset after 30 (PCIe scan)
      """
  })
}
