// Sizes a save, so that it fits in one of the store's changes.
import ./datagram { Datagram }
import ./divider { Lab }
import ./state { State }
import ./terms { Name }

// A `State.receive` of the arrival, or a `State.release` if there's none. Either may also deliver
// all that the board is holding.
pub data Turn { board: Name, arrival: read Datagram? }

// How many datagrams one change may deliver, and how many firmwares' models it may rewrite.
pub data Budget { datagrams: Int, models: Int }

// How many of these turns fit in the budget, but at least one.
pub fn Budget.turns_that_fit(self, state: State, turns: [Turn], lab: Lab) -> Int {
  var load = Load {}
  for index, turn in turns {
    if turn.arrival is some(arrival) { load.add(arrival, lab) }
    is_first_turn = index == 0 or turns[index - 1].board != turn.board
    if is_first_turn and state.boards.get(turn.board) is some(board) {
      for held in board.sequencer.held_datagrams() { load.add(held, lab) }
    }

    if load.datagrams > @datagrams or load.taught.size > @models { return max(index, 1) }
  }

  turns.size
}

// What some turns use of a budget.
data Load { datagrams: Int = 0, taught: Set<Name> = Set() }

// Only a success code can change a model, and one that's changed many times is only written once.
fn Load.add(edit self, sent: Datagram, lab: Lab) {
  @datagrams += 1
  if sent.body is :checkpoints(checkpoints)
      and checkpoints.any(checkpoint => lab.catalog.role(checkpoint.code) is :success) {
    @taught.add(sent.firmware)
  }
}
