// Proofs about whole commands. The program never calls these functions.
part of state

// A panic anywhere in the command would drop the draft, and leave the guest where they were.
pub fn giving_up_always_works(edit state: State, edit tx: Tx, name: Name, now: MonotonicTime) {
  proved require state.guests.has(name)
  claim never panics
  claim terminates
  claim state.hotel.is_in_lobby(name)

  _ = state.answer(edit tx, name, :give_up, now)
}

pub fn a_preview_comes_true(
  edit state: State,
  edit tx: Tx,
  name: Name,
  path: List<Direction>,
  now: MonotonicTime,
) -> Bool {
  proved require not state.hotel.is_in_lobby(name)
  claim result

  preview = state.run(edit tx, name, :act(:preview(path)), now)
  reply = state.run(edit tx, name, :act(:go(path)), now)
  preview == "If you did that now:\n{reply}\nThat was a preview. Nothing has moved."
}
