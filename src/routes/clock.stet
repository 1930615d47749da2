// Keeps an allowance refilling after the machine's clock is set back.
import ../access { Gateway }
import ../state { database }
import ./room

// An allowance refills from when it was last saved, and a refusal saves nothing. So without this,
// one that was emptied while the clock ran ahead would stay empty until that date came round.
pub fn follow_clock_back(gateway: Gateway, caller: Str) {
  saved = database.state().allowances.get(caller) else return
  if saved.as_of <= Clock.now() { return }
  room.change_in_place(gateway, (state, tx) => {
    _ = state.allowances.update(caller, allowance => { allowance = allowance.at(tx.now) })
  })
}
