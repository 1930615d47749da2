// Lets one charge have a caller's allowance to itself, without holding up any other caller. It's
// only for fairness, since each charge checks the balance inside its own change.
import error
import server/slots

// No number of shared turns adds up to this.
const whole_allowance = 1 << 40

// Runs `f` alongside the caller's other charges, once any that came first to run alone have ended.
pub fn together<R, E>(caller: Str, f: fn() -> R fails E) -> R { take_turn(caller, 1, f) }

// Runs `f` while none of the caller's other charges is being made.
pub fn alone<R, E>(caller: Str, f: fn() -> R fails E) -> R { take_turn(caller, whole_allowance, f) }

fn take_turn<R, E>(caller: Str, share: Size, f: fn() -> R fails E) -> R {
  // The request's own time limit ends the wait.
  slots.run_when_free_by_size("charges/{caller}", share, whole_allowance, forever, f)
    else fail error.new(503, "gave up waiting for the caller's other charges", code: "busy")
}
