// What the programs in this folder share. It has no `main`, so it isn't run as a script itself.

pub data Wrong { what: Text }

// Returns the number of rows that the command line asks for, or `usual` if it has no argument.
pub fn read_size(usual: Size) -> Size {
  match Env.args() {
    [] => usual
    [text] => Size.of(text.to_int() else -1) else fail Wrong { what: "the size" }
    else => fail Wrong { what: "the arguments" }
  }
}

pub fn verify(what: Str, holds: Bool) {
  if not holds { fail Wrong { what } }
}

// Does some work, and prints how long it took.
pub fn timed<R, E>(what: Str, work: fn() -> R fails E) -> R fails E {
  start = Clock.monotonic()
  answer = work()
  Console.print("{what.pad_end(40)} {(Clock.monotonic() - start).ms()} ms")
  answer
}

pub fn verify_in_time<E>(what: Str, limit: Duration, is_right: fn() -> Bool fails E)
    fails Wrong | E {
  start = Clock.monotonic()
  verify(what, timed(what, () => is_right()))
  verify("the time for {what}", Clock.monotonic() - start <= limit)
}
