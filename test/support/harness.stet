// How the scripts measure a call, and how they fail.

import unix { Process }

pub data WrongAnswer { about: Text }
pub data TooSlow { about: Text, took: Duration, allowed: Duration }

// For a check that needs a few seconds at most. This leaves room for a slow or busy machine.
pub const patience = 60s

pub fn expect_within(name: Str, took: Duration, allowed: Duration) fails TooSlow {
  Console.print("{name}: {took} of {allowed}")
  if took > allowed { fail TooSlow { about: name, took, allowed } }
}

// Expects the check to return true, within `patience` by the clock.
pub fn timed<E>(name: Str, check: fn() -> Bool fails E) fails E | WrongAnswer | TooSlow {
  began = Clock.monotonic()
  if not check() { fail WrongAnswer { about: name } }
  expect_within(name, Clock.monotonic() - began, patience)
}

// A busy machine adds little to the processor's time. The peak of memory never falls.
pub data Usage { processor_time: Duration, peak_bytes: Int }

// What the script has used so far.
pub fn usage() -> Usage {
  :ok(user, system, peak_bytes) = Process.resource_usage() else panic("its own usage can be read")
  Usage { processor_time: Duration.from_ms((user + system) / 1000), peak_bytes }
}
