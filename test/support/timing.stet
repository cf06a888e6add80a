// Runs a check under a limit on its CPU time, and prints how long it took.

import tasks

const cpu_limit = 10s

pub data WrongAnswer { shape: Text }
pub data Stopped { shape: Text, reason: tasks.StopReason }

pub fn timed<E: Copy>(shape: Str, is_right: concurrent fn() -> Bool fails E) {
  start = Clock.monotonic()
  limits = tasks.Limits { cpu: :total(cpu_limit) }
  was_right = tasks.isolated(limits: limits, is_right) catch tasks.StopReport(report) {
    fail Stopped { shape, reason: report.reason }
  }

  if not was_right { fail WrongAnswer { shape } }
  Console.print("{shape}: {(Clock.monotonic() - start).ms()} ms")
}
