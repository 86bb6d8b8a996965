// What the scripts here and in bench/ share. It has no main, so it isn't run as one.
import samechange { Change, Summary, condense }

pub data WrongAnswer { input: Text }
pub data TooSlow { input: Text }

// What to give `condense` besides the changes.
pub data Options { unchanged: [List<Text>] = [], combining: Bool = false, least: Int = 2 }

// Condenses the changes, checks the answer, and prints and returns how long it took.
pub fn run(
  input: Str,
  changes: [Change],
  options: Options,
  is_right: fn(Summary) -> Bool,
) -> ignorable Duration {
  Options { unchanged, combining, least } = options
  start = Clock.monotonic()
  summary = condense(changes, unchanged, combining: combining, least_changes: least)
  time = Clock.monotonic() - start
  Console.print("{input}{if combining { ", combining" } else { "" }}: {time}")
  if not is_right(summary) { fail WrongAnswer { input } }
  time
}
