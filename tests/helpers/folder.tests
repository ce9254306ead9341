// Saves a run on the fake disk, and reads it back through the package's public names.

import file_details
import grants
import io
import resumepos { BadHistory, Count, FakeRun, History, Problem, Record }
import system

pub const run_folder = "runs/a"

pub fn save(records: [Record], folder: Str = run_folder) {
  run = FakeRun(folder)
  for record in records { run.save(record.name, record.segment) }
}

pub fn put(name: Str, contents: Str) { FakeRun(run_folder).write(name, contents) }

pub fn link(path: Str, to: Str) {
  file_details.make_symlink(system.any_path(to), system.any_path(path))
}

pub fn read_run(step: Count? = none, folder: Str = run_folder) -> History {
  resumepos.read_history(grants.readable(system.any_path(folder)), step)
}

// These two don't catch an io.Error, so one that a test doesn't expect fails it.
pub type Answer = accepted(History) | refused(List<Problem>)

pub fn answer(step: Count? = none) -> Answer {
  :accepted(read_run(step) catch BadHistory(bad) { return :refused(bad.problems) })
}

pub fn problems(step: Count? = none, folder: Str = run_folder) -> List<Problem> {
  problems_of(() => read_run(step, folder))
}

// Returns why a history is refused, or an empty list if it isn't.
pub fn problems_of(get_history: fn() -> History fails BadHistory | io.Error) -> List<Problem> {
  _ = get_history() catch BadHistory(bad) { return bad.problems }
  []
}
