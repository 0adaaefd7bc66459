// Tries the built server with the largest series that the quotas allow. That takes over a minute
// on a development build. Run it in an empty folder, with PROGRAM, PORT and URL set.
import /test/shared/trial

fn main() { trial.run(run_count: 1_000) }
