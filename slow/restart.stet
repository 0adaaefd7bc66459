// Restarts the server with a gigabyte of memory, half full and then full.
import /test/shared/trials

fn main() {
  trials.contradict_after_a_restart(memory: "1G", run_count: 14_000, point_count: 2_201)
  trials.contradict_after_a_restart(memory: "1G", run_count: 3_300, point_count: 10_000)
  _ = trials.restart_when_full(memory: "1G", point_count: 2_201)
}
