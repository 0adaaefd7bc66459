// Restarts the built server with a gigabyte of memory, half full and then full. Run it as you would
// largest.stet.
import /test/shared/bulk

fn main() {
  bulk.contradict_after_a_restart(memory: "1G", run_count: 14_000, point_count: 2_201)
  bulk.contradict_after_a_restart(memory: "1G", run_count: 3_300, point_count: 10_000)
  _ = bulk.restart_when_full(memory: "1G", point_count: 2_201)
}
