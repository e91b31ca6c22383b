import ./wild { wreck }

test "after any wild schedule, a bare majority elects a leader and commits its log" (seed: u32) {
  var (system, running) = wreck(each(1, 2, 3, 4, 5), seed)
  leader = election.elect(edit system, running)
  commit_all(edit system, running, leader)

  entries = system.coordinators[leader].replica.disk.log
  expect system.coordinators[leader].applied == entries.size
  for id, node in system.coordinators { expect not running[id] or node.replica.disk.log == entries }
}
