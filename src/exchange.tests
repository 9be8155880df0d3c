import ./branch { Route }

const route = Route { runs: [2, 1] }

fn a_handoff() -> Handoff { handoff.pack(route) else panic("it's short") }

// Thread 0 has the whole tree. The best plan has three trucks, and the lower bound is one.
fn started(threads: Size) -> Exchange {
  var exchange =
    Exchange.new(threads, Progress { best: [[0], [1], [2]], open: [branch.whole_tree()] }, 1)
  expect exchange.take_work(0) == branch.whole_tree()
  exchange
}

test "a thread that asks waits until it's served" {
  var exchange = started(2)
  expect exchange.take_work(1) is none and not exchange.check_in(0, 1, none).is_wanted
  exchange.ask(1, 7)
  expect exchange.is_waiting(1) and exchange.check_in(0, 1, none).is_wanted
  expect exchange.give(0, a_handoff()) and not exchange.is_waiting(1)
  expect not exchange.give(0, a_handoff())
  expect exchange.take_work(1) == Branch { route }
}

test "a refusal ends a request, but not one to a lifeline" {
  var exchange = started(2)
  exchange.ask(1, 0)
  exchange.refuse(0)
  expect not exchange.is_waiting(1) and not exchange.check_in(0, 1, none).is_wanted
  exchange.sleep(1)
  exchange.refuse(0)
  expect exchange.is_waiting(1) and exchange.give(0, a_handoff())
  expect exchange.statistics() == Tally {
    steps: 1,
    handoffs: 1,
    by_lifeline: 1,
    handoff_bytes: 1,
    longest_handoff: 1,
    refusals: 1,
  }
}

test "a sleeper is served only by its lifelines, and by only one of them" {
  var exchange = started(4)
  for thread in 1..4 { exchange.sleep(thread) }
  expect exchange.give(0, a_handoff()) and exchange.give(0, a_handoff())
  expect not exchange.give(0, a_handoff()) and exchange.is_waiting(1)
  expect exchange.take_work(2) is not none and exchange.take_work(3) is not none
  expect exchange.give(3, a_handoff()) and not exchange.give(2, a_handoff())
}

test "lifelines are few, and they carry work to every sleeper" {
  threads = each(1, 2, 3, 5, 8, 33, 256)
  var exchange = started(threads), reached = 1
  for thread in 1..threads { exchange.sleep(thread) }
  expect List.filled_by(threads, i => i).count(donor => is_lifeline(0, donor, threads)) <= 8
  for donor in [0] + List.filled_by(threads - 1, i => threads - 1 - i) {
    if donor > 0 { expect exchange.take_work(donor) is not none }
    while exchange.give(donor, a_handoff()) { reached += 1 }
  }

  expect reached == threads
}

test "the search isn't over while a handoff is on its way" {
  var exchange = started(3)
  exchange.ask(1, 0)
  exchange.ask(2, 0)
  expect exchange.give(0, a_handoff())
  exchange.finish(0)
  expect not exchange.is_over() and not exchange.is_waiting(2)
  expect exchange.progress().open == [Branch { route }]

  _ = exchange.take_work(1)
  exchange.finish(1)
  expect exchange.is_over() and exchange.progress().open.is_empty()
}

test "only a better plan is kept, and one that meets the lower bound ends the search" {
  var exchange = started(1)
  expect exchange.check_in(0, 1, [[0, 1], [2]])
    == News { best_trucks: 2, is_wanted: false, is_over: false }
  expect exchange.check_in(0, 1, [[2], [1], [0]]).best_trucks == 2
  expect exchange.check_in(0, 1, [[0, 1, 2]]).is_over
}

test "a stop ends the waits, and the busy threads hand their branches back" {
  var exchange = started(2)
  exchange.sleep(1)
  exchange.stop()
  expect not exchange.is_waiting(1) and exchange.check_in(0, 1, none).is_over
  exchange.hand_back(0, Branch { route, open_loads: 1 })
  expect exchange.progress().open == [Branch { route, open_loads: 1 }]
}
