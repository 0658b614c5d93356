import server/scenarios { kill, start, wait }
import ../share/game { Turn }
import ./main { play }
import ./racing { three_racing }

with scenarios

test "a skater who runs out of time stands still" {
  play(() => {
    (ann, _, _) = three_racing()
    skaters = ann.game().skaters
    wait(119s)
    expect ann.game().turn == Turn { seat: 0 }
    wait(2s)
    expect ann.game().turn == Turn { seat: 1 } and ann.game().skaters == skaters
  })
}

test "a last-second deal leaves the payer time to use it, and the frozen turn passes by itself" {
  play(() => {
    (ann, bo, _) = three_racing()
    ann.make(:offer(1, 3))
    wait(118s)
    bo.make(:accept(bo.first_offer()))
    wait(1m)
    ann.make(:slide(:south_west))
    wait(3s)
    expect bo.game().turn == Turn { seat: 2 } and not bo.game().skaters[1].is_frozen
  })
}

test "making offers doesn't buy time" {
  play(() => {
    (ann, _, _) = three_racing()
    wait(100s)
    ann.make(:offer(1, 3))
    wait(21s)
    expect ann.game().turn == Turn { seat: 1 }
  })
}

test "a day's outage costs a race just one turn" {
  play(() => {
    (ann, _, _) = three_racing()
    kill()
    wait(24h)
    start([])
    wait(5s)
    expect ann.game().turn == Turn { seat: 1 }
  })
}

test "a race that everyone has forgotten ends at the thaw" {
  play(() => {
    (ann, _, _) = three_racing()

    // One long wait would move the clock in jumps, and so stretch each turn.
    for _ in 0..26 { wait(7m) }
    expect ann.game().ending() == :thaw
  })
}
