// Carts and checks amid faults, and with other runs at once. At every claim, the fake airlines also
// expect that the bag has no space on another route.
import tasks
import server/scenarios { Peers, set_peer, start_command, wait }
import ../fake_airlines { FakeAirlines }
import ./setup {
  check, expect_recovery, expect_tags_stand, gist, load_now, reroute, retime_a1, with_cart,
  with_tags,
}

with scenarios
with Peers = FakeAirlines.new()

test "whatever fails while a party is booked, its tags stand and no space is lost" {
  set_time_limit(120s)
  with_cart(["1,ANN,SIN", "2,ANN,SIN"], () => {
    Peers.set_room("B2", 1)
    run = simulate(() => reroute())
    expect_tags_stand(run)
    expect_recovery(2)
    expect_tags_stand(run)
  })
}

test "whatever fails while a tag is replaced, the old route is released" {
  set_time_limit(120s)
  with_cart(["1,ANN,SIN"], () => {
    _ = reroute()
    Peers.cancel("B2")
    expect_tags_stand(simulate(() => reroute()))
    expect_recovery(1)
  })
}

test "whatever fails, a loaded bag is never claimed for" {
  with_cart(["1,ANN,SIN"], () => {
    load_now("1", "B")
    run = simulate(() => reroute())
    expect not run.stdout.contains("TAG") and Peers.claims.is_empty()
  })
}

test "two handlers can run the same cart at once, against flaky airlines" {
  set_time_limit(120s)
  with_cart(["1,ANN,SIN", "2,BOB,SIN"], () => {
    Peers.set_room("B2", 1)
    for airline in ["A", "B"] { set_peer(airline, :flaky(30)) }
    runs = simulate(only: [], () => tasks.map_index(2, _ => reroute()))

    for airline in ["A", "B"] { set_peer(airline, :ok) }
    expect_recovery(2)
    for run in runs { expect_tags_stand(run) }
  })
}

test "two handlers who run the same bag at once get the same tag" {
  set_time_limit(120s)
  with_cart(["1,ANN,DXB"], () => {
    runs = simulate(only: [], () => tasks.map_index(2, _ => reroute()))
    expect runs.all(run => gist(run) == "TAG 1 A1") and Peers.claims.size == 1
  })
}

test "whatever fails during a check, a loaded bag keeps its space and no other space is lost" {
  set_time_limit(120s)
  with_tags(["1,P1,SIN", "2,P2,SIN"], () => {
    load_now("2", "A")
    Peers.cancel("B2")
    run = simulate(() => check())
    expect not run.stdout.contains("OK") and not run.stdout.contains("VOID 0074100002")
    expect_tags_stand(run)

    wait(1m)
    expect gist(reroute()).contains("TAG 1 B5") and Peers.held() == "1 B5, 2 A1"
  })
}

test "a check and a cart at once replace a broken tag just once" {
  set_time_limit(120s)
  with_tags(["1,P1,SIN"], () => {
    retime_a1("10:16", "13:16")
    (checked, carted) = simulate(only: [], () => tasks.all(() => check(), () => reroute()))
    (first, second) = (gist(checked), gist(carted))
    expect (first == "VOID 1, TAG 1 B5" and second == "TAG 1 B5")
      or (first == "OK 1" and second == "VOID 1, TAG 1 B5")
    expect Peers.held() == "1 B5"
  })
}

test "a tag that couldn't be printed is printed by the next run" {
  with_cart(["1,ANN,SIN"], () => {
    process = start_command("--airport AMS cart timetable")
    process.close_output()
    expect process.wait_for_exit(1m) == 3
    expect gist(reroute()) == "TAG 1 A1 B2" and Peers.claims.size == 2
  })
}
