import ../participants { Segment, Stoppable }
import ../tests/statuses { running, stopped }
import ./moves { moves_for }

// It runs for at least 3 hours, and rests for at least 2.
fn steam() -> Generator {
  Generator {
    name: "steam",
    curve: [Segment.flat(100, 30)],
    min_kw: 40,
    max_kw: 100,
    ramp_down_kw: 25,
    stoppable: Stoppable { least_run_hours: 3, least_rest_hours: 2 },
  }
}

type Impossible {}

// Each letter is an hour: # to run, . to rest, x for an outage, and L to rest but be listed.
fn wished(plant: Generator, status: Status?, letters: Str) -> Rota {
  maximums: List<Kw> = letters.bytes.map(letter => if letter == 'x' { 39 } else { 100 })
  listed = letters.bytes.map(letter => letter == 'L')
  moves = moves_for(plant, first_duty(plant, status), maximums, listed) else fail Impossible {}
  Rota(plant, status, maximums, moves, letters.bytes.map(letter => letter is '#' | 'x'))
}

fn Rota.letters(self) -> Text {
  @duties.map(duty => if duty.runs { "#" } else { "." }).join("")
}

fn granted(status: Status?, letters: Str) -> Text { wished(steam(), status, letters).letters() }

test granted {
  none, ".###"              => "..##"
  none, "..#...#"           => "..###.."
  stopped(1), "##"          => ".#"
  stopped(2), "#x###"       => "#..##"
  running(40, 1), "...."    => "##.."
  running(40, 9), ".."      => ".."
  running(41, 9), ".."      => "#."
  running(91, 9), "...."    => "###."
  running(100, 1), "x###.." => "..###."
}

test "a listed plant runs, and doesn't begin a rest that would cover the hour" {
  expect granted(none, "..L....") == "..###.."
  expect granted(none, ".L...") == "##..."
  expect granted(none, "L.L..L") == "###..#"
  expect granted(stopped(1), ".L") == ".#"
}

test "a plant keeps clear of an outage that would leave it resting in a listed hour" {
  expect granted(none, "###xL") == "##..#"
  expect granted(none, "###x.L") == "###..#"
  expect granted(stopped(2), "###xL") == "....#"
  expect granted(stopped(2), "####xL") == "###..#"

  // It has to start early, to finish its least run in time to stop.
  expect granted(stopped(2), "...L.xL") == ".###..#"
}

test "some lists can't be kept" {
  expect granted(stopped(1), "L") fails Impossible {}
  expect granted(none, "LxL") fails Impossible {}
  expect granted(running(40, 1), "..xL") fails Impossible {}
  expect granted(running(91, 9), "...xL") fails Impossible {}
  expect granted(running(90, 9), "...xL") == "##..#"
}

test "a change to a rota leaves its listed hours running" {
  var rota = wished(steam(), none, "###L####")
  _ = rota.change(steam(), 0, 8, false)
  expect rota.letters() == "...###.."
}

test "a plant that isn't stoppable runs whenever it can" {
  expect wished(Generator { ..steam(), stoppable: none }, stopped(1), ".x..").letters() == "#.##"
}

test "a plant that can't ramp down to its minimum never chooses to stop" {
  stiff = Generator { ..steam(), ramp_down_kw: 0 }
  expect wished(stiff, running(41, 9), "...").letters() == "###"
  expect wished(stiff, running(40, 9), "...").letters() == "..."
}

test "a plant winds down before a chosen stop, but not before an outage" {
  highs = wished(steam(), none, "####..##x").duties.map(duty => duty.window(steam(), true, none).1)
  expect highs == [100, 90, 65, 40, 0, 0, 100, 100, 0]
}

test "without a history, a plant that never stopped may still stop at once" {
  status = wished(steam(), none, "#").status_after(steam(), none, 40)
  expect status == running(40, 4) and granted(status, ".") == "."
}
