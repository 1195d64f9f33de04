import ./participants { Segment, Stoppable }

// It runs for at least 3 hours, and rests for at least 2.
fn steam() -> Generator {
  Generator {
    name: "steam",
    curve: [Segment.flat(100, 30)],
    min_kw: 40,
    max_kw: 100,
    ramp_down_kw: 25,
    stoppable: Stoppable { least_run_hours: 3, least_rest_hours: 2 },
  }
}

fn running(output_kw: Kw, hours: Int) -> Status? { Status { output_kw, is_running: true, hours } }

fn stopped(hours: Int) -> Status? { Status { output_kw: 0, is_running: false, hours } }

// Each letter is an hour: # to run, . to rest, and x for an outage.
fn wished(plant: Generator, status: Status?, letters: Str) -> Rota {
  maximums: List<Kw> = letters.bytes.map(letter => if letter == 'x' { 39 } else { 100 })
  Rota(plant, status, maximums, letters.bytes.map(letter => letter != '.'))
}

fn Rota.letters(self) -> Text {
  @duties.map(duty => if duty.runs { "#" } else { "." }).join("")
}

fn granted(status: Status?, letters: Str) -> Text { wished(steam(), status, letters).letters() }

test granted {
  none, ".###"              => "..##"
  none, "..#...#"           => "..###.."
  stopped(1), "##"          => ".#"
  stopped(2), "#x###"       => "#..##"
  running(40, 1), "...."    => "##.."
  running(40, 9), ".."      => ".."
  running(41, 9), ".."      => "#."
  running(91, 9), "...."    => "###."
  running(100, 1), "x###.." => "..###."
}

test "a plant that isn't stoppable runs whenever it can" {
  expect wished(Generator { ..steam(), stoppable: none }, stopped(1), ".x..").letters() == "#.##"
}

test "a plant that can't ramp down to its minimum never chooses to stop" {
  stiff = Generator { ..steam(), ramp_down_kw: 0 }
  expect wished(stiff, running(41, 9), "...").letters() == "###"
  expect wished(stiff, running(40, 9), "...").letters() == "..."
}

test "a plant winds down before a chosen stop, but not before an outage" {
  highs = wished(steam(), none, "####..##x").duties.map(duty => duty.window(steam(), true, none).1)
  expect highs == [100, 90, 65, 40, 0, 0, 100, 100, 0]
}

test "without a history, a plant that never stopped may still stop at once" {
  status = wished(steam(), none, "#").status_after(steam(), none, 40)
  expect status == running(40, 4) and granted(status, ".") == "."
}
