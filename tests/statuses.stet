// Short ways to write a plant's entry in a history.

import dispatch { Kw, Status }

pub fn running(output_kw: Kw, hours: Int) -> Status {
  Status { output_kw, is_running: true, hours }
}

pub fn stopped(hours: Int) -> Status { Status { output_kw: 0, is_running: false, hours } }
