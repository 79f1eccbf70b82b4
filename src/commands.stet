// Carries out a request, and words its reply. A write is answered only once it's on disk, and a
// read sees only what's on disk.
import server/rules
import ./names { Serial }
import ./parts { Part }
import ./protocol { Request }
import ./state { database }

pub fn run(request: Request) -> Text {
  match request {
    :add(serial, kind, deviations) => {
      database.change(rules.no_caller(), (state, _) => state.add_part(serial, kind, deviations))
      "OK"
    }
    :part(serial) => "OK {describe_part(serial, database.state().part_in_stock(serial))}"
  }
}

fn describe_part(serial: Serial, part: Part) -> Text {
  var text = "{serial} {part.kind}"
  for name, deviation in part.deviations { text.add(" {name}={deviation}") }

  text
}
