// Tries the most dates in the village with the most ranks. The dates file's folder is missing at
// first. The file is then a pipe, and is then saved by a rename, as an editor does.
import io
import tasks
import ./helpers/harness {
  ask, ask_for_a_week, config_with_most_ranks, expect_needs, expect_report, full,
  let_the_server_notice, log_level, make_pipe, noon_offset, save_config, with_server,
}

const path = "operator/dates.json"

fn main() {
  save_config(config_with_most_ranks(), noon_offset())
  log_level(full)
  with_server(dates: path, socket => {
    ask_for_a_week(socket, 1, 'F')
    expect_report("no such file")

    // Datagrams that are too long never reach the server's loop, but they mustn't hold it up.
    io.make_folders("operator")
    make_pipe(path)
    for _ in 0..500 {
      _ = Udp.write(socket, List.filled(37, u8('W')))
      _ = tasks.sleep(10ms)
    }

    expect_report("a pipe")
    io.save("dates.new", most_dates())
    io.rename("dates.new", path)
    let_the_server_notice()
    ask_for_a_week(socket, 2, 'F')
    expect_needs(socket, 4, 255)
    expect_report("200 entries taken")

    // The battery drops while the whole plan is kept, so the dates are all laid out again.
    log_level(0)
    let_the_server_notice()
    if ask(socket, 5, 7 * 24 * 60).size != 4 { panic("an empty battery was offered") }
    expect_report("promises are off")
  })

  // A restart forgets what was kept.
  log_level(full)
  with_server(dates: path, socket => {
    if ask(socket, 3, 7 * 24 * 60).size != 4 { panic("the dates weren't applied") }
  })
}

// Every entry runs for as long as dates can, so the most days are laid out. They leave gaps
// in the week, unless it's kept.
fn most_dates() -> Text {
  always = `"date": "0001-01-01", "until": "9999-12-31"`
  var dates = "["
  for at in 0..199 {
    hours = if at % 2 == 0 { `"off": true` } else { `"from": "23:00", "to": "01:00"` }
    name = "{["mon", "wed", "fri"][at / 96]} {at % 96}"
    dates.add(`{"need": "` + name + `", ` + "{always}, {hours}" + `},`)
  }

  dates + `{"need": "anything else", "off": true, ` + always + `}]`
}
