// The summary on a terminal, which is redrawn whenever it changes.
import tasks
import terminal { Screen }
import extra/tui
import ./lease { Lease }
import ./runs
import ./session { Session }
import ./view { View }

type Action = quit | suspend | rerun_failures | move(Int)

// Runs until the developer quits or the task is canceled.
pub fn run(edit session: Session, edit lease: Lease, screen: Screen) {
  var display = tui.Display.new(tui.Modes { palette: terminal.palette(:output) })
  var keys = tui.InputParser.new(4096), view = View.new(), needs_drawing = true
  while not tasks.is_canceled() {
    lease.renew() catch e {
      write(display.restore())
      fail e
    }

    if session.advance() or needs_drawing {
      view.update(session.rows(), session.warnings())
      output = if view.chosen_failure() is some(name) { runs.end_of_output(name) } else { "" }
      write(display.draw(view.frame(screen.size(), output)))
    }

    (_, input, was_resized) =
      tasks.race(() => session.wait(), () => Stdin.read(4096), () => screen.wait_for_resize())
    if was_resized { display.invalidate() }
    needs_drawing = was_resized or input is :ok(_)
    match input {
      :ok(bytes) => keys.push(bytes)
      :timed_out | :canceled => keys.flush()
      :closed | :failed(_) | :malformed => break
    }

    while keys.next() is some(event) {
      action = action_for(event) else continue
      match action {
        :quit => return write(display.restore())
        :suspend => {
          write(display.restore())
          screen.suspend()
        }
        :rerun_failures => session.rerun_failures()
        :move(distance) => view.move_cursor(distance)
      }
    }
  }

  write(display.restore())
}

fn action_for(event: tui.Event) -> Action? {
  match event {
    :key(:char('q'), :plain) | :key(:char('c'), :ctrl) => :quit
    :key(:char('z'), :ctrl) => :suspend
    :key(:char('r'), :plain) => :rerun_failures
    :key(:up | :char('k'), :plain) => :move(-1)
    :key(:down | :char('j'), :plain) => :move(1)
    :key(:page_up, :plain) => :move(-20)
    :key(:page_down, :plain) => :move(20)
    else => none
  }
}

fn write(text: Str) {
  Stdout.write(text)
  _ = Stdout.flush()
}
