// The time that's left in a turn.
import icons { Icon }
import tab
import ../../src/racing
import ./wording

pub view Countdown(ends: Moment) {
  var now = Clock.now()
  var server_lead = 0s
  live seconds = max(0, (ends - (@now + @server_lead)).ms().ceil_div(1000))

  // The deadline is by the server's clock. This device's may be minutes out, and may be put right
  // at any time. If the server can't be reached, the last comparison stands.
  task compare_clocks {
    run while tab.visible

    loop {
      server_time = await Server.racing.time() catch _ { Clock.now() + @server_lead }
      @server_lead = server_time - Clock.now()
      await sleep(10s)
    }
  }

  task tick {
    restart on ends

    loop {
      @now = Clock.now()
      await sleep(1s)
    }
  }

  <span class="badge end" class.danger={@seconds <= 10} role="timer" aria-label="Time left">
    <Icon name={icons.timer}/>
    {wording.time_left(@seconds)}
  </span>
}
