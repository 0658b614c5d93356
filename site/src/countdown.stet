// The time that's left in a turn.
import icons { Icon }
import ../../src/racing
import ./wording

pub view Countdown(ends: Moment) {
  var now = Clock.now()
  var server_lead = 0s
  live seconds = max(0, (ends - (@now + @server_lead)).ms().ceil_div(1000))

  // The deadline is by the server's clock, and this device's may be minutes out. If the server
  // can't be reached, the device's is the best that there is.
  task compare_clocks {
    server_time = await Server.racing.time() catch _ { return }
    @server_lead = server_time - Clock.now()
  }

  task tick {
    restart on ends

    loop {
      @now = Clock.now()
      await sleep(1s)
    }
  }

  <span class="badge end" class.danger={@seconds <= 10} role="timer" aria-label="Time left">
    <Icon name={icons.timer}/>
    {wording.time_left(@seconds)}
  </span>
}
