// Where players plead, threaten and gloat.
import icons { Icon }
import ../../src/chat

pub view ChatPanel(race_id: Text) {
  live lines = Server.chat.lines(race_id)
  var sent_count = 0

  <section class="card panel chat">
    <h2>"Rinkside chat"</h2>
    <div class="lines" role="log" aria-label="Chat" tabindex="0" follow={@sent_count}>
      if @lines is some(lines) {
        if lines.is_empty() {
          <small class="muted">"Talk is free. Only deals are binding."</small>
        }
        for line in lines {
          <p class.mine={line.is_mine} class.former={line.is_former_guest}>
            // The mark isn't part of the name, or someone could choose a name that has it.
            if line.is_former_guest {
              <span class="badge">"Former guest"</span>
              " {line.author}: "
            } else {
              <strong>"{line.author}: "</strong>
            }
            {line.text}
          </p>
        }
      }
    </div>
    <form
      on.submit={
        await Server.chat.say(race_id, form)
        form.reset()
        @sent_count += 1
      }
    >
      <div>
        <input
          name="text"
          aria-label="Message"
          placeholder="Say something"
          required
          autocomplete="off"
        />
      </div>
      <button class="icon" aria-label="Send"><Icon name={icons.send}/></button>
    </form>
  </section>
}
