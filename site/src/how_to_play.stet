// The rules, behind a button.
import icons { Icon }
import widgets/dialog
import widgets/shortcuts
import ../../share/cup { max_heats }
import ../../share/game { last_round, starting_coins }
import ./steering { key_commands }

pub view HowToPlay() {
  var is_open = false

  // A race only hears its keys while the focus is inside it. Other screens have no such title.
  action close() {
    @is_open = false
    Window.focus_match("#race-title", 0)
  }

  <button class="ghost" aria-label="How to play" on.click={@is_open = true}>
    <Icon name={icons.book_open}/>
    <span class="how-label">"How to play"</span>
  </button>
  if @is_open {
    <dialog.Dialog class="rules" aria-label="How to play" on.close={close()}>
      <div class="stack">
        <h2>"How to play"</h2>
        <Rules/>
        <details class="wide-only">
          <summary>"Keys"</summary>
          <p class="muted">"Press a key once to preview a slide, and again to make it."</p>
          <shortcuts.Sheet commands={key_commands}/>
        </details>
        <button class="primary" autofocus on.click={close()}>"Got it"</button>
      </div>
    </dialog.Dialog>
  }
}

view Rules() {
  <p>
    <strong>"Stop on three flags to win. "</strong>
    "Passing over one doesn't count. Flags stay on the pond, and each of you can collect each one once."
  </p>
  <p>
    <strong>"You have no brakes. "</strong>
    "On your turn, slide in one of eight directions until you hit the bank or another skater, or else stand still."
  </p>
  <p>
    <strong>"So pay for one. "</strong>
    "You start with {starting_coins} coins. Before you slide, offer a rival some to stand still through their next turn. They can take them, decline, or ask for more."
  </p>
  <p>
    <strong>"A deal is a deal. "</strong>
    "Accepting moves the coins and freezes the rival at once. Until then, an offer lapses if either of you moves."
  </p>
  <p>
    <strong>"A tip is only a tip. "</strong>
    "You can tip a rival any of your coins at any time, even while you're frozen or between a cup's heats. Tips bind nobody, and can't be taken back."
  </p>
  <p>
    <strong>"The ice thaws after {last_round} rounds. "</strong>
    "If nobody has won by then, the most flags wins, and coins break a tie."
  </p>
  <p>
    <strong>"Or play a cup. "</strong>
    "That's 2 to {max_heats} heats, with a break between them. You carry your coins on to the next heat, and whoever skated first goes last. Each heat scores you a point for every rival placed below you. The most points wins the cup, and coins break a tie. If you leave, you're out of the whole cup."
  </p>
}
