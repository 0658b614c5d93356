// Giving a rival coins. A tip can't be taken back, so the button only asks for the amount.
import widgets/menus
import ../../src/races { RaceView, Racer }
import ./moves { send_move }
import ./price_picker { PricePicker }
import ./progress
import ./wording

pub view TipButton(race: RaceView, rival: Racer) {
  <menus.Popover
    class="small tip"
    aria-label="Tip {rival.name}"
    popup_label="A tip for {rival.name}"
    popup_class="tipping"
  >
    view label() { "Tip" }
    <TipChooser race={race} rival={rival}/>
  </menus.Popover>
}

view TipChooser(race: RaceView, rival: Racer) {
  var wanted_amount = 1
  live purse = progress.coins(race, race.my_seat)
  live amount = min(@wanted_amount, @purse)

  <div class="panel">
    <h2>"Tip {rival.name}"</h2>
    if @amount == 0 {
      <p class="muted">"You're out of coins."</p>
    } else {
      <div class="turn-buttons">
        <PricePicker
          label="your tip"
          price={@amount}
          least={1}
          most={@purse}
          on.change={@wanted_amount = value}
        />
        <button
          class="deal"
          on.click={
            await send_move(race, :tip(rival.seat, @amount))
            menus.close_popover()
          }
        >
          "Give {wording.coins(@amount)}"
        </button>
      </div>
      <small class="muted">"A tip binds nobody, and you can't take it back."</small>
    }
  </div>
}
