// A race that has started: the pond, the controls beside it, and a cup's table.
import widgets/dialog
import ../../share/game { last_round }
import ../../src/races { RaceView }
import ./break_panel { BreakPanel }
import ./cup_table { CupTable }
import ./ice { Ice }
import ./moves { send_move }
import ./offer_panel { OfferPanel }
import ./open_offers { OpenOffers }
import ./pieces { Flags, Skaters }
import ./previews { RouteTrace, SlidePreviews }
import ./progress
import ./result_panel { ResultPanel }
import ./steering { steering }
import ./turn_panel { TurnPanel }
import ./wording

pub view Rink(race: RaceView, aim: steering) {
  live game = race.game
  live is_racing = not @game.is_over() and not progress.has_left(race, race.my_seat)

  <header>
    <h1 id="race-title" tabindex="-1">{race.title}</h1>
    if race.cup is some(cup) { <span class="badge">{wording.heat(cup)}</span> }
    if not @game.is_over() {
      <span class="badge">"Round {@game.turn.round} of {last_round}"</span>
    }
    if not (progress.is_over(race) or progress.has_left(race, race.my_seat)) {
      <LeaveButton race={race}/>
    }
  </header>
  <Ice pond={@game.course.pond} role="group" aria-label={@game.course.pond.label}>
    if @is_racing { <SlidePreviews race={race} aim={aim}/> }
    if @is_racing and aim.traced is some(route) { <RouteTrace route={route}/> }
    <Flags game={@game} racers={race.racers} viewer={race.my_seat}/>
    <Skaters
      game={@game}
      racers={race.racers}
      active={if not @game.is_over() { @game.turn.seat } else { none }}
    />
  </Ice>
  <div class="stack controls">
    if progress.is_on_break(race) {
      <BreakPanel race={race}/>
    } else if @game.ending() is some(ending) {
      <ResultPanel race={race} ending={ending}/>
    } else {
      <TurnPanel race={race} aim={aim}/>
      <OpenOffers race={race}/>
    }
    if @is_racing { <OfferPanel race={race} aim={aim}/> }
  </div>
  if race.cup is some(cup) { <CupTable race={race} cup={cup}/> }
}

view LeaveButton(race: RaceView) {
  action leave() {
    skip if running

    detail = if race.cup is none {
      "You can't come back. A snowman will stand on your square for the rest of the race."
    } else {
      "You can't come back. You keep your points and coins, and a snowman takes your place in every heat that's left."
    }

    if await dialog.confirm(
      "Leave this {wording.kind(race)}?",
      detail: detail,
      accept: "Leave for good",
      is_destructive: true,
    ) {
      await send_move(race, :leave)
    }
  }

  <button class="ghost small end" on.click={leave()}>"Leave the {wording.kind(race)}"</button>
}
