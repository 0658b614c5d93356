// Where a race's link leads.
import router
import ../../src/lobby
import ./layout { Shell }

view InvitationScreen(code: Text) at "/join/{code}" in Shell {
  live invitation = await Server.lobby.invitation(code)

  <title>"Join {@invitation.title}"</title>
  <main class="flow narrow">
    <div class="card stack">
      <hgroup>
        <h1>{@invitation.title}</h1>
        <p>
          "{@invitation.host_name} is hosting, with {@invitation.skater_count.with_noun("skater", "skaters")} on the ice."
        </p>
      </hgroup>
      if @invitation.refusal is some(refusal) {
        <p class="alert">{refusal}</p>
      } else {
        <button
          class="primary"
          on.click={
            id = await Server.lobby.join(code)
            router.replace("/races/{id}")
          }
        >
          if @invitation.has_joined { "Back to the race" } else { "Lace up and join" }
        </button>
      }
    </div>
  </main>
}
