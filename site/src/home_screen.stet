// The first screen, where someone hosts a race.
import ../../src/account
import ../../src/lobby
import ./layout { Field, Layout }

view HomeScreen() at "/" in Layout {
  live name = await Server.account.my_name()

  <header>
    <h1>{@name}</h1>
    <button on.click={Server.sign_out("/")}>"Sign out"</button>
  </header>
  <form on.submit={_ = await Server.lobby.host(form)}>
    <Field label="Race name" name="title" required/>
    <button class="primary">"Host a race"</button>
  </form>
}
