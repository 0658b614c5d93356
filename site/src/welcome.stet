// What a visitor sees: the idea of the game, acted out, beside the form to sign in.
import ../../share/course { Course, Seat }
import ../../share/game { Game, Move, Offer }
import ../../share/pond { Square }
import ../../src/races { Racer }
import ./how_to_play { HowToPlay }
import ./ice { Ice }
import ./pieces { Flags, Skaters }
import ./sign_in { SignInForm }

pub view Welcome() {
  <main class="welcome">
    <hgroup>
      <h1>"Pay Me to Stand Still"</h1>
      <p>"A race on ice, where your friends are the only brakes. And they know it."</p>
    </hgroup>
    <div class="stack">
      <SignInForm/>
      <HowToPlay/>
    </div>
    <Demonstration/>
  </main>
}

const cast: List<Racer> = [
  Racer { seat: 0, player: :person(""), name: "Ada", tag: "Ada", color: 0, is_host: false },
  Racer { seat: 1, player: :person(""), name: "Ben", tag: "Ben", color: 2, is_host: true },
]

const adas_offer = Offer { payer: 0, paid: 1, price: 3, round: 1 }

data Scene { caption: Text, moves: List<(Seat, Move)> }

const scenes: List<Scene> = [
  Scene { caption: "Ada wants the flag beside Ben, but she can't stop without him.", moves: [] },
  Scene {
    caption: "She pays him 3 coins to stand still through his next turn.",
    moves: [(0, :offer(1, 3)), (1, :accept(adas_offer))],
  },
  Scene {
    caption: "She lines up against the bank, and Ben sits out his turn.",
    moves: [(0, :slide(:south_west)), (1, :stand)],
  },
  Scene {
    caption: "Thump! She stops on the flag. Two more, and she wins.",
    moves: [(0, :slide(:south_east))],
  },
]

fn game_at(scene_number: Size) -> Game {
  flags: List<Square> = [
    Square { x: 3, y: 5 },
    Square { x: 2, y: 2 },
    Square { x: 5, y: 3 },
    Square { x: 4, y: 2 },
  ]
  var game = Game(Course { pond: :duck_pond, flags }, cast.size)
  for scene in scenes[..scene_number + 1] {
    for (seat, move) in scene.moves {
      game.play(seat, move) catch _ { panic("the scenes follow the rules") }
    }
  }

  game
}

view Demonstration() {
  var scene_number: Size = 0
  live game = game_at(@scene_number)

  task act_out {
    loop {
      await sleep(3.5s)
      @scene_number = (@scene_number + 1) % scenes.size
    }
  }

  <figure>
    <Ice pond={@game.course.pond} aria-hidden="true">
      <Flags game={@game} racers={cast} viewer={0}/>
      <Skaters game={@game} racers={cast}/>
    </Ice>
    <figcaption>{scenes[@scene_number].caption}</figcaption>
  </figure>
}
