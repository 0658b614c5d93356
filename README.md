# Pay Me to Stand Still

A sliding race on ice for two to six, in which other skaters are the only brakes, and players pay one another to stay put. The host plants flags on a pond and shares a code, and the first to stop on three flags wins. The app previews each slide, shows which rivals would be useful brakes, and holds both sides to a deal. Skaters can also tip one another, which binds nobody. Computer-played penguins can fill any seats, so you can try it on your own. The host can also make it a cup of 2 to 6 heats, in which purses are carried on and the order moves round. NOTES.md has the rules.

    stet run --watch    # serves it at http://127.0.0.1:8081, and needs Node 22.15 or later
    stet test           # runs the tests
    stet prove          # proves the claims

Create an account, and enter the code that `stet run` prints in place of mailing it. A built server starts with no settings too, but nobody can join until it has a mail relay, or SMTP=log to print the mail. Admins give roles, and can demote or disable each other. Staff can invite members and disable them. Neither has any power over a race.

An account can start at most 100 races in any 24 hours, and a cup counts one for each heat. Limiting calls a second is left to a proxy in front of the server.

## Limits
- Someone who doesn't have the race open gets no notice. Nor does a hidden tab that the browser keeps asleep through 60 more events.
- Names that only look alike aren't numbered, and a right-to-left name can change places with the amount after it.
- The list of skaters shows a name of up to 20 characters whole. The page may shorten a longer one, or any name where there's less room, but it keeps the number. Different names that begin alike can then look the same.
- Any of a race's players can push older lines out of its chat, even after leaving, and tips can do so in the play-by-play.
- A skater can tip their whole purse away and leave.

## What's proved, and what's only tested
The proofs trust Stet's store, its sign-in and the server's clock. Unless it says otherwise below, they cover calls that return. One that panics saves nothing. That the page shows what the server sent, and sends the slide, rival or amount that was chosen, is only tested.

### Proved of every change that the server can save
These are also checked as each change is saved, and no code skips them. What's said of the ice holds within each heat of a cup, and the last five items cover what happens between heats.

These rules go by whose account made a change, and not by which button was pressed. So they prove that nobody else can agree, tip or get ready for you. They don't prove that another action of your own, such as chatting, never does that by mistake.
- Only the host sets up, starts or cancels a race, adds a penguin or removes someone else. Nobody is put in a race by someone else.
- Someone whom the host removes is barred from that race for good, and never has a seat in it again. Nobody else is barred, and a new race bars nobody.
- No account starts more than 100 races in 24 hours. Each start is saved against its host, once for each heat, in the change that makes it, and kept until it's 24 hours old. Nobody is charged for anything else.
- Once a race has started, its name, code, players, flags, number of heats, host and pace are fixed, and only its players and the server's own jobs change the rest.
- Everyone starts a race or a cup on their own starting square, with 10 coins and no flags. There are 3 to 20 flags, each on its own square of ice where nobody starts, and most are away from the bank.
- A skater moves only in their turn, in a straight line, to the last free square. Nobody shares a square or leaves the ice.
- A flag is collected just when a skater stops on one that they don't have yet.
- An offer is made only in its payer's turn, and countered at most once, for more. It lapses for each reason in NOTES.md and no other, and only its two sides can call it off.
- While an offer is open, its payer can afford it, both sides are still racing, and the rival is unfrozen and has a turn left before the thaw.
- Apart from a tip, coins move, and a skater is frozen, only together and on the terms of an open offer. No coin is made or lost.
- No deal freezes a penguin while its payer could win within two slides, before the thaw, with it as a brake. That goes by the pond as the deal is made, and by the search for wins that's proved below.
- Coins leave a purse only by a deal that its owner agreed to, or by a tip from their own account, so a penguin never tips. A tip goes to one rival, both are still in, and it freezes nobody and uses no turn.
- A frozen skater keeps their square until their next turn has passed. Someone who has left stays out, and on their square.
- No player can slide, leave, tip, name a price or agree to a deal for another.
- Turns go round in order, and nobody else can end a person's turn before its deadline.
- A turn or a break gets the full time that the host chose, and a frozen skater's turn gets 2 seconds. The clock starts again if the skater whose turn it is makes a deal. Nothing else moves a deadline, not even a tip.
- Nothing on the ice changes once someone has three flags, 30 rounds have passed, or only one skater is left.
- Only a race's players write in its chat, each from their own account. No message is rewritten, or removed by an outsider, and calling a race off deletes them all. That a message only goes to make way for 100 newer ones is checked on every change, and not proved.
- In a break, coins move only by their owner's tip to a rival, while both are still in. That makes nobody ready, and leaves the heat that has ended as it was.
- A cup's coins always add up to 10 for each skater. Each heat begins in round 1, with the order and the starting squares moved round by one, the purses that the break ended with, and no flags, offers or freezes.
- A heat's points are stored once, as the next heat begins, and never change. Until then they're worked out from its pond, which can't change either.
- No heat begins before the last is over, or until everyone still in is ready or the break's time is up. None begins after the cup's last heat, or once only one skater is left.
- Nobody is made ready or put out of a cup by someone else. Nobody is ready before a break begins, and a leaver is a snowman in every later heat.

No proof covers what another release has saved. When the server starts on such games, it checks their open offers, their total of coins, and that the turn isn't a snowman's. It won't start if one is wrong.

### Proved of moves and results
- The server makes a player's move, as they asked for it, just when it's legal and wouldn't buy a penguin's help to win within two slides. A slide, a stand or an offer also has to come before the deadline, from a screen that shows the current turn. Every move but leaving has to come from one that shows the current heat.
- A tip is taken just when it's from 1 coin up to the sender's purse, to a rival, with both still in, and the race or cup is under way. Its screen has to show the current heat, which in a break is the one that has just ended. It moves exactly that amount to that rival. That a tip which is sent again is paid only once rests on Stet's handling of repeated calls, and is only tested.
- The game's own code never panics or hangs on a move, in any game that passes that check at the start or was played under the rules above. The server's code around it, and a tip in a break, are only tested for that.
- When the server checks a race whose time is up, the late skater stands still, or the break ends and the next heat begins. That it checks on time is only tested.
- A single race or a heat is over just when someone has three flags, 30 rounds have passed, or only one skater is left.
- The first to three flags is the only winner. Otherwise places go by still being in the race, then flags, then coins, and skaters who are level share one.
- A finished heat gives each skater who is still in a point for every rival placed below them, snowmen included, and a leaver none.
- A cup is over just when a heat is, and that was its last or only one skater is left. Its places go by still being in, then points, then coins, a break's tips included, and skaters who are level share one. A leaver is never first while anyone is still in.
- A "Ready" is taken just from someone who is still in, during the break that their screen shows. It begins the next heat at once if nobody else is awaited. That a heat also begins at once when the last one awaited leaves, or only penguins are left, is only tested.

If a code is accepted, it seats someone in the race that has that code, and changes no other race. A host can start a race that's ready just when that keeps them within 100 starts in 24 hours, counting one for each heat. That any other valid request in the lobby or the chat is accepted, including one to join, is only tested.

### Proved of names
- In each race that the server sends to the page, no two skaters have the same name, or the same tag for the pond.
- The numbering leaves the host's name alone, and changes another only if the host or an earlier skater is shown under it.

Which names count as the same, which number is given, that the numbering is given the right names and host, and the names and marks in the chat are only tested. Names that merely look alike, such as one with a Cyrillic А or an invisible character, count as different. That the page keeps the number of a name that it shortens is only tested.

### Proved of previews and routes
- On a skater's turn there's a preview for just the slides that they may make, and a slide that's made in that position ends where its preview did.
- A suggested route is a chain of real slides, each with the right brake, from its skater's square to a flag that they still need, if everyone else stays put. It doesn't go on past their third flag.
- None has more slides than its skater has left before the thaw, not counting a turn for which they're frozen. A race that's over has none.
- A hint's route needs its rival as a brake after the first slide. The route that's picked for a pressed hint has that hint's flag, and its rival as a brake. One is picked whenever the search has found such a route.
- The route that's picked to tell a rival about has them as a brake. If the payer could win with that brake within three slides and before the thaw, it's a win, and no other is quicker. Otherwise one is picked whenever the search has found one.
- The search for a win with a given brake finds only real ones, and misses none within three slides and before the thaw, even if it comes back to a square.

That the search misses no other route, that the shortest of those is picked, the words that a rival reads, that no hint is left out, and which hints need two deals are only tested.

### Proved of what an outsider sees
An outsider is anyone who isn't in the race, even an admin. Someone who leaves after the start isn't one, and can still watch the race and use its chat.
- Each of today's calls that takes a race's id gives an outsider one fixed refusal, whether or not the race exists.
- Someone whom the host has removed is an outsider, and no code joins them to that race.
- Nothing that happens in someone else's race changes what a player is sent of their own race or its play-by-play, apart from whether its rematch exists.
- Each race on someone's home screen is one that they're in, and reading a chat opens only that race's messages.
- Looking up a code shows only the race's name, its host, how full it is, and whether you've joined or why you can't.

The proof has a list of those calls, in src/privacy.stet, so it doesn't cover one that's added later. The access tests find new calls by themselves, and also look for leaks through a count or a list's order. `stet test` names the few cases that they can't try. Nothing checks how long a reply takes.

### Only tested
That's all the rest, including accounts, keeping visitors out, the order of seats, the limit of 20 races, the penguins' choices, a cup's total of flags, rematches, the play-by-play, the wording and order of refusals to join or start, lost replies and restarts, and the page, including its notices and that typing in the chat never steers. That only staff can set someone else's name is checked on every change, and not proved.

## Finding your way
- share/ is the game, which the server and the page both use. Start with pond.stet, then game.stet, which makes the moves, and referee.stet, which judges them with its parts in referee/. cup.stet adds heats and points, and keeps what changes in a break apart from the heat that has ended. A skater keeps their seat through a cup, and `Game.first` says which seat begins each round. lookahead.stet finds previews, routes and wins.
- src/ is the server. state.stet has what's saved and its rules, access.stet says who may do what, and privacy.stet proves that outsiders are kept out.
- site/ is the page, which starts in site/src/app.stet.

The page uses Stet's look, icons, dialog, popover, toasts, shortcuts and data_table. The pond is plain SVG, and players are drawn as their skaters in place of avatars.

## Putting it online
Stet's pages are experimental, and `stet doc KNOWN.pages` lists their known bugs.

For a hosting service, run `stet release --verify --target x86_64-linux-gnu` and then `stet deploy docker`, which adds a Dockerfile and out/backup. Ship everything in out/, and give it these settings. `stet doc DEPLOY BACKUPS` has the rest.
- HOST=0.0.0.0 serves other machines, and PORT is 8080 by default. HOSTS lists the names that people call it by, separated by commas, such as notes.example.com or a router's nas.lan or nas.fritz.box. The server refuses any other, apart from an address or a local name such as localhost.
- STET_BEHIND_PROXY=https says that a proxy in front of it handles TLS. With no proxy, as on a local network, set it to `none`. Passwords and cookies then travel unencrypted.
- DATA is the folder that it saves in, which has to be on a disk that lasts. After the first start, set DATA_THERE=1, so that it won't start empty if that disk is missing. Back it up with `out/backup --from FOLDER --to NEW_FOLDER`, and never with cp.
- ADMIN_EMAIL and ADMIN_PASSWORD add an admin. Use an address that's yours, since its mail can reset the password. If no admin can sign in, a new address adds another.
- SMTP is the mail relay's HOST:PORT, and SMTP_LOGIN is user:password@HOST if it needs a login. MAIL_FROM is the sender's address, and SITE_URL is where a mail's links lead.

An earlier release won't start on data in which this one has saved a race or counted a start, so take a backup before you upgrade.
