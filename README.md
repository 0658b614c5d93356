# Pay Me to Stand Still

This is a web game for two to six friends, who race to stop on three flags on a frozen pond. A skater slides until the bank or another skater stops them, so most flags need a rival to stay put, and you can pay them to. The app previews each slide, shows which rivals would be useful brakes, and holds both sides to a deal. You can also give a rival a tip, which binds nobody.

One person hosts a single race, or a cup of 2 to 6 heats, and shares its code. Penguins, which the server plays, can fill any seats, so you can try it on your own. [NOTES.md](NOTES.md) has all the rules.

## Your first slide
You need Stet, and Node 22.15 or later. Start the server from this folder:

    stet run --watch

1. Wait until it prints `Open http://127.0.0.1:8081`, and open that address.
2. Press "Create an account". Enter `ann@example.com`, the name `Ann` and the password `let-me-skate`, and press "Join".
3. The server prints its mail in place of sending it. Find the code under "Your code to join" in the terminal, enter it, and press "Join" again.
4. Enter `First try` as the race's name, and press "Set the flags". You get a pond with flags already on it.
5. Press "Add a penguin", and then "Start the race".
6. Waddles the penguin skates first. If it offers you coins to stand still, press "Decline". Once it has slid, the page says "Your turn".
7. Press the arrow that points up and to the left. The page previews that slide, and says "The bank stops you on B2."
8. Press "Slide to B2". Your skater crosses the pond, and the play-by-play says "Ann slid north-west to B2."

"How to play", at the top of the page, explains the rest. Ctrl+C stops the server, and your races stay in the folder data/.

## Limits
- Someone who doesn't have the race open gets no notice. Nor does a hidden tab that the browser keeps asleep through 60 more events.
- Names that only look alike aren't numbered, and a right-to-left name can change places with the amount after it.
- The list of skaters shows a name of up to 20 characters whole. The page may shorten a longer one, or any name where there's less room, but it keeps the number. Different names that begin alike can then look the same.
- Any of a race's players can push older lines out of its chat, even after leaving, and tips can do so in the play-by-play.
- A skater can tip their whole purse away and leave.
- After a click on "Send", the keys steer until the chat's box is chosen again.
- An account can start at most 100 races in any 24 hours, and a cup counts one for each heat. Limiting calls a second is left to a proxy in front of the server.

## What's proved
`stet prove` proves what follows, for every input. The proofs trust Stet's store, its sign-in and the server's clock. Unless it says otherwise, they cover calls that return. One that panics saves nothing.

These rules hold for every change that the server can save, even from code that's added later. They're also checked as each change is saved.
- **Nobody acts for you.** Only your own account can put you in a race, or slide, bargain, tip, leave, chat or get ready for you. This goes by the account, so it doesn't rule out that another action of your own does one of those by mistake.
- **Only the host runs a race's lobby,** and its players and settings are fixed once it starts. Someone whom the host removes stays out, and no account starts more than 100 races in 24 hours.
- **The skating is fair.** Everyone starts level and moves in turn. A slide ends on the last free square, and a flag is collected just by stopping on it. Each turn gets its full time, and a result never changes.
- **Coins are safe.** None is made or lost, and they leave a purse only by its owner's tip or a deal that they agreed to.
- **A deal is kept.** It pays and freezes together, and the frozen skater sits out one turn. An offer lapses just when NOTES.md says, and no deal buys a penguin's help to win within two slides.
- **A cup adds up.** Each heat is scored once. The next begins afresh, with the purses carried on, and not before everyone is ready or the break is up.

These are proved of today's code.
- **A move is made just when it's allowed,** and does what was asked. That includes tips, leaving and "Ready". The game's own code never panics or hangs on a move during a race or a heat.
- **The right skater wins.** Endings, places and points follow NOTES.md. When the server finds that time is up, the late skater stands still, or the next heat begins.
- **A preview comes true,** and there's one for each slide that you may make. A suggested route can be skated before the race ends, if everyone else stays put. If a payer could win within three slides with a rival as a brake, the route that's picked to warn that rival is the quickest such win.
- **No two skaters in a race get the same name or tag,** and the host keeps their own name.
- **A race is private.** Anyone who isn't in it, even an admin, gets one fixed refusal from each call that takes its id, as listed in src/privacy.stet. Its code shows only its name, its host, how full it is and whether you can join.

No proof covers what another release has saved. When the server starts on such games, it checks their open offers, their total of coins and whose turn it is, and won't start if one is wrong.

## What's only tested
`stet test` runs the tests, and everything else rests on those.
- The page is tested to show what the server sent and to send what you chose. That covers its wording, its notices, and that typing in the chat never steers.
- The server is tested to notice a deadline promptly, and to begin a heat at once when the last skater awaited leaves, or only penguins are left. That its own code doesn't panic rests on tests too.
- The tests lose replies and restart the server, to show that a move or a tip which is sent again is made only once.
- They compare the search for routes with a slow model, to show that it misses none and picks the shortest. They also read back the hints, and which need two deals.
- They cover accounts, keeping visitors out, that a valid request in the lobby or the chat is accepted, the order of seats and the limit of 20 races.
- They also cover which names count as the same and which number each gets, the penguins' choices, rematches, the play-by-play, a cup's total of flags, and the wording and order of refusals.

Two rules are checked on every change, and not proved: only staff can set someone else's name, and a chat line only goes to make way for 100 newer ones. The access tests find each new call by themselves, and look for leaks through a count or a list's order. Nothing checks whether a reply's timing gives anything away.

## Finding your way
- share/ is the game, which the server and the page both use. Start with pond.stet, then game.stet, which makes the moves, and referee.stet, which judges them. cup.stet adds heats and points, and contest.stet answers what differs between a single race and a cup. lookahead.stet finds previews, routes and wins.
- src/ is the server. state.stet has what's saved, and state_rules.stet the rules for changing it. access.stet says who may do what, and privacy.stet proves that outsiders are kept out.
- site/ is the page, which starts in site/src/app.stet.
- The tests share one cast, in src/cast.tests, and read the page with src/screens.tests.

The page uses Stet's look, icons, dialog, popover, toasts, shortcuts and data_table. The pond is plain SVG, and players are drawn as their skaters in place of avatars.

## Putting it online
Stet's pages are experimental, and `stet doc KNOWN.pages` lists their known bugs.

For a hosting service, run `stet release --verify --target x86_64-linux-gnu` and then `stet deploy docker`, which adds a Dockerfile and out/backup. Ship everything in out/, and give it these settings. `stet doc DEPLOY BACKUPS` has the rest.
- HOST=0.0.0.0 serves other machines, and PORT is 8080 by default. HOSTS lists the names that people call it by, separated by commas, such as notes.example.com or a router's nas.lan or nas.fritz.box. The server refuses any other, apart from an address or a local name such as localhost.
- STET_BEHIND_PROXY=https says that a proxy in front of it handles TLS. With no proxy, as on a local network, set it to `none`. Passwords and cookies then travel unencrypted.
- DATA is the folder that it saves in, which has to be on a disk that lasts. After the first start, set DATA_THERE=1, so that it won't start empty if that disk is missing. Back it up with `out/backup --from FOLDER --to NEW_FOLDER`, and never with cp.
- ADMIN_EMAIL and ADMIN_PASSWORD add an admin. Use an address that's yours, since its mail can reset the password. If no admin can sign in, a new address adds another.
- SMTP is the mail relay's HOST:PORT, and SMTP_LOGIN is user:password@HOST if it needs a login. MAIL_FROM is the sender's address, and SITE_URL is where a mail's links lead.

A built server starts with no settings too, but nobody can join until it has a mail relay, or SMTP=log to print the mail. Admins give roles, and can demote or disable each other. Staff can invite members and disable them. Neither has any power over a race.

An earlier release won't start on data in which this one has saved a race or counted a start, so take a backup before you upgrade.
