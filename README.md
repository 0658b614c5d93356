# Pay Me to Stand Still

A sliding race on ice for two to six, in which other skaters are the only brakes, and players pay one another to stay put. The host plants flags on a pond and shares a code, and the first to stop on three flags wins. The app previews each slide, shows which rivals would be useful brakes, and holds both sides to a deal. Computer-played penguins can fill any seats, so you can try it on your own. NOTES.md has the rules.

    stet run --watch    # serves it at http://127.0.0.1:8081, and needs Node 22.15 or later
    stet test           # runs the tests
    stet prove          # proves the claims

Create an account, and enter the code that `stet run` prints in place of mailing it. A built server starts with no settings too, but nobody can join until it has a mail relay, or SMTP=log to print the mail. Admins give roles, and can demote or disable each other. Staff can invite members and disable them. Neither has any power over a race.

## What's proved, and what's only tested
These are proved for every change that the server can save, and are also checked as each is saved. The proofs trust Stet's store, and cover calls that return. One that panics saves nothing.
- A skater moves only in their turn, in a straight line, to the last free square. Nobody shares a square or leaves the ice. The ponds' shapes are only tested.
- A flag is collected just when a skater stops on one that they don't have yet.
- Coins move, and a skater is frozen, only together and on the terms of an open offer. No coin is made or lost.
- A frozen skater keeps their square until their next turn has passed.
- An offer lapses when either skater moves.
- No player can slide, leave, name a price or agree to a deal for another.
- Turns go round in order, and nobody else can end a person's turn before its deadline. Setting that deadline is only tested.
- Only the host sets up, starts or cancels a race. Its players and flags are then fixed, and nothing on the ice changes once someone has three flags.

It's also proved that the game makes a legal slide, and doesn't refuse the right player's acceptance of an open offer. That the server passes those moves on to it, and that they don't panic, is only tested.

Two things are proved about the suggested routes:
- None has more slides than its skater has left before the thaw, not counting a turn for which they're frozen.
- The one that's picked for a hint has that hint's flag, and its rival as a brake. One is picked whenever the search has found such a route.

That the search finds real slides to that flag and misses none, that the shortest is picked, and that the page draws it for the right hint, are only tested.

Two rules are checked on every change, but not proved: only the host adds or removes other players, and only a race's players write in its chat, each in their own name.

The rest is only tested. That includes keeping outsiders from seeing a race, the thaw, the final places, which hints are listed, the penguins, rematches, lost replies and restarts, and all that the page shows. Nothing tests the countdown on a device whose clock is wrong.

## Finding your way
- share/ is the game, which the server and the page both use. Start with pond.stet, then game.stet, which makes the moves, and referee.stet, which judges them.
- src/ is the server. state.stet has what's saved and its rules, and access.stet says who may do what.
- site/ is the page, which starts in site/src/app.stet.

The page uses Stet's look, icons, dialog, toasts, shortcuts and data_table. The pond is plain SVG, and players are drawn as their skaters in place of avatars.

## Putting it online
Stet's pages are experimental, and `stet doc KNOWN.pages` lists their known bugs.

For a hosting service, run `stet release --verify --target x86_64-linux-gnu` and then `stet deploy docker`, which adds a Dockerfile and out/backup. Ship everything in out/, and give it these settings. `stet doc DEPLOY BACKUPS` has the rest.
- HOST=0.0.0.0 serves other machines, and PORT is 8080 by default. HOSTS lists the names that people call it by, separated by commas, such as notes.example.com or a router's nas.lan or nas.fritz.box. The server refuses any other, apart from an address or a local name such as localhost.
- STET_BEHIND_PROXY=https says that a proxy in front of it handles TLS. With no proxy, as on a local network, set it to `none`. Passwords and cookies then travel unencrypted.
- DATA is the folder that it saves in, which has to be on a disk that lasts. After the first start, set DATA_THERE=1, so that it won't start empty if that disk is missing. Back it up with `out/backup --from FOLDER --to NEW_FOLDER`, and never with cp.
- ADMIN_EMAIL and ADMIN_PASSWORD add an admin. Use an address that's yours, since its mail can reset the password. If no admin can sign in, a new address adds another.
- SMTP is the mail relay's HOST:PORT, and SMTP_LOGIN is user:password@HOST if it needs a login. MAIL_FROM is the sender's address, and SITE_URL is where a mail's links lead.
