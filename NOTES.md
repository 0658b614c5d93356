# Notes

## Open questions about the spec
None.

## Rules that always hold

### Who may see and do what
- A visitor can only read how to play, sign in or create an account.
- Anyone who is signed in can host a race. With its code, they can see its name, its host and how full it is, and join it before it starts, unless its host has removed them.
- Only a race's players can see its pond, its deals, its chat and a cup's heats and table. That goes for staff and admins too, who only look after accounts.
- Only the host sets the flags, chooses a single race or a cup, starts or cancels it, and removes other players. None of that can change once it has started, and nor can its name, code, host or pace.
- Nobody is put in a race by someone else, and no outsider changes a race that has started.
- Nobody slides, bargains, tips, leaves, chats or presses "Ready" for someone else's account.
- No two skaters in a race are shown under the same name.
- Someone whom the host has removed never gets back into that race, or sees its pond or chat again.
- No account starts more than 100 races in 24 hours, even across a restart. A cup counts one for each heat.

### Sliding
- A skater moves only on their own turn, and only once. They can stand still without being paid, which uses the turn.
- A slide goes in a straight line, in one of eight directions including the diagonals, and ends on the last free square before the bank or another skater.
- Two skaters never share a square, and nobody leaves the ice.
- A flag is collected by stopping on it, and never by passing over it. It stays on the pond, and counts once for each skater.
- The first to collect three flags wins, and nothing on the ice changes after a race is over.
- The ice thaws after 30 rounds. Then the most flags wins, and after that the most coins.
- Nobody loses their turn before its time is up.
- What someone types in the chat never steers their skater.

### Deals
- An offer can only be made on your own turn, before you slide. It can be answered at any time until it lapses.
- Accepting a deal moves the coins and freezes the paid skater together. Neither ever happens without the other.
- Nobody is frozen, or pays anything but a tip, except on terms that both sides agreed to.
- No deal freezes a penguin while its payer could win within two slides with it as a brake.
- A frozen skater stays on their square until their next turn has passed, even if they leave the race.
- An offer lapses when either skater moves.
- Every open offer is one that its payer can afford, to an unfrozen rival who is still racing.
- Coins are never made or lost, and nobody owes any.

### Tips
- A tip moves exactly its amount, once, from its sender to the rival whom they chose.
- Coins leave a purse only by its owner's tip, or by a deal that they agreed to.
- A tip needs no answer, freezes nobody and can't be taken back. It uses no turn, and moves no deadline.
- Both skaters have to be still in, and the race or cup can't be over. Penguins can be tipped, and never tip.

### Cups
- Each heat is played by the rules above, from round 1, with no flags, offers or freezes. A cup keeps its skaters, course and pace throughout.
- A cup's coins always add up to 10 for each skater, and a purse changes only by a tip, or a deal that its owner agreed to.
- Each finished heat is scored exactly once, and its points never change, even across a restart.
- No heat begins until everyone still in is ready or the break's time is up.
- A move, a tip or an answer from an earlier heat's screen is refused, and a "Ready" counts only for the break in which it was pressed.

### Routes
- The route that's drawn goes to the flag of the hint that was pressed, and uses that hint's rival as a brake.
- Any route that the app shows can be skated before the race ends, if everyone else stays put. A turn for which its skater is frozen doesn't count.
- If the skater who offers someone coins could win within three slides, before the thaw and with them as a brake, they're told so.

## Other rules
- A race has two to six skaters. Guests skate in the order that they joined, and the host skates last, having chosen where the flags are.
- A course has 3 to 20 flags. Most have to be away from the bank, and none can be on any of the six starting squares.
- "Scatter", or choosing another pond, replaces the flags without asking.
- Names count as the same if they differ only in capitals or in spaces at their ends, and penguins' names count too. A run of spaces inside a name counts as one, since that's how a browser shows it.
- The host is named first, and then the others in skating order. Each keeps their name unless someone before them is shown under it. Then they get " (2)" after it, or the lowest higher number that makes it different. So a number can change as people come and go before the start. The race uses that name everywhere, and the account's own doesn't change.
- The list of skaters shows a name of up to 20 characters whole, and its number too. A longer one is cut off after two lines. Wherever the page shortens a name, it keeps the number.
- A skater's tag on the pond has the start of their name's first word, and their number. If that could be taken for another skater, as with Ann Lee and Ann Wu, it has their whole name.
- A chat line by someone who left or was removed before the start has a "Former guest" badge before their account's name, unless they've joined again. A snowman is still in the race.
- The host is asked to confirm before a person is removed, but not a penguin. Removing someone who isn't in the race does nothing, and a guest who leaves by choice can come back.
- Someone who was removed is told "The host has removed you from this race." if they look up its code or try to join, ahead of any other refusal. The bar doesn't cover that race's rematch, or the host's other races.
- A start counts toward the host's 100 until it's 24 hours old, even if it's a rematch or they've left or finished the race. A start that's refused doesn't count, and nor does one from before there was a limit.
- A start beyond the limit is refused with "You've started 100 races in the last 24 hours. Try again later.", unless the race couldn't start anyway. The race stays as it was, and its host can still join and play others.
- A cup's heats all count when it starts, with no refund. One that doesn't fit is refused with "That cup would take you past 100 races in 24 hours.", even if no single race would fit either.
- Penguins play on when the last person leaves, and finished races are kept.
- Nobody can be in more than 20 unfinished races. A cup is one of them, breaks included. One that they've left doesn't count, and is off their home screen until it's over.
- A diagonal slide can pass between two skaters who touch at a corner.
- Pressing a hint draws its route, in its number of slides, and that hint alone shows as pressed. Pressing it again clears the pond, and pressing another switches to that one.
- As skaters move, the drawing follows the shortest route that's left to that flag with that rival as a brake, down to its last slide. Where there's none, nothing is drawn. It can be shorter than the hint then says, since a hint only counts routes for which the rival has to stay.
- A hint says "needs two deals" if its route needs that hint's rival to brake the third slide, even if they're already frozen.
- A route that there's no time to finish is treated as no route: in the hints, the drawing and what a rival is told about an offer, and when a penguin offers, sets its price or picks a slide. So is one that goes on after its skater's third flag, since the race ends there.
- A rival who is offered coins is told the payer's quickest win with them as a brake, counting each flag on the way once. A win that comes back to a square counts like any other, though a hint never does that. If there's none within three slides, they're told the nearest flag.
- The rival can answer an offer once with a higher price, which the payer can then accept or decline.
- Whether a deal would buy a penguin's help to win within two slides goes by the pond as it is when the deal would be made. Accepting such a price is refused with "Waddles won't help you win.", using that penguin's shown name, and the offer stays open. A penguin who would be the payer declines it. A price that a person has asked can still be accepted.
- An offer also lapses once the turn that it would buy has passed, when the rival takes another deal, when either side leaves, or when the payer can no longer afford it. Nobody can be offered coins for a turn after the thaw.
- A turn lasts 45 seconds, 2 minutes or a day, as the host chooses. A skater who runs out of time stands still. A deal restarts the payer's clock, and a frozen turn passes by itself in 2 seconds.
- The countdown goes by the server's clock, with which the page compares its own every 10 seconds.
- A race's tab has its state in its title. While it's hidden that's renewed every 5 seconds, though a browser may slow it to once a minute, and a phone may stop it.
- A notice that comes while the race's tab is hidden waits until the tab is shown, and then appears once, for its usual time. If more than three are waiting, only the latest three do.
- Someone who leaves a started race stays on the ice as a snowman, and can't come back or win. If only one skater is left, they win.
- Everyone in a race sees every offer. The play-by-play has the latest 60 events.
- Skaters who are level on flags and coins share a place, even the first.
- Whoever first asks for a rematch hosts it, on the same course. A cup has none until it's over, and then it's a new cup of the same length, which its host can change in the lobby. Someone who misses it is told that it has started, and can host a new race from the home screen.
- The home screen lists the 20 of someone's races that ended last, latest first.
- The host can fill seats with penguins, which the server plays by the same rules. A penguin waits a quarter of a turn's time for an answer to its offer, whatever the others do meanwhile, and then slides.
- When a race starts, the chat's box keeps its focus and any unsent words. From then on the keys steer for anyone who isn't in that box.
- A race's chat keeps its latest 100 messages. Someone who joins can read the earlier ones, and calling the race off deletes them.

### Tips
- A tip is from 1 coin up to the sender's whole purse. It can be given at any time after the start, whoever's turn it is, while frozen, and in a cup's break.
- Each rival has a "Tip" button in the list of skaters, which asks for the amount. The play-by-play says "Cy tipped Ann 3 coins.", and only Ann gets a notice with those words.
- An open offer that the sender can no longer afford lapses, and so does a price that they've been asked. It doesn't come back if they're tipped in turn.
- A tip doesn't delay a penguin's move or answer, or change its price.
- A tip in a break changes the purses at once, and so the cup's places where points are level. That heat's winner, places and points still go by the coins that it ended with. It makes nobody ready.

### Cups
- In the lobby the host chooses a single race, which is the default, or a cup of 2 to 6 heats. Guests see the choice. A cup has one code and one chat.
- Everyone starts heat 1 with 10 coins, and each later heat with what they had as the break ended, even none. A freeze that a heat's end cuts short isn't refunded.
- After each heat, whoever was first in the skating order goes last, and starting squares follow the new order. Names, namesakes' numbers and colors stay as in heat 1.
- When a heat ends, each skater who is still in scores a point for every rival placed below them in it, snowmen included. That goes for a heat that ends because everyone else has left, too.
- Places in a cup go by still being in, then points, then coins. Skaters who are level share a place. During a heat or a break, the table goes by the coins that they have now.
- In a break the pond stays as it ended, with the heat's winner, a "Ready" button, who is ready, and a countdown of one turn's time. A "Ready" can't be taken back. Penguins are always ready, so a cup with only penguins left goes straight on.
- Leaving, in a heat or a break, is leaving the cup, so it's taken even from an earlier heat's screen. The leaver keeps their points and coins, and is a snowman in each later heat, moving round the order like anyone else. Leaving in a break changes neither the pond nor that heat's winner.
- If only one skater is left, the cup ends at once, and they win.
- From its start, a cup's page has its heat, as in "Heat 2 of 3", and a table of places, points for each heat, totals and coins. In a break, that's the heat that has just ended. The play-by-play marks each heat's beginning, and the end names the cup's winners.
- In a break and at a cup's end, a wide window has the table above a smaller pond. At 1280 by 800 it shows every place and total, and the "Ready" button, without scrolling, so a name there is cut off after three lines, and then has its number. The page goes back to its top as a cup's heat ends.
- The home screen lists a cup once, with its heat. Once it's over it's one result, with the cup's winners, your place, your flags over all heats, and your final coins.
