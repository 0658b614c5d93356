# Notes

## Rules that always hold

### Who may see and do what
- A visitor can only read how to play, sign in or create an account.
- Anyone who is signed in can host a race. With its code, they can see its name, its host and how full it is, and join it before it starts.
- Only a race's players can see its pond, its deals, its chat and a cup's heats and table. That goes for staff and admins too, who only look after accounts.
- Only the host sets the flags, chooses a single race or a cup, adds penguins, removes other players, and starts or cancels the race. None of that can change once it has started, and nor can its name, code, host or pace.
- Nobody is put in a race by someone else, and no outsider changes a race that has started.
- Nobody slides, bargains, tips, leaves, chats or presses "Ready" for someone else's account. No chat line is ever rewritten.
- No two skaters in a race are shown under the same name.
- Someone whom the host has removed never gets back into that race, or sees its pond or chat again. Nobody else is barred.
- No account starts more than 100 races in 24 hours, even across a restart. A cup counts one for each heat.

### Sliding
- Everyone starts a race or a cup on their own starting square, with 10 coins and no flags.
- Turns go round in order. A skater moves only on their own turn, and only once. They can stand still without being paid, which uses the turn.
- A slide goes in a straight line, in one of eight directions including the diagonals, and ends on the last free square before the bank or another skater.
- Two skaters never share a square, and nobody leaves the ice.
- A flag is collected by stopping on it, and never by passing over it. It stays on the pond, and counts once for each skater.
- A race is over when someone has three flags, when the ice thaws after 30 rounds, or when only one skater is left. Nothing on the ice changes after that.
- The first to three flags is the only winner. Otherwise places go by still being in, then flags, then coins. Skaters who are level share a place, even the first.
- Nobody loses their turn before its time is up.
- A slide, a stand or an offer is refused once its turn's time is up, or if it comes from a screen that shows another turn.
- What someone types in the chat never steers their skater.

### Coins, deals and tips
- Coins are never made or lost, and nobody owes any, so a race's or a cup's always add up to 10 for each skater.
- Coins leave a purse only by its owner's tip, or by a deal that they agreed to.
- An offer can only be made on your own turn, before you slide. It can be answered at any time until it lapses, and only its two sides can call it off.
- An offer, or a price that's asked in answer, lapses just when either side moves or leaves, the turn that it would buy passes, the rival takes another deal, or the payer can no longer afford it. It never comes back. So every open offer is one that its payer can afford, to an unfrozen rival who is still racing.
- Accepting a deal moves the coins and freezes the paid skater together, on terms that both sides agreed to. Neither ever happens without the other, and nothing else freezes anyone.
- A frozen skater stays on their square until their next turn has passed, even if they leave the race.
- No deal freezes a penguin while its payer could win within two slides with it as a brake. That goes by the pond as it is when the deal would be made.
- A tip moves exactly its amount, once, from its sender to the rival whom they chose. It needs no answer, can't be taken back, uses no turn and moves no deadline.
- A tip's sender and rival both have to be still in, and the race or cup can't be over. Penguins can be tipped, and never tip.

### Cups
- Each heat is played by the rules above, from round 1, with no flags, offers or freezes. A cup keeps its skaters, course and pace throughout.
- Each finished heat is scored exactly once, and its points never change, even across a restart.
- No heat begins until everyone still in is ready or the break's time is up.
- Every move but leaving is refused if it comes from an earlier heat's screen, and a "Ready" counts only for the break in which it was pressed.

### Routes
- The route that's drawn goes to the flag of the hint that was pressed, and uses that hint's rival as a brake.
- Any route that the app shows can be skated before the race ends, if everyone else stays put. A turn for which its skater is frozen doesn't count.
- If the skater who offers someone coins could win within three slides, before the thaw and with them as a brake, they're told so.

## Other rules

### The lobby
- A race's name has up to 40 characters, and can't be blank.
- Guests skate in the order that they joined, and the host skates last, having chosen where the flags are.
- A course has 3 to 20 flags. Most have to be away from the bank, and none can be on any of the six starting squares. "Scatter", or choosing another pond, replaces them without asking.
- A race is single unless its host makes it a cup, and guests see the choice. A cup has one code and one chat.
- The host is asked to confirm before a person is removed, but not a penguin. Removing someone who isn't in the race does nothing, and a guest who leaves by choice can come back.
- Someone who was removed is told "The host has removed you from this race." if they look up its code or try to join, ahead of any other refusal. The bar doesn't cover that race's rematch, or the host's other races.
- Nobody can be in more than 20 unfinished races. A cup is one of them, breaks included. One that they've left doesn't count, and is off their home screen until it's over.
- A start counts toward the host's 100 until it's 24 hours old, even if it's a rematch or they've left or finished the race. A cup's heats all count when it starts, with no refund. A start that's refused doesn't count.
- A start beyond the limit is refused with "You've started 100 races in the last 24 hours. Try again later.", or for a cup with "That cup would take you past 100 races in 24 hours.", unless the race couldn't start anyway. It stays in its lobby, and its host can still join and play others.

### Names
- Names count as the same if they differ only in capitals or in spaces at their ends, and penguins' names count too. A run of spaces inside a name counts as one, since that's how a browser shows it.
- The host is named first, and then the others in skating order. Each keeps their name unless someone before them is shown under it. Then they get " (2)" after it, or the lowest higher number that makes it different. So a number can change as people come and go before the start. The race uses that name everywhere, and the account's own doesn't change.
- The list of skaters cuts a name of more than 20 characters off after two lines, and then has its number.
- A skater's tag on the pond has the start of their name's first word, and any number in brackets that ends their name, so "Cy Young (007)" is "Cy (7)". If that could be taken for another skater, as with Ann Lee and Ann Wu, it has their whole name.

### During a race
- A turn lasts 45 seconds, 2 minutes or a day, as the host chooses. A skater who runs out of time stands still, and a frozen turn passes by itself in 2 seconds. The clock starts again if the skater whose turn it is makes a deal.
- The countdown goes by the server's clock, with which the page compares its own every 10 seconds.
- A diagonal slide can pass between two skaters who touch at a corner.
- Everyone in a race sees every offer. The rival can answer one once with a higher price, which the payer can then accept or decline. Nobody can be offered coins for a turn after the thaw.
- A tip is from 1 coin up to the sender's whole purse. It can be given at any time after the start, whoever's turn it is, while frozen, and in a cup's break. Each rival has a "Tip" button in the list of skaters, which asks for the amount.
- Someone who leaves a started race stays on the ice as a snowman, and can't come back or win. They can still watch it and use its chat.

### Hints
- Pressing a hint draws its route, in its number of slides, and that hint alone shows as pressed. Pressing it again clears the pond, and pressing another switches to that one.
- As skaters move, the drawing follows the shortest route that's left to that flag with that rival as a brake, down to its last slide. Where there's none, nothing is drawn. It can be shorter than the hint then says, since a hint only counts routes for which the rival has to stay.
- A hint says "needs two deals" if its route needs that hint's rival to brake the third slide, even if they're already frozen.
- A route that there's no time to finish is treated as no route: in the hints, the drawing and what a rival is told about an offer, and when a penguin offers, sets its price or picks a slide. So is one that goes on after its skater's third flag, since the race ends there.
- A rival who is offered coins is told the payer's quickest win with them as a brake, counting each flag on the way once. If there's none within three slides, they're told the nearest flag. Only a win may come back to a square, and a hint never does.

### Penguins
- The server plays penguins by the same rules as people, and plays on after the last person has left.
- A penguin waits a quarter of a turn's time for an answer to its offer, whatever the others do meanwhile, and then slides. A tip doesn't delay its move or its answer, or change its price.
- Accepting a penguin's price that would now buy a win is refused with "Waddles won't help you win.", using that penguin's shown name, and the offer stays open. A penguin who would be the payer declines it.

### Heats and breaks
- When a heat ends, each skater who is still in scores a point for every rival placed below them in it, snowmen included. That goes for a heat that ends because everyone else has left, too.
- A cup ends with its last heat, or at once if only one skater is left. Its places go by still being in, then points, then the coins that each has now. Skaters who are level share a place.
- In a break the pond stays as it ended, with the heat's winner, a "Ready" button, who is ready, and a countdown of one turn's time. A "Ready" can't be taken back. Penguins are always ready, so a cup with only penguins left goes straight on.
- A tip in a break changes the purses at once, and so the cup's places where points are level. That heat's winner, places and points go by the coins that it ended with. It makes nobody ready.
- Each later heat begins with the purses that the break ended with, even empty ones. A freeze that a heat's end cuts short isn't refunded.
- After each heat, whoever was first in the skating order goes last, and starting squares follow the new order. Everyone keeps their name, number and color through a cup.
- Leaving, in a heat or a break, is leaving the cup. The leaver keeps their points and coins, and is a snowman in each later heat, moving round the order like anyone else. Leaving in a break changes neither the pond nor that heat's winner.
- From its start, a cup's page has its heat, as in "Heat 2 of 3", and a table of places, points for each heat, totals and coins. In a break, that's the heat that has just ended. The play-by-play marks each heat's beginning, and the end names the cup's winners.
- In a break and at a cup's end, a wide window has the table above a smaller pond. At 1280 by 800 it shows every place and total, and the "Ready" button, without scrolling, so a name there is cut off after three lines, and then has its number. The page goes back to its top as a cup's heat ends.

### Results and rematches
- Finished races are kept, and the home screen lists the 20 of someone's that ended last, latest first.
- The home screen lists a cup once, with its heat. Once it's over it's one result, with the cup's winners, your place, your flags over all heats, and your final coins.
- Whoever first asks for a rematch hosts it, on the same course. A cup has none until it's over, and then it's a new cup of the same length, which its host can change in the lobby. Someone who misses it is told that it has started, and can host a new race from the home screen.

### Chat and notices
- A race's chat keeps its latest 100 messages. Someone who joins can read the earlier ones, and calling the race off deletes them.
- A chat line by someone who left or was removed before the start has a "Former guest" badge before their account's name, unless they've joined again. A snowman is still in the race.
- When a race starts, the chat's box keeps its focus and any unsent words. From then on the keys steer for anyone who isn't in that box.
- The play-by-play has the latest 60 events. For a tip it says "Cy tipped Ann 3 coins.", and only Ann gets a notice with those words.
- A notice that comes while the race's tab is hidden waits until the tab is shown, and then appears once, for its usual time. If more than three are waiting, only the latest three do.
- A race's tab has its state in its title. While it's hidden that's renewed every 5 seconds, though a browser may slow it to once a minute, and a phone may stop it.
