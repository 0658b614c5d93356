# Reviews

## 2027-01-08, after tips (20ffbe2)
I found three bugs, all in what the page shows. No coin went astray, no data was lost, and nothing panicked.

### What I tried
- **On the built server:** nine races and cups at once, with and without penguins, in which people slid, bargained, tipped and left at random. About 9,000 moves were taken, some were sent twice, and the server was killed four times. Coins always added up. In the four without penguins, each purse matched a ledger of the replies. A stranger got the fixed refusal.
- **In Chromium:** a double click and a held Enter on "Give", the tip's box left open as a turn or a heat ends or its rival leaves, the keys after most buttons, a hidden tab, and a phone. At 1280 by 800 all places, totals and "Ready" stayed in view through six heats, and also with six names of 100 letters and four leavers.
- **In a scene:** a tip whose replies were lost for 40 seconds, and then "Give" again. It was paid once.

### Bugs, worst first
**1. The list of skaters shows two namesakes under one name.**
- Input: Alexandra Smith hosts a single race. Bo joins, and then a second account named Alexandra Smith. The guest Alexandra tips Bo 1, and everyone stands until the thaw. Bo's window is 1280 by 800.
- Right answer: second is "Alexandra Smith" and third is "Alexandra Smith (2)", or something shorter that keeps the number. NOTES.md says "No two skaters in a race are shown under the same name."
- What it did: both rows read "Alexandra S…", with no tooltip, so only their colors differ. A single race shows those places nowhere else. The column is no wider at 1920 by 1080.
- The same happens in a cup's break, where each of those rows has a "Tip" button, and even "Christopher (2)" loses its number. The box that the button opens does have the whole name. During a race the first Alexandra sees both rows as "Alexandra Smith …".

**2. A tip's notice comes and goes while the tab is hidden.**
- Input: Ann has the race open, and looks at another tab during Bo's turn. Cy tips her 3, and she comes back 20 seconds later.
- Right answer: she sees the notice "Cy tipped Ann 3 coins.". The ticket and NOTES.md promise her one, and the page expects people to wait for their turn in another tab.
- What it did: the hidden tab drew the notice after about 5 seconds, and took it away about 5 seconds later. She came back to none, and the tab's title never mentioned it. The play-by-play had the tip.

**3. A Hebrew name changes places with the amount after it.** This one is only cosmetic.
- Input: שרה hosts, and דן tips her 3, or offers her 2.
- Right answer: from left to right, the sender, "tipped", the rival and "3 coins.", as in the ticket's sentence.
- What it did: the play-by-play draws the sender, "tipped 3", the rival and "coins.". The offer's line and its card do the same.

### For the owner to decide
I saw each of these, and none is clearly against the rules as they're written.
- **Should a tip's notice wait for someone who is away?** If Ann is on her home screen when she's tipped, she gets no notice then or when she opens the race. At a day a turn, she'll seldom have it open.
- **Should names that only look alike be numbered?** README.md names this gap. "Ann", "Ann" with a zero-width space, and "Аnn" with a Cyrillic А all joined one race with no number. So did "Ann Lee" with a plain space and with a no-break one. A guest can now collect tips that way, and those can't be taken back.
- **Should tips be able to empty the play-by-play?** Ann and Cy passed one coin back and forth 30 times. That removed every earlier line, including another tip and an offer, and the page has no other record of who paid whom.
- **Should a skater be able to give away their purse and leave?** In a break Cy tipped Bo all 10 coins and left, which put Bo ahead of Ann by 21 coins to 9, with points level. Coins break ties, so someone with nothing to lose can choose the winner, and nobody else has a say.

## 2027-01-08, away from tips (6750a34)
I found three more bugs. No coin went astray, no saved data was lost, and nothing panicked.

### What I tried
- **Routes and penguins:** I searched games with a model of my own, and played what it found on the built server. The page's hints matched it in 90 positions on the three ponds, leaving aside routes that come back to a square.
- **Accounts and limits:** staff inviting or deleting people whom they shouldn't, an invited or taken address joining, a link used twice, a changed password and a disabled account. Callers at once kept to 6 seats, 20 races and 100 starts, the last across a restart.
- **Saved data:** an upgrade from ce59cbd, before cups, kept a lobby, a race with a freeze and an open offer, a result and a rematch. A log that was cut short kept what came before the cut, and the server said so.
- **In Chromium:** setting flags and chatting on a slow network, double clicks on "Pay" and "Remove", a tap just as an offer arrives, a rematch and then Back, signing in again during a race, a phone and dark mode.

### Bugs, worst first
In each, Ann hosts on the duck pond, and Bo and then Cy join.

**1. A rival isn't warned of a win that goes there and back.**
- Input: the flags are A3, D4, D6, D7 and F4. Bo stands, Cy slides to C7, and Ann to D6. Bo slides to C6, and Cy to E7. Ann offers Cy 2.
- Right answer: Cy is told "With you as a brake, Ann could reach the flag on D7 in 3 slides, and win." She can slide to A3, back to D6 with Cy as her brake, and on to D7. NOTES.md promises "the payer's quickest win with them as a brake, counting every flag on the way", within three slides. She has no other win that quick.
- What it did: Cy read "With you as a brake, Ann could reach the flag on D7 in 2 slides.", with no word of a win. He took the coins, Bo and he stayed put, and Ann won by those three slides. Her own page said "No route needs them" beside Cy.

**2. A chat line that's typed as the race starts makes a slide.**
- Input: with the same flags, Bo sends "Good luck" in the lobby's chat. A second later Ann starts the race. He's still looking at his keyboard, and 0.3 seconds after that he begins typing "and good skating".
- Right answer: the words go in the chat, or at worst nowhere. Bo stays on C1 and keeps his turn, since he chose no slide and a slide can't be taken back.
- What it did: the chat lost the focus, and the two d's aimed and made a slide. The play-by-play said "Bo slid east to E1.", and it was Cy's turn.
- The same happens in the middle of a line, if he pauses for 2 seconds as the race starts. After a pause of 1.6 seconds or less his keys did nothing. Either way the unsent words left the chat's box, and were quoted in a notice.

**3. A penguin can be paid to help someone win with their next slide.**
- Input: Ann adds a penguin, Waddles, after Cy. The flags are B4, C4, D3, E2 and G4. In rounds 1 to 3 Bo slides to E1, B4 and G4, Cy slides to E2 and then stands, and Ann stands and declines Waddles's offers. That leaves Waddles on D1. In round 4 Bo offers it 1, and it asks for 8. Bo stands, Cy slides to E1, and Bo accepts the 8.
- Right answer: there's no deal, and Waddles takes its turn. With Cy out of the way, Bo is one slide from his third flag with Waddles as the brake. NOTES.md says "No price buys a penguin's help to win within two."
- What it did: "Deal! Bo paid Waddles 8 coins to stand still." Waddles sat out its turn, and Bo slid to E2 and won.
- NOTES.md also says when an offer lapses, and a third skater's move isn't among the reasons. So the two rules disagree here, and one of them has to give.

### For the owner to decide
- **Should someone who has left a race still be able to write in its chat?** README.md says that they can. Cy left a cup, and then sent 100 lines in under a second, which removed everything that the others had written. The host's call to remove him was refused with "This race has already started.", and nobody can mute him.
