# Reviews

## 2027-01-08, after tips (20ffbe2)
I found three bugs, all in what the page shows. No coin went astray, no data was lost, and nothing panicked.

### What I tried
- **On the built server:** nine races and cups at once, with and without penguins, in which people slid, bargained, tipped and left at random. About 9,000 moves were taken, some were sent twice, and the server was killed four times. Coins always added up. In the four without penguins, each purse matched a ledger of the replies. A stranger got the fixed refusal.
- **In Chromium:** a double click and a held Enter on "Give", the tip's box left open as a turn or a heat ends or its rival leaves, the keys after most buttons, a hidden tab, and a phone. At 1280 by 800 all places, totals and "Ready" stayed in view through six heats, and also with six names of 100 letters and four leavers.
- **In a scene:** a tip whose replies were lost for 40 seconds, and then "Give" again. It was paid once.

### Bugs, worst first
**1. The list of skaters shows two namesakes under one name.**
- Input: Alexandra Smith hosts a single race. Bo joins, and then a second account named Alexandra Smith. The guest Alexandra tips Bo 1, and everyone stands until the thaw. Bo's window is 1280 by 800.
- Right answer: second is "Alexandra Smith" and third is "Alexandra Smith (2)", or something shorter that keeps the number. NOTES.md says "No two skaters in a race are shown under the same name."
- What it did: both rows read "Alexandra S…", with no tooltip, so only their colors differ. A single race shows those places nowhere else. The column is no wider at 1920 by 1080.
- The same happens in a cup's break, where each of those rows has a "Tip" button, and even "Christopher (2)" loses its number. The box that the button opens does have the whole name. During a race the first Alexandra sees both rows as "Alexandra Smith …".

**2. A tip's notice comes and goes while the tab is hidden.**
- Input: Ann has the race open, and looks at another tab during Bo's turn. Cy tips her 3, and she comes back 20 seconds later.
- Right answer: she sees the notice "Cy tipped Ann 3 coins.". The ticket and NOTES.md promise her one, and the page expects people to wait for their turn in another tab.
- What it did: the hidden tab drew the notice after about 5 seconds, and took it away about 5 seconds later. She came back to none, and the tab's title never mentioned it. The play-by-play had the tip.

**3. A Hebrew name changes places with the amount after it.** This one is only cosmetic.
- Input: שרה hosts, and דן tips her 3, or offers her 2.
- Right answer: from left to right, the sender, "tipped", the rival and "3 coins.", as in the ticket's sentence.
- What it did: the play-by-play draws the sender, "tipped 3", the rival and "coins.". The offer's line and its card do the same.

### For the owner to decide
I saw each of these, and none is clearly against the rules as they're written.
- **Should a tip's notice wait for someone who is away?** If Ann is on her home screen when she's tipped, she gets no notice then or when she opens the race. At a day a turn, she'll seldom have it open.
- **Should names that only look alike be numbered?** README.md names this gap. "Ann", "Ann" with a zero-width space, and "Аnn" with a Cyrillic А all joined one race with no number. So did "Ann Lee" with a plain space and with a no-break one. A guest can now collect tips that way, and those can't be taken back.
- **Should tips be able to empty the play-by-play?** Ann and Cy passed one coin back and forth 30 times. That removed every earlier line, including another tip and an offer, and the page has no other record of who paid whom.
- **Should a skater be able to give away their purse and leave?** In a break Cy tipped Bo all 10 coins and left, which put Bo ahead of Ann by 21 coins to 9, with points level. Coins break ties, so someone with nothing to lose can choose the winner, and nobody else has a say.
