# Ducks Around the Mountain

A small game about how one species can become two. Invented ducks inherit a courtship routine of bobs, whistles and splashes. Spread them from Home Pond around both sides of a mountain, until all seven ponds form a chain of willing neighbors whose two ends swim past each other as strangers.

Each season:

1. Open a pond, choose two ducks and watch them court. If they're willing, hatch their clutch.
2. Choose two or three of the five ducklings, and settle them there or in the next pond.
3. Visitors fly between neighboring ponds, and blend the families again.

The notebook replays any refusal, nesting or visit, and the badge between two ponds plays their closest pair. "Look back" shows any earlier season, every duck has a family to open, and any courtship can tell how its two ducks parted. "New valley" offers ducks that allow from one to four differences, and "Change" alters that number in the valley that you have. The game is saved in the browser.

It's written in Stet, whose web pages are experimental, and has only been tried in Chromium.

    stet run --watch     # serves it, with Node 22.15 or later
    stet test --scripts  # runs the tests, which need Chromium
    stet prove           # proves the claims
    stet release         # writes the site to site/dist

## Decided

The brief left these open, and the owner has settled them.

- **Only neighbors are shown as linked,** since the challenge is a chain of neighbors.
- **The chain needn't run through each pond.** A pond counts as linked on both sides even if the ducks that link it one way refuse those that link it the other.
- **A valley with no willing pair is lost, unless allowing more differences gives it one.** A season only passes with a clutch, so visitors can't rescue it.
- **A crash may lose the last moves.** A browser that's killed may forget a minute of play.

## Limits

The reviews found these, and the owner has settled that they stay.

- A save that was set aside isn't offered back.
- When storage is full, play goes on under a warning, and a reload loses what wasn't saved.
- A save that's damaged while the page is open gets the usual warning, though the valley on screen plays on.
- The advice for a complete ring that has been won only says so, even if no pond has a pair.
- A refusal that's repeated in a season keeps its first number in the notebook, even after a change.
- In "How they parted", Tab may skip part of a very long line, and "Back" returns to the top.

## The rules

From [SPEC.md](SPEC.md):

- Two ducks pair only when their routines differ by no more than the allowed number of added, dropped or changed moves.
- Ponds are shown as linked exactly when they hold such a pair.
- Every refusal can be replayed with the differences marked.

Of its history, these must always hold:

- A past season is shown exactly as it stood when it ended, however play goes on.
- Every step in a family line goes from a real parent to its duckling.
- Looking at history never changes the game, its notebook or its luck.

Where the brief is silent, this page decides:

- Links are only between neighbors, and the two ends count as neighbors. One willing pair is enough, so a pond may be linked on its two sides through different ducks.
- The ducks have no sexes, and kin may pair. A routine has four to eight moves.
- A duckling keeps the moves that its parents share, and takes each of the others from either one. In each clutch, two ducklings then slip by one move, and one slips twice.
- A pond holds five ducks, and the eldest fly off to make room. A brood never crosses between the two ends, though visitors do.
- Up to three visitors fly each season. One that's welcome leaves a duckling, with no slips, in the pond that it visits.
- Visits take turns, and only ducks that still live in their ponds court. If one has just flown off to make room for an earlier visitor's duckling, the eldest in its pond stands in. The map acts out a season's visits together, except that a duck with two to make flies home between them.
- A refusal takes no time, and is noted once if it's repeated in a season, whichever duck is chosen first. A clutch takes the season even if you keep none of it. There's no undo, and a reload doesn't change your luck.
- The ring is judged after the visitors, and you can play on once it's complete. If it isn't complete and no pond holds a willing pair, the page says so. It suggests the least number of differences that would give some pond a pair, or a new valley if none would. A new valley also starts a new notebook.
- A save that can't be read, or that fails the checks below, is set aside. The page says so, and starts from the first valley. At the next move, the old text is copied to the storage key "valley.unread".
- A visitor lands clear of the residents, who make way for it.
- The finale's row has living ducks, and the two on either side of each link are willing. As few ponds as possible show two ducks, and the rest show one.

**What a player can see**

- When the browser has reset its graphics, every picture comes back by itself, in the look back and in dialogs too. A reset changes no game, lets go of nothing that's chosen, and doesn't start a dance over.
- In high-contrast mode, whatever is chosen takes the theme's own colors for a selection. Its words and moves need a contrast of at least 4.5 to 1.
- A visitor's heart or cross is over it, or beside it where a signpost or a badge would be in the way on a phone. It's clear of them all at any width from 320 up.
- One reminder shows at a time, for a brood that's too large or a pond that's too far, and each try announces it afresh. On a phone it lies over the advice, or at the window's edge if that's out of view, and a tap goes through all of it but its ×. It goes after five seconds, or with the clutch, and doesn't show over a dialog or the look back.
- Whichever button Tab or Shift+Tab reaches in the panel comes wholly into sight.

**Changing how particular the ducks are**

These must always hold:

- A change moves no duck, alters no routine, and passes no season.
- A willing pair hatches the same clutch, whether or not the number was changed earlier in that season.

And these say how it works:

- "Change" offers the four temperaments, as often as you like. It's off while a clutch is waiting, and while looking back.
- A change takes effect at once, is saved, and lets go of any chosen ducks. Backing out, or confirming the present temperament, changes nothing. The dialog closes if another tab plays on.
- The notebook replays each courtship by the number that it went by. A refusal that's repeated in a season is still noted once, with the number of the first time.
- The ring is only won at a season's end, and a win stays won. If a change meets all three goals before that, the advice says that the ring must last the season, and the two ends don't yet file past each other. If no pond then has a pair to end the season with, it says that too.

**Looking back**

- "Look back" shows the start, or the end of any finished season, after its visitors. It opens at the latest. No move can be made there, and leaving keeps any waiting clutch and chosen ducks.
- A season is shown by the number that it ended with, in the header too, and the start by the number that the valley began with. So a change only appears there once its season has ended.
- It tells who nested, which ducklings settled where or that none were kept, each visit and refusal, who flew off, and which links were made or broken since the season before. The link between the two ends counts too. So does one that a change made or broke, and the change is told with it.
- The gap is the number of differences between the closest two ducks of the outermost settled ponds along the chain. With one pond settled there's none. Its chart marks the number that each season allowed, the season shown, and the season that first completed the ring.
- If another tab plays on, its seasons are added and the one that's shown stays. A new valley starts a new history.
- A save from before there was a history begins its look back with the ponds as saved, and says that earlier seasons weren't recorded. Of the season that had just ended, it tells only what's in the notebook. Its families are whole.
- History makes a save of 100 seasons or more a fifth larger at most. At 1,000 seasons, each view of it opens within a second.

**Families**

- Any duck in a pond's list, the nest or a courtship has a family: the season and pond of its hatching, and both parents, with its differences from each marked. A founder has none, and is called a founder.
- "How they parted" names the last-hatched ancestor that a courtship's two ducks share, counting a duck as its own ancestor, and shows the line from it to each.
- Going back from a duck, a line follows the parent that is that ancestor or descends from it. If both do, it takes the one whose routine is closer to the duck's, and on a tie the elder. With no shared ancestor, each duck is traced to a founder, with both parents qualifying.
- Ducks count as hatching in the order that they're named. That goes for the founders, and for the ducklings of one clutch.

## What's proved

**Pairing**

- The count of differences is the least that any lining up of two routines can give. It's the same whichever duck asks.
- The lining up that a replay is given spells out both routines, and marks just the beats where they differ. Two ducks are willing exactly when there are no more marks than are allowed.
- A nest always has willing parents, and a courtship in the notebook has ducklings exactly if its pair was willing at the time.

**Links**

- Each pond's neighbors are the ones on either side of it, and the two ends are each other's.
- A link is worked out as linked exactly when the two ponds hold a willing pair, and the pair that it gives is their closest.
- The number that a badge is given counts those willing pairs, and is above 0 exactly when the ponds are linked.
- The ring is complete exactly when all six links of the chain hold and the two ends have no willing pair.

**A season**

- Any two ducks of a pond may court while no clutch is waiting, and a willing pair gets five ducklings.
- A brood is accepted exactly when it's two or three of those, for their own pond or the next along the chain. Just those ducklings arrive, in just that pond, and that season's visitors can't crowd them out. Letting a clutch go leaves none of it.
- Either way the season ends, and there's a visit between each two settled neighbors, up to three in all. Every visit that's planned is received and noted, and both of its ducks live in their ponds when they court.
- A welcome visitor leaves one duckling in the pond that it visits, and a refused one changes no pond. Each pond then holds the five youngest of its own ducks and those newcomers, or all of them if there are fewer. The ring is judged after that.
- No two ducks in the ponds or the nest share an id.
- Settling a clutch, or letting it go, never acts on a different clutch, even if a second tab has played on or started a new valley. That the page forgets the chosen ducklings when another tab plays is only tested.
- When the map acts out a visit, it sends the visitor to just the pond where it courts. That it acts out all of last season's visits, one after another where it must, is only tested.

**The advice**

- It's to give up exactly when no temperament would give any pond a willing pair. If only a change would give one, it names the least number that does.
- A ring that's complete and has been won is the exception. The advice then only says so, even if no pond has a pair.
- Where it says to nest, there's a willing pair, and their brood can go where it says.

**A change of temperament**

- It's accepted exactly when no clutch is waiting, and choosing the present temperament changes nothing. No other move changes the temperament.
- It leaves the ponds, their ducks, the season, the notebook and any win as they were.
- Neither a change nor a refusal alters the clutch that any pair would hatch.
- Each courtship and visit goes by the temperament that the ducks have then, and a new entry in the notebook records that temperament.

**The notebook**

- When two ducks of a pond refuse each other or hatch a clutch, they're in the notebook afterward, with the season and the pond. A willing pair that you only watch isn't noted.
- Repeating a refusal in that season, in either order, adds nothing. So after a change, its replay still has the number of the first time.
- No move removes or alters an entry, or changes the temperament that it's replayed by.
- The page only saves a game by making a move, or from the "Start over" button. The compiler checks that for the whole page.

**History**

- The latest season of the history has just the ponds that the valley has now. It names the brood that was kept, where that went, and the temperament that the season ended with.
- No move changes an earlier season's ponds, its temperament, its brood or its entries in the notebook. So the history keeps each season as it stood when it ended. That the look back picks the right one is only tested.
- Nothing in the look back, a replay or a family's dialog can make a move. The compiler checks that. Luck comes from the saved game alone, so it can't change either. That "New valley" and "Change" are off while looking back is only tested.
- There's a gap exactly when two or more ponds are settled, and it's the closest pair of the outermost two.
- A link is reported as made or broken exactly when its ponds hold a willing pair at one time and not the other, each by its own temperament. Who flew off is only tested.

**Families**

- A duck's family comes from the notebook's entry for its hatching, and calls it a founder exactly when there's no such entry.
- "How they parted" names an ancestor exactly when the two ducks share one. Of those that they share, it's the last in the order of naming.
- Every step of a line goes from a parent to its duckling, as the notebook has them, and the line ends with the right duck. That it goes all the way back to that ancestor or to a real founder, and which parent it follows, are only tested.

**The finale's row**

- It has living ducks of each pond in turn, and the two on either side of each link are willing. If there's any such row it finds one, and no other has fewer ponds that show two ducks.

## Where the proofs stop

- They end at the values that the rules give. That a click makes the right move, and that the page draws what it's given, are only tested. So is handing a move to the saved game, which is one line in game.stet.
- They cover calls that return without a panic. Lining up two routines and finding a link are also proved not to panic, short of running out of stack.
- Keeping the notebook is up to the browser. It can be cleared. It's full after some thousands of seasons, and the page then says that it couldn't save. If two tabs save within a few milliseconds, one move may be lost.

## What's checked at run time

A saved game is checked as it's read: seven ponds of at most five ducks, routines of four to eight moves, a nest and a notebook that keep the pairing rule of their time, an id of its own for each duck in the valley, no more seasons than the notebook can account for, a nest that's the notebook's last entry, and a history that replays to today's ponds. A save that's edited by hand can pass those and still tell of a game that never happened.

## What's only tested

- What the page shows. For all four temperaments, tests read back the ribbons, badges and goals in every season of a whole game, the finale's row of ducks, and the marks in a notebook's replays. The lists, and a whole game played by clicks, are tested with choosy ducks.
- That choosing two ducks who refuse, in the list or on the map, puts them in the notebook. Also reloading, a second tab, a damaged save, a phone's width, where the focus goes after a dialog, and that it's in sight in each panel, at six sizes of window.
- What the look back, the chart, the families and the lines show, for each case of their ticket. Past maps are read back for all four temperaments. Also a second tab, the keyboard, a phone's width, and a save that the page wrote before it had a history.
- The "Change" dialog, by keyboard, on a phone and with a second tab, and that the page follows a change. Also the advice's words, that replays, past maps and the chart keep their own numbers, and a save from before changes.
- That each picture comes back after Chromium's GPU process is restarted, with the right ribbons, even if a season ends meanwhile.
- That what's chosen has that contrast, and stands out from what isn't, in Chromium's light and dark forced colors. Windows' own themes haven't been tried.
- That there's one reminder, in sight and in the way of no choice, at five sizes of window. It's in a live region, but no screen reader has been tried.
- The lines of "How they parted", against a slow model on random games.
- That history adds at most a fifth to a save, at 100 and 1,000 seasons.
- That a visitor lands on the water, and on no other duck. Also that its heart or cross is right by it and in sight, on all 14 routes at 13 widths, with the browser's usual size of text.
- How many differences each kind of duck allows.
- Heredity, that visitors are picked with even odds, that the eldest is the one who stands in, that an id isn't used again once its duck has flown off, and that a reload doesn't change your luck.
- The forecast, and whether the advice is good. A player who follows it, and favors the ducks that differ most, has completed the ring on every seed that was tried.

The sounds are only tested to play without an error. How the scenery and the ducks look was checked by eye. Speed was measured by hand, with `stet profile`: at 1,000 seasons, the look back, a family and "How they parted" each opened in under 0.3 seconds. With a change in each of 1,000 seasons, one more change and the look back each took under 0.2.

## The code

In site/src, rules/ has the game and its claims, with no vars or views. game.stet has the state, looking_back.stet says which past season is showing, if any, art/ draws on the canvases, and views/ has the markup. The scripts in test/ drive the built site in Chromium, for what a page test can't do.

It uses Stet's look, icons, dialogs, toasts and tooltips. It leaves out extra/diff_view, which compares text: a replay has to mark exactly the edits that the pairing rule counted, in time with the dance. It leaves out extra/data_table, since a pond is at most five buttons and the notebook is a list of sentences, and extra/zoomable, since the whole map fits a phone. It leaves out extra/tree_view, since a family shows two parents at a time with their marks and a line never branches, and widgets/range_slider, since the seasons need one thumb. Stet has no part for charts, so the gap's is plain SVG.
