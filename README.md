# Ducks Around the Mountain

This is a small game about how one species can become two. Invented ducks inherit a courtship routine of bobs, whistles and splashes, and only pair with ducks whose routines are close to their own. You spread them from Home Pond around both sides of a mountain, changing them a little at each pond. You win when all seven ponds form a chain of willing neighbors, whose two ends swim past each other as strangers.

## Start it

The game is a web page, written in Stet. Stet's pages are experimental, and this one has only been tried in Chromium. Run the first of these commands, and open the address that it prints.

    stet run --watch     # serves it, with Node 22.15 or later
    stet test --scripts  # runs the tests, which need Chromium
    stet prove           # proves the claims
    stet release         # writes the site to site/dist

## Play a first season

Each season you pair two ducks and settle a brood from their clutch, and then visitors fly between the ponds. A browser with no saved game always starts in the same valley, where the first season can go like this.

1. Home Pond is open, and holds Pip, Mabel, Otto and Wren. Choose **Pip** and then **Mabel**. Mabel's routine is Pip's with a whistle added at the start, so the page says "They pair. 1 difference, with 2 allowed."
2. Press **Hatch their clutch**. The ducklings are Basil, Dot, Fern, Gus and Hazel, and the number beside each says how far it is from the closest duck at home. Basil and Dot show 0, and the others show 1.
3. Choose **Fern**, **Gus** and **Hazel**. "On to Willow Pool" is already chosen, and the forecast says "This links Willow Pool and Home Pond."
4. Press **Settle them in Willow Pool**. Season 2 begins, and a golden ribbon joins the two ponds. Its badge shows 11, which is how many willing pairs they hold.
5. Wren flies over to visit Willow Pool, and gets a red cross. The panel lists "Gus refused Wren", and its **Replay** marks their 3 differences. A welcome visitor would have left a duckling that blends the two families.

The advice at the top of the panel now says "Alder Tarn is empty. Pair two ducks in Home Pond, and send their brood." Go on following it, and favor the ducklings that differ most from the mountain's other side.

Along the way, the notebook replays any refusal, nesting or visit, and a badge plays the closest pair of its two ponds. "Look back" shows earlier seasons, every duck has a family to open, and any courtship can tell how its two ducks parted. The ducks' temperament is how many differences they allow, from one to four. "Change" alters it in the valley that you have, and "New valley" starts over with other ducks. The game is saved in the browser.

## What's proved

Stet proves these for every game. The proofs are about the answers that the rules give to the page, and not about what it draws.

**Pairing.** The count of differences is the least that any lining up of two routines can give, whichever duck asks. The lining up that a replay is given spells out both routines, and marks just the beats where they differ. Two ducks are willing exactly when there are no more marks than are allowed. A nest always has willing parents, and a courtship in the notebook has ducklings exactly if its pair was willing at the time.

**Links.** A pond's neighbors are the ones on either side of it, and the two ends are each other's. Two neighbors are worked out as linked exactly when they hold a willing pair. Their badge is given the number of such pairs, and their closest pair. The ring is complete exactly when all six links of the chain hold and the two ends have no willing pair.

**A brood.** Any two ducks of a pond may court while no clutch is waiting, and a willing pair gets five ducklings. A brood is accepted exactly when it's two or three of those, for their own pond or the next along the chain. Just those ducklings arrive, in just that pond, and that season's visitors can't crowd them out. Letting a clutch go leaves none of it. Neither settling nor letting go ever acts on a different clutch, even if a second tab has played on or started a new valley. No two ducks in the ponds or the nest share an id.

**A season's end.** Whether or not a brood is kept, the season ends with a visit between each two settled neighbors, up to three in all. Every visit that's planned is received and noted, and both of its ducks live in their ponds when they court. A welcome visitor leaves one duckling in the pond that it visits, and a refused one changes no pond. Each pond then holds the five youngest of its own ducks and its newcomers, or all of them if there are fewer. The ring is judged after that. A visit that the map acts out sends its visitor to just the pond where it courts.

**The advice.** For a ring that's complete and has been won, it only says so. Otherwise it's to give up exactly when no temperament would give any pond a willing pair, and if only a change would give one, it names the least number that does. Where it says to nest, there's a willing pair, and their brood can go where it says.

**A change of temperament.** It's accepted exactly when no clutch is waiting, and no other move changes the temperament. It leaves the ponds, the season, the notebook and any win as they were, and choosing the present temperament changes nothing. Neither a change nor a refusal alters the clutch that any pair would hatch. Each courtship and visit goes by the temperament of its time, which a new entry in the notebook records.

**The notebook.** Two ducks of a pond that refuse each other or hatch a clutch are in the notebook afterward, with the season and the pond. Repeating a refusal in that season, in either order, adds nothing. No move removes or alters an entry, or changes the temperament that it's replayed by.

**History.** Its latest season has just the ponds that the valley has now, the brood that was kept, where that went, and the temperament that the season ended with. No move changes an earlier season's ponds, temperament, brood or entries in the notebook. There's a gap exactly when two or more ponds are settled, and it's the closest pair of the outermost two. A link is reported as made or broken exactly when its ponds hold a willing pair at one time and not the other, each by its own temperament.

**Families.** A duck's family comes from the notebook's entry for its hatching, and it's a founder exactly when there's no such entry. "How they parted" names an ancestor exactly when the two ducks share one, and it's the last of those to be named. Every step of a line goes from a parent to its duckling, as the notebook has them, and the line ends with the right duck.

**The finale's row.** It has living ducks of each pond in turn, and the two on either side of each link are willing. If there's any such row it finds one, and no other has fewer ponds that show two ducks.

**The whole page.** The compiler checks that a game is only saved by making a move or by the "Start over" button, and that nothing in the look back, a replay or a family can make a move. Luck comes from the saved game alone, so those can't change it either.

The proofs cover calls that return without a panic. Lining up two routines and finding a link are also proved not to panic, short of running out of stack.

## What's only tested

**Some of the rules have tests but no proof.** These are how many differences each temperament allows, heredity, the visitors' even odds, that the eldest stands in, that an id is never used again, and that a reload doesn't change your luck. So are the forecast, the number beside each duck, who flew off, and how much history adds to a save. That a family line goes all the way back, and which parent it follows, are compared with a slow model on random games. Nothing proves that the advice is good, but a player who follows it, and favors the ducks that differ most, has won on every seed that was tried.

**So is all that the page shows, and that each click makes the right move and saves it.** For all four temperaments, tests read back the ribbons, badges and goals in every season of a game, past maps, the finale's row and the marks in replays. They read the lists, the advice, the chart, the families and the season that the look back picks, and play a whole choosy game by clicks, as well as the first season above. They check which clicks put a refusal in the notebook, that the page follows a change while the past keeps its own numbers, and that "New valley" and "Change" are off when they should be. They watch the map act out all of a season's visits, with each visitor on open water. They also try reloading, a second tab and the choices that it clears, damaged saves, both older kinds of save, the keyboard, the focus after each dialog, and a phone's width.

**What a player can see is tested in Chromium alone.** Pictures come back after its GPU process is restarted, even if a season ends meanwhile. What's chosen can be read, and stands out, in its light and dark forced colors. Hearts and crosses are by their visitors and in sight on all 14 routes at 13 widths, the reminder at five sizes of window, and the focus at six. Windows' own contrast themes, enlarged text and a screen reader haven't been tried.

**The rest was checked by hand.** The sounds are only tested to play without an error, and the scenery and the ducks were judged by eye. At 1,000 seasons, the look back, a family and "How they parted" each opened in under 0.3 seconds. With a change in each of those seasons, one more change and the look back each took under 0.2.

## The rules

### What must always hold

The first three come from the brief, [SPEC.md](SPEC.md).

- Two ducks pair only when their routines differ by no more than the allowed number of added, dropped or changed moves.
- Ponds are shown as linked exactly when they hold such a pair.
- Every refusal can be replayed with the differences marked.
- A past season is shown exactly as it stood when it ended, however play goes on.
- Every step in a family line goes from a real parent to its duckling.
- Looking at history never changes the game, its notebook or its luck.
- A change of temperament moves no duck, alters no routine, and passes no season.
- A willing pair hatches the same clutch, whether or not the temperament was changed earlier in that season.

### Ducks and seasons

The ducks have no sexes, and kin may pair. A routine has four to eight moves. A duckling keeps the moves that its parents share, and takes each of the others from either one. In each clutch of five, two ducklings then slip by one move, and one slips twice. Ducks count as hatching in the order that they're named, even among the founders or within a clutch.

A refusal takes no time. It's noted once if it's repeated in a season, whichever duck is chosen first, and keeps the number that was allowed the first time. A willing pair is only noted if it nests. A season only passes with a clutch, and a clutch takes the season even if you keep none of it. There's no undo, and a reload doesn't change your luck.

A brood is two or three ducklings, who stay or go to the next pond. It never crosses between the two ends, though visitors do. A pond holds five ducks, and the eldest fly off to make room. Up to three visitors fly each season, and one that's welcome leaves a duckling, with no slips, in the pond that it visits. Visits take turns, and only ducks that still live in their ponds court. If one has just flown off to make room for an earlier visitor's duckling, the eldest in its pond stands in. The map acts out a season's visits together, except that a duck with two to make flies home between them. A visitor lands clear of the residents, who make way for it.

### Winning and losing

Only neighbors are linked, since the challenge is a chain of neighbors, and the two ends count as neighbors. One willing pair is enough. So a pond may be linked on its two sides through different ducks, even if those refuse each other.

The ring is only won at a season's end, after the visitors. A win stays won, and you can play on. If a change meets all three goals before a win, the advice says that the ring must last the season, and the two ends don't yet file past each other. The finale shows a row of living ducks who are willing across each link, with two for as few ponds as possible and one for the rest.

If no pond holds a willing pair, no season can pass, so visitors can't rescue the valley. The advice says so, and suggests the least number of differences that would give some pond a pair. If none would, the valley is lost, and it suggests a new one, which starts a new notebook and a new history. For a complete ring that has been won, though, the advice only says that it's complete, even if no pond has a pair.

### Changing the temperament

"Change" offers the four temperaments as often as you like, except while a clutch is waiting or you're looking back. A change takes effect at once, is saved, and lets go of any chosen ducks. Backing out, or confirming the present temperament, changes nothing, and the dialog closes if another tab plays on. The notebook replays each courtship by the number that it went by.

### Looking back

"Look back" shows the start, or the end of any finished season, after its visitors, and opens at the latest. No move can be made there, and leaving keeps any waiting clutch and chosen ducks. If another tab plays on, its seasons are added and the one that's shown stays. A season is shown by the number that it ended with, in the header too, and the start by the number that the valley began with. So a change only appears there once its season has ended.

It tells who nested, which ducklings settled where or that none were kept, each visit and refusal, who flew off, and any change of temperament. It also tells which links were made or broken since the season before, including the one between the two ends and any that a change made or broke.

The gap is the number of differences between the closest two ducks of the outermost settled ponds along the chain, so with one pond settled there's none. Its chart marks the number that each season allowed, the season shown, and the season that first completed the ring.

### Families

Any duck in a pond's list, the nest or a courtship has a family. That gives the season and pond of its hatching, and both parents, with its differences from each marked. A founder has none, and is called a founder.

"How they parted" names the last-hatched ancestor that a courtship's two ducks share, counting a duck as its own ancestor, and shows the line from it to each. Going back from a duck, a line follows the parent that is that ancestor or descends from it. If both do, it takes the one whose routine is closer to the duck's, and on a tie the elder. With no shared ancestor, each duck is traced to a founder, with both parents qualifying.

### Saves

A save is checked each time that it's read. It needs seven ponds of at most five ducks, routines of four to eight moves, and an id of its own for each duck in the valley. Its nest and its notebook must keep the pairing rule of their time, and the nest must be the notebook's last entry. It can't have more seasons than the notebook accounts for, and its history must replay to today's ponds. A save that fails, or can't be read, is set aside. The page says so and starts from the first valley, and at the next move the old text is copied to the storage key "valley.unread".

Older saves still open. One from before there was a history begins its look back with the ponds as saved, and says that earlier seasons weren't recorded. Of the season that had just ended, it tells only what's in the notebook, but its families are whole.

History makes a save of 100 seasons or more a fifth larger at most. At 1,000 seasons, each view of it opens within a second.

### What a player can see

When the browser has reset its graphics, every picture comes back by itself, in the look back and in dialogs too. A reset changes no game, lets go of nothing that's chosen, and doesn't start a dance over.

In high-contrast mode, whatever is chosen takes the theme's own colors for a selection, and its words and moves need a contrast of at least 4.5 to 1. Whichever button Tab or Shift+Tab reaches in the panel comes wholly into sight. A visitor's heart or cross is over it, or beside it where a signpost or a badge would be in the way on a phone. It's clear of them all at any width from 320 up.

One reminder shows at a time, for a brood that's too large or a pond that's too far, and each try announces it afresh. On a phone it lies over the advice, or at the window's edge if that's out of view, and a tap goes through all of it but its ×. It goes after five seconds, or with the clutch, and doesn't show over a dialog or the look back.

## Limits

These are known, and are meant to stay.

- Keeping a game is up to the browser. Its storage can be cleared, and a browser that's killed may forget a minute of play. If two tabs save within a few milliseconds, one move may be lost.
- Storage is full after some thousands of seasons. Play then goes on under a warning, and a reload loses what wasn't saved.
- A save that was set aside isn't offered back. One that's damaged while the page is open gets the usual warning, though the valley on screen plays on.
- A save that's edited by hand can pass the checks and still tell of a game that never happened.
- In "How they parted", Tab may skip part of a very long line, and "Back" returns to the top.

## The code

It's all in site/src, and a file's tests are beside it, under the same name.

| Where | What's there |
|-|-|
| rules/ | The game and its claims, with no vars or views. Start with valley.stet, which is the saved game, and then valley/turns.stet. |
| game.stet | The valley that's being played, and what the player has chosen in it. |
| looking_back.stet, overlay.stet | Which past season is showing, and which dialogs are open. |
| app.stet, views/ | The markup, with each view's styles beside it. |
| art/ | The drawing on the canvases. |
| helpers.tests, rules/fixtures.tests | What the tests share, such as "the short game", which wins the first valley in six seasons. |
| focus.tests, saving.tests | The tests of the focus and of damaged saves, which belong to no one view. |

The scripts in test/ drive the built site in Chromium, for what a page test can't do.

The page uses Stet's look, icons, dialogs, toasts and tooltips. It leaves out extra/diff_view, which compares text: a replay has to mark exactly the edits that the pairing rule counted, in time with the dance. It leaves out extra/data_table, since a pond is at most five buttons and the notebook is a list of sentences, and extra/zoomable, since the whole map fits a phone. It leaves out extra/tree_view, since a family shows two parents at a time with their marks and a line never branches, and widgets/range_slider, since the seasons need one thumb. Stet has no part for charts, so the gap's is plain SVG.
