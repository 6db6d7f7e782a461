# Ducks Around the Mountain

A small game about how one species can become two. Invented ducks inherit a courtship routine of bobs, whistles and splashes. Spread them from Home Pond around both sides of a mountain, until all seven ponds form a chain of willing neighbors whose two ends swim past each other as strangers.

Each season:

1. Open a pond, choose two ducks and watch them court. If they're willing, hatch their clutch.
2. Choose two or three of the five ducklings, and settle them there or in the next pond.
3. Visitors fly between neighboring ponds, and blend the families again.

The notebook replays any courtship, and the badge between two ponds plays their closest pair. "New valley" offers ducks that allow from one to four differences. The game is saved in the browser.

It's written in Stet, whose web pages are experimental, and has only been tried in Chromium.

    stet run --watch    # serves it, with Node 22.15 or later
    stet test           # runs the tests, which need Chromium
    stet prove          # proves the claims
    stet release        # writes the site to site/dist

## The rules

From [SPEC.md](SPEC.md):

- Two ducks pair only when their routines differ by no more than the allowed number of added, dropped or changed moves.
- Ponds are shown as linked exactly when they hold such a pair.
- Every refusal can be replayed with the differences marked.

Where the brief is silent, this page decides:

- Links are only between neighbors, and the two ends count as neighbors. One willing pair is enough, so a pond may be linked on its two sides through different ducks.
- The ducks have no sexes, and kin may pair. A routine has four to eight moves.
- A duckling keeps the moves that its parents share, and takes each of the others from either one. In each clutch, two ducklings then slip by one move, and one slips twice.
- A pond holds five ducks, and the eldest fly off to make room. A brood never crosses between the two ends, though visitors do.
- Up to three visitors fly each season. One that's welcome leaves a duckling, with no slips, in the pond that it visits.
- Visits take turns, and only ducks that still live in their ponds court. If one has just flown off to make room for an earlier visitor's duckling, the eldest in its pond stands in.
- A refusal takes no time, and is noted once if it's repeated in a season, whichever duck is chosen first. A clutch takes the season even if you keep none of it. There's no undo, and a reload doesn't change your luck.
- The ring is judged after the visitors, and you can play on once it's complete. If no pond holds a willing pair, the page says so, and suggests a new valley. That also starts a new notebook.

## What's proved

- The count of differences is the least that any lining up of two routines can give. It's the same whichever duck asks.
- The lining up that a replay is given spells out both routines, and marks just the beats where they differ. Two ducks are willing exactly when there are no more marks than are allowed.
- A nest always has willing parents, and a courtship in the notebook has ducklings exactly if its pair was willing. A refused visitor changes no pond.
- When two ducks of a pond court, or a visitor is received, that pair is in the notebook afterward. Courting, settling and letting a clutch go never remove or alter an entry.
- A link is worked out as linked exactly when the two ponds hold a willing pair, and the pair that it gives is their closest.
- The ring is complete exactly when all six links of the chain hold and the two ends have no willing pair.
- No pond has more than five ducks, and taking in newcomers never leaves one with fewer than it had.

Some of these proofs cover only calls that return without a panic.

## What's only tested

- What the page shows: the ribbons on the canvas, the counts, the lists, the marks in a replay, and a whole game played by clicks. Also reloading, a second tab, a damaged save and a phone's width.
- How many differences each kind of duck allows, and which ponds are neighbors.
- Heredity, who visits whom, how large a brood may be and where it ends up.
- The forecast and the advice. A player who follows the advice, and favors the ducks that differ most, has completed the ring on every seed that was tried.

The sounds are only tested to play without an error. How the scenery and the ducks look was checked by eye.

## The code

In site/src, rules/ has the game and its claims, with no vars or views. game.stet has the state, art/ draws on the canvases, and views/ has the markup.

It uses Stet's look, icons, dialogs, toasts and tooltips. It leaves out extra/diff_view, which compares text: a replay has to mark exactly the edits that the pairing rule counted, in time with the dance. It leaves out extra/data_table, since a pond is at most five buttons and the notebook is a list of sentences, and extra/zoomable, since the whole map fits a phone.
