# Reviews

## 2027-01-09, of 5b8e68b

**No bug found.**

### What was tried

All of it was on the built page, in Chromium.

- **21 random games,** of 630 seasons, 282 changes of temperament and 6 wins, with reloads along the way. A separate model checked the ribbons, badges, goals, verdicts, marks, ponds, finales, every past season, and a sample of replays and shared ancestors. Nothing differed.
- **Two tabs:** a change or a new valley under an open dialog or the look back, a frozen tab, one brought back by the Back button, and a change racing a hatch. The tabs always ended up agreeing.
- **Saves:** both older kinds, one cut short, two unreadable ones in a row, and storage that's full or cleared. Also the build from before "Change" (547d579), beside this one and in its place.
- **Input:** double clicks at five window sizes, "Change" by keyboard, and screens of 320 by 568 and 667 by 320.
- **Long games,** from generated saves of 100, 1,000 and 2,500 seasons. At 1,000, a move or the look back took about 0.4 seconds at most, and the notebook 1.3. At 2,500 the notebook took 2.9.

### For the owner to decide

These are gaps that README.md mostly names already. The ones that can lose play come first.

1. **A player can't get back a save that was set aside.** Play a season, change to fussy, and open the page with the build from before "Change", as after a rollback. It says that the save couldn't be read, and its first move puts the text in "valley.unread". With today's build back, the page opens the replacement, and never mentions the valley that it could now read. Should it offer to restore it?
2. **Play goes on when storage is full, and a reload loses it.** With storage filled in season 2, a change and a whole season were accepted, and a reload went back to season 2, unchanged. The page did keep saying "Your changes couldn't be saved on this device." A full valley adds about 1.6 KB a season, so it would fill storage after some 3,000. There's no way to export a game, or to make room without starting over.
3. **A won ring with no willing pair gets no hint about "Change".** Take a fussy valley that has won, with these ponds from west to east (w is a whistle): bbbb bbww, bbbb wwww, bbbs wwww, bbss wwww, bsss wwww, ssss wwww, ssss swsw. No pond has a pair, so play can't go on, though allowing 2 would give one. The advice only says "The ring is complete." README.md allows that, but the ticket says that the advice suggests a change wherever a larger number would give a pair.
4. **A refusal that's repeated after a change replays with the earlier number.** In a choosy valley, let bbbb and bsss refuse, change to fussy, and choose them again. The panel says "3 differences, with 1 allowed", and the notebook's one entry says "with 2 allowed". The verdict and the marks are right.
5. **The warning is wrong if a save is damaged while the page is open.** In season 2, cut the stored text short from another tab. The page says "Your saved valley couldn’t be read, so this is a new one", but keeps season 2's valley, and saves it at the next move. README.md says that it starts from the first valley. Nothing is lost, and no way was found to cause it by playing.

## 2027-01-09, a second review, of 4949d38

**Three bugs, all in what the page draws.** None loses play, or gives a wrong verdict or count.

### Bugs, worst first

1. **The map goes blank when the browser resets its graphics, and stays blank.** A browser does that when its GPU process or the driver restarts.
   - *Input:* in the first valley, pair Pip and Mabel, and settle Fern, Gus and Hazel in Willow Pool. Then restart the GPU process, with the DevTools command `Browser.crashGpuProcess`. The canvas has to be accelerated, so headless Chromium was started with `--enable-gpu --use-gl=angle --use-angle=swiftshader --enable-unsafe-swiftshader --enable-gpu-rasterization --ignore-gpu-blocklist`.
   - *Right:* once the browser has restored the canvases, the map is back, with a ribbon between the two ponds. SPEC.md says that ponds are shown as linked exactly when they hold a willing pair.
   - *Seen:* the ducks swim on plain green, with no ponds, mountain or ribbons, and the portraits in the list are gone. The signposts and badges remain. The land was still blank after 30 seconds, and after another season was played. Opening "Look back" and leaving it brought it back.
2. **In high-contrast mode, whatever is chosen can't be read.**
   - *Input:* turn on forced colors, as Windows' contrast themes do (here, by emulating `forced-colors: active`). In the first valley, choose Mabel and Wren, and then open "Change".
   - *Right:* their names and routines can be read, as Pip's and Otto's can, and so can the marked temperament. The game is played by comparing routines.
   - *Seen:* in the light theme, the two names are white on pale yellow, and every whistle and splash in their rows is an empty white tile. "Choosy" and its two lines are white on pale yellow too. In the dark theme, the names are black on dark brown, and the bobs all but vanish. The courtship below the list can still be read.
3. **On a phone, the heart or cross over a visitor is hidden, on 4 of the 14 routes.**
   - *Input:* in a window of 390 by 750, play the short game (`short_game` in site/src/rules/fixtures.tests). Look at the map five or six seconds after season 4 ends, and again after season 5.
   - *Right:* a cross over Bea, whom Ivo refused, and then a heart over Rue, as the other visitors get. It's the map's one sign of how a visit went.
   - *Seen:* the Alder Tarn signpost covers 92% of the cross, and the badge between Sunset Bay and Reed Marsh covers 96% of the heart. Visits from Reed Marsh to Willow Pool (100%) and from Lily Mere to Sunrise Bay (96%) fare the same. "Last season’s visitors" does list them correctly.

### For the owner to decide

1. **Tab skips much of a long second line in "How they parted".** Breed the two ends by turns for 100 seasons, and open it from their badge at 1366 by 768. After the first line, Tab enters the second at season 62. At 200 seasons it reached 20 of that line's 92 ducks. Shift+Tab reaches the others. Nothing was skipped at 80 seasons, or at a phone's width.
2. **"Back" loses the place in a long line.** In that game, scroll halfway down, open a duck's family and go back. The lines are at the top again.
3. **"Hatch their clutch" can cover the button that has the focus.** At 1366 by 625, choose Pip and Mabel, and tab on to their families and "How they parted". The panel doesn't scroll, so only the edge of the focus ring shows.
4. **On a phone, a toast covers "Settle them".** At 390 by 664, choose a fourth duckling. Each further try adds another toast.

### What was tried

All of it was on the built page, in Chromium, where the first review hadn't looked. Apart from the above, nothing was wrong.

- **The forecast and the number beside each duck,** against a separate model, in 16 new valleys and one game of 300 seasons. Following the advice won all 16, four for each temperament, in 6 to 23 seasons.
- **The canvas:** a click and a tap on each of 35 adults and on the ducklings of every pond, and where visitors land, on all 14 routes.
- **The look back:** "Play" from start to end, with and without reduced motion, and dragging the slider. Also scrolling through lines of over 90 ducks, with each step checked against the notebook.
- **Saves:** eight that the first finished build (f36e45f) wrote, with and without a waiting clutch. Also storage that refuses all access.
- **Other things:** dark mode, a held Enter key, that sound stops with its replay, and memory over 90 rounds of opening the look back and its dialogs.
