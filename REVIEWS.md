# Reviews

## 2027-01-09, of 5b8e68b

**No bug found.**

### What was tried

All of it was on the built page, in Chromium.

- **21 random games,** of 630 seasons, 282 changes of temperament and 6 wins, with reloads along the way. A separate model checked the ribbons, badges, goals, verdicts, marks, ponds, finales, every past season, and a sample of replays and shared ancestors. Nothing differed.
- **Two tabs:** a change or a new valley under an open dialog or the look back, a frozen tab, one brought back by the Back button, and a change racing a hatch. The tabs always ended up agreeing.
- **Saves:** both older kinds, one cut short, two unreadable ones in a row, and storage that's full or cleared. Also the build from before "Change" (547d579), beside this one and in its place.
- **Input:** double clicks at five window sizes, "Change" by keyboard, and screens of 320 by 568 and 667 by 320.
- **Long games,** from generated saves of 100, 1,000 and 2,500 seasons. At 1,000, a move or the look back took about 0.4 seconds at most, and the notebook 1.3. At 2,500 the notebook took 2.9.

### For the owner to decide

These are gaps that README.md mostly names already. The ones that can lose play come first.

1. **A player can't get back a save that was set aside.** Play a season, change to fussy, and open the page with the build from before "Change", as after a rollback. It says that the save couldn't be read, and its first move puts the text in "valley.unread". With today's build back, the page opens the replacement, and never mentions the valley that it could now read. Should it offer to restore it?
2. **Play goes on when storage is full, and a reload loses it.** With storage filled in season 2, a change and a whole season were accepted, and a reload went back to season 2, unchanged. The page did keep saying "Your changes couldn't be saved on this device." A full valley adds about 1.6 KB a season, so it would fill storage after some 3,000. There's no way to export a game, or to make room without starting over.
3. **A won ring with no willing pair gets no hint about "Change".** Take a fussy valley that has won, with these ponds from west to east (w is a whistle): bbbb bbww, bbbb wwww, bbbs wwww, bbss wwww, bsss wwww, ssss wwww, ssss swsw. No pond has a pair, so play can't go on, though allowing 2 would give one. The advice only says "The ring is complete." README.md allows that, but the ticket says that the advice suggests a change wherever a larger number would give a pair.
4. **A refusal that's repeated after a change replays with the earlier number.** In a choosy valley, let bbbb and bsss refuse, change to fussy, and choose them again. The panel says "3 differences, with 1 allowed", and the notebook's one entry says "with 2 allowed". The verdict and the marks are right.
5. **The warning is wrong if a save is damaged while the page is open.** In season 2, cut the stored text short from another tab. The page says "Your saved valley couldn’t be read, so this is a new one", but keeps season 2's valley, and saves it at the next move. README.md says that it starts from the first valley. Nothing is lost, and no way was found to cause it by playing.
