# Reviews

## 2027-01-09, at b1aecda

**Three bugs were found,** all in how the page is drawn, and none in the rules or the saves. The two questions in the review below are still open.

### Bugs, worst first

1. **With larger text, the plants' tags cover the zoom buttons and each other.**
   - Input: set Chromium's font size to Very large (`default_font_size` 24), with a page of 1366 × 768. Start forest 1, and sample the cecropia.
   - Right: the tags "cover neither each other nor the zoom buttons", as TICKET.md requires.
   - Seen: the cecropia's "Open trail" lies over the top half of Zoom in, and hides most of its "+". A click in the middle of Zoom in opens the trail to the cecropia, which is bitter, and that's saved and can't be undone. The cecropia's and the guava's yields are printed over each other too. At 1280 × 720, five of the six yields overlap from the start of a game, and the cecropia's Give up also lies over Zoom in.
   - With that sample, the two buttons overlap at widths of about 720 to 850 and 1280 to 1490. At Large (20), they overlap by less, at about 720 to 770 and 1180 to 1240.
2. **After the browser's graphics restart, the picture stays broken until the page is reloaded.** A player can meet this when a graphics driver resets.
   - Input: run Chromium with an accelerated canvas (`--enable-gpu --use-gl=angle --use-angle=swiftshader --enable-unsafe-swiftshader --ignore-gpu-blocklist --enable-gpu-rasterization`). In a game, send it the DevTools command `Browser.crashGpuProcess`. Each canvas gets `contextlost`, and then `contextrestored`.
   - Right: the cutaway comes back, since the browser has restored its canvases and the game goes on.
   - Seen: the forest, trunks, soil, tunnels and chambers are gone, and so are the cards' portraits. At a pixel ratio of 2, what's left is also drawn at half size in the top left quarter, with the garden behind the guava's tag. Going to the title screen and back restores only the portraits. The save is unharmed.
3. **Zooming in and back out by the same amount can leave every tag hidden.** This one is minor.
   - Input: at 1366 × 768, in forest 1, open the lemon at hour 0 and pause in hour 343. Over the picture, send four Ctrl+wheel steps of −3, as a trackpad's pinch does, and then four of +3. Five of −7 and five of +7 do it too, but whole notches of 100 or 120 didn't.
   - Right: the whole picture is showing again, so the tags are back, with the lemon's Give up.
   - Seen: the picture is at its usual size, with no tags, and so no Sample, Open trail or Give up. "Show all" brings them back.

### What else was tried

All in Chromium, on the built site. Touch was emulated.
- The tags at the usual font size, at every eighth width from 360 to 1400, with a mouse and with touch. Nothing overlaps. At 320, the page scrolls sideways by 16 pixels.
- Two whole seasons at 8×. At 364 pauses, the picture's backlog counts added up to the cards', and no card's notes were cut off. Nothing threw an error, and both reports added up.
- Each caste's hatching, to the hour, and the last hour for ordering a cutter or a carrier.
- Blocked storage, which the page reports. Continue from the title screen still keeps the colony then, as it does with full storage.
- Leaving a running game and coming Back, and closing the tab straight after Give up. Neither lost anything.
- Double taps on "Skip to the flight", and what lies under the help's button, at nine sizes. Whether the news of blight covers a button, at eight. None made or hid a move.
- The shortcuts with Caps Lock, the number pad and shifted digits, and with the focus on the almanac or the picture.

## 2027-01-09, at 67cefc6

**No bug was found.** Two gaps that README.md names need the owner's decision.

### For the owner to decide

1. **A sampled plant that must be bitter still has the green "Open trail", the trap that the ticket asked to remove.** In forest 1, order nothing. Sample the fig and open the guava at hour 0, and sample the lemon at hour 400. By day 20 the fig and the guava are wholesome, and the cecropia says "Must be bitter". The lemon is just as surely bitter, but up to day 32 it says "Sample: … of 3 in", with "Open trail" and no warning. If it's opened as day 20 begins, it says "On trial", and has no Give up until it does harm some 13 days later. Day 60 then begins with 254 fungus and "Rejected: −192", even after giving up at the first chance. Left alone, it's 423 and "Harmful: −36". SPEC.md doesn't need that button. Should it go?
2. **A plant that's known to be bitter, but has done no harm yet, has no Give up.** The ticket asks for one, and SPEC.md rules it out. This is README.md's open question. It costs nothing for an untried plant, such as the cecropia above, but it also holds for one that's sampled or on trial. The foragers go on fetching that one while the player can only watch, as with the lemon above.

### What was tried

In Chromium, on the built site:
- The figures and tags of the ticket's six cases, which match.
- Three whole seasons of random clicks at 8×, with 19 reloads. Continue brought back the same figures each time, and each report added up.
- Double clicks or taps on Give up, on Start where "Abandon it" comes up under the finger, and on the last call's Cancel where an order lies under it. None made an unwanted move.
- Held keys, keys with modifiers, keys behind a dialog, and keys after the focused button has gone or is disabled.
- Two tabs running at once, and full storage, which the page reports. A tab of the build before Give up calls a save with a give-up damaged, but didn't save over it, and a reload offered it again.
- Fifteen odd forest numbers, and a season with over 1,000 ants, which continues in under half a second.

On the rules alone:
- All 9,999 forests. The steward raises 14 to 21 queens, and a player who follows the advice at least 10.
- 400 seasons of random orders, samples, trails and giving up. The accounts balanced every hour, only bitter plants were given up, and every save replayed to the same colony.

No browser but Chromium was tried, and touch was emulated.
