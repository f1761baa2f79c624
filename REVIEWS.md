# Reviews

## 2027-01-09, at 67cefc6

**No bug was found.** Two gaps that README.md names need the owner's decision.

### For the owner to decide

1. **A sampled plant that must be bitter still has the green "Open trail", the trap that the ticket asked to remove.** In forest 1, order nothing. Sample the fig and open the guava at hour 0, and sample the lemon at hour 400. By day 20 the fig and the guava are wholesome, and the cecropia says "Must be bitter". The lemon is just as surely bitter, but up to day 32 it says "Sample: … of 3 in", with "Open trail" and no warning. If it's opened as day 20 begins, it says "On trial", and has no Give up until it does harm some 13 days later. Day 60 then begins with 254 fungus and "Rejected: −192", even after giving up at the first chance. Left alone, it's 423 and "Harmful: −36". SPEC.md doesn't need that button. Should it go?
2. **A plant that's known to be bitter, but has done no harm yet, has no Give up.** The ticket asks for one, and SPEC.md rules it out. This is README.md's open question. It costs nothing for an untried plant, such as the cecropia above, but it also holds for one that's sampled or on trial. The foragers go on fetching that one while the player can only watch, as with the lemon above.

### What was tried

In Chromium, on the built site:
- The figures and tags of the ticket's six cases, which match.
- Three whole seasons of random clicks at 8×, with 19 reloads. Continue brought back the same figures each time, and each report added up.
- Double clicks or taps on Give up, on Start where "Abandon it" comes up under the finger, and on the last call's Cancel where an order lies under it. None made an unwanted move.
- Held keys, keys with modifiers, keys behind a dialog, and keys after the focused button has gone or is disabled.
- Two tabs running at once, and full storage, which the page reports. A tab of the build before Give up calls a save with a give-up damaged, but didn't save over it, and a reload offered it again.
- Fifteen odd forest numbers, and a season with over 1,000 ants, which continues in under half a second.

On the rules alone:
- All 9,999 forests. The steward raises 14 to 21 queens, and a player who follows the advice at least 10.
- 400 seasons of random orders, samples, trails and giving up. The accounts balanced every hour, only bitter plants were given up, and every save replayed to the same colony.

No browser but Chromium was tried, and touch was emulated.
