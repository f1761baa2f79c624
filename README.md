# The Fungus Pays the Wages

A game in a web page. You run a colony of leafcutter ants, seen in cutaway. Leaves are cut, carried, chewed into the fungus garden and hauled away as waste, and the fungus is the only thing that you can spend. Raise eight new queens in time for the flight on day 140.

- **Order brood** from the cards. Each size of ant costs fungus, takes two to four weeks to hatch, and dies of old age.
- **Watch the backlogs.** A job that's short of ants piles up, and the almanac shows the hatchings, deaths and puddles to come.
- **Open trails** to new plants as the colony grows. Two of the four are bitter, and you only find out days after their leaves go in.
- **Stop growing in time.** The last call for queens is at the start of day 112, and the game pauses there.

A season takes about nine minutes at the slowest speed, and is saved in the browser. A forest's number fixes its weather and its bitter plants, so friends can play the same one. Pinch or double-click the picture for a closer look. The keys 1 to 5 order ants, P pauses, S changes the speed, and ? opens the help.

It's written in Stet, whose pages are experimental, and it has only been tried in Chromium. These commands need Node 22.15 or later, and the page's tests need Chromium.

    stet run --watch    # serves it at http://127.0.0.1:8080
    stet prove          # proves the rules
    stet test           # runs the tests
    stet release        # writes the site to site/dist

## The rules, and what's proved

These hold for every colony, and every call of the rules that returns.

**Idle ants take the most backed-up job that their size permits.**
- When an idle ant chooses, it takes a job that it fits, and no other job that it fits has a longer backlog. Taking a load shortens that backlog by one, and no other.
- Ants choose on the hour, and afterward none is idle beside work that it could do.
- No ant ever holds a job that it doesn't fit, and neither brood nor the dead hold any.

**Every ant is paid for once as brood, and hatches after its stated delay.**
- The wages paid are always exactly the cost of all the ants that there have been, founders included.
- An order succeeds just when there's fungus for it and time for it to hatch. It takes the price and adds one ant, and a refused order changes nothing.
- An ant is brood for exactly its caste's delay. Passing time charges no wages, and never adds an ant, loses one or moves its hatching.
- The fungus is never negative, and all that has grown is in hand, paid out, or lost to mold or blight.

**Foragers reject a plant only after the garden has suffered from it.**
- A rejected plant is always a bitter one, whose leaves have killed some fungus. Each such loss comes at least six days after its leaf went into the garden.
- A plant is rejected in the hour that its losses reach 40, and the player can't close or reopen a trail.
- A load is never taken from a plant whose trail isn't open.

**Puddles lengthen trails.** The way from the store to a plant is longer just when its side is flooded, and no puddle shortens any walk.

## What's only tested

- Which sizes fit which jobs, how backlogs are counted, and how loads pass along the line, ripen and wilt.
- How long tasks take, including that a longer trail takes longer, and that filling in takes twice as long.
- That bitter leaves do go on to harm the garden, and how much is lost to them and to mold.
- That the game can be won. In forests 1 to 12 the built-in steward wins, and so does a player who just follows the advice.
- Saving and restoring, including a second tab, full storage and a damaged save.
- The page. Tests read back the cards, the almanac, the plants' tags and the report, and check pixels of the puddles, the leaves, the brood, the heaps and the flight. The rest of the picture was checked by eye.

## Choices that the brief left open

- A backlog is the loads that are waiting and that no ant has set out for. For cutting, that's the ripe leaves on plants with open trails.
- Each worker fits its own job and that of the next size down. In a tie it keeps to its own, and the smallest ants choose first.
- Ants that are already on their way finish their trips after a plant is rejected, and its leaves in the nest still do harm.
- Poison that finds the garden bare does no harm, so it teaches the foragers nothing.
- A queen is ordered like any other ant. There's no upkeep, and an order can't be canceled.
- Only one tab plays at a time. Any other goes back to the title screen.

## The code

In site/src, rules/ is the whole game as plain values, with its claims. scene/ paints it on the canvas, panels/ has the controls and figures, and game.stet has the state and the clock.

The page uses Stet's look, icons, dialogs, toasts and shortcuts, and extra/zoomable for the picture. It leaves out extra/data_table, since the report's accounts are nine fixed labels and amounts, with nothing to sort or filter. It leaves out tooltips too, since the figures and their meanings are on the page or in the help, where a touch screen can reach them.
