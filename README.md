# The Fungus Pays the Wages

A game in a web page. You run a colony of leafcutter ants, seen in cutaway. Leaves are cut, carried, chewed into the fungus garden and hauled away as waste, and the fungus is the only thing that you can spend. Raise eight new queens in time for the flight on day 140.

- **Order brood** from the cards. Each size of ant costs fungus, takes two to four weeks to hatch, and dies of old age.
- **Watch the backlogs.** A job that's short of ants piles up, and the almanac shows the hatchings, deaths and puddles to come.
- **Sample strange plants.** Two of the four are bitter, and you only find out days after their leaves go in. A sample risks just three leaves.
- **Open trails** to new plants as the colony grows. Blight that the garden can't cover is shown beside the fungus, and eats what grows next.
- **Give up on a harmful plant,** or the foragers will fetch it until it has cost 40. Any other trail is for good.
- **Stop growing in time.** The last call for queens is at the start of day 112, and the game pauses there. It asks before it goes on, if you can still afford one.

A season takes about nine minutes at the slowest speed, and is saved in the browser. A forest's number fixes its weather and its bitter plants, so friends can play the same one. Pinch or double-click the picture for a closer look. The keys 1 to 5 order ants, P pauses, S changes the speed, and ? opens the help. A held key acts once. To look at another day in the almanac, point at it, or Tab to the almanac and use the arrow keys.

The page works at widths from 360 pixels, with the browser's font size from 16 (Medium) to 24 (Very large). Within those limits it never scrolls sideways, and no plant's tag covers another or a zoom button. The text grows with the setting, and the tags go below the picture when they no longer fit in it.

It's written in Stet, whose pages are experimental, and it has only been tried in Chromium. These commands need Node 22.15 or later, and the page's tests need Chromium.

    stet run --watch    # serves it at http://127.0.0.1:8080
    stet prove          # proves the rules
    stet test --scripts # runs the tests, and the scripts in test/
    stet release        # writes the site to site/dist

## Samples

- A sample is free, and fetches three leaves of an untried plant. Each plant can be sampled once, and no other can be until that one has its verdict or its trail is opened. A sample can't be called off, except by giving up on its plant once it has done harm.
- Its leaves count in the backlogs, and an ant that takes up cutting or carrying goes for them first, the earlier sample's before the later's. Otherwise they're ordinary leaves, and bitter ones do their whole harm. One that wilts, or whose cutter dies, is wanted again, even after the verdict.
- The verdict comes six days after the first leaf goes into the garden. A sample never opens the trail. Opening it ends the sample, and any harm so far still counts.
- Once two strange plants have proved wholesome, any other that hasn't been opened or done harm says "Must be bitter", and has no button. If it was sampled, the sample goes on, and it says "Harmful" once it has done harm.
- Once two have done harm, any that's untried must be wholesome, and can be opened, but not sampled.
- The advice and the steward take samples, and only open plants that are known to be wholesome.
- The picture shows a sample's leaves in gold, with a white ring.

## Giving up

- A plant whose tag says "Harmful" has Give up in place of "Open trail", and no other plant has it, even one that must be bitter. It's free, works whether the clock is running or paused, and is disabled after the flight.
- The foragers reject the plant there and then, just as they do at 40, with the same tag, picture and news. Its leaves drop out of the cutting and carrying backlogs, a sample's too, and its pile rots. It can never be opened or sampled afterward.
- Giving up moves no leaf, and changes neither the fungus nor the blight to come. Ants finish their trips, and the tag goes on counting the harm of the leaves that reach the garden.
- The advice never suggests giving up, and the steward never does it.
- The page offers no trail to a plant that says "Harmful" or "Must be bitter". The rules still allow one, so that a save which opened it replays as it did.

## The rules, and what's proved

These are proved for every colony, whatever moves are made. The page that shows them is only tested.

**Idle ants take the most backed-up job that their size permits.**
- When an idle ant chooses, it takes a job that it fits, and no other job that it fits has a longer backlog. Taking a load shortens that backlog by one, and no other.
- A backlog counts every load that's waiting. But leaves on or under a plant count only if its trail is open, or they're for a sample.
- Ants choose on the hour, and afterward none is idle beside work that it could do.
- An ant keeps its task until the hour that it's due, unless it dies first.
- No ant ever holds a job that it doesn't fit, and neither brood nor the dead hold any.

**Every ant is paid for once as brood, and hatches after its stated delay.**
- The wages paid are always exactly the cost of all the ants that there have been, founders included.
- An order succeeds just when there's fungus for it and time for it to hatch. It takes the price and adds one ant of that caste, and a refused order changes nothing.
- An ant is brood for exactly its caste's delay, from the hour that it's paid for. Nothing loses an ant or moves its hatching, and passing time charges no wages and adds no ant.
- The fungus is never negative, and all that has grown is in hand, paid out, or eaten by mold or blight. It grows only by the worth of the leaves that gardeners finish.
- Mold comes only at midnight, and eats one fungus for each load of waste beyond 12, unless the fungus runs out. It eats only what's in hand, and never carries over.

**Foragers reject a plant only after the garden has suffered from it.**
- A rejected plant is always a bitter one, whose leaves have struck the garden.
- A leaf is digested exactly six days after a gardener puts it in. A bitter one then strikes, and costs half as much again as it grew, rounded down, however and whenever the player spends. All of that counts against its plant at once.
- What the garden can't cover is blight to come, which eats new fungus as it grows. While there's any, there's nothing to spend, and no move changes it.
- A plant is rejected in the hour that its losses reach 40, unless the player gave up on it sooner. That doesn't cap the loss, since leaves that are in the nest or on their way still strike.
- Only a rejection closes a trail, and it's for good. Only a move opens one. The rules let any plant be opened that isn't open or rejected, even one that's known to be bitter.
- No ant sets out to cut or carry from a plant whose trail isn't open, except for a sample, and none does once it's rejected.
- A strange plant that's bitter is never called wholesome, and only a bitter one is called harmful. A plant is called harmful as soon as one of its leaves has struck, until it's rejected.

**Giving up never loses a wholesome plant.**
- A plant can be given up just when its leaves have struck the garden and it isn't yet rejected, so it's always a bitter one. Knowing that it must be bitter isn't enough.
- It's rejected at once, and none of its leaves is left in the cutting or carrying backlog. It can never be opened or sampled afterward.
- Giving up moves no leaf or ant, and changes neither the fungus, the blight to come nor any other trail.

**A sample risks just three leaves.**
- Until a plant's trail is opened, no more than three of its leaves have gone in or are on their way, and none unless it was sampled. If a sample loses a leaf on the way, it wants another.
- A sample can be taken just when the plant is untried, isn't said to be bitter or wholesome, and no other sample awaits its verdict. It takes a move, costs nothing and opens no trail, and it ends only when its plant is opened or rejected.
- An ant that takes a load to cut or carry gets the earliest sample's leaf, if any is waiting.
- A sampled plant is shown as a sample, or as one that must be bitter, just until one of its leaves is digested or its trail is opened.

**What's said of a plant is never a guess.**
- A plant is called wholesome or bitter, "Must be" included, only if that follows from the leaves digested so far, given that two of the four strange plants are bitter.
- The advice names a plant to open only if it can be opened, and those leaves show that it's wholesome.
- "Open trail" is offered just while a plant has no trail, and those leaves don't show that it's bitter.
- The player isn't always told all that follows, since a plant that's on trial never says what it must be. That the others say so as soon as they should is only tested.

**Puddles lengthen trails.**
- Every trip is timed by the forest's puddles in the hour when its ant set out.
- A puddle adds 180 paces to each walk that passes it, which takes at least 12 hours more. It changes no other walk.
- An ant that fills in at another caste's job takes twice as long over its walks.

**Every leaf and every load of waste is accounted for, from the plant to the dump.**
- A finished load passes on to the next job, and an ant that dies puts its load back. Each leaf that goes into the garden leaves one load of waste.
- Leaves come only by ripening, at their plant's rate and up to its limit. They're lost only by wilting: each midnight, one for every full twelve in a pile, or just one under a rejected plant.
- What wilts in the store becomes waste, and waste leaves only when it's hauled to the dump.
- A player's move touches no load.

**The advice is right about dying out, and about the last call.**
- It says that you'll soon be short of a caste only while that has an adult, and that you have none left only if there's none, hatched or not. Which caste it names, and when, is only tested.
- Once the clock has started, it says that the colony has died out just when there's no worker, hatched or not, and too little fungus for any ant.
- It gives the last call just when day 112 begins with fungus for a queen, and never says to wait for the flight before then.

**Continue is offered only for a save that has this version's number.**
- An unfinished save that can be read is offered if it has that number, and is otherwise reported as being from another version. The number is checked again whenever a save is replayed.
- That the number is raised when the rules change, and that Continue brings back the same colony, are only tested.

### Where the proofs stop

- They cover what each move and each hour does to the colony, in site/src/rules, and the choice of which save to offer. No claim covers the page, so none says that a tag draws the buttons that the rules offer, or that the clock stops for the last call. Nor does any cover the rest of the advice, the steward, or writing, reading and restoring a save.
- They take the game's tables as given: each caste's price, delay and life, which sizes fit which jobs, each plant's side and yield, where each job starts and ends, and the dry distances. They take the forest as given too, with its puddles and its two bitter plants.
- They don't say that the game never hangs or stops with an error. That no hour passes after the flight is checked on every call, and so are the sums and indexes that the compiler couldn't prove safe. If a check fails, it ends that event on the page.

## What's only tested

A slow, plain model in rules/model.tests has its own numbers and shares no functions with the game. It plays whole seasons beside the colony, with the steward's moves, lopsided orders, constant sampling, giving up and generated moves, and the two must agree every hour on every ant, pile, backlog, trail and loss. That checks the rules above a second way, and with plain examples it covers:

- The tables, and the hours that an ant spends working on its load, which filling in doubles too.
- Which ant chooses first, which job wins a tie, and which plant or stored leaf an ant takes.

Other tests cover:

- That each of the 9,999 forests has storms, and two bitter plants that aren't the familiar ones.
- That nothing gives a bitter plant away before its first leaf is digested, in one pair of forests that differ in nothing else.
- That the game can be won. In forests 1 to 12 the built-in steward raises at least 14 queens and opens only plants that it knows are wholesome, and a player who just follows the advice wins too.
- Saving and restoring, including a second tab, a tab that slept, full storage, a damaged save and other versions' saves, which keep the best flight.
- That the version is raised when it should be. rules/versions.tests has a fingerprint of every forest and of eleven whole seasons, another of seven seasons with samples, and a third of six with giving up. The first two are older than giving up, and so show that seasons without it play as they did. A test fails if an edit changes any of them. Then raise `rules_version` in rules/season.stet, and add the new fingerprints.
- Slips of the hand: every button in a colony's first half second, Give up included, by click and by tap, every shortcut held down, and a double click or tap on Sample.
- Which buttons each tag has, and that the plants' tags cover neither each other nor the zoom buttons, at twelve widths from 360 pixels.
- Larger text. test/layout.mjs tries nine screens at six font sizes from 16 to 24, each in some 30 windows. No tag may cover anything, no panel may hold anything too wide for it, and the tags' text has to grow at each size.
- That the picture and the cards' ants come back by themselves if the browser's graphics restart. test/graphics_restart.mjs crashes them on each screen, and compares every canvas.
- That the tags in the picture hide while it's zoomed in, and show whenever all of it does, by the buttons, by pinches, and by wheel steps of any size in test/wheel_zoom.mjs.
- The page. Tests try the keys on every screen, read back the blight to come, the cards, the almanac, the plants' tags, the news and the report, run the clock, and check pixels of the puddles, the leaves, the samples' marks, the brood, the heaps and the flight. The rest of the picture was checked by eye.

## Choices that the brief left open

- A backlog is the loads that are waiting and that no ant has set out for. For cutting, that's the ripe leaves on plants with open trails.
- Each worker fits its own job and that of the next size down. In a tie it keeps to its own, and the smallest ants choose first.
- An ant keeps to the route that it set out on, so a puddle that comes or dries later doesn't change its trip. One that's due to finish in the hour that it dies still delivers.
- Ants that are already on their way finish their trips after a plant is rejected, and its leaves in the nest still do harm.
- The season ends at the flight, so a bitter leaf that goes in after day 134 begins never strikes.
- Nothing after the last call changes the flight, and the queens fly even if every worker is dead.
- A queen is ordered like any other ant. There's no upkeep, and an order can't be canceled.
- For the first half second after a colony comes up, a click or tap makes no order, takes no sample, opens no trail and gives up on no plant. Nor does it skip to the flight, since the steward would then make moves. Keys work at once.
- The report names both bitter plants once the season is over, even those that were never tried.
- A plant that's been opened says "On trial" until its own verdict. A sampled one never says "Must be wholesome", though the advice names it as soon as two others have done harm.
- The steward takes no sample after day 76, when it starts to save for queens.
- Where a tag in the picture is too narrow for two buttons, Sample goes above "Open trail".
- Neither samples nor giving up raised the rules' version, since every earlier save replays as it did.
- If a save of this version can't be read, or the stored text isn't JSON, the title screen says that the colony is damaged.
- Only one tab plays at a time. When it saves, any other goes back to the title screen, even from a finished season's report. A tab that the browser had put to sleep does so when it next tries to save, and the move that it was saving is dropped.

## The code

In site/src, rules/ is the whole game as plain values, with its claims. Its terms.stet and loads.stet never run, and only define what the claims say. scene/ paints it on the canvas, panels/ has the controls and figures, game.stet has the state and the clock, and progress.stet has what the browser keeps. The scripts in test/ drive the built site in Chromium, for what a page test can't do.

The page uses Stet's look, icons, dialogs, toasts, tooltips and shortcuts, and extra/zoomable for the picture. It leaves out extra/data_table, since the report's accounts are nine fixed labels and amounts, with nothing to sort or filter.
