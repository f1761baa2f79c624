# The Fungus Pays the Wages

This is a game in a web page, about planning for orders that take weeks to arrive. You run a colony of leafcutter ants, seen in cutaway. They cut leaves, carry them home, chew them into the fungus garden and haul away the waste. The fungus is all that you can spend, and you win by raising eight new queens for the flight on day 140.

## How to start and play

The game is written in Stet, and needs Node 22.15 or later. Run this, and open http://127.0.0.1:8080.

    stet run --watch

1. Type 1 as the forest's number, and press "Start a new colony". The game is paused on day 0, with 120 fungus and 16 workers.
2. Press +1 on the cutters' card, and +5 on the gardeners'. The fungus drops to 67, and the cards say "1 brood, next in 21d" and "5 brood, next in 14d".
3. Press Sample under the fig. Its tag says "Sample: 0 of 3 in".
4. Press Play. On day 14 the gardeners hatch, and their card says "11 gardeners". On day 16 the page says "The fig has proved wholesome.", so it's safe to press the fig's "Open trail".

From there, order ants for whichever job is piling up, and open more trails as the colony grows. The almanac, under the picture, shows the hatchings, deaths and puddles to come. Stop growing in time to save for queens, since the last call for them is as day 112 begins. A season takes about nine minutes at the slowest speed. A forest's number fixes its weather and its bitter plants, so friends can play the same one.

The keys 1 to 5 order ants, P pauses, S changes the speed, and ? opens the help. Pinch or double-click the picture for a closer look. To see another day in the almanac, point at it, or Tab to the almanac and use the arrow keys.

## The rules

What's listed as proved holds for every colony, whatever moves are made. The rest is only tested, and so is the page that shows it all.

### Ants and fungus

These are proved:
- Every ant is paid for exactly once, founders included, so there's no upkeep. An order succeeds just when there's fungus for it and time for it to hatch. It takes the price and adds one ant, and a refused order changes nothing.
- An ant is brood for exactly its caste's delay, from the hour that it's paid for. Nothing cancels an order or moves a hatching, and time alone adds no ant.
- The fungus is never negative, and grows only by the worth of the leaves that gardeners finish. All that has grown is in hand, paid out, or eaten by mold or blight.
- Mold comes only at midnight, and eats one fungus for each load of waste beyond 12. It eats only what's in hand, and never carries over.

These are only tested:
- Each caste takes two to four weeks to hatch, and workers die of old age.
- A queen is ordered like any other ant. Nothing after the last call changes the flight, and the queens fly even if every worker is dead.

### Work

These are proved:
- An idle ant takes the most backed-up job that its size permits. Ants choose on the hour, and afterward none is idle beside work that it could do. No ant holds a job that it doesn't fit, and brood and the dead hold none.
- A backlog is the loads that wait and that no ant has set out for, so taking one shortens just that backlog, by one. Leaves on or under a plant count, and are fetched, only if its trail is open or they're for a sample.
- An ant keeps its task until it's due, and then passes its load on to the next job. If it dies before that hour, it puts the load back. A player's move touches no load.
- Every trip is timed by the puddles in the hour when its ant set out. A puddle adds 180 paces, and at least 12 hours, to each walk that passes it, and changes no other. An ant that fills in at another caste's job walks at half speed.
- Leaves come only by ripening, at their plant's rate and up to its limit. They're lost only by wilting at midnight: one for every full twelve in a pile, or just one under a rejected plant.
- Each leaf that goes into the garden, or wilts in the store, leaves one load of waste. Waste goes only when it's hauled to the dump.

These are only tested:
- Each worker fits its own job and that of the next size down, where its work also takes twice as long.
- The smallest ants choose first, and in a tie an ant keeps to its own job. The tests also fix which plant or stored leaf it takes.

### Strange plants

Two of the four strange plants are bitter. You find out which by opening a trail, or by taking a sample, and a plant gets its verdict when its first leaf is digested.

These are proved:
- A leaf is digested exactly six days after it goes into the garden. A bitter one then strikes, and costs half as much again as it grew, rounded down, however you spend. All of that counts against its plant at once.
- What the garden can't cover is blight to come, which eats new fungus as it grows. While there's any, you have nothing to spend, and no move changes it.
- A sample is free, opens no trail, and puts at most three leaves into the garden. Ants that cut or carry go for those first, the earlier sample's before the later's, and one that's lost on the way is wanted again. A sample has its verdict as soon as a leaf is digested, but ends only when its plant is opened or rejected.
- You can sample a plant just when it has never been opened or sampled, isn't said to be bitter or wholesome, and no other sample awaits its verdict.
- Only a move opens a trail, and only a rejection closes it. Foragers reject a plant in the hour that its losses reach 40, and you can give up on it sooner, as soon as it has done harm. So a rejected plant is always a bitter one that the garden has suffered from.
- A rejection is for good. The plant's leaves drop out of the cutting and carrying backlogs, and it can't be opened or sampled. Ants still finish their trips, and leaves that reach the garden still strike, so the loss can pass 40.
- Giving up rejects the plant at once. It moves no leaf or ant, and changes neither the fungus nor any other trail.
- A plant is called harmful from its first strike until it's rejected. It's called wholesome or bitter, "Must be" included, only if that follows from the leaves digested so far.
- "Open trail" is offered just while a plant has no trail, and those leaves don't show that it's bitter. The rules still let any plant be opened that isn't open or rejected, so that earlier saves replay.

These are only tested:
- Nothing gives a bitter plant away before its first leaf is digested. A leaf that goes in after day 134 begins never strikes, since the season ends first.
- Until its verdict, an opened plant says "On trial", and a sampled one counts its leaves, which the picture shows in gold with a white ring.
- Once two strange plants have proved wholesome, any other with no trail or harm says "Must be bitter", and has no button. Once two have done harm, any that's untried says "Must be wholesome". A sampled one doesn't, though the advice will name it.
- Only a tag that says "Harmful" has Give up, which works whether the clock is running or paused. The tag, picture and news are then as for any rejection, and the tag goes on counting the harm.
- Blight to come is shown beside the fungus.
- The report names both bitter plants, even those that were never tried.

### The advice and the steward

A line of advice appears under the picture. The steward is a built-in player, which sets the score to beat, and minds the nest if you skip to the flight.

These are proved:
- The advice names a plant to open only if it can be opened, and the digested leaves show that it's wholesome.
- It says that you'll soon be short of a caste only while that has an adult, and that you have none left only if there's none, hatched or not.
- Once the clock has started, it says that the colony has died out just when there's no worker, hatched or not, and too little fungus for any ant.
- It gives the last call just when day 112 begins with fungus for a queen, and never says to wait for the flight before then.

These are only tested:
- The rest of the advice is tested by examples, including which caste it names and when.
- The advice suggests samples and the steward takes them, but neither ever gives up on a plant. The steward opens only plants that it knows are wholesome, and takes no sample after day 76, when it starts to save for queens.
- The game can be won. In forests 1 to 12 the steward raises at least 14 queens, and a player who just follows the advice wins too.

### Saves and the page

It's proved that an unfinished save that can be read is offered just if it has this version's number, and is otherwise reported as being from another version. The number is checked again whenever a save is replayed.

These are only tested:
- The game is saved in the browser, and Continue brings back the same colony. If a save of this version can't be read, or the stored text isn't JSON, the title screen says that the colony is damaged. The best flight outlasts a season that can't be continued, and the game goes on if storage is full.
- Only one tab plays at a time. When it saves, any other goes back to the title screen, even from a report. A tab that was asleep does so when it next tries to save, and drops that move.
- The clock stops for the last call, and asks before it goes on if you can still afford a queen.
- For the first half second after a colony comes up, a click or tap makes no move, and doesn't skip to the flight. Keys work at once, and a held key acts once. A double click on Sample opens no trail.
- The page works at widths from 360 pixels, with the browser's font size from 16 to 24. Within those limits it never scrolls sideways, and no tag covers another or a zoom button. The text grows with the setting, and the tags go below the picture when they no longer fit in it. In a narrow tag in the picture, Sample goes above "Open trail".
- Tags in the picture hide while it's zoomed in, and show whenever all of it does.
- The picture and the cards' ants come back by themselves if the browser's graphics restart.

## Known limits

- Stet's pages are experimental, and this one has only been tried in Chromium.
- One large wheel step zooms less than small ones that add up to it.
- The tags don't learn from the report. After the flight they keep their buttons, disabled.
- The tags' text is only known to grow across the font sizes that are tested: 16, 17, 18, 20, 22 and 24.

## How it's checked

    stet prove          # proves the rules
    stet test --scripts # runs the tests, which need Chromium
    stet release        # writes the site to site/dist

The proofs take the game's tables as given: each caste's price, delay and life, which sizes fit which jobs, each plant's side and yield, where each job starts and ends, and the dry distances. They take the forest as given too, with its puddles and its two bitter plants. They don't say that the game never hangs or stops with an error. That no hour passes after the flight is checked on every call, and so are the sums and indexes that the compiler couldn't prove safe. If such a check fails, it ends that event on the page.

The tests cover what the proofs leave out:
- A slow, plain model in rules/model.tests has its own numbers, and shares no functions with the game. The two play whole seasons, and must agree every hour on every ant, pile, backlog, trail and loss.
- Each of the 9,999 forests is checked for its storms and its two bitter plants.
- rules/versions.tests has fingerprints of every forest and of 24 fixed seasons. It fails if an edit changes how they replay, and says how to raise the rules' version.
- The page's tests press its buttons and keys, read back its figures and words, and check pixels of the picture. The rest of the picture was checked by eye.

## The code

In site/src, rules/ is the whole game as plain values, with its claims. Start at colony.stet, which has the moves. hour.stet passes the time, and standing.stet works out what's known of each plant. terms.stet and loads.stet never run, and only define what the claims say. scene/ paints the canvas, panels/ has the controls and figures, game.stet has the state and the clock, and progress.stet has what the browser keeps. site/style.css lists the widths that the style sheets share.

Each .tests file is named for its subject. They set up their games with rules/games.tests, and bring up the page with helpers.tests. The scripts in test/ drive the built site in Chromium, for what a page test can't do.

The page uses Stet's look, icons, dialogs, toasts, tooltips and shortcuts, and extra/zoomable for the picture. It leaves out extra/data_table, since the report's accounts are nine fixed labels and amounts, with nothing to sort or filter.
