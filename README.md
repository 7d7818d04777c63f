# The Dinosaur Dancing Ground

This is a game about how a fashion gets out of hand. You keep a courtship ground where feathered
dinosaurs scrape, bow and hop for mates. You decide who eats and who gets a good stage, but the
females make the matches. Sons inherit dances and daughters inherit tastes, and a male's tail has a
feather for each step of his dance, so you'll see it happen. There's no winning, but the field guide
has 14 crazes to coax out of the flock.

## Play a first spring

The game is a web page written in Stet, and has been tried only in Chromium. With Node 22.15 or
later, run this at the top of the project, and open http://127.0.0.1:8080.

    stet run --watch

Every new game has its own dances and tastes, but these steps work in all of them.

1. Click Ash, the male on the Mound, to feed him. The page says "19 berries in the basket".
2. Click the bare floor of the Mound to lay sand, which makes scrapes easier and hops harder.
3. Drag Flint from the wings, behind the Mound on the left, onto Basalt on West Ring. They swap.
4. Point at a female to see whom she'll watch, and which of their steps she'll like.
5. Press "Let them dance", and watch or press "Skip to the matches". Each female walks to her mate,
   with her nests at her feet and her name in the same color as his.
6. Press "Hatch the eggs". The plaque says "Spring 2", and a pair of white wanderers wait at the
   edge. The ground has become slab 1 of the stack below, where you can watch it again.

The lists and buttons around the ground let you feed and stage by keyboard too. You can also try
the rules without a browser. This asks who chooses East Ring's dancer in game 1, if nobody is fed.

    $ stet eval site/src/rules/game.stet 'Spring.held_on(Game(1).ground).admirers(:east_ring)'
    Spring.held_on(Game(1).ground).admirers(:east_ring) => ["Dewy", "Elm", "Fern", "Ginkgo", "Hazel"]

## The rules

A rule that's marked *(proved)* is proved for every flock, and the others are only tested.
[What's proved and what's tested](#whats-proved-and-whats-tested) says where the proofs stop.

### These must always hold

- **A female chooses only among the dances that she watched** *(proved)*. Nothing out of her sight
  can sway her, and nor can steps that a male never reached.
- **A male stops when his energy runs out** *(proved)*. He never spends more than he has, and stops
  early only at a step that he can't pay for, even if a little is left.
- **Each saved track matches the steps that he performed, in order** *(proved)*. It's the start of
  the dance of the male who was on that patch, as far as his energy took him.
- **A slab in the stack never changes.** Holding a spring adds one, and alters no other *(proved)*.
- **Berries eaten, paid for welcomes and left total 20,** and none is negative *(proved)*.
- **Only the flock takes part** *(proved)*. Whoever has stepped aside or is still waiting when the
  dancing starts doesn't dance, choose or have a chick.
- **An encore changes no score, match, nest or craze** *(proved)*, and isn't in a slab's count of
  steps.
- **The same game and chores always give the same flocks, tracks and matches.** Neither an encore
  nor a wanderer who isn't welcomed changes a chick, so a save from before them plays on as it did.
- **A burst of quick presses that hatches the eggs or leaves a replay never holds a spring.**
- **A press changes the ground only if it was aimed at the ground.**

### Before the dancing

- Each spring has a whole new flock of eight males and eight females, whose places go by lot. Five
  males have a patch each, and three wait in the wings. A dance has 2 to 48 steps.
- A male has 10 energy, and 8 more for each berry. He eats up to 8 berries, and a female up to 3.
- A step costs 2 energy. On sand a scrape costs 1 and a hop 3, on clay a bow costs 1 and a scrape 3,
  and on moss a hop costs 1 and a bow 3.
- **A chore changes only what it's for** *(proved)*. Giving or taking back a berry changes one meal,
  and only a full stomach or an empty basket stops a feeding. Laying a surface changes one patch.
  Moving males never loses or doubles one, or reorders the others. None changes who stepped aside.
- **"Feed the dancers" lets every dancer finish** *(proved)*, unless he's full or the basket is
  empty. It feeds nobody else, takes nothing back and gives no dancer more than his dance needs, so
  it doesn't feed for an encore. No dancer whom it feeds ends up more than a berry ahead of one
  who's still short.
- "Run 10 springs" feeds the dancers and holds each spring in turn, and stays on the last matches.
  It keeps your welcomes and your call, and makes none. It stops before the spring of a called pair
  and says who has come, unless it was started in that spring.

### The matches

- Every female watches the Mound. The three in the west also watch West Ring and West Nook, the two
  in the middle both rings, and the three in the east East Ring and East Nook. Her three are listed
  nearest first.
- **She scores by her own two phrases** *(proved)*, which have 2 or 3 steps each. Each appearance of
  one earns a point for each step in it, and three hops hold "hop, hop" twice.
- **She takes the dancer with the most points** *(proved)*, even if she liked none. A tie goes to
  the one whose patch has its middle nearest to her in the picture.
- **The favorites give an encore** *(proved)*. They're the males who won the most females, and
  nobody gives one in their place. Each dances his first three steps again, or both if he has only
  two, as far as his remaining energy pays for them. One who ran out during the dance gives none.
- Encores come once the females have gathered, and all at the same time. Their marks go on from the
  dance's, on the ground and the slab. Each has its own line in the lists, which says if he was too
  tired. A favorite who finished his dance stays standing, however short his encore.
- The males in the wings walk off, and admirers gather wherever there's room around their mate. They
  leave room for the steps of an encore, unless that would put one of them beside a rival. A crowd
  at the Mound may spread toward the other patches, and a female may stand in front of a tail.
- A spring is the same whether it's watched, skipped, run or replayed.

### The chicks

- **All eight nests are shared out in turn** *(proved)*. The best fed female goes first, then the
  most impressed, then the leftmost. Each takes one nest and another for each berry, until none are
  left. So a female never has fewer than one who ate less, and if none ate, each has one.
- **Each nest hatches a son and a daughter** *(proved)*, whose father is the male that their mother
  chose. They're all flock-born, and find a full basket and the surfaces that were left.
- **A son's dance comes from his parents', as his label says** *(proved)*. It's his father's, either
  unchanged, or with a phrase repeated, one step changed or a short run forgotten. Or it's the start
  of his father's and the end of the one that his mother carries. Steps past the 48th are lost.
- **Both sexes carry a dance and a taste** *(proved)*. A daughter carries her father's dance
  unchanged. Every chick gets one phrase from each parent, with at most one step changed, added or
  dropped.
- **No two males of a flock share a name** *(proved)*, and nor do two females. No chick shares one
  with the pair that's waiting when it hatches.

### Crazes

- A craze is a loop of up to three steps, wherever in the loop a dancer starts. It counts only in a
  run that's at least three steps longer than itself. So HHHH, four hops, counts toward The Pogo and
  BHBHB toward The Seesaw, while HHH and BHBH count toward nothing.
- A slab is named for the loop that fills the most of its steps, if that's at least 40%. Of two that
  fill the same, the one that's earlier in the field guide is named, and only that one is seen.
  Tracks of HHHH, HHHH, SSSS, SSSS and SB give "18 steps, 44% of them The Trench."
- The plaque goes by the average length of the five dances, finished or not. They're modest at
  first, showy from 8 steps, extravagant from 14, ridiculous from 22 and completely out of hand
  from 32.

### Wanderers

- **A pair waits in every spring but the first** *(proved)*, and no chore or call changes that pair.
  They come from the valley of a craze, and carry its loop repeated to six steps. Their phrases are
  its steps 1 to 3 and 2 to 4.
- **A call brings its valley's pair three springs on** *(proved)*, and is then over. It's free, and
  can be canceled. One call stands at a time, and calling another valley starts the wait again.
- Without a call, the game's luck picks the valley, and a reload doesn't change it. Wanderers have
  names of their own, which are given out in turn.
- You call from the field guide. Until a spring's eggs hatch, a call counts from that spring, and
  during a replay it counts from the flock's own.
- **A welcome costs 4 berries, and changes only its own place** *(proved)*. An animal of the same
  sex steps aside and gives back its meal, and the wanderer takes its place, unfed. It's refused,
  with nothing changed, only if the basket and that meal come to less than 4, or the wanderer is
  already in the flock.
- **Sending a wanderer back returns its 4 berries and its meal** *(proved)*. Whoever stepped aside
  returns, unfed, to wherever it now stands. A slab records the welcomes that weren't undone, each
  with its valley and who stepped aside.
- Until the dancing, you can welcome either or both, by a button or by dragging one onto an animal
  or a dancer's patch. The page says why if it's refused. A welcomed wanderer follows every rule of
  the flock, and is marked in the stack, on its slab and in its replay. A slab doesn't keep the
  wings, so a replay shows one who stayed there in their first place.

### Presses

- For half a second after "Hatch the eggs" or "Back to the flock", no key, mouse or finger holds a
  spring. A press that tries starts the half second again, as does any within 50 pixels of the last
  on the bar under the ground. Feeding, staging and skipping don't wait.
- Only the first click of a double or triple click can hold a spring or press "Feed the dancers".
  A spring's later steps, and a call's button, ignore just the second.
- When a click or a tap closes a dialog, a menu or a toast, the rest of its double or triple click
  does nothing. That's each press within half a second and 30 pixels of the last, or that the
  browser counts with it. A click beside an open menu only closes it. A patch's list of surfaces is
  the browser's own, and the page doesn't hear the click that closes it.
- A press on the ground is a tap if it moves no more than 10 pixels, or a 75th of the ground's width
  if that's more, unless the browser has begun to scroll. Quick clicks that begin there all count,
  and a right click does nothing.
- A finger that starts on a male or a waiting wanderer carries it in any direction, and the page
  stays still. A swipe from anywhere else scrolls, as does any during a spring.
- The link to a slab, under the ground, goes to the stack and opens the slab that it names.

### The save

- Every move is saved in the browser. If its storage is full, the page says so and plays on unsaved.
- **Every game that this build saves reads back as the same game** *(proved)*.
- **Starting over, or replacing an unreadable save, needs a yes in a dialog** *(proved)*.
- Tabs share one game. One that has missed another's spring or fresh start drops its next move, and
  shows the new flock. "New flock" asks again if the game moved on while its question was open.
- A save that can't be read is left as it is, and a wild flock is played unsaved under a warning.
  The stack comes back if a later visit can read it, and "Save this flock instead" gives it up.
- A save is checked whenever it's read, and refused if it breaks the rules above for sizes, the
  basket, the flock's names, stepping aside or a call's wait. So is one with a slab whose energies,
  tracks, lookouts, choices or encores couldn't have happened.
- Saves from earlier builds open. Their slabs keep their matches, though early ones broke ties
  another way, and a spring from before encores has none.
- Going back to a build from before encores erases every encore at its first move, with no warning.
  One from before wanderers also erases the call and every record of a welcome. The game still
  opens, but a welcomed wanderer can't then be sent back. An old tab that's just been left open
  loses no encore, since its saves are refused once today's build has loaded.

## What's proved and what's tested

The proofs of the marked rules are claims in site/src/rules, except that the dialogs' are in
site/src/app.stet. They take some of Stet's library on trust, along with its experimental model of
a page. Three more things are proved.

- Holding a spring can't crash, and nor can finding the admirers' spots.
- Only two functions write the save: one makes the moves, and one replaces an unreadable save.
- No button holds a spring without asking whether the pause after the eggs is over.

The proofs stop short of these, which are only tested.

- Each control applies the right rule and does nothing else, and the page shows the result. That
  includes the buttons for a call or a spring keeping the earlier slabs. A chore can't reach those,
  since it's given only the ground.
- The browser keeps the save. Reading back is proved only of its JSON text.
- "New flock" asks again. To the proof, any yes since the button was pressed is enough.
- The numbers that the proved rules use are right: each step's cost, a berry's energy and who can
  see which patch. Each game and each year has its own luck, in which every valley, and every change
  to a dance or a phrase, turns up as often as it should.
- Every admirer finds room, and nothing of hers covers a head, a nest, a name or an energy bar once
  she has stopped walking. Neither the waiting pair nor the plaque hides a dinosaur or a name.

The fingers in the tests are emulated. A test runs a spring with the sound on, but nothing checks
how it sounds.

## Limits

The owner has accepted these.

- The stack lasts about 2,000 springs, which fill the 5 MB that Chromium allows. Later slabs are
  played under a warning, and lost at a reload.
- A game isn't offered as a file. Closing a tab that isn't being saved loses its game without a
  question, and a tab whose save failed stays unsaved if another tab saves first.
- The keyboard has no shortcuts. "Watch again" is a Tab away for each older slab, and only the
  pointer lights up a female's phrases in the dances.
- The game is played unsaved while its save is unreadable.
- Most favorites give no encore unless they're fed for one.
- If the admirers ever found no room, all eight would line up at the front, and only the colors of
  their names would show their mates. No such spring is known.
- Reading a save doesn't check a slab's ties, descent or names. None affects a later spring.

## The code

    stet prove      # proves the claims
    stet test       # runs the tests, which need Chromium
    stet release    # writes the site to site/dist

In site/src, rules/ is the game, scene/ works out each frame, paint/ draws on canvases, and views/
has the markup. The state is beside app.stet: keeper.stet has the save, theater.stet the spring
that's playing, history.stet the open slab and hand.stet the pointer. pause.stet and
stray_clicks.stet guard against a press too many, and repeats.stet says what counts as one. Tests
sit beside what they test, and share the helpers in pages.tests and rules/helpers.tests.

Since a save is checked against the rules, a change to the steps' costs, the scoring, the lookouts,
a berry's energy, a welcome's price, a call's wait, an encore's steps or the basket could make old
saves unreadable, unless it comes with a migration. Earlier builds wrote the three saves in
site/src, so don't remake them. A spec function, or a test's own sizes and colors, may look like a
copy of the code that it checks. They're kept apart so that one slip can't change both.

The page uses Stet's look, icons, dialog, menus, tabs, toasts and extra/sortable. It leaves these
parts:

- extra/data_table, since there's no table. The order of the males is the staging, and isn't a sort.
- extra/sortable's dragging, on the canvas, where one press may turn out to feed, resurface or carry.
- Tooltips, since the things to point at are on a canvas and aren't elements.
- extra/zoomable, since dragging on the ground moves a male, and a slab is magnified to fit.
- Shortcuts, which the owner doesn't want.
