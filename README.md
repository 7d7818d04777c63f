# The Dinosaur Dancing Ground

Keep a courtship ground where sons inherit dances and daughters inherit tastes, and watch a small
dinosaur fashion get out of hand. A male's tail has a feather for each step of his dance, so you'll
see it happen.

It's a web page written in Stet, whose pages are experimental. It has been tried only in Chromium.

    stet run --watch    # serves it at http://127.0.0.1:8080, and needs Node 22.15 or later
    stet prove          # proves the claims
    stet test           # runs the tests, which need Chromium
    stet release        # writes the site to site/dist

## How to play

1. **Feed the flock** by clicking a dinosaur. There are 20 berries each spring. A berry lets a male
   dance for longer, or earns a female another of the eight nests.
2. **Set the stage.** Drag five of the eight males onto the patches, and click a patch to lay sand,
   clay or moss, each of which makes one step easier and another harder. Point at a female to see
   whom she'll watch. The lists beside the ground let you feed and stage by keyboard too.
3. **Bring in new blood,** if you like. Drag a white wanderer from the edge onto the animal that
   it's to replace, or use its button under the ground. Call a valley from the field guide.
4. **Let them dance.** The females choose, and their eggs hatch into next spring's flock. Each walks
   to her mate, with her nests at her feet and her name in the same color as his, and the favorite
   gives an encore. Or run ten springs at once.
5. **Dig through the stack.** Each year's ground becomes a slab that you can open and watch again.
   The field guide has 14 crazes to coax out of the flock.

The game is saved in the browser. If its storage is full, the page says so and plays on unsaved.
If the save can't be read, it's left as it is, and a wild flock is played unsaved under a warning.
The stack comes back if a later visit can read it, and "Save this flock instead" gives it up.

Tabs share one game. One that has missed another's spring or fresh start drops its next move, and
shows the new flock. "New flock" asks again if the game moved on while its question was open.

## Presses

- **A pause after the eggs.** For half a second after "Hatch the eggs" or "Back to the flock", no
  press holds a spring, by key, mouse or finger. One that begins in that time is ignored, and starts
  the half second again. So does another in the same place under the ground, whatever it lands on.
  Feeding, staging and skipping don't wait.
- **A double click takes one step** of a spring. Only the first click of a double or triple click
  can hold a spring or press "Feed the dancers".
- **Closing something.** When a click or a tap closes a dialog, a menu or a toast, the rest of its
  double or triple click does nothing, on the ground or on any button. That's each press within half
  a second and 30 pixels of the last, or that the browser counts with it. A click beside an open
  menu only closes it. Quick clicks that begin on the ground all count. A patch's list of surfaces
  is the browser's own, and the page doesn't hear the click that closes it.
- **A tap may slip.** A press on the ground is a tap if it moves no more than 10 pixels, or a 75th
  of the ground's width if that's more, unless the browser has begun to scroll.
- **Carrying.** A finger that starts on a male or a waiting wanderer carries it in any direction,
  and the page stays still. A swipe from anywhere else scrolls, as does any during a spring.
- **The link to a slab,** under the ground, goes to the stack and opens the slab that it names.

These must always hold.

- A burst of quick presses that hatches the eggs or leaves a replay never holds a spring.
- A press changes the ground only if it was aimed at the ground.

## Wanderers

- **Who comes.** In every spring but the first, a male and a female wait at the edge of the ground,
  from the valley of one of the crazes. Both carry the six steps that the field guide shows for it,
  and their phrases are its steps 1 to 3 and 2 to 4. Neither shares a name with any of the flock.
  The game's luck picks the valley, and no chore, call or reload changes this spring's pair.
- **Calling.** A call from the field guide is free. One in spring N brings that valley's pair in
  spring N+3, and is then over. One call stands at a time. Calling another valley starts the wait
  again, and a call can be canceled.
- **Welcoming.** Before the dancing, either or both can be welcomed for 4 berries each. A flock-born
  animal of the same sex steps aside and gives back its meal, and the wanderer takes its place,
  unfed. If the basket and that meal come to less than 4, nothing changes, and the page says why. A
  welcomed wanderer follows every rule of the flock, and its chicks are flock-born.
- **Sending back.** Until the dancing, a wanderer can go back to the edge. Its 4 berries and its
  meal return to the basket, and whoever stepped aside returns, unfed, to wherever it now stands.
- **The record.** A slab says who was welcomed, from which valley and instead of whom. The stack,
  the slab and its replay mark them.
- **"Run 10 springs"** keeps the welcomes and the call, and makes none. It stops early when a called
  pair arrives, before their spring is held.
- **Saves.** Calls and welcomes are saved like any other move, and "New flock" clears them. A save
  is refused if one spring's welcomes and meals exceed the basket.

These must always hold.

- Berries eaten, berries paid for welcomes and berries left total 20, and none is negative.
- Only the eight males and eight females in the flock when the dancing starts can dance, choose or
  be parents. Whoever stepped aside or was left waiting passes nothing on.
- If nobody is welcomed, a game has the flocks, tracks and matches that it had before wanderers
  came.

## The encore

- **Who gives one.** Once the females have gathered, the male whom most of them chose dances the
  first three steps of his dance again, or both if it has only two. Males who tie each give their
  own, at the same time. A wanderer can be the favorite.
- **It takes energy,** like any other steps, out of what his dance left him. He stops at the first
  step that he can't pay for, and gives none if he ran out during the dance. "Feed the dancers" and
  "Run 10 springs" feed a male for his dance alone, so a whole encore may take another berry.
- **The record.** Its marks go on from his last, on the ground and on the slab's face and edge. It
  has its own line beside the ground and under the slab, and "Watch again" shows it. A spring is the
  same whether it's watched, skipped or run.
- **It isn't judged.** It earns no points, and the slab's count of steps and its craze leave it out.

These must always hold.

- An encore changes no score, match, nest, chick or craze. The same game and chores give the flocks
  and matches that they gave before there were encores.
- A spring that's already in the stack never changes, so one from before encores has none.

## Limits

The owner has accepted these.

- The stack lasts about 2,000 springs, which fill the 5 MB that Chromium allows. Later slabs are
  played under a warning, and lost at a reload.
- A game isn't offered as a file. Closing a tab that isn't being saved loses its game without a
  question, and a tab whose save failed stays unsaved if another tab saves first.
- The keyboard has no shortcuts. "Watch again" is a Tab away for each older slab, and only the
  pointer lights up a female's phrases in the dances.
- The game is played unsaved while its save is unreadable.
- Most favorites give no encore unless they're fed for one.
- Admirers line up at the front if they find no room.
- Reading a save doesn't check a slab's ties, descent or names.

## The rules, and what's proved

These are proved for every flock. The claims are in site/src/rules, unless it says otherwise. They
cover the game's rules. That each control applies the right rule and does nothing else, and that the
page shows the result, is only tested.

- **A female chooses only among dances that she watched.** Her choice is one of the three patches in
  view of where she stands, and she scored none of them higher. Nothing out of her sight can sway
  her, and nor can steps that a male never reached.
- **A tie goes to the nearest dancer.** Of those whom she watched and scored highest, she chooses the
  one whose patch has its middle nearest to where she stands in the picture.
- **She scores by her own preferred sequences.** Each appearance of one of her two phrases earns a
  point for each step in it, and nothing else earns any.
- **A male stops when his energy runs out.** He never spends more than he has, and stops early only
  at a step that he can't pay for.
- **Each saved track matches the steps that he performed, in order.** A track is the start of the
  dance of the male who was on that patch, as far as his energy took him on that surface. Holding a
  spring adds its record to the stack, and changes no earlier one.
- **The favorites give the encores.** In a new spring, each male who won the most females gets one,
  and nobody else does. It's the first three steps of his dance, or both if it has only two, as far
  as his remaining energy pays for them. It has no steps if he ran out during the dance.
- **An encore changes no match, nest or craze.** A female chooses by the dances alone. Whatever the
  encores, she gets the same number of nests, and the slab has the same count of steps and craze.
  That the very same chicks hatch is only tested.
- **A chick's father is the male whom its mother chose.** Holding a spring hatches one son and one
  daughter from each nest, and nobody else. They find a full basket and the surfaces that were left.
- **A son's dance comes from his parents' dances,** in the way that his label says. It's his
  father's, either unchanged, or with a phrase repeated, one step changed or a short run forgotten.
  Or it's the start of his father's and the end of the one that his mother carries. Steps past the
  48th are lost. A daughter carries her father's dance unchanged.
- **A daughter's taste comes from her parents' tastes,** and so does the one that a son carries. One
  phrase is her mother's and one her father's, each with at most one step changed, added or dropped.
- **All eight nests are shared out in turn.** The best fed female goes first, then the most
  impressed, then the leftmost. Each takes one nest and another for each berry, until none are left.
  So a female never has fewer nests than one who ate less, and if none ate, each has one.
- **A chore changes only what it's for.** Giving or taking back a berry changes that animal's meal
  and nothing else, and only a full stomach or an empty basket stops a feeding. Laying a surface
  changes only that patch. Moving males never loses or doubles one, or reorders the others. The
  flock never eats more than the basket held.
- **"Feed the dancers" lets every dancer finish,** unless he's full or the basket is empty. It feeds
  nobody else, takes nothing back and gives no dancer more than his dance needs, so it doesn't feed
  for an encore. No dancer whom it feeds ends up more than a berry ahead of one who's still short.
- **Berries eaten, paid for welcomes and left total 20,** and none is negative.
- **A welcome changes only its own place.** It's refused, with nothing changed, if the basket and
  the replaced animal's meal come to less than 4 berries, or the wanderer is already in the flock.
  Nothing else refuses it. Sending a wanderer back returns its 4 berries and its meal, and whoever
  stepped aside takes its place, unfed. No other chore changes who stepped aside.
- **Only the flock takes part.** Whoever stepped aside or was left waiting doesn't dance, choose or
  have a chick. A slab records the welcomes that weren't undone, and every chick is flock-born.
- **A pair waits in every spring but the first,** and no chore or call changes the pair that's
  waiting. Their dance is their craze's loop, repeated to six steps, and their phrases are its steps
  1 to 3 and 2 to 4.
- **A call brings its pair three springs on,** and is then over. Calling another valley starts the
  wait again, and calling or canceling changes nothing but the call. Which spring a call counts from
  during a dance or a replay is only tested.
- **No two males of a flock share a name,** and nor do two females. No chick shares one with the
  pair that's waiting when it hatches.
- **Every game that this build saves reads back as the same game.** That's proved of its JSON text.
- **Only two functions write the save** (site/src/app.stet). One makes the moves, and one replaces
  an unreadable save. A chore is given only the ground, and not the stack. That the buttons for a
  call or a spring keep the earlier slabs is only tested.
- **Starting over, or replacing an unreadable save, needs a yes in a dialog** (site/src/app.stet).
  Any yes since the button was pressed counts, so the proof doesn't cover "New flock" asking again.
- **No button holds a spring unless the pause after the eggs allows it** (site/src/app.stet). When
  that pause starts and ends is only tested.
- **Holding a spring can't crash,** and nor can finding the admirers' spots (site/src/scene).

The proofs take some of Stet's library on trust, along with its experimental model of a page.

These are checked whenever a save is read, and one that breaks any is refused.

- The flock, its dances, its phrases and its meals are of the allowed sizes, and its meals and
  welcomes fit the basket. No two of its males share a name, and nor do two of its females.
- Somebody has stepped aside for each wanderer, and a call is due within three springs.
- On each slab, a male had the energy of some meal, and his track is as much of his dance as that
  paid for. A female stood at her own lookout, and chose one of the best that she could see from it.
  The dancers' meals, the females' and the welcomes came to no more than one basket. A slab doesn't
  keep what the males in the wings ate.
- A slab has an encore for each favorite and nobody else, or none at all. Each is as much as he
  could pay for.

Reading doesn't check how a slab's ties went, that one year's flock descends from the last, or that
a slab's names differ. Early saves broke ties another way, and a slab doesn't keep the genes that
were only carried. None of the three affects a later spring.

These are only tested.

- The numbers that those rules use: each step's cost, a berry's energy and who can see which patch.
- How often each change to a dance or a phrase turns up, that chicks get their places by lot, and
  that each game and each year has its own luck.
- That the dancers act out their tracks, and that the marks, slabs, lists and scores show them.
- That every admirer finds room near her mate. No spring is known in which one doesn't.
- That the picture of the matches shows each female's name, mate and nests, and that nothing of hers
  covers a head, a nest, a name or an energy bar.
- That the browser keeps the save, that saves from earlier builds open, and that a move leaves an
  unreadable save alone.
- That a move, or a yes to starting over, changes only the flock that was showing.
- That the three whom a female watches are listed nearest first.
- That a game with no welcome plays out as it did before wanderers came. Its save is compared, by
  checksum and with its encores left out, with that of the last build without them. That also tests
  that encores change no flock.
- That an encore is danced after the walk, and is drawn and listed, whether the spring is watched,
  skipped, run or replayed.
- That luck brings each valley about as often, and that a run stops for a called pair.
- That wanderers are marked on the ground, in the lists, in the stack and in a replay.
- That neither the waiting pair nor the year's plaque hides a dinosaur or a name.
- Naming the craze.
- That a burst of presses holds no spring, that a click which closes something does no more, and
  which presses tap, carry or scroll. The fingers in those tests are emulated.
- That each control does the right chore, and the pointer, the keys, two tabs and narrow screens.

A test runs a spring with the sound on, but nothing checks how it sounds.

## What the brief left open

- Each spring has a whole new generation, of eight males and eight females.
- A female always chooses someone. A tie goes to the nearest dancer, even if she liked none.
- Admirers gather wherever there's room around their mate, and the males in the wings walk off. A
  crowd at the Mound may spread toward the other patches, and a female may stand in front of a tail.
  Names may cross while the females are still walking. If there were ever no room, all eight would
  line up at the front, and only the colors of their names would show their mates.
- Appearances of a phrase may overlap, so three hops hold "hop, hop" twice.
- A male's energy has run out when he can't pay for his next step, even if a little is left.
- A favorite who ran out during the dance stays down, even if what's left would pay for its first
  step. One who finished it stays standing, however short his encore. The page says when he was too
  tired, and nobody gives one in his place.
- Admirers leave room for the steps of an encore, unless that would put one of them beside a rival.
  Then they leave room only where he ends, and he may pass behind one.
- Both sexes carry a dance and a taste, which lets the two spread together.
- A dance has 2 to 48 steps, and a phrase 2 or 3. A male eats up to 8 berries, and a female 3.
- A call that's made while a spring is being danced, or before its eggs hatch, counts from that
  spring. One that's made during a replay counts from the flock's own spring.
- A run that stops for a called pair stays on the last matches, as any run does, and says who has
  come. A run that's started in their spring holds it, and goes on.
- A male wanderer who's dropped on a patch replaces its dancer.
- Wanderers have names of their own, which are given out in turn.
- A slab doesn't keep the wings, so a replay shows a wanderer who stayed there in their first place.
- A craze is a loop of up to three steps, which counts only in a run that's at least three steps
  longer than itself. The loop that fills the most of a slab is named, if it fills 40%. Of two that
  fill the same, the one that's earlier in the field guide is named.
- Going back to a build from before encores erases every encore at its first move, without a
  warning. One from before wanderers also erases the call and every record of a welcome. The game
  still opens, but a welcomed wanderer can't then be sent back. An old tab that's merely still open
  does no harm, since its saves are refused once today's build has loaded.

## The code

In site/src, rules/ is the game, scene/ works out each frame, paint/ draws on canvases, and views/
has the markup. The state is beside app.stet: keeper.stet has the save, theater.stet the spring
that's playing, pause.stet the pause after it, hand.stet the pointer, and stray_clicks.stet the
clicks that close something.

A saved spring is checked against the rules as it's read. So a change to the steps' costs, the
scoring, the lookouts, a berry's energy, a welcome's price, a call's wait, an encore's steps or the
basket could make old saves unreadable, unless it comes with a migration. Earlier builds wrote the
three saves in site/src, so don't remake them.

The rule for ties binds only new springs: a saved one keeps its matches, however its ties went.

The page uses Stet's look, icons, dialog, menus, tabs, toasts and extra/sortable. It leaves these
parts:

- extra/data_table, since there's no table. The order of the males is the staging, and isn't a sort.
- extra/sortable's dragging, on the canvas, where one press may turn out to feed, resurface or carry.
- Tooltips, since the things to point at are on a canvas and aren't elements.
- extra/zoomable, since dragging on the ground moves a male, and a slab is magnified to fit.
- Shortcuts, which the owner doesn't want.
