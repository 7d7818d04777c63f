# The Dinosaur Dancing Ground

Keep a courtship ground where sons inherit dances and daughters inherit tastes, and watch a small
dinosaur fashion get out of hand. A male's tail has a feather for each step of his dance, so you'll
see it happen.

It's a web page written in Stet, whose pages are experimental. It has been tried only in Chromium.

    stet run --watch    # serves it at http://127.0.0.1:8080, and needs Node 22.15 or later
    stet prove          # proves the claims
    stet test           # runs the tests, which need Chromium
    stet release        # writes the site to site/dist

## How to play

1. **Feed the flock** by clicking a dinosaur. There are 20 berries each spring. A berry lets a male
   dance for longer, or earns a female another of the eight nests.
2. **Set the stage.** Drag five of the eight males onto the patches, and click a patch to lay sand,
   clay or moss, each of which makes one step easier and another harder. Point at a female to see
   whom she'll watch. The lists beside the ground let you feed and stage by keyboard too.
3. **Let them dance.** The females choose, and their eggs hatch into next spring's flock. Each walks
   to her mate, with her nests at her feet and her name in the same color as his. Or run ten springs
   at once.
4. **Dig through the stack.** Each year's ground becomes a slab that you can open and watch again.
   The field guide has 14 crazes to coax out of the flock.

The game is saved in the browser. If its storage is full, the page says so and plays on unsaved.

## The rules, and what's proved

These are proved for every flock, in site/src/rules.

- **A female chooses only among dances that she watched.** Her choice is one of the three patches in
  view of where she stands, and she scored none of them higher. Nothing out of her sight can sway
  her, and nor can steps that a male never reached.
- **A tie goes to the nearest dancer.** Of those whom she watched and scored highest, she chooses the
  one whose patch has its middle nearest to where she stands in the picture.
- **She scores by her own preferred sequences.** Each appearance of one of her two phrases earns a
  point for each step in it, and nothing else earns any.
- **A male stops when his energy runs out.** He never spends more than he has, and stops early only
  at a step that he can't pay for.
- **Each saved track matches the steps that he performed, in order.** A track is the start of the
  dance of the male who was on that patch, as far as his energy took him on that surface. Holding a
  spring adds its record to the stack, and changes no earlier one.
- The flock never eats more than the basket held, and moving males never loses or doubles one.

These are only tested.

- The figures that those rules use: each step's cost, a berry's energy and who can see which patch.
- That the dancers act out their tracks, and that the marks, slabs, lists and scores show them.
- That the picture of the matches shows each female's name, mate and nests, and that nothing of hers
  covers a head, a nest, a name or an energy bar.
- Writing the stack to the browser and reading it back, and refusing a save that breaks a rule.
- That the three whom a female watches are listed nearest first.
- Sharing out the nests, inheritance, and naming the craze.
- The pointer, the keys, two tabs at once and narrow screens.

A test runs a spring with the sound on, but nothing checks how it sounds.

## What the brief left open

- Each spring has a whole new generation, of eight males and eight females.
- A female always chooses someone. A tie goes to the nearest dancer, even if she liked none.
- Admirers gather wherever there's room around their mate, and the males in the wings walk off. A
  crowd at the Mound may spread toward the other patches, and a female may stand in front of a tail.
  Names may cross while the females are still walking.
- Appearances of a phrase may overlap, so three hops hold "hop, hop" twice.
- A male's energy has run out when he can't pay for his next step, even if a little is left.
- Both sexes carry a dance and a taste, which lets the two spread together.
- A dance has 2 to 48 steps, and a phrase 2 or 3. A male eats up to 8 berries, and a female 3.

## The code

In site/src, rules/ is the game, scene/ works out each frame, paint/ draws on canvases, and views/
has the markup. The state is beside app.stet: keeper.stet has the save, theater.stet the spring
that's playing, and hand.stet the pointer.

A saved spring is checked against the rules as it's read. So a change to the steps' costs, the
scoring or the lookouts' views would make old saves unreadable, unless it comes with a migration.
The rule for ties binds only new springs: a saved one keeps its matches, however its ties went.

The page uses Stet's look, icons, dialog, tabs and extra/sortable. It leaves these parts:

- extra/data_table, since there's no table. The order of the males is the staging, and isn't a sort.
- extra/sortable's dragging, on the canvas, where one press may turn out to feed, resurface or carry.
- Tooltips, since the things to point at are on a canvas and aren't elements.
- extra/zoomable, since dragging on the ground moves a male, and a slab is magnified to fit.
- Toasts and shortcuts, since news has a fixed place, and one button steps through a whole spring.
