# Reviews

## 2027-01-08, after the encore (23c348e)

**No bug found.**

### What I tried

All but the last of these ran on the built page in Chromium.

- The ticket's cases, and encores that are tied, cut short, skipped, run, replayed or sounded.
- 234 springs of random feeding, dragging, resurfacing and calling, with 86 welcomes and 66 ties for
  favorite. Tracks, choices, points, encores, nests and parents all matched a separate model of the
  rules, and no earlier slab changed.
- The last build without encores. Its save opens, and 20 springs give the same flocks and matches.
- A 5 MB save of 1,937 springs, played until the storage was full. A move takes a second or less,
  and the page warns once it can't save. Also a save cut short, and starting over when full.
- Two tabs running springs at once, double clicks and taps, a held Enter, a phone and dark mode.
- The pictures of 10,000 springs, in a test. No admirer lacked room or stood on a rival's patch.

### For the owner to decide

1. **Most favorites give no encore,** since it costs energy. README.md already asks about this. In
   one game of 120 springs, fed by "Feed the dancers", 144 of the 162 favorites gave none, and only
   one spring after the 24th had a step of one. Nothing before the dance warns of it. With an unfed
   BHHHH on an earth Mound, the page says "Every dancer has the energy to finish" and disables "Feed
   the dancers", with 20 berries left. He wins all eight, and is "Too tired for an encore".
2. **Going back to the old build erases every encore, without a warning.** I saved three encores,
   served the build from before them (f955001), reloaded and fed one male. Back on today's build the
   slabs had none, though a spring in the stack should never change. README.md blames an old tab
   that's still open, but that did no harm here: once today's build had loaded, the old tab's saves
   were refused, under a warning.
3. **Little is proved of how the page guards the stack.** In a copy, I made a call wipe the stack,
   made "Run 10 springs" wipe it, and let a no start over if it followed a yes. All 139 claims were
   still proved. The program as committed does none of these.

## 2027-01-08, a second look (b5382ed)

**No bug found.**

### What I tried

All of this ran on the built page in Chromium. The touches were emulated.

- Crazes, which are only tested. I opened each of 307 slabs by Tab and Enter. Their steps and crazes
  matched a separate model, and the field guide's years matched the slabs. Memory stayed small.
- About 1,300 random moves in two tabs, some made in the middle of a drag or with a row lifted. The
  males' list always matched the save, and no earlier slab changed.
- A double click or tap where another control comes under the pointer, at 12 sizes of window. It
  never set off "Run 10 springs", which takes the place of "Hatch the eggs" in a narrow one.
- Back to a cached page, a frozen tab, storage that's blocked or cleared, and quitting the browser
  during a run. Unsaved springs outlasted a second tab and Back, and were saved once there was room.
- Drags and taps by finger, pinch zoom, screens 320 pixels wide or 390 high, and forced colors.

### For the owner to decide

1. **One press too many holds a spring, which can't be undone.** "Hatch the eggs" turns into "Let
   them dance". A double click is ignored, but a third click isn't, and nor is a quick second Enter
   or Space. I called the Pogo's valley, ran springs until its pair came, and pressed Enter twice.
   Their spring was held with nobody fed or welcomed, and they were gone.
2. **A finger can't carry a male straight down.** The style sheet leaves that gesture for scrolling,
   but neither the page nor README.md says so. At 390 pixels wide, a straight drag from each place
   in the wings to the ring below it moved nobody, and nor did one from West Nook to West Ring.
   Resting the finger first doesn't help. Starting sideways works, and so does a wanderer's drag.
3. **On a phone, a tap that slips 5 pixels doesn't feed a dinosaur,** and nothing says why. At 390
   pixels wide, a slip of 3 fed him, and slips of 5 to 12 didn't. The "+" in the list took them all.
4. **A slab that's all one loop can have "no craze".** Five males who dance SBHSB give "25 steps,
   and no craze", while SBHSBH gives 100% The Cretaceous Waltz. A run counts only if it's three
   steps longer than its loop. The field guide gives the 40% rule, but not that one.
5. **A double click can go through to the ground.** One on "Cancel" in the "New flock" question laid
   sand on East Ring, in a window of 1440 by 900. On a phone, a double tap in the "Welcome" menu
   laid it on West Ring. It can be put back, if it's noticed before the dance.
6. **The link "slab 11 of your stack" doesn't open slab 11.** It goes to the stack, which still
   showed slab 3 when I had opened that one.
