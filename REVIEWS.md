# Reviews

## 2027-01-08, after the encore (23c348e)

**No bug found.**

### What I tried

All but the last of these ran on the built page in Chromium.

- The ticket's cases, and encores that are tied, cut short, skipped, run, replayed or sounded.
- 234 springs of random feeding, dragging, resurfacing and calling, with 86 welcomes and 66 ties for
  favorite. Tracks, choices, points, encores, nests and parents all matched a separate model of the
  rules, and no earlier slab changed.
- The last build without encores. Its save opens, and 20 springs give the same flocks and matches.
- A 5 MB save of 1,937 springs, played until the storage was full. A move takes a second or less,
  and the page warns once it can't save. Also a save cut short, and starting over when full.
- Two tabs running springs at once, double clicks and taps, a held Enter, a phone and dark mode.
- The pictures of 10,000 springs, in a test. No admirer lacked room or stood on a rival's patch.

### For the owner to decide

1. **Most favorites give no encore,** since it costs energy. README.md already asks about this. In
   one game of 120 springs, fed by "Feed the dancers", 144 of the 162 favorites gave none, and only
   one spring after the 24th had a step of one. Nothing before the dance warns of it. With an unfed
   BHHHH on an earth Mound, the page says "Every dancer has the energy to finish" and disables "Feed
   the dancers", with 20 berries left. He wins all eight, and is "Too tired for an encore".
2. **Going back to the old build erases every encore, without a warning.** I saved three encores,
   served the build from before them (f955001), reloaded and fed one male. Back on today's build the
   slabs had none, though a spring in the stack should never change. README.md blames an old tab
   that's still open, but that did no harm here: once today's build had loaded, the old tab's saves
   were refused, under a warning.
3. **Little is proved of how the page guards the stack.** In a copy, I made a call wipe the stack,
   made "Run 10 springs" wipe it, and let a no start over if it followed a yes. All 139 claims were
   still proved. The program as committed does none of these.
