# Reviews

## 2027-01-08, of 15843ba (hard-wired things)

### A bug

**With hard-wired marks, a suggestion takes a wanted sound off the stream when it needn't.**

- **Input:** open "First night", add a scene and leave it as it is, mark Family call and Return
  cable as hard-wired, and press "Suggest a fix".
- **The right answer** keeps Game on the stream and the recording, where it's wanted and heard now.
  README.md allows a new silence only "as a last resort", and the ticket says that a suggestion
  "mends what it can by other changes". The page's own six changes, and also moving Game from
  Desktop to Headset, end the private leak and cause no new problem.
- **What it did:** it offered "6 changes would leave 4 problems", with "Viewers and the recording
  can't hear Game" in both scenes. It said so under "Afterward", but README.md has told her that
  this is the price of ending the leak. Without the added scene, which is only a copy, it keeps
  Game. Applying it and asking again brings Game back too, in two changes.
- **Also seen** in "The howl" with an added scene, and Team chat, Return cable and Stream mix
  marked: it takes Team chat off the stream and the recording. With one scene, and Desktop, Capture
  card and Stream mix marked, it takes Music and Alerts out of her headphones. Each has a wiring
  that ends the loop with no new problem.

It happened in at least 11 of 2,700 examples with up to three marks, and in none of 1,422 unmarked
ones that had a loop or a private leak.

### For the owner to decide

README.md names most of these gaps. Each was tried, and could hurt a user.

1. **A hard-wired loop or private leak stops all help.** In "The howl", mark Return cable, Desktop,
   Capture card and Stream mix, and unplug Game from Desktop. There's no suggestion, not even to
   plug Game back in, though the ticket says to mend what can be mended. SPEC.md rules out a
   private leak in a suggestion, but not a loop that was already there.
2. **The search misses whole fixes on small marked plans, and points at the marks.** In "First
   night", add a scene and mark Team chat and Alerts. The suggestion leaves "You can't hear Alerts"
   and names both marks. Apply it and ask again, and everything is fixed with the same marks.
   Nothing tells her to ask twice. At least 12 of those 2,700 plans had a whole fix that was missed.
3. **With one scene, the advice can be no use where one mute would do.** In "Ready to go live", mark
   Music and Media, and make Music unwanted by the viewers. The page says "Try adding channels or
   cables", which can't help. Muting Media makes the plan ready.
4. **One tick in another plan erases all of hers, for good.** Tick all 25 steps of "Ready to go
   live", open "Start from scratch", tick one step there, and Undo. The plan is back, with no ticks.
5. **The checklist doesn't take back a mute that the plan has dropped.** In "Ready to go live", mute
   Mic, tick "Mute Mic", and apply the suggestion to unmute it. No step says to unmute it. Only the
   sound checks come back unticked.
6. **Trying things in the examples can push out her own plan, with no warning.** An example with one
   mark counts as a plan to set aside. After ten of those, hers is gone, once a reload ends Undo.
7. **The page can freeze for longer than README.md's "about four" seconds.** Of 1,500 of the largest
   plans, the two slowest took 4.9 s and 5.7 s in Chromium. Each had six scenes and three marks.

### What else was tried, with nothing wrong

- In Chromium, with real clicks, keys and a tap on a phone's screen: the ticket's seven cases, Undo
  from each kind of focus, double clicks, odd and half-typed names, damaged files, full storage, and
  another tab's change while the page was in the back-forward cache. Plans, ticks and set-aside
  plans that the two older builds had saved all opened as they were.
- The page against a separate model, on 170 random plans with 333 scenes: the problems, both paths
  of each double, the loops, the verdict, each applied suggestion and each missing cable.
- The rules alone, built as a command, on 12,000 examples with random edits and marks. No suggestion
  touched a hard wire, left a loop or a private leak, or added a fault other than a silence. A loop
  or private leak that could be unplugged always got a suggestion.
