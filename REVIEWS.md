# Reviews

## 2027-01-08, of 15843ba (hard-wired things)

### A bug

**With hard-wired marks, a suggestion takes a wanted sound off the stream when it needn't.**

- **Input:** open "First night", add a scene and leave it as it is, mark Family call and Return
  cable as hard-wired, and press "Suggest a fix".
- **The right answer** keeps Game on the stream and the recording, where it's wanted and heard now.
  README.md allows a new silence only "as a last resort", and the ticket says that a suggestion
  "mends what it can by other changes". The page's own six changes, and also moving Game from
  Desktop to Headset, end the private leak and cause no new problem.
- **What it did:** it offered "6 changes would leave 4 problems", with "Viewers and the recording
  can't hear Game" in both scenes. It said so under "Afterward", but README.md has told her that
  this is the price of ending the leak. Without the added scene, which is only a copy, it keeps
  Game. Applying it and asking again brings Game back too, in two changes.
- **Also seen** in "The howl" with an added scene, and Team chat, Return cable and Stream mix
  marked: it takes Team chat off the stream and the recording. With one scene, and Desktop, Capture
  card and Stream mix marked, it takes Music and Alerts out of her headphones. Each has a wiring
  that ends the loop with no new problem.

It happened in at least 11 of 2,700 examples with up to three marks, and in none of 1,422 unmarked
ones that had a loop or a private leak.

### For the owner to decide

README.md names most of these gaps. Each was tried, and could hurt a user.

1. **A hard-wired loop or private leak stops all help.** In "The howl", mark Return cable, Desktop,
   Capture card and Stream mix, and unplug Game from Desktop. There's no suggestion, not even to
   plug Game back in, though the ticket says to mend what can be mended. SPEC.md rules out a
   private leak in a suggestion, but not a loop that was already there.
2. **The search misses whole fixes on small marked plans, and points at the marks.** In "First
   night", add a scene and mark Team chat and Alerts. The suggestion leaves "You can't hear Alerts"
   and names both marks. Apply it and ask again, and everything is fixed with the same marks.
   Nothing tells her to ask twice. At least 12 of those 2,700 plans had a whole fix that was missed.
3. **With one scene, the advice can be no use where one mute would do.** In "Ready to go live", mark
   Music and Media, and make Music unwanted by the viewers. The page says "Try adding channels or
   cables", which can't help. Muting Media makes the plan ready.
4. **One tick in another plan erases all of hers, for good.** Tick all 25 steps of "Ready to go
   live", open "Start from scratch", tick one step there, and Undo. The plan is back, with no ticks.
5. **The checklist doesn't take back a mute that the plan has dropped.** In "Ready to go live", mute
   Mic, tick "Mute Mic", and apply the suggestion to unmute it. No step says to unmute it. Only the
   sound checks come back unticked.
6. **Trying things in the examples can push out her own plan, with no warning.** An example with one
   mark counts as a plan to set aside. After ten of those, hers is gone, once a reload ends Undo.
7. **The page can freeze for longer than README.md's "about four" seconds.** Of 1,500 of the largest
   plans, the two slowest took 4.9 s and 5.7 s in Chromium. Each had six scenes and three marks.

### What else was tried, with nothing wrong

- In Chromium, with real clicks, keys and a tap on a phone's screen: the ticket's seven cases, Undo
  from each kind of focus, double clicks, odd and half-typed names, damaged files, full storage, and
  another tab's change while the page was in the back-forward cache. Plans, ticks and set-aside
  plans that the two older builds had saved all opened as they were.
- The page against a separate model, on 170 random plans with 333 scenes: the problems, both paths
  of each double, the loops, the verdict, each applied suggestion and each missing cable.
- The rules alone, built as a command, on 12,000 examples with random edits and marks. No suggestion
  touched a hard wire, left a loop or a private leak, or added a fault other than a silence. A loop
  or private leak that could be unplugged always got a suggestion.

## 2027-01-08, of 4258c79 (a second look: fingers, typing and long sessions)

The code is the same as in the review above, whose findings stand. All of this was seen in the
released site, in Chromium. Phones were emulated, and window sizes are in CSS pixels.

### Two bugs

**1. On a phone, one tap on a bright socket can remove a thing, move it, or take off its private
mark.**

- **Input:** on a first visit at 412 × 915, without scrolling, tap Music's bright socket once.
- **The right answer** is that Music is selected and the plan is unchanged, as happens with a mouse,
  or with a tap on the middle of its box. She pressed nothing that edits the plan.
- **What it did:** it removed Music with its wires and wishes, and saved that, with no message. The
  verdict got better, from 5 problems to 4. Once she reloads, there's no Undo.
- **Also seen** at 390 × 664: scroll down 36 px and tap Family call's socket. It's no longer
  private, and its private leak becomes an ordinary one. Other taps muted a thing, made it private
  or hard-wired, or moved a sound to the other computer, which takes its wires.

On four sizes of phone, 66 of 360 taps on a socket in the lowest 300 px of the screen changed the
plan, and 16 of those removed something. A socket also takes the presses on about a seventh of its
box, so she needn't be aiming for it. For a test, send touches with `Input.dispatchTouchEvent`, since
`Input.synthesizeTapGesture` clicked nothing at all here.

**2. A press on Private, just after typing a name, can be lost.**

- **Input:** at 1280 × 720, or on a phone at 390 × 844, open "Start from scratch" and press Team
  chat. Type "Discord call with Mum" as its name, and without Enter, press the middle of Private.
- **The right answer** is that it's renamed and private, as it is if she presses Enter first.
  README.md says that leaving the field saves a name too.
- **What it did:** it saved the name, and left Private off. Unless she notices the switch, "Suggest
  a fix" then sends that call to the viewers, and applying it gives "Ready to go live".
- **Also seen** at 1440 × 800 in "Ready to go live": rename Mic to "Headset mic", and the press on
  "Mute in Live" or Hard-wired is lost. At 1440 × 900 in "Hot mic", rename Live to "Starting soon",
  and the press on Be right back's name is lost, so her next edits would go to the wrong scene.

It depends on the name's length and the window's width, and each example failed three times in three.

### For the owner to decide

1. **The board cuts names short, with no sign that it has.** Private sounds named "Discord call
   family" and "Discord call mods" both read "Discord call", on a phone and at 1280 px wide. She
   could wire the wrong one. The table has the whole names.
2. **"Untick all" is 6 px from Copy, and one slip loses every tick.** README.md names this gap. All
   25 ticks of "Ready to go live" went, and neither Undo nor Redo brought them back.
3. **Any edit in a second tab ends Undo in the first,** as README.md says. Remove Music in one tab
   and add a scene in another, and neither tab can bring Music back.
4. **Damaged storage leaves her no way back from the page.** A plan that can't be read is reported
   and its text is kept, but she can't download it. One damaged set-aside plan hides all of them,
   and that isn't reported. I had to damage the storage by hand to see either.

### What else was tried, with nothing wrong

- 782 random steps by mouse, keys and touch, with odd names, drags, scenes, ticks, suggestions, Undo
  and reloads. After each, the saved plan matched a separate model of the edits. At 298 of them, the
  page was also compared with a fresh load of the same storage, and showed the same.
- 1,483 unmarked plans with random gear and one to four scenes, each made from a flawless one by up
  to four edits. Every suggestion fixed everything, by a separate model, and none named a cable.
- Files with a byte order mark, deep nesting, a later version, two plans, or 200 MB of noise, and the
  same file twice. Names with control characters, through a file and back.
- Storage that's refused, two tabs editing in turn, and a tab of the older build left open, which
  couldn't overwrite the marks. A killed browser lost only its last edit, as README.md allows.
- Six scenes in the print styles, forced colors, and Ctrl+Z on Russian and Hebrew keyboards. A
  tangle of 316 wires in six scenes took two or three seconds a press, but didn't hang.
