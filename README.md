# Streamer's Sound Slots

This web page is a planner for a streamer who plays on one computer and broadcasts from another. You
draw where each of your sounds goes, and say who should hear it. The page shows who really does, who
hears it twice and who hears an echo. It can suggest a fix, and it writes a checklist for setting up
your real equipment. It plays no audio and has no server.

## Running it

The page is written in Stet, whose pages are experimental, and it has only been tried in Chromium.
With Stet and Node 22.15 or later, run this in the project's folder, and open the address that it
prints.

    stet run --watch

To put the page on a host, run `stet release`, which writes the site to site/dist.

## What a plan is made of

- A **sound** is something that makes audio on one of the two computers, such as your voice, the
  game or music. "Team chat" is your teammates' voices.
- A **channel** is one slot in a computer's mixer. It mixes all that's plugged into it, and passes
  the mix on.
- A **cable** carries one mix, one way, from one computer to the other.
- A **listener** is where sound ends up. There are four: you in your headphones, your teammates, the
  viewers and the recording.
- A **wire** feeds one of these into another on the same computer, and has a channel at one end or
  both. Together, the sounds, channels, cables and listeners are your **gear**.
- A **wish** says whether a listener should hear a sound. It's Wanted, Unwanted or Either way.
- A **scene** is a part of the evening, such as a break, with its own wishes and mutes.

There are also two marks. Mark a sound **Private** if the viewers and the recording must never hear
it. Mark a sound, a channel or a cable **Hard-wired** if you can't change what it feeds.

## An example: First night

1. Open the page. A first visit shows the example "First night", which is also in the Examples menu.
   The board on the left has its gear and wires. On the right, the page says "5 problems to fix":
   - Viewers and the recording hear Family call, which is private
   - Teammates hear an echo of Team chat
   - Viewers and the recording hear Voice twice
   - The recording hears Music, but shouldn't
   - You can't hear Alerts
2. Point at a problem, and its paths light up on the board.
3. Mend the last one by hand. Press Alerts on the board, and then the + beside Monitor, which plugs
   Alerts into it. The page now says "4 problems to fix".
4. Press "Suggest a fix". The page says "8 changes would fix everything", lists the wires to unplug
   and to plug in, and previews them on the board.
5. Press "Apply". The page says "Ready to go live".
6. Press "Setup checklist". It has 27 steps, from "Connect Return cable from the Streaming PC to the
   Gaming PC." to a sound check for each listener. Tick them off as you go, or copy or print them.

## Planning your own setup

1. **Add your gear.** Choose "Start from scratch" from Examples, which has some usual gear and no
   wires. The board's buttons add sounds, channels and cables. Press a thing to trace it, and the
   bar under the board lets you rename, move, mute, mark or remove it.
2. **Wire it.** With a thing selected, press + or − to plug or unplug a wire. You can also drag from
   the bright socket on its edge.
3. **Say what you want.** Press a cell of the table "Who hears what" to choose its wish.
4. **Add a scene** for the countdown or a break, as the example "Hot mic" does. The bar at the top
   chooses, renames and removes scenes, and counts each one's problems.
5. **Mend the problems and follow the checklist,** as in the example above.

## The rules

SPEC.md is the owner's short brief, and these rules settle what it leaves open.

### Problems

- A **leak** is a sound that's heard where it's unwanted, and a **silence** is one that's wanted and
  not heard. A private sound is always unwanted by the viewers and the recording, and it's a
  **private leak** if it gets to them.
- A **path** is a sound's way along the wires to a listener, and passes no channel twice. A sound
  that arrives by two paths is heard **twice**. Where there are more than six paths to one listener,
  six are shown, with a note saying so.
- A **loop** is a ring of wires that feeds a channel back into itself, so any sound in it howls.
- An **echo** is someone's own sound coming back late. That's team chat reaching the teammates, or
  your voice reaching your headphones over a cable. An echo takes a path, so a voice that only
  crosses a cable on its way round a loop is reported as the loop.
- If your voice is unwanted in your headphones and echoes there, that's both an echo and a leak.
  Team chat that reaches the teammates is only an echo.
- "Ready to go live" needs every scene to have no problem.

### Scenes, mutes and marks

- A plan has one to six scenes, which share its gear, wires and marks. Each has its own name, mutes
  and wishes. A new scene is a copy of the one shown. Choosing a scene isn't an edit, so it's
  neither saved nor undone.
- A muted sound, channel or cable keeps its wires and passes nothing. A silence that mutes cause
  shows one blocked path to each listener, and names what's muted on it.
- It's still a problem if only mutes keep a private sound from the viewers or the recording, or stop
  a loop.
- A new thing is unmuted and has the usual wishes for its kind, in every scene. It isn't hard-wired,
  and nor is anything in the examples. A thing keeps its marks when it's moved or renamed.
- A hard-wired thing has a pin on the board. The mark only limits suggestions, so it never changes
  who hears what, the problems, the checklist, its ticks or the edits that you can make.

### Suggestions

A suggestion is one set of changes for all the scenes, which you can preview in each. It's withdrawn
by any change to the plan, even to a mark.

The search for one isn't proved, so its answer is checked on every call, and dropped if it fails.
The check is proved. So these rules hold for any suggestion that's offered:

- **It never sends a private sound to the viewers or the recording,** and it leaves no loop, even
  with every mute off.
- It only changes wires and mutes. The gear, the marks, and the scenes' names and wishes stay.
- It never plugs in or unplugs a wire that leaves a hard-wired thing, even one that feeds nothing.
- In no scene does a listener have a new kind of problem with any sound, except a silence. A cell
  that says "Either way" may go either way.
- A listener only loses a wanted sound if every path that brought it shared a wire with a loop or a
  private leak, even a muted one.
- Making the listed changes gives just the wires and mutes that were checked.

These rules are only tested:

- A silence is a last resort. Any wiring that the search finds with no new problem comes first, even
  one that takes more changes or leaves old problems. The search can miss such a wiring, so read
  what the page lists under "Afterward" before you apply a suggestion.
- Each change is needed, and once they're applied, asking again finds nothing. So a suggestion may
  mend a problem for just some of its listeners, which leaves the count as it was.
- In a plan with one scene, it may unmute things, but it unplugs instead of muting.
- It may change what feeds a hard-wired thing, and mute or unmute it like any other. It may take a
  sound a long way round one, even to the other computer and back.
- When it leaves problems, or there's no suggestion, the page names all that's hard-wired. It also
  names a missing cable or channel, if adding that would let everything be fixed with the marks as
  they are.

### The checklist

- It gives the wiring once, and then each scene's mutes, unmutes and sound check. Those ticks belong
  to their scene, whatever it's renamed to, and a new scene has none.
- A step comes back unticked if its words or its computer change. A sound check also does if a wire
  that feeds its listener changes, or if its scene's mute changes on anything that's wired to that
  listener.
- It puts a name in quotes if it would read as other things, as “Mic and Desktop” would.

### Names and presses

- A name has up to 24 characters. No two things, and no two scenes, can be given names that differ
  only in capitals, spacing or characters that don't show. Letters from different alphabets count as
  different, even where they look alike.
- The board shows a whole name where it fits, in small print if need be. Otherwise it shows the
  name's start and its end, with "…" where it's cut.
- A name is saved on Enter or on leaving its field. If you leave it by pressing something, the name
  is saved as the press lifts, and the press counts.
- A tap or a click does what you aimed it at, and nothing else. One on a socket selects its thing,
  and only becomes a drag once it has moved 15 pixels.

### Saving

- Every change to the plan is saved in the browser, and Undo or Ctrl+Z takes it back. Export and
  Open carry the plan to another browser.
- Opening an example or a file sets your own plan aside, and the last ten of those are at the foot
  of the Examples menu.
- Plans and ticks that older versions of the page saved still open. A plan from before there were
  scenes opens as one scene, Live, with no mutes. One from before the Hard-wired mark has nothing
  hard-wired.

## Limits

- A plan has up to 8 sounds, and 16 channels and cables in all. Volume and timing aren't modeled.
- The search has a budget, so it can miss a fix, the shortest one, or a way to avoid a silence. It
  judges about 24,000 wirings in looking for a whole fix, and 24,000 more before it settles for a
  silence. Each problem that's left gets about 600 for each listener, or 840 if it's in several
  scenes. It goes round again until it mends nothing more.
- On the largest plans the search holds the page up for a second or two, and with six scenes it can
  take four seconds or more.
- When a loop or a private leak is hard-wired all the way, the page says so and offers nothing, even
  for other problems that could be mended.
- In a plan with one scene, the page may advise adding channels or cables where those can't help,
  and one mute would do.
- The checklist has no step to take off a mute that you've since dropped from every scene.
- Ticking a step forgets the ticks of any steps that aren't in the list just then, so one tick in
  another plan can erase all of yours.
- "Untick all" is next to Copy, isn't confirmed and can't be undone, since Undo only covers the
  plan.
- Undo only lasts until the tab is reloaded, or another tab changes the plan.
- An example that you've changed at all counts as your own plan, so trying things in ten of them
  pushes your real plan off the Examples menu, with no warning.
- If a saved plan can't be read, the page says so and shows an example. The old text stays in the
  browser's storage, and isn't offered as a download.
- If one set-aside plan is damaged, the Examples menu shows none of them, and doesn't say why.
- Escape, a reload or closing the tab drops a name that's half typed, and a crash of the browser can
  lose the last minute's changes.
- An older copy of the page may refuse a plan that's saved now, or drop its hard-wired marks.

## What's proved, and what's only tested

The proofs hold for every plan, and cover the answers that the page works out. **How the page draws
and words those answers is only tested.** Tests open it on random plans, with any gear, scenes and
mutes, and compare the problems, paths, verdict and table that it shows with a slow model of the
rules above.

**A sound that reaches a listener by two paths is always flagged, with both paths shown.** It's
proved that it's listed as a problem with all of its paths, or six different ones if there are more.
It's also proved that those paths are real, and that one is never flagged as two.

**Echoes, leaks and silences are flagged.** It's proved that each is listed, and is in its cell of
the table, just when the scene has it by the definitions above. An echo's path is proved to be real,
and for your voice, to cross a cable. The order and grouping of the problems are only tested.

**Feedback loops are reported without hanging the page.** It's proved that every channel that's on
a loop is on a reported one, and that each reported loop is real and has the right sounds and
listeners. Where loops share channels, some may only be listed once you've ended the others. A sound
is proved to howl for a listener just when some loop lies between them.

It's also proved that finding the problems always ends, and can't crash, given enough stack and
memory. Its speed is only tested, on the largest tangle, with 432 wires, and on a maze of loops.
Large plans with six scenes that were tried by hand opened in under a second, but a tangle of 316
wires in six scenes took two or three seconds for each press.

**A mute passes nothing, and hides no danger.** It's proved that nothing is said to be heard through
a mute, that a private sound that only mutes hold back is still listed, and that a muted channel on
a loop is shown on one. A silence shows a path just when mutes are all that's in the way. These
paths and loops are proved to be real, and to have a mute on them. Naming what's muted is only
tested.

**"Ready to go live" is true.** It's proved that a plan counts as ready just when no scene has any
of those problems, and there's no loop, even a muted one or one with no sound in it. Then in every
scene each wanted sound is heard, no unwanted one is, none is heard twice, and no private one has a
path to the viewers or the recording. When there are problems, their count is only tested.

**A suggestion is checked on every call.** [Suggestions](#suggestions) says which of its rules that
proves. It's only tested that the search ends and finds fixes, and that the check never has to drop
one. Tests also see that nothing is silenced where unplugging a few wires would do, or, in plans of
the examples' size, where a known rewiring would.

**Scenes are independent, and hard-wiring changes nobody's hearing.** It's proved that changing a
mute or a wish in one scene changes nothing outside it, and that every other scene keeps the same
problems for each sound and listener. It's proved that the Hard-wired switch changes its own mark
and nothing else, and that every scene keeps those problems too. That the reports stay the same in
every detail is only tested, as is that hard-wiring leaves the checklist and its ticks alone.

**The checklist gives every wire of the plan, and no other.** That's proved of each computer's steps
before they're put into words. It's also proved that every sound has a step, and that the channels
and cables to set up are just those that have a wire. A scene's steps are proved to mute just its
mutes, and to unmute just what only other scenes mute. The sound checks, and gathering the steps
into one list, are only tested: a test follows the words on the page for random plans, and has to
end up with the same wires and mutes.

**Editing keeps a plan whole.** These are proved:

- A plan never has a repeated wire, or one that its gear doesn't allow.
- It has one to six scenes, which only mute things that it has.
- The + and − buttons plug in or unplug their own wire, and no other.
- Private sets its own sound's mark, and no other's.
- Adding, moving, renaming or removing something, or changing a wish, leaves the private and
  hard-wired marks of all that remains.
- A new thing is neither hard-wired nor muted.

The first two are also checked when a plan is read from a file or from storage. Which wires the gear
allows is only tested. It isn't proved that editing the gear keeps your other wires, or that editing
the gear or a wire keeps your mutes and wishes.

Everything else is only tested, including the board, names, ticks, the keyboard, saving, undo and
the example above. Taps are tested on emulated phones, but not on a real one. Printing is tested in
Chromium's print styles, but not on a printer.

## Working on the code

    stet prove             # proves the claims, in a few minutes
    stet test              # runs the tests, some of them in Chromium
    stet test --scripts    # also runs test/print.py and test/names.py

Those two scripts check the printed colors and what can be read of the board's names, and need
Python 3.10 or later. Before a change lands, .ci/run runs all of these in full, in about a quarter
of an hour.

In the code, a plan is a `Rig`, and a sound, channel, cable or listener is a `Node`.

| In site/src | What it has |
|-|-|
| rules/ | It has plain types and functions, and all the claims. Start with gear.stet, scene.stet, promises.stet and suggestion.stet. |
| rules/search.stet | It looks for a suggestion, and says in what order its parts in rules/search/ run. |
| state/ | It keeps the saved plan, the earlier ones, the scene shown, the selection and the suggestion on offer. |
| naming.stet | It has the name fields. Read its first comment before you add a field, a button or a drag. |
| scene_bar.stet | It draws the scenes' tabs, and their buttons. |
| board/ | It draws the board, and the bar under it. |
| panels/ | It draws the table, the problems, the suggested fix and the checklist. |
| helpers.tests | It has the page tests' ways to open, work and read the page. |

In rules/, fixed_rigs.tests and drawn_rigs.tests make the tests' plans, and search.tests catches a
suggestion that changes by accident. model.tests is the slow model, and follower.tests follows a
checklist. Keep those two and the spec functions apart from the code that they check, however alike
they look.

The page uses Stet's look, data table, undo, uploads, icons, menus, tabs, toasts, tooltips and
shortcuts. It leaves out these parts:

- It doesn't use extra/zoomable, because the board stretches to fit, and a drag on it makes a wire.
- It doesn't use extra/panes, because the two halves become one scrolling column in a narrow window.
- It doesn't use extra/sortable, because the order of sounds and channels means nothing, and scenes
  stay in the order that they were added.
- It doesn't use the combobox's MultiSelect, because a channel's few possible wires are offered on
  the board.
- It has no dialogs, because any change to the plan can be undone, so none needs confirming.
