# Streamer's Sound Slots

A planner for a streamer who plays on one computer and broadcasts from another. Wire your sounds
to mixer channels and cables, and see who hears each one, who hears it twice and who hears an echo.
It plays no audio and has no server. It's written in Stet, whose pages are experimental, and it has
only been tried in Chromium.

    stet run --watch    # serves the page, and needs Node 22.15 or later
    stet prove          # proves the claims
    stet test           # runs the tests, and with --scripts, those in test/ too
    stet release        # writes the site to site/dist

## Using it

1. **Wire the board.** Press a sound, channel, cable or listener to trace it, and then + or − to
   plug or unplug a wire. You can also drag from a bright socket. The bar under the board renames,
   moves, mutes and removes things, and marks a sound private. Mark a thing Hard-wired if you can't
   change what it feeds, and it gets a pin.
2. **Say what you want.** Each cell of "Who hears what" can be Wanted, Unwanted or Either way.
3. **Add a scene** for the countdown or a break, and change its mutes and wishes. The bar at the
   top chooses, renames and removes scenes, and counts each one's problems. "Hot mic" has two.
4. **Read the problems.** Point at one to light its paths. "Suggest a fix" previews wires and mutes
   on each scene's board for you to apply, and tells you if one more cable or channel would do it.
5. **Work through the setup checklist,** or copy or print it.

A tap or a click does what you aimed it at, and nothing else. One on a socket selects its thing, and
only becomes a drag once it has moved 15 pixels. If you type a name and then press something without
Enter, the name is saved as the press lifts, and the press counts.

The plan is kept in the browser. Export and Open carry it to another, and Ctrl+Z undoes a change.
Undo lasts until the tab is reloaded, or another tab changes the plan. Opening an example or a file
sets your own plan aside, and the last ten of those are at the foot of the Examples menu.

## How it reads the brief

The brief leaves these open.

- A plan has up to 8 sounds, and 16 channels and cables in all. A cable carries one mix one way,
  with a mixer channel at each end. Volume and timing aren't modeled.
- No two things can be given names that differ only in capitals, spacing or marks that don't show.
  Letters from different alphabets count as different, even where they look alike.
- The board shows a whole name where it fits, in small print if need be. Otherwise it shows the
  name's start and its end, with "…" where it's cut.
- Your own headphones are a fourth listener. "Chat" is your teammates' voices.
- A **leak** is a sound that's heard where it's unwanted, and a **silence** is one that's wanted
  and not heard. A private sound is always unwanted by the viewers and the recording.
- An **echo** is someone's own sound coming back late: team chat reaching the teammates, or your
  voice reaching your headphones over a cable. Any sound that arrives by two paths is heard
  **twice**. A path passes no channel twice, so going round a **loop** is reported as the loop.
  An echo takes a path too: a voice that only crosses a cable on its way round a loop isn't one.
- If your voice is unwanted in your headphones and echoes there, that's both an echo and a leak.
  Team chat that reaches the teammates is only an echo.
- Where a sound has more than six paths to one listener, six are shown, with a note saying so.
- A suggestion only changes wires and mutes, and causes no new problem in any scene, apart from the
  silences under Limits. Once it's applied, asking again finds nothing more to mend. So it may also
  mend a problem for just some of its listeners, which leaves the count as it was.
- A checklist step comes back unticked if its words or its computer change, and a sound check does
  if any wire that feeds its listener changes.
- The checklist puts a name in quotes if it would read as other things, as “Mic and Desktop” would.

## Scenes and mutes

- A plan has one to six scenes, which share its gear, wires and private marks. Each has its own
  name, mutes and wishes. Scenes' names follow the rules for other names, among themselves.
- A new scene is a copy of the one shown. Choosing a scene isn't an edit, so it's neither saved nor
  undone. New things start unmuted, with the usual wishes, in every scene.
- A muted sound, channel or cable keeps its wires and passes nothing. A silence that mutes cause
  shows one blocked path to each listener, and names what's muted on it.
- It's still a problem if only mutes keep a private sound from the viewers or the recording, or
  stop a loop. "Ready to go live" needs every scene to have no problem.
- A suggestion is for all the scenes. It leaves no loop and no private leak, even with every mute
  off. In a plan with one scene it may unmute things, but it unplugs instead of muting.
- The checklist gives the wiring once, and then each scene's mutes, unmutes and sound check. Those
  ticks belong to their scene, whatever it's renamed to, and a new scene has none. A sound check
  also comes back unticked if its scene's mute changes on anything that's wired to its listener.
- A plan from before there were scenes opens with its ticks, as one scene, Live, with no mutes. The
  page as it was then can't read a plan that's saved or exported now.

## Hard-wired things

- Any sound, channel or cable can be marked **Hard-wired**, for all scenes at once. It keeps its mark
  when it's moved or renamed. New things are unmarked, as is everything in examples and old plans.
- A suggestion never plugs in or unplugs a wire that leaves a hard-wired thing, even one that feeds
  nothing, and never changes a mark. It may change what feeds it, and mute or unmute it as usual. So
  in a plan with one scene, it still mutes nothing.
- When a loop or a private leak is hard-wired all the way, the page offers nothing and says why,
  since no suggestion may leave one.
- When a suggestion leaves problems, or there's none, the page names all that's hard-wired. A missing
  cable or channel is only named if it would fix everything with the marks as they are.
- A suggestion may take a sound a long way round a hard-wired thing, even to the other computer and
  back.
- Marks don't limit your own edits, and never change who hears what, the problems, the checklist or
  its ticks. Setting or clearing one is a change like any other: it's saved, it can be undone, and
  it withdraws a suggestion.
- The page as it was before these marks can read a plan that has them, but drops them.

## Limits

- As a last resort, a suggestion may silence a wanted sound to end a loop or a private leak, even
  one that a mute is holding back. It lists the silence under "Afterward". Any wiring that it finds
  with no new problem comes first, even one that takes more changes or leaves old problems.
- The search has a budget, so it can miss a fix, the shortest one, or a way to avoid a silence. It
  judges about 24,000 wirings in looking for a whole fix, and 24,000 more before it settles for a
  silence. Each problem that's left gets about 600 for each listener, or 840 if it's in several
  scenes. It goes round again until it mends nothing more. On the largest plans it holds the page up
  for a second or two, or up to about four with six scenes.
- "Untick all" isn't confirmed and can't be undone, since Undo only covers the plan. Ticking a step
  also forgets the ticks of any steps that aren't in the list just then.
- A crash of the browser can lose the last minute's changes.
- If a saved plan can't be read, the page says so and shows an example. The old text stays in the
  browser's storage, and isn't offered as a download.
- A name is saved on Enter or on leaving its field, so Escape, a reload or closing the tab drops one
  that's half typed.

## The rules, and how they're checked

The proofs hold for every plan, and cover the answers that the page works out. **How the page draws
and words those answers is only tested.** Tests open it on random plans, with any gear, scenes and
mutes, and compare the problems, paths, verdict and table that it shows with a slow model of the
rules above.

**A mute passes nothing, and hides no danger.** It's proved that nothing is said to be heard through
a mute, that a private sound that only mutes hold back is still listed, and that a muted channel on
a loop is shown on one. A silence shows a path just when mutes are all that's in the way. These
paths and loops are proved to be real, and to have a mute on them. Naming what's muted is only
tested.

**Scenes are independent.** It's proved that changing a mute or a wish in one scene changes nothing
outside it, and that every other scene keeps the same faults. That their reports stay the same in
every detail is only tested.

**A sound that reaches a listener by two paths is always flagged, with both paths shown.** It's
proved that it's listed as a problem with all of its paths, or six different ones if there are more.
It's also proved that those paths are real, and that one is never flagged as two.

**Echoes, leaks and silences are flagged.** It's proved that each is listed, and is in its cell of
the table, just when the scene has it by the definitions above. An echo's path is proved to be real,
and for your voice, to cross a cable. The order and grouping of the problems are only tested.

**Feedback loops are reported without hanging the page.** It's proved that every channel that's on
a loop is on a reported one, and that each reported loop is real and has the right sounds and
listeners. Where loops share channels, some may only be listed once you've ended the others. A sound
is proved to howl for a listener just when some loop lies between them.

It's also proved that finding the problems always ends, and can't crash, given enough stack and
memory. Its speed is only tested, on the largest tangle, with 432 wires, and on a maze of loops. The
largest plans that were tried by hand, with six scenes, each opened in under a second.

**"Ready to go live" is true.** It's proved that a plan counts as ready just when no scene has any
of those faults, and there's no loop, even a muted one or one with no sound in it. Then in every
scene each wanted sound is heard, no unwanted one is, none is heard twice, and no private one has a
path to the viewers or the recording. When there are problems, their count is only tested.

**A suggestion never sends a private sound to the viewers or the recording. It causes no new
problem, except a silence as a last resort.** The search isn't proved, so its answer is checked on
every call, and dropped if it fails. The check is proved. In any suggestion that's offered:

- Even with every mute off, there's no loop, and no private sound has any way to the viewers or the
  recording.
- The gear, the private and hard-wired marks, and the scenes' names and wishes are as they were.
- Each hard-wired thing feeds just what it did, and no listed change is to a wire that leaves one.
- In no scene does a listener have a new kind of fault with any sound, except a silence. A cell
  that says "Either way" may go either way.
- A listener only loses a wanted sound if every path that brought it shared a wire with a loop or a
  private leak, even a muted one.
- Making the listed changes gives just the wires and mutes that were checked.

**That a silence is a last resort isn't proved or checked.** The search can run out of budget before
it finds a way to keep a sound, so read "Afterward" before you apply a suggestion.

These are only tested:

- The search ends and finds fixes, the check never has to drop one, and each change is needed.
- Nothing is silenced where unplugging a few wires would do, or, in plans of the examples' size,
  where a known rewiring would.
- Once a suggestion is applied, asking again finds nothing.
- A plan with one scene is given no new mute.
- A missing cable or channel that's named would fix everything, with the marks as they are.
- A plan with nothing hard-wired gets the suggestion that it always did, or a better one.
- The page names what's hard-wired, and withdraws a suggestion when the plan changes.

**Marking something hard-wired never changes who hears what.** It's proved that it changes its own
mark and nothing else in the plan, and that each scene keeps the same faults. That the reports, the
checklist and its ticks stay the same in every detail is only tested.

**The checklist gives every wire of the plan, and no other.** That's proved of each computer's steps
before they're put into words. It's also proved that every sound has a step, and that the channels
and cables to set up are just those that have a wire. A scene's steps are proved to mute just its
mutes, and to unmute just what only other scenes mute. So no step takes off a mute that you've since
dropped from every scene. The sound checks, and gathering the steps into one list, are only tested:
a test follows the words on the page for random plans, and has to end up with the same wires and
mutes.

**Editing keeps a plan whole.** These are proved:

- A plan never has a repeated wire, or one that its gear doesn't allow.
- It has one to six scenes, which only mute things that it has.
- The + and − buttons plug in or unplug their own wire, and no other.
- Private sets its own sound's mark, and no other's.
- Adding, moving, renaming or removing something, or changing a wish, leaves the private and
  hard-wired marks of all that remains.
- A new thing is neither hard-wired nor muted.

The first two are also checked when a plan is read from a file or from storage. Which wires the gear
allows is only tested. It isn't proved that editing the gear keeps your other wires, or that editing
the gear or a wire keeps your mutes and wishes.

Everything else is only tested, including the board, names, ticks, the keyboard, saving and undo.
Taps are tested on emulated phones, but not on a real one. Printing is tested in Chromium's print
styles, but not on a printer. test/print.py checks its colors, and test/names.py checks what can be
read of the board's names. Both need Python 3.10 or later.

## The code

| In site/src | |
|-|-|
| rules/ | Plain types and functions, and all the claims. Start with gear.stet, scene.stet, promises.stet and suggestion.stet |
| state/ | The saved plan, the earlier ones, the scene shown, the selection, a name that's waiting to be saved, and the suggestion on offer |
| scene_bar.stet | The scenes' tabs, and their buttons |
| board/ | The patch board |
| panels/ | The table, the problems, the suggested fix and the checklist |

In rules/, test_rigs.tests makes the random plans, model.tests is the slow model, and follower.tests
follows a checklist. Keep the model and the spec functions apart from the code that they check.

The page uses Stet's look, data table, undo, uploads, icons, menus, tabs, toasts, tooltips and
shortcuts. It leaves out these parts:

- extra/zoomable, because the board stretches to fit, and a drag on it makes a wire.
- extra/panes, because the two halves become one scrolling column in a narrow window.
- extra/sortable, because the order of sounds and channels means nothing, and scenes stay in the
  order that they were added.
- The combobox's MultiSelect, because a channel's few possible wires are offered on the board.
- Dialogs, because any change to the plan can be undone, so none needs confirming.
