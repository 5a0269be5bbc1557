# Streamer's Sound Slots

A planner for a streamer who plays on one computer and broadcasts from another. Wire your sounds
to mixer channels and cables, and see who hears each one, who hears it twice and who hears an echo.
It plays no audio and has no server. It's written in Stet, whose pages are experimental, and it has
only been tried in Chromium.

    stet run --watch    # serves the page, and needs Node 22.15 or later
    stet prove          # proves the claims
    stet test           # runs the tests
    stet release        # writes the site to site/dist

## Using it

1. **Wire the board.** Press a sound, channel, cable or listener to trace it, and then + or − to
   plug or unplug a wire. You can also drag from a bright socket. The bar under the board renames,
   moves and removes things, and marks a sound private.
2. **Say what you want.** Each cell of "Who hears what" can be Wanted, Unwanted or Either way.
3. **Read the problems.** Point at one to light its paths. "Suggest a fix" previews a rewiring for
   you to apply, and tells you if one more cable or channel would do it.
4. **Work through the setup checklist,** or copy or print it.

The plan is kept in the browser. Export and Open carry it to another, and Ctrl+Z undoes a change.

## How it reads the brief

The brief leaves these open.

- A plan has up to 8 sounds, and 16 channels and cables in all. A cable carries one mix one way,
  with a mixer channel at each end. Volume and timing aren't modeled.
- Your own headphones are a fourth listener. "Chat" is your teammates' voices.
- A **leak** is a sound that's heard where it's unwanted, and a **silence** is one that's wanted
  and not heard. A private sound is always unwanted by the viewers and the recording.
- An **echo** is someone's own sound coming back late: team chat reaching the teammates, or your
  voice reaching your headphones over a cable. Any sound that arrives by two paths is heard
  **twice**. A path passes no channel twice, so going round a **loop** is reported as the loop.
- Where a sound has more than six paths to one listener, six are shown, with a note saying so.
- A suggestion only changes wires. It causes no new problem, except that it may silence a sound to
  end a loop or a private leak. Its search has a budget, so it can miss a fix, or the shortest one.
- A checklist step whose words change comes back unticked.

## The rules, and how they're checked

**A sound that reaches a listener by two paths is always flagged, with both paths shown.** It's
proved, for every plan, that the report flags it and holds both paths, or six different ones if
there are more. It's also proved that those paths are real, that a single path is never flagged as
two, and that the report is never free of problems while a private sound has a path to the viewers
or the recording. That the page draws the report is only tested.

**Feedback loops are reported without hanging the page.** It's proved that every channel that's on
a loop is on a reported one, that each reported loop is real, and that making the report always
ends. Its speed isn't proved. The largest tangle, with 432 wires, is tested, and its report took
under a tenth of a second when it was measured by hand.

**A suggested reassignment never sends a private sound to the viewers or the recording.** The
search isn't proved, so this rule is checked on every call, and a proposal that fails is dropped.
The check is proved: in any suggestion that's returned, no private sound has any way to either of
them, no sound has been unmarked or removed, and the listed changes give just that wiring. It's
only tested that the search ends, that it finds fixes and causes no new problems, and that the page
withdraws a suggestion when the plan changes.

Everything else is only tested, including echoes, ordinary leaks, silences, who hears a loop, the
checklist, the drawing, saving and undo. Printing hasn't been tested.

## The code

| In site/src | |
|-|-|
| rules/ | Plain types and functions, and all the claims. Start with gear.stet, report.stet and suggestion.stet |
| state/ | The saved plan, the selection, and the suggestion on offer |
| board/ | The patch board |
| panels/ | The table, the problems, the suggested fix and the checklist |

The page uses Stet's look, data table, undo, uploads, icons, menus, tabs, toasts, tooltips and
shortcuts. It leaves out these parts:

- extra/zoomable, because the board stretches to fit, and a drag on it makes a wire.
- extra/panes, because the two halves become one scrolling column in a narrow window.
- extra/sortable, because the order of sounds and channels means nothing.
- The combobox's MultiSelect, because a channel's few possible wires are offered on the board.
- Dialogs, because any change to the plan can be undone, so none needs confirming.
