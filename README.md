# Rotor Balance Weight Placer

This web page helps a technician balance a test rotor by bolting small weights into its ring of
holes. You enter the vibration before and after fitting one trial weight. The page works out how the
rotor responds, and lists which of your weights to add or remove.

It needs no server, and keeps your work in the browser. It's written in Stet, whose pages are
experimental, and it has only been tried in Chromium.

    stet run                          # serves it at http://127.0.0.1:8080
    stet prove --thorough             # proves the claims
    stet test --thorough --scripts    # runs the tests
    stet release                      # writes the site to site/dist

## Balance one rotor

Start the page with `stet run`. The first visit shows an example, whose tray and limit of 0.5 mm/s
will do here. For a real rotor, use **Edit tray** to say which weights you have.

1. Press **New job**, and set **Holes** to 12. Leave **Angles run** on "With holes". The page can't
   tell which way your meter counts, and the wrong setting mirrors its advice.
2. Say that hole 10 can't be used, by clicking **Block** and then that hole.
3. Run the rotor with no weights on. It reads 4 mm/s at 0°, so enter that as the **First run**.
4. Bolt 2 g into hole 4, and run it again. It reads 5 mm/s at 36.9°. Enter the mass, the hole and the
   reading as the **Trial run**, and leave it on "Comes off". The page says "Each gram adds 1.5 mm/s,
   0° clockwise of its hole."
5. It suggests "1 weight" at 0.50 mm/s, "2 weights" at 0.13 mm/s and "3 weights" at 0.06 mm/s, and
   starts on the first. The list is "Remove the 2 g trial weight from hole 4" and "Add 3 g to hole 7".
   It ends "That should leave 0.50 mm/s at 180°, within the limit." The drawing tags each
   weight to add, and rings any to remove in red. **Print** makes a sheet for the rig.
6. Follow the list, and run the rotor again. It reads 0.4 mm/s at 120°. Type that as a **Check run**,
   and press Enter. The page asks which weights are on the rotor, so answer **As suggested**. It now
   shows "0.40 mm/s at 120°" and "Balanced", and suggests "No changes".
7. Press **Log this rotor**, and give it a name. Its record appears at the foot of the page, where
   **Start from this** begins the next rotor of that kind with no trial run.

To try weights of your own, drag them from the tray into holes, or click a weight and then a hole.
Holes where it would help turn green, and the arrow shows the predicted vibration. Drag a weight off
the rotor to return it. The arrow keys go round the holes, Enter lifts a weight and puts it down,
Delete empties a hole, and Escape lets go.

## Take care

- **After "Fit on the drawing", the list no longer removes weights that were only drawn,** though you
  may have bolted them on. Take off any that the drawing no longer shows.
- **A record lends its response even if its job had a stray run.** It may then be far from the trial's,
  and the record doesn't say so. Run a trial on the next rotor instead.
- **Changing Holes forgets the weights that are bolted on,** so the list won't remove them. Take them
  off yourself.
- **Typing over the example keeps its trial hole and blocked holes.** Press **New job** first.
- **Typing a number on "In hole" can choose another hole,** as 11 chooses 10. Look at what it shows.
- **"The exact correction" can name a blocked hole.** Go by the list, which never adds a weight to one.
- **If you bolt on a weight without drawing it, and then count the tray without it, the page loses
  that weight.** Draw it before you count.

## What is proved, and what is only tested

A rule that's marked **Proved** holds for every input. One that's marked **Checked** is enforced each
time the job changes. All the others are only tested. The proofs have these limits:

- They cover each rule's own code, when it doesn't panic. It's only tested that a button uses the
  right rule, and that the page shows and prints the answer.
- They take the rounding of figures as given, and it's rounding that says whether a limit is met.
- They don't say that a prediction is right or a suggestion good. A search that never found a weight
  would pass them all.
- They take your word for the real rotor, and for what's in the tray.

### The rotor and the tray

A rotor has 3 to 48 evenly spaced holes, and the tray has up to 10 sizes. The page takes the rotor to
be linear, with every run at one speed and every hole at one radius. The unit is only a label.

- **Proved:** A hole has at most one weight, and a blocked hole has none. Neither the drawing nor a
  suggestion has more weights of a size than you own.
- **Proved:** Moving a weight, a block or the trial weight, or counting the tray, disturbs no other
  weight or hole. But a weight whose hole the trial weight takes goes back to the tray.
- The counts in **Edit tray** are of the weights that the drawing doesn't show, wherever they are now.
  It says to count a trial weight from the tray that comes off, unless one of its size is drawn, and
  not to count one that's typed or stays on.
- **Proved:** Changing **Holes** returns the drawing's weights to the tray, unblocks every hole and
  drops the check runs. It keeps the trial, unless its hole is gone. Then the trial's reading goes
  too, and no hole is chosen.
- **Proved:** **New job** keeps the number of holes, the meter's direction, the unit and the limit. It
  forgets the runs, the trial and its hole, the blocked holes and any borrowing, and starts on "Comes
  off". The tray gets back the rotor's weights, unless you say that they left with it.

### The trial

A trial weight that you type is a piece of its own, of any mass. One that you take **From the tray**
is still one of the tray's. It's out of the tray just while it's on "Stays on", even before it has a
hole. While it comes off, its size can be removed from the tray without undoing the trial. A "T" marks
the trial's hole once you've chosen it, but the weight is only drawn there if it stays on.

- **Proved:** Unless the job borrows, there's a prediction just when both runs are in, the
  trial has a mass and a hole, and it has changed the size by 25% or the angle by 15°. That's judged in
  proportion, so 0.004 to 0.005 passes, though it may be all rounding.
- **Proved:** A size can be taken just when the tray has one, and it gives the same response as a
  typed one. Typing in "Trial weight" makes it a piece of its own again. Neither changes the readings,
  the holes or the weights that you own.
- **Proved:** "Stays on" is refused if the trial's hole is blocked, or if the weight is from the tray
  and none of its size is there or in that hole.
- **Checked:** While there's a check run, the trial weight's mass, hole and source can't change.
- **Proved:** **Enter another trial** drops the trial's weight and reading, and the check runs. It
  returns the drawing's weights to the tray, and keeps the trial's hole and the blocked holes.
- A trial has to be run with no other weight on. So if the drawing or a check run has one, the page
  says to take every weight off whenever the trial is too weak, or lacks its mass or reading. If check
  runs remain when a trial is cleared, it says to put the last one's weights back afterward.
- **Proved:** That warning outlasts the weights if **Enter another trial** drops them, or if **Holes**
  does and leaves no trial reading. **Run a trial instead** always leaves it. It's only tested that it
  then comes back whenever that job lacks a trial, and that Holes doesn't leave it otherwise.

### Suggestions

A **change** is one weight that's added or removed since the last run. The trial weight doesn't count,
and nor does a weight that can't stay, so a list can have more steps than changes.

- **Proved:** There's a suggestion just when there's a prediction, though it may be to change nothing.
- **Proved:** Suggestions start from the last run's weights. One of those can't stay if its hole is now
  blocked or has the trial weight, or if its size has run short. One that's still drawn in its hole
  always stays. It's only tested that the drawing has no other effect on the suggestions.
- **Proved:** A suggestion keeps the blocked holes, and has the trial weight in its hole just if that
  stays on. Its figure is the prediction for that very arrangement.
- **Proved:** A suggestion has at most three changes. Each has more than the one before, and is
  predicted to leave less vibration. When heavier weights are offered to meet the limit, that last part
  is checked on every call instead.
- The best suggestion leaves the least unbalance, plus 3% of the mass that's moved, so light weights
  win over heavy ones that pull against each other. But if none of those meets the limit and some
  three changes can, the best that do are offered, in place of any suggestion with as many changes or
  more.
- **Proved:** A suggestion is only hidden if one with fewer changes shows the same figure, or if it
  changes nothing and doesn't meet the limit.
- **Proved:** The page starts on the suggestion with the fewest changes that meets the limit, or else
  on the last. If you **pick** another, that only applies to the readings and check runs that it was
  picked for. It's only tested that the pick stays forgotten if they come back.
- The limit is judged by the figure that's shown, which has at least as many decimals as any size that
  was typed.
- **Proved:** "No changes" leaves the rotor as it was at the last check run. If there's work that
  doesn't count as a change, the title is "Required only". The count in any other title is only
  tested, and only while no size has run short.
- **Proved:** Doing the listed steps in order, and skipping any that's done, ends at the suggestion,
  whether the rotor is as last run or as drawn. Removals come first, and no step is listed twice, puts
  a second weight in a hole, or removes one that's neither drawn nor was on at the last run.

### Check runs

A check run is recorded with the weights as drawn. It corrects the rotor's own vibration, but not its
response to a gram. If the drawing isn't the suggestion, the page first asks which is on the rotor, as
it does for a new job.

A check run is **stray** if it's further than half the first run's size from its prediction, which is
made from the check run before, or else from the first run. That's worked out afresh after each change.
A job with its own trial goes on advising after a stray run, with a warning.

- **Proved:** A run that's within the limit is never stray.

### The log, and borrowing

A record has a name of 1 to 40 characters, and gives its angles as they were typed. Only deleting it
changes or loses it. If the log can't be read or saved, the page says so and overwrites nothing. A
record that couldn't be saved stays listed, but is lost with the page unless a later save gets through.

- **Proved:** A job can be logged just when it has a check run and suggestions, and isn't the example.
  It's only tested that the example means a job with both of the example's readings.
- **Proved:** A record has the time, the limit, the first run, and the last check run with the weights
  and blocked holes that it had, whatever is on the drawing.
- **Proved:** The page only deletes a record after a yes.
- **Proved:** A record is "Balanced", and lends a response, just when its last check run is within its
  limit. If its job borrowed, it lends what was borrowed.
- Any other record lends the change from its first run to its last check run, divided by that run's
  combined unbalance. It lends the trial's response instead if that change wouldn't pass as a trial, or
  if the weights combine to less than half the trial's mass.
- **Proved:** **Start from this** leaves the tray as New job would. The job borrows a copy of the
  record's response, and takes its holes, blocked holes, unit, direction and limit.
- **Checked:** A job that borrows has no trial weight, and keeps its number of holes, unit and
  direction.
- **Proved:** Such a job has a prediction just when it has its first run, and no check run is found to
  be stray. It's only tested that a stray run also stops further check runs.
- **Proved:** **Run a trial instead** drops the borrowed response and the check runs, and returns the
  drawing's weights to the tray. It keeps the first run, the blocked holes and the meter's settings.

### Undo, saving and other tabs

- Each change to the job is one step of Undo, and so is all that you type in one visit to one field.
  Undo doesn't cover a pick, the log, or a check run that's typed but not recorded.
- Ctrl+Z is Undo and Ctrl+Shift+Z is Redo. In a text field they do nothing, so use the buttons.
- The job and the pick are saved, and a reload forgets Undo and a check run that isn't recorded. If the
  saved job can't be read, the page shows the example.
- Tabs share the job, the pick and the log. One that has missed another's change to the job or the pick
  shows that in place of making its own, and says so.
- When another tab changes the job, any open question about it closes for good. Another tab's pick
  leaves the question open, and it shows the new pick.

### How it's tested

Predictions are compared with sums worked by hand, and with an imaginary rig that shares none of the
page's arithmetic. The rig follows the list while its holes, weights and flaw change between runs. The
search is compared with trying every set of moves on up to 48 holes, and the advice with every
arrangement on up to 12. The other tests press the page's controls and read back what it shows, as one
does for the example above.

A killed browser, a tab that missed another's record, a browser that refuses to open the log, and a log
of 1,600 records have only been tried by hand. No test covers where printed pages break, or the opening
of the print dialog.

## The code

It's all in site/src, and each name below is a .stet file there.

| Part | Files |
|-|-|
| The rules, with no vars or views | rotor, reading, job, stripping (the warning to take every weight off), response, meter, search, advice, offers, pick, steps, placing, record |
| Words and geometry | wording, figures, numerals, vector, layout, plot, labels, example |
| The state | bench (changing the job), saves (storage and other tabs), undo_steps, question (the one that's open), forms (clearing what's typed), plan (the chosen suggestion), hand and carry (the held piece), logbook |
| The views | app, toolbar, new_job, which_weights, disc, dial, piece, tray, tray_editor, runs, run_heading, entry, borrowed, setup, readout, guidance, suggestions, check_run, log_rotor, log_table, facts, record_sheet |

Tests are in the .tests files beside them, and share the helpers in browsing.tests and fixtures.tests.
The imaginary rig is in rig.tests and lab.tests, and earlier pages' saves are in old_saves.tests.

Of Stet's own parts, the page uses the look, icons, tabs, dialog, toasts, tooltips, shortcuts,
data_table, undo, and sortable's `dragging`. It leaves the rest of sortable, since holes aren't a list
to reorder. It leaves zoomable, since the dial has to change its scale while the holes stay put. It
leaves combobox, since "From the tray" and "In hole" are short lists that need no markup.
