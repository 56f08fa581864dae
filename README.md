# Rotor Balance Weight Placer

A web page for balancing a test rotor in one plane. Enter its vibration before and after one trial
weight, and drop weights into a drawing of its bolt holes until the arrow shrinks to nothing. Or
take one of the page's suggestions, which lists what to add and remove.

It runs in the browser with no server, and keeps the job there between visits. It's written in Stet,
whose pages are experimental, and it has only been tried in Chromium.

    stet run                          # serves it at http://127.0.0.1:8080
    stet prove --thorough             # proves the claims
    stet test --thorough --scripts    # runs the tests
    stet release                      # writes the site to site/dist

## Using it

The first visit shows an example. **New job** clears it.

1. Set the number of holes, the unit and the limit that counts as balanced. Say whether the meter's
   angles run with the hole numbers or against them. The page can't tell, and the wrong choice
   mirrors its advice. **Edit tray** says which weights you have.
2. Enter the **first run**, and then the **trial run**. Type the trial weight's mass, or pick it
   **From the tray**. There's no advice until you've chosen the trial's hole. Say whether its weight
   stays on. A new job starts on "Comes off".
3. Drag weights from the tray into holes, or click a weight and then a hole. The holes where it would
   help turn green. Drag one off the rotor to return it, and use **Block** on a hole that can't be used.
4. Or pick a **suggestion** of one, two or three weights. The drawing tags the weights to add, and
   rings those to remove in red. It can be printed for the rig.
5. Run the rotor again, and record that as a **check run**. The advice then goes on from there, in up
   to three more changes. If the drawing isn't the suggestion, the page asks which is on the rotor,
   and so does **New job**.
6. **Log this rotor** keeps its figures in the log, at the foot of the page. **Start from this**, on a
   balanced record, begins the next rotor of that kind with no trial run.

The arrow keys go round the holes, Enter picks up and puts down, Delete empties a hole, Escape lets
go, and Ctrl+Z undoes. In a text field, the browser's undo and redo do nothing, so use the Undo
button. What you type during one visit to one field is one step of Undo, and that goes for a count in
the tray's editor too. But a check run is no step of Undo until it's recorded.

The suggestion that you pick is saved, until a reading or the check runs change, or you start a new
job. Picking isn't a step of Undo.

A reload forgets Undo, and a check run that's typed but not recorded. If the saved job can't be read,
the page shows the example. Tabs share the job and the pick. One that has missed another's work shows
that work in place of making its next change, and says so.

When another tab changes the job, any open question about it closes for good, with nothing done. That
goes for **New job**, **Start from this**, a check run and **Log this rotor**. Another tab's pick
isn't a change to the job, so the question stays, and shows the suggestion that's now picked.

### Take care

- **After "Fit on the drawing", the list no longer removes weights that were only drawn,** though you
  may have bolted them on. Take off any that the drawing no longer shows.
- **A record lends its response even if its job had a stray run.** It may then be far from the trial's,
  and the record doesn't say so. Run a trial on the next rotor instead.
- **Changing Holes forgets the weights that are bolted on,** so the list won't remove them. Take them
  off yourself.
- **Typing over the example keeps its trial hole and blocked holes.** Press **New job** first.

### A trial weight from the tray

**From the tray** offers each size that has at least one in the tray. Picking one is a step of Undo,
and keeps the trial's reading, its hole and "Stays on". Typing in "Trial weight" or clearing it makes
the trial weight a piece of its own again. **Enter another trial**, **New job** and **Start from this**
drop the pick too. While there's a check run, nothing changes the trial weight's mass, its hole, or
whether it was picked.

A picked weight is still one of the tray's. On "Stays on" it's out of the tray, so it can't also be
dragged or suggested, and New job asks whether it leaves with the rotor. On "Comes off" it's back in
the tray, and a suggestion may use it once the list has had it removed.

The counts in **Edit tray** are of the tray's weights that the drawing doesn't show, wherever they are
now. It says to count a picked trial weight only while that comes off and the drawing has none of its
size, and says not to count one that's typed or stays on.

### Another trial

A trial has to be run with no other weight on. If the drawing or any check run has one, a weak trial's
message says to take every weight off. **Enter another trial** then returns the drawing's weights to
the tray, in the same step of Undo.

While the trial's mass or reading is missing, step 2 warns you to take every weight off if:
- the drawing or a check run has such a weight, or
- earlier in this job, **Enter another trial** dropped one, or changing Holes did so and left a trial
  to run, or
- you chose **Run a trial instead**.

Clearing the trial by hand keeps the check runs, so step 2 then says to put the last one's weights
back afterward.

### The log

A job can be logged while it has a check run and suggestions, unless it's the example. A record has a
name of 1 to 40 characters, the time, the number of holes, the limit, the first run, and the last
check run with the weights that were on for it. Only deleting it changes or loses it, and Undo doesn't
touch the log. If the log can't be read or saved, the page says so and overwrites nothing.

Only a "Balanced" record lends a response. That's the change from its first run to its last check run,
divided by the combined unbalance of that run's weights. It's the trial's response instead if that
change wouldn't pass as a trial, or if the weights combine to less than half the trial's mass. A job
that borrowed passes on what it borrowed.

### Borrowing

A job that's started from a record takes its holes, blocked holes, unit, "Angles run" and limit. Holes,
Unit and "Angles run" are locked, there's no trial weight, and advice starts with the first run. The
job has its own copy of the response, so deleting the record doesn't affect it.

**Run a trial instead** drops the response and the check runs, returns the drawing's weights to the
tray, and keeps the first run. Starting and ceasing to borrow are each one step of Undo.

### Stray runs

Each check run is held against the prediction for its weights from the check run before, or else from
the first run. It's stray if the two are further apart than half the first run's size, unless it's
within the limit. While a borrowing job has a stray run, there's no prediction, suggestion or further
check run. A job with its own trial goes on advising, with a warning.

## The rules

Suggestions are worked out from a **starting point**, which is the weights that were on for the last
run. It's the first suggestion, though it's often not shown. A **change** is one weight added or
removed from there. The trial weight, and a weight that can't stay, don't count as changes.

| Rule | How it's kept |
|-|-|
| A suggestion uses only the tray's weights, counting those that have gone from it onto the rotor. A picked trial weight that stays on is one of them. | Proved |
| A hole has at most one weight, and a blocked hole has none. | The page has no way to store anything else. It's proved that a suggestion leaves the same holes blocked. |
| A suggestion has the trial weight in its hole if it stays on, and nowhere if it comes off. Its figure is the prediction for that very arrangement. | Proved. That the prediction is right, and counts a trial weight that stays on, is only tested. |
| Unless the job borrows, there's no prediction or suggestion until both runs are in, the trial's hole is chosen, and the trial has changed the size by 25% or the angle by 15°. | Proved |
| The drawing never has more weights of a size than there are, counting a picked trial weight that stays on. | Proved, and checked when a saved job is read |
| Until there's a check run, a size can be picked as the trial weight just when the tray has one. That gives the trial its mass, and typing a mass drops the pick. Neither changes the readings, the holes or the stock of weights. | Proved |
| A picked trial weight gives the same response to a gram as a typed one of that mass. | Proved |
| While there's a check run, nothing changes the trial weight's mass, its hole, or whether it was picked. | Checked on every change. Undo and Redo only go back over changes that passed. |
| A new job has no trial hole, and the drawing has no trial weight until that hole is chosen. | Proved. That only you choose the hole, and that the "T" marks it, is only tested. |
| Moving a weight or a block, moving or switching the trial weight, and counting the tray disturb no other weight or hole. But if the trial weight takes another weight's hole, that one goes back to the tray. | Proved |
| The starting point has the last run's weights, less any that can't stay. A weight can't stay if its hole is now blocked or has the trial weight, or if there are too few of its size. One that's still in its hole on the drawing always stays. | Proved |
| A suggestion has at most three changes. Each has more than the one before, and is predicted to leave less vibration. | Proved, except that when heavier weights are offered to meet the limit, their lower vibration is checked on every call. The count in a suggestion's title is only tested, and only while no size has run short. |
| There's always a suggestion after a clear trial, or once a borrowing job has its first run and no stray run. It may be to change nothing. | Proved |
| The page starts on the suggestion with the fewest changes that meets the limit. If none meets it, the page starts on the last. | Proved |
| A suggestion is only hidden if one with fewer changes shows the same figure, or if it changes nothing and doesn't meet the limit. | Proved |
| "No changes" leaves the rotor as it was at the last check run. If the starting point's weights differ from that run's, counting the trial weight, its title is "Required only". | Proved |
| Your choice of a suggestion only applies to the readings and check runs that you made it for. | Proved. That it's saved, and stays forgotten if those readings come back, is only tested. |
| Doing the listed steps in order, and skipping any that's done already, ends at the suggestion. That holds from the last run's weights and from the drawing's, and no step puts a second weight in a hole. | Proved |
| No step is listed twice, or removes a weight that's neither on the drawing nor was on at the last run. Removals come first. | Proved |
| A new job keeps the number of holes, the meter's direction, the unit and the limit, and never borrows. It forgets every run, the blocked holes and a picked trial weight. The tray gets back the rotor's weights, unless they left with it. A picked trial weight can only leave if it stays on. | Proved |
| Changing the number of holes keeps "Stays on", a picked trial weight and the meter's settings. It returns the drawing's weights to the tray, unblocks every hole and drops the check runs. If the trial's hole is gone, it drops the trial's reading and leaves no hole chosen. | Proved |
| **Enter another trial** drops the old trial's reading, its mass and the check runs, and keeps its hole. Its weight is no longer picked. The drawing's other weights go back to the tray, and blocked holes stay blocked. | Proved |
| If the drawing or a check run had a weight besides the trial weight, **Enter another trial** leaves the warning to take every weight off. So does changing Holes, if the job then has no trial reading. **Run a trial instead** always does. | Proved. That the warning is shown, that it comes when the trial is cleared by hand, and the weak trial's message are only tested. |
| A job can be logged just when it has a check run and suggestions, and isn't the example. Its record has the first run, the last check run and that run's weights, whatever is on the drawing. | Proved. Recognizing the example is only tested. |
| A record is "Balanced", and lends a response, just when its last check run is within its limit. One whose job borrowed lends what was borrowed. | Proved. What any other record lends is only tested. |
| The page only deletes a record after a yes. | Proved. That it's the one you pressed, and that nothing else changes or loses one, is only tested. |
| **Start from this** takes the record's response, holes, blocked holes, unit, direction and limit, with no weights or runs. It leaves the tray as New job would. | Proved |
| A borrowing job has no trial weight, and keeps the number of holes, unit and direction that it borrowed with. | Checked on every change, and when a saved job is read. That its suggestions then have that ring and no trial weight is proved. |
| A borrowing job has no prediction or suggestion before its first run, or while any check run is found to be stray. A run within the limit never is. | Proved. Finding which other runs are stray is only tested. |
| **Run a trial instead** drops the borrowed response and the check runs, and returns the drawing's weights to the tray. It keeps the first run, the blocked holes and the meter's settings. | Proved |

The rules about suggestions hold for a borrowing job too, by the same proofs.

"Proved" has these limits:
- **It covers each rule's own code, when that doesn't panic.** It's only tested that a button uses the
  right rule, and that the page applies the answer unaltered and shows it. The yes before a deletion is
  the one exception.
- **It takes the rounding of figures as given.** That rounding says whether a prediction meets the limit
  and whether two show the same figure, and it's only tested.
- **It doesn't say that the suggestions are good.** A search that never found a weight would pass every
  proof. It's proved that the search makes at most three changes. Each is checked on every call, as a
  dragged weight is, and one that broke a rule would panic and not be shown.
- **It takes your word for the real rotor and tray.** The tray's counts have to be right, the first run
  has to have no weights on, the trial run only the trial weight, and a check run the weights as drawn.

These are only tested:
- **The predictions.** They're compared with sums worked by hand, and with an imaginary rig that
  shares none of the page's arithmetic and follows the list as a technician would. Between its runs,
  holes are blocked and freed, weights are bought and lost, the trial weight is switched, and the
  rotor's own flaw shifts. The trial weight may be typed or picked. The rig also balances three
  rotors of a kind from one trial.
- **That the search finds the best moves.** It's compared with trying every order of moves on up to
  7 holes, and every set of moves on up to 48, including a tray of 10 sizes.
- **That a suggestion meets the limit whenever three changes can,** and so that the page only asks
  for other sizes when none can. The advice is compared with every arrangement on up to 12 holes, and
  the search with every set of moves on 48. Borrowing jobs are compared on up to 9 holes.
- **That a size which was measured is never rounded,** where it's shown or held against the limit.
- **That the page asks which weights are on the rotor,** at a check run or a new job, if the drawing
  differs from the suggestion.
- **That the browser's undo and redo keys change no other field,** and don't move the cursor. They're
  pressed in every text field, in Chromium.
- **That a visit to a field is one step of Undo.** Every pair of fields is tried.
- **That a question closes when another tab changes its job,** and doesn't come back. Each question is
  tried, also in a tab that missed the change.
- **Saving,** and tabs that share a job. Tests see that the job and the pick go in the storage that
  outlasts a crash, but killing the browser has only been tried by hand.
- **The log's storage.** Each record has a key of its own, so no tab writes over another's. Tests cover
  two tabs, a damaged record and a full disk. A tab that missed another's record, a killed browser, a
  browser that refuses to open the log, and a log of 1,600 records have only been tried by hand.
- **All that's typed, dragged and shown,** including the list's wording, the sizes that "From the
  tray" offers, and the arrows and labels on the dial.
- **The printed sheet.** With the print styles on, it has the list, the drawing and the readings,
  within the paper's width, and a record is printed by itself. Where the pages break has no test, and
  nor does the call that opens the browser's print dialog.

## What the brief left open

- **A trial weight that's typed is a piece of its own,** of any mass, and isn't counted in the tray.
- **A picked trial weight leaves the tray as soon as it's on "Stays on",** even before it has a hole.
- **"Stays on" is refused if the tray has none left of the picked size,** unless one is in the trial's
  own hole. The page doesn't take a weight out of another hole for you.
- **Editing the tray never changes the trial weight.** If a picked one comes off, its size can be
  counted down to 0 or removed, and the trial still stands.
- **"Barely changed"** means by less than 25% in size and less than 15° in angle. A trial is judged
  only in proportion. The page can't know the meter's last digit, so 0.004 to 0.005 counts as clear,
  though it may be all rounding.
- **The trial weight, and a weight that can't stay, don't count toward the three changes.** The list
  still has those steps, so it can have more than three.
- **"Best"** means the least unbalance left, plus 3% of the mass that's moved. So light weights win
  over heavy ones that pull against each other, even if those are a little closer on paper. But if
  none of those suggestions meets the limit, and some arrangement within three changes does, the best
  that does is offered, in place of any with as many changes or more.
- **The page starts on** the suggestion with the fewest weights that meets the limit, which is judged
  by the figure as it's shown. That has at least as many decimals as any size that was typed.
- **Trying weights on the drawing doesn't change the suggestions,** unless a size has run short since
  the last run. Then the drawing says which of those weights is gone.
- **The rotor is taken to be linear,** with every run at one speed and every hole at one radius. A
  check run corrects the rotor's own vibration, but not its response to a gram.
- **The unit is only a label.** Changing it converts nothing.
- **"The example"** is a job that still has both of the example's readings. A real rotor may match one
  by chance, so that job can be logged, though the page still shows "Example readings".
- **A record's blocked holes** are those of its last check run. One that you block afterward is only
  drawn, so the next rotor doesn't get it.
- **A record gives its angles as they were typed,** and not to the nearest degree.
- **A record that couldn't be saved** stays in the list, under a warning, until the page closes or a
  later save gets through.
- **Whether a run is stray isn't saved.** It's worked out afresh, so changing the limit or the first
  run, or discarding a run, can mark or clear the others.
- **A trial weight that comes off has no mark on the drawing,** since it isn't drawn there. It's in
  the list.
- A rotor has 3 to 48 evenly spaced holes, and the tray has up to 10 sizes.
- **A run's label on the dial** moves to a clear place nearby if it would cover a ring's figure.

## The code

It's all in site/src.

| | |
|-|-|
| The rules, with no vars or views | rotor, reading, job, response, search, advice, offers, pick, steps, placing, record |
| Words and geometry | vector, numerals, figures, layout, plot, labels, example |
| The state | bench (the job, the pick, Undo and the open question), hand and carry (the held piece), plan (the chosen suggestion), logbook (the records) |
| The views | app, and the rest |

Of Stet's own parts it uses the look, icons, tabs, dialog, toasts, tooltips, shortcuts, data_table,
undo, and sortable's `dragging`. It leaves the rest of sortable, since holes are fixed places and not
a list to reorder. It leaves zoomable too, since the dial has to change its scale
and renumber its rings while the holes stay put. "From the tray" is a plain select, as "In hole" is,
since it has at most 10 sizes and they need no markup.
