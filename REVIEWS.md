# Reviews

## 2027-01-09, at 7b96530

I found two bugs. In both, the page's own instructions lead to wrong advice.

The **small job** has the example's tray, 12 holes with hole 10 blocked, angles that run with the
holes, a limit of 0.5, and a first run of 4 mm/s at 0°. Its trial is in hole 4, and comes off. On the
real rotor, each gram adds 1.5 mm/s in the direction of its hole, and the readings below come from
that unless it says otherwise.

### Bugs

**1. "Enter another trial" has the trial run with the earlier weights still bolted on.**

- *Input.* In the small job, a 0.5 g trial reads 4.07 at 10.6°, but is mistyped as 16°. Fit the
  suggestion, which is 0.25 g in hole 2 and 2 g in hole 7. Record its check run of 1.34 at 8.1°, "As
  suggested". Correct the trial's angle to 10.6, so that the page asks for another trial. Press "Enter
  another trial", and do just as it says. With 1 g bolted into hole 4, the rotor reads 2.15 at 51.9°.
  Enter that.
- *Right answer.* The page knows from the check run that two weights are on the rotor. It should have
  them taken off before the trial, as "Run a trial instead" does, or else count them. Either way, each
  gram adds 1.5 mm/s at 0°, and 3 g in hole 7 leaves 0.50.
- *What it did.* It said only "Take the 0.5 g off", which was off already, and then "Bolt one weight
  into any hole". It kept both weights on the drawing, and put the whole change down to the 1 g: "Each
  gram adds 3.16 mm/s, 58° clockwise". With no warning, it listed both weights for removal, added 1 g
  to hole 5 and 0.25 g to hole 6, and promised 0.28, "within the limit". That leaves **3.28**, on a
  rotor that had been at 1.34.

**2. The tray's editor says to count a picked trial weight that's bolted on the rotor.**

- *Input.* In the small job, pick the tray's only 3 g as the trial weight, and enter 6.02 at 48.4°.
  The list moves that weight to hole 7. Record a check run "As suggested". I used 4.5 at 90°, as if
  the rotor's flaw had shifted, so that a heavy weight is wanted next. Press "Edit tray".
- *Right answer.* The only 3 g is in hole 7, so it isn't to be counted in the tray. The count of 0 is
  right, and no suggestion may add a second 3 g, since SPEC.md allows only weights that are in the tray.
- *What it did.* It said "Count the 3 g trial weight, since it comes back to the tray", above a row
  with 0 in the tray and 1 on the rotor. Once I'd made that 0 a 1, the list was "Add 3 g to hole 6" and
  "Add 5 g to hole 11", with the only 3 g left in hole 7.

### For the owner to decide

I saw each of these. They may be deliberate, but they could hurt someone.

- **Should "The exact correction" name a blocked hole?** In the small job, with a 2 g trial that reads
  5 at 36.9°, block hole 7. The list avoids it, but the same panel ends "The exact correction is 2.66 g
  in hole 7", with no word that it's blocked.
- **Should counting the tray ask which weights are on the rotor?** In that job, with hole 7 free, bolt
  on the suggested 3 g without touching the drawing, and set its count to the 0 that's really left. The
  list becomes 1 g in each of holes 6, 7 and 8. It doesn't remove the 3 g, and the page has lost it.
- **Should the example's trial hole count as chosen?** Type your own two readings and mass over the
  example's, without New job. "Example readings" goes, and the page advises from hole 1, with holes 5
  and 13 blocked, though you chose none of that.
- **Should the page say when the saved job can't be read?** With the save cut short, it shows the
  example and the example's tray. The only sign is the "Example readings" badge.
- **Should a double click discard two check runs?** With three runs, a double click on the first one's
  × leaves only the third. Undo is the only way back, and a reload forgets it.

Smaller things:
- On 48 holes, the tags of neighboring holes overlap. On a phone, three of "+0.25" in holes 24 to 26
  read "+0.25", ".25" and ".25".
- With a picked trial weight, the rig's sheet for the small job takes a second page of Letter paper,
  for "Rotor and meter" alone. The example's fits on one.
- On "Stays on", arrowing through "In hole" returns each drawn weight that it passes to the tray, with
  a notice for each.
- Typing a count of 100 in the tray's editor leaves the count at 10.

### What I tried

I used the page in Chromium, and found nothing else wrong in any of this:
- **The advice.** On 315 random jobs of 3 to 12 holes, I followed 786 lists through check runs, with
  either direction, blocked holes, scarce trays, and trial weights that were typed or picked and stayed
  or came off. Separate arithmetic checked every step and each followed suggestion's figure. Where
  nothing on offer met the limit, it tried every arrangement within three changes.
- **The dial.** In those jobs no label covered a ring's figure, zoomed or not, on a phone or a laptop.
- **The largest input.** On 48 holes with 10 sizes of 99 each, a key took about 50 ms or less. A record
  with 48 weights and a name of 40 characters printed whole.
- **Odd text:** decimal commas, 25 digits, 0, 99999, and markup and an emoji in a record's name. A trial
  of 0.004 to 0.005 counts as clear, as README.md says and the owner has accepted.
- **Doing and undoing:** dragging, picking by keyboard, Undo after a pick and after New job, a double
  click on "Log it", borrowing, two tabs that each log a rotor, and killing the browser.

## 2027-01-09, second review, at daaaa3c

I found three more bugs, which are all in undoing or in a second tab. The code hasn't changed since the
review above, so its two still stand.

The **small job** is as above, with a typed 2 g trial that reads 5 at 36.9°. That reading is typed last.

### Bugs

**1. Undo can't bring back a reading that was typed over.**

- *Input.* Enter the small job, and pick "3 weights". A minute later, type the check run's 0.4 in the
  trial's "Size" by mistake. Press the Undo button.
- *Right answer.* The trial reads 5 at 36.9° again. It was a finished, saved reading, and typing over
  it was a separate act, after the field had been left and other controls used.
- *What it did.* It emptied both of the trial's fields, and said "Now fit a trial weight". Redo gave 0.4
  at 36.9°. **No step of Undo or Redo has the 5,** and measuring it again means taking the fitted weights
  off. A borrowing job loses its first run in the same way.

**2. Ctrl+Z after "Run a trial instead" changes the first run.**

- *Input.* In the small job, record 0.4 at 120° "As suggested", log it, and start from that record, with
  the weights "Back in the tray". Type a first run of 5 at 80°. Click "Run a trial instead", and press
  Ctrl+Z once.
- *Right answer.* The borrowing comes back, since README.md makes that one step of Undo. Or nothing
  happens, since the page has put the cursor in the empty "Trial weight", and Ctrl+Z isn't Undo in a text
  field. Either way, the first run stays at 80°.
- *What it did.* The cursor jumped to the first run's angle, which became **8** and was saved, with no
  message. I went on with a 2 g trial in hole 4, which reads 7.97 at 83.7°. The list added 1 g to hole 6
  and 0.25 g to hole 7, and promised 0.25, "within the limit". That leaves **5.73**.
- *Also.* In the small job, one Ctrl+Z in the check run's empty "Size" turns the trial's 36.9 into 36. So
  does the third Ctrl+Z after recording a check run with Enter, and that run stays recorded. The Undo
  button brought the 80 back when I pressed it straight afterward.

**3. New job's question comes back during the next rotor, and answering it clears that job.**

- *Input.* In the small job, press New job, and leave "Which weights are on the rotor?" open. In a second
  tab, press New job and "As drawn". The first tab now shows the empty job, and no question. There, type
  the small job's runs again.
- *Right answer.* The trial's angle is 36.9, and nothing is asked. The job that the question was about
  has gone.
- *What it did.* At the angle's first digit, the question opened by itself and took the other keys, so
  the trial was saved as 5 at **3°**. It looks just like a check run's question, and doesn't mention a new
  job. "As drawn" then cleared both runs. Undo brought them back, with the 3°.

### For the owner to decide

I saw each of these. They may be deliberate, but they could hurt someone.

- **Should "Fit on the drawing" take removals off the list?** In the example, fit "2 weights" on the
  drawing and bolt them on. Pick "3 weights", whose list removes the 2 g from holes 12 and 14. Press "Fit
  on the drawing", and both removals vanish, while the additions stay with a tick. With the 2 g left in
  hole 14, the promised 0.06 is 3.60.
- **Should a job with a stray run lend its response?** In the small job, record 4.5 at 90°, as if the
  flaw had shifted, and then 0.3 at 0°, both "As suggested". The record is "Balanced", with no word of the
  stray run. It lends 0.877 mm/s a gram at 45° counterclockwise, where the trial found 1.5 at 0°. For a
  next rotor of 4 at 0°, the list promises 0.26 and leaves 4.66. That follows README.md's rule.
- **Should changing Holes have the fitted weights taken off?** In the small job, record 1.4 at 120°, "As
  suggested", and correct Holes to 16. The list is to remove the trial weight, which is off, and add 3 g to
  hole 8, though the only one is in hole 7. The notice doesn't say that the check runs went. One arrow key
  on Holes drops them too, and the opposite arrow doesn't bring them back.
- **Should "In hole" take a typed number?** With the focus on it in a new job, typing 11 chooses hole 10.
  That's how a browser's select works, but all the advice is then a hole out.

### What I tried

I used the released page in Chromium, with real key, mouse and touch events, and found nothing else wrong
in any of this:
- **Random use.** About 6,900 presses and entries, across jobs, dialogs, borrowing and the log, gave no
  panic. Undo and Redo restored the saved job exactly in 358 tries on buttons and selects, and 133 reloads
  changed nothing that I compared: the fields, the drawing, the tray and the list.
- **Storage.** With it full, or refused by the browser, the page went on working and said that it couldn't
  save. Jobs that were saved by builds of 80f8379 and 465cd0b, and a record from the latter, opened with the
  same figures. Coming Back to the page showed what another tab had done meanwhile.
- **Touch,** at a phone's size: dragging on, across and off, tapping, a canceled touch and two fingers.
  With a mouse, Undo and Escape in the middle of a drag.
- **Ctrl+Z outside a text field,** including when the pressed button has gone or been disabled.
- **Printing from dark mode,** which gave a light sheet of one page.
- **A hard search.** With 48 holes, ten sizes from 1 to 1.09 g, a limit of 0, and no weights or 30 on, a
  change took at most 0.2 s. A first run of 0 was fine too.
