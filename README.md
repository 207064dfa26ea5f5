# The Luck of the Reader

An interactive essay on when a shortlist says more about the committee than the candidates. Four
reviewers split 24 invented applications, whose merit you can see and they can't.

Read from the top, and try each figure. You make a reviewer harsher, level the averages and see that
fail, and then chair the committee. At its desk, drag a file to another pile to share or move it, or
click it (or press Enter) for a menu. A finger rests on a file to lift it, and Escape calls a drag
off. The last figure tries six plans, and yours, on 300 invented committees. Nothing is saved, so a
reload starts the essay over.

It's written in Stet, whose pages are experimental, and has only been tried in Chromium.

    stet run --watch                  # serves it, and prints its address
    stet prove --thorough
    stet test --thorough --scripts
    stet release                      # writes a site that needs no server of its own to site/dist

## The rules, and what's proved

These are proved for any merits, harshness and piles, of the functions in site/src/rules.

- **Nobody reviews the same file twice.** No pile holds a file twice, and handing someone a file
  that they already have is refused and changes nothing. Any other share or move of a file from its
  pile succeeds, and touches no other file. A file can be taken off a pile just when someone else
  reads it, so it always has a reader. (assignment.stet)
- **Reassigning never changes merit.** None of a search's methods changes a merit, and other files
  can't write one. Nor does reassigning change the score that any reviewer would give any file.
  (search.stet)
- **Corrections use only the visible scores.** The score sheet has a score for each reading and no
  others. Two searches with the same sheet get the same corrections and ranking, whatever their
  merits and harshness. (search.stet, outcome.stet)
- **No chain, no estimate.** Two reviewers' relative harshness is estimated exactly when a chain of
  shared files, of any length, joins them. "Use shared files" gives no shortlist exactly when two
  reviewers who have files have no chain. The chain that's found is a shortest one, and reviewers
  who have files are put in one group just when a chain joins them. (chains.stet, overlaps.stet,
  ranking.stet)
- **The essay's promise.** With no personal taste, each estimate equals the truth. If a chain also
  joins everyone who has files, "Use shared files" ranks all 24 in order of merit, and invites the
  best six. (outcome.stet, promise.stet)
- **What a correction is.** Raw scores get none. Leveling moves each reviewer's average to the
  average of all the scores. With shared files, each correction differs from that of the first
  reviewer with files by the estimated gap between them, and they add up to zero, to within 0.2 of a
  point. An empty pile gets none. (ranking.stet)
- **What a ranking is.** A file's score is the average of its corrected scores, to the nearest
  tenth. Every file is ranked once, in order of those scores, and ties go by the alphabet.
  (ranking.stet, tenths.stet)
- **Estimating and ranking always finish, and never crash.** A chain always gives the fit a weight
  to divide by, and no sum overflows. (overlaps.stet, outcome.stet)

These are proved of the desk itself, in site/src/desk/desk.stet, the only file that can change it.

- Its candidates always have the essay's merits. That holds for any function that's added there too.
- A share, a move, a withdrawal, Undo, Reset and "Put this plan on the desk" leave merit, harshness
  and taste alone. The first three follow the rules above, Reset gives the first piles, and a plan
  gives its own.
- Right after any of those but Undo changes the piles, Undo brings back the piles from just before.
  A refused step leaves Undo as it was.
- A slider sets its own number, and leaves the other settings, the piles and Undo alone. Nothing
  else on the page may call the sliders' two functions. (app.stet)
- A drop does at most one thing, which is to share or move the held file, as the reader chose.
  (piles.stet)

**Where the proofs stop.** Apart from estimating and ranking, they cover only the calls that return.
They trust Stet's libraries, and those about the desk trust its experimental model of a page. No
claim says what's drawn, or that a button calls the function that it should.

## What's only tested

- With personal taste, the estimate is the least-squares fit. That's compared with a slow version on
  generated sheets.
- The essay's own merits and first piles, what each plan shares, and the trials on 300 committees.
- That each of the desk's controls takes the right step, that a drop lands on the pile under it, and
  that Undo goes back many steps. Two random sessions on the real controls are compared with a plain
  model, after every step. (desk.tests)
- All that the page draws, including that its figures are fed the scores that it shows and use the
  rules above, the wording of chains, narrow screens, and the numbers that the essay quotes.

Other indexes and sums, such as those in the views and the trials, are checked at run time.

## Choices where the brief is silent

- A score is merit, less harshness, plus a fixed taste of that reviewer for that file.
- Files are ranked to a tenth of a point. A tie goes by the alphabet, and the shortlist says so when
  that decides an interview.
- A reviewer with an empty pile gets no estimate, and doesn't hold up the shortlist.
- Undo, Reset and plans are about the piles, and keep the harshness and taste that the reader set.
  Undo remembers the last 1,000 changes.
- Raw and leveled scores give a shortlist without any chain, since the essay is about how they fail.
  The desk then says what they assume, and its table of harshness still refuses.

## The code

In site/src, rules/ has the model, with no vars or views, and sections/ has the essay. desk/ and
contest/ have the state and views of its two large figures, and parts/ has what the figures share.

The page uses Stet's look, icons, menus, tooltips, extra/data_table, extra/undo and
extra/sortable/dragging. It leaves these parts:

- extra/sortable's board, which moves and orders rows that have unique ids. Here a drag usually
  copies a file, a pile can refuse it, and order means nothing.
- Toasts, since the line under the piles quotes scores that should stay while they're compared.
- Tabs, since the pickers change a setting of one figure and have no panels.
