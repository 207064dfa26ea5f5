# The Luck of the Reader

An interactive essay on when a shortlist says more about the committee than the candidates. Four
reviewers split 24 invented applications, whose merit you can see and they can't.

Read from the top, and try each figure. You make a reviewer harsher, level the averages and see that
fail, and then chair the committee. At its desk, drag a file to another pile to share or move it, or
click it (or press Enter) for a menu. A finger rests on a file to lift it, and Escape calls a drag
off. The last figure tries six plans, and yours, on 300 invented committees. Nothing is saved, so a
reload starts the essay over.

It's written in Stet, whose pages are experimental, and has only been tried in Chromium.

    stet run --watch                  # serves it, and prints its address
    stet prove --thorough
    stet test --thorough --scripts
    stet release                      # writes a site that needs no server of its own to site/dist

## The rules, and what's proved

The proofs are about the functions in site/src/rules, and cover the calls that return.

- **Nobody reviews the same file twice.** No pile holds a file twice, and handing someone a file
  that they already have is refused and changes nothing. Any other share or move of a file from its
  pile succeeds, and touches no other file. Every file always has a reader. (assignment.stet)
- **Reassigning never changes merit.** None of a search's methods changes a merit, and other files
  can't write one. Nor does reassigning change the score that any reviewer would give any file.
  (search.stet)
- **Corrections use only the visible scores.** The score sheet has a score for each reading and no
  others. Two searches with the same sheet get the same corrections and ranking, whatever their
  merits and harshness. (search.stet, outcome.stet)
- **No chain, no estimate.** Two reviewers' relative harshness is estimated exactly when a chain of
  shared files, of any length, joins them. "Use shared files" gives no shortlist exactly when two
  reviewers who have files have no chain. (chains.stet, overlaps.stet, ranking.stet)

It's also proved that with no personal taste each estimate of relative harshness equals the truth,
and that a ranking has every file once, in order of the scores that it lists.

## What's only tested

- With personal taste, the estimate is the least-squares fit. That's compared with a slow version on
  generated sheets. That the fit never overflows or divides by zero is only tested too.
- Working out the corrections and corrected scores, breaking ties, listing the groups, the plans,
  and the trials.
- All that the page draws and does, including that its figures use the rules above: dragging, menus,
  Undo, narrow screens, and the numbers that the essay quotes.

## Choices where the brief is silent

- A score is merit, less harshness, plus a fixed taste of that reviewer for that file.
- Files are ranked to a tenth of a point. A tie goes by the alphabet, and the shortlist says so when
  that decides an interview.
- A reviewer with an empty pile gets no estimate, and doesn't hold up the shortlist.
- Raw and leveled scores give a shortlist without any chain, since the essay is about how they fail.
  The desk then says what they assume, and its table of harshness still refuses.

## The code

In site/src, rules/ has the model, with no vars or views, and sections/ has the essay. desk/ and
contest/ have the state and views of its two large figures, and parts/ has what the figures share.

The page uses Stet's look, icons, menus, tooltips, extra/data_table, extra/undo and
extra/sortable/dragging. It leaves these parts:

- extra/sortable's board, which moves and orders rows that have unique ids. Here a drag usually
  copies a file, a pile can refuse it, and order means nothing.
- Toasts, since the line under the piles quotes scores that should stay while they're compared.
- Tabs, since the pickers change a setting of one figure and have no panels.
