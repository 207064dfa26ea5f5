# The Luck of the Reader

This interactive essay shows a search committee when its shortlist says more about the reviewers
than the candidates. Four reviewers split 24 invented applications, whose merit you can see and they
can't. You make one of them harsher, watch the obvious repair fail, and then share files between
them until they can be compared. The last figure ranks your own committee's scores.

## Open it

With Stet installed, run this in the project's folder, and open the address that it prints.

    stet run --watch

Read from the top, and try each figure. At the committee's desk, drag a file to another pile to
share or move it, or click it (or press Enter) for a menu. A finger rests on a file to lift it, and
Escape calls a drag off. Nothing is saved, so a reload starts the essay over.

To publish the essay, run `stet release`, which writes it to site/dist. That folder has to be
served, by any web server, since the page doesn't load straight from disk. Stet's pages are
experimental, and this one has only been tried in Chromium.

## Rank your own committee's sheet

Scroll to "Your own search", set "Interviews" to 2, and paste this into "Your scores". The first
line names the reviewers, and a cell is blank where a reviewer didn't read the file.

```
Name,Ash,Birch,Cedar
Ann,60,70
Ben,,72,78
Cy,58,,74
Di,66
Ed,,,80
```

The page compares the reviewers on the files that they share, and finds that Ash is the harshest. It
corrects Ash's scores by +8.67, Birch's by −1.33 and Cedar's by −7.33. So Di, whom only Ash read,
rises from third place to first.

| Place | Name | Corrected score | Raw place | Raw average |
|-|-|-|-|-|
| 1 | Di (Interview) | 74.67 | 3 | 66.00 |
| 2 | Ed (Interview) | 72.67 | 1 | 80.00 |
| 3 | Ben | 70.67 | 2 | 75.00 |
| 4 | Ann | 68.67 | 5 | 65.00 |
| 5 | Cy | 66.67 | 3 | 66.00 |

This works because a *chain* joins all three reviewers: you can get from any of them to any other by
way of shared files.

## The rules of "Your own search"

### Reading the sheet

- **Layout.** The first line that isn't blank has a heading, which may be anything, and 2 to 12
  reviewers with different names. Up to 300 applicants follow. Spaces around a cell and blank cells
  at the end of a line are ignored, but a blank between two reviewers is a missing name. *The
  limit:* there's no quoting, so a line break inside a name's cell splits the name, and can merge
  two people.
- **Scores.** A score runs from 0 to 100, in digits with at most one point and two decimals. So `.5`
  and `3.` are scores, and `+3`, `1e1`, `3,5` and `3.120` aren't.
- **Separators.** The first line picks commas or tabs, and a line with the other is refused, so a
  stacked copy's scores are never lost unseen. Under commas, that's any line that has a tab and
  isn't blank. Under tabs, it's one with no tab, and a digit from 0 to 9 somewhere after a comma.
  *The limit:* under tabs, an unread "Roy, Al 2" is refused until a tab follows it, and any other
  line's commas are part of a name. So `Name,Ash,Birch` is "Not read yet", and so is `Ben,,5` with a
  tab after it. Other separators, such as semicolons, aren't noticed.
- **Names.** Two names are one person's if they differ only in capitals, in the kind or length of a
  run of spaces, in zero-width spaces (U+200B and U+FEFF), or in ’ for '. *The limit:* any other
  character counts, even a soft hyphen or a joiner that can't be seen. So "Jo Lee" and "JoLee" are
  two people, as are Émile and Emile, O'Neil and O‘Neil, and, by Unicode's default rules for
  capitals, the Turkish İpek and ipek.
- **Stacked copies.** Reviewers' copies may be pasted one under another, and a line that repeats the
  first is ignored. A repeat has exactly the same heading, and the same reviewers in the same order
  and capitals.
- **One file for each name.** An applicant's lines make one file, with every score from those lines
  and no others. It's shown as first spelled, and counts once toward the 300. Two people may share a
  name, so "On more than one line" lists everyone who has a score on two lines, even the same score.
- **No second score.** A line is refused for a second score just when an earlier line with that name
  has a different one from the same reviewer. The message gives both. The same score counts once.
- **Averages and totals.** These would fake a chain, so a reviewer or an applicant is refused if
  named Average, Avg, Mean, Median or Total, alone or followed by "score", whatever the capitals.
  *The limit:* under any other name, such as "Overall" or "Avg.", they count as scores. So do a
  column of IDs and a 0 for an unread file, which the words under the box warn of.
- **Numbers as names.** A reviewer's name can't be a score, since the first line may be missing. A
  numbered reviewer can be written as R1, and applicants may be numbers. *The limit:* a number that
  isn't a score, such as 101, is a name. So a top line with no valid score, such as `Ann,n/a,-`,
  still passes for the first.
- **Mistakes.** A sheet with mistakes gets no results, and is told of one mistake on its first bad
  line. A line with no name is refused for that, unless it follows 300 applicants with no name or
  first line repeated. Then it's refused as one too many.

### The results

- **Chains.** There are corrections exactly when a chain, of any length, joins everyone who has
  scores. Then just those reviewers get one, and every applicant who has a score is ranked once.
- **Figures.** The corrections are the least-squares fit. A corrected score may fall outside 0 to
  100, and two figures are equal when they round to the same hundredth.
- **No chain.** Without a chain, the page lists the groups of reviewers that chains do join. It
  proposes one new reading for each group after the first, and making them all gives a chain,
  whatever the scores. Fewer wouldn't do. They're all of one file, so that the groups are compared
  directly.
- **Thin chains.** A warning names a file just when the reviewers who have scores wouldn't all be
  joined without it, even if it's all that one of its readers read.
- **Places and marks.** A higher corrected score gets a better place, and equal scores share one, as
  in 1, 1, 3. There can be 1 to 30 interviews. Everyone whose place is within them is marked
  "Interview", unless their tie has more people than there are interviews left. Then they're all
  "Tied at the line", so no more people are marked "Interview" than there are interviews.
- **The alphabet.** It orders ties and lists of applicants, but never settles a place or a mark. It
  ignores capitals and accents, puts A2 before A10, and is the same in every language.
- **Speed.** Twelve full copies should be answered within a second.

"Separators", "Names", "Chains" and "No chain" must always hold, within their limits, and so must
these two rules.

- **Order doesn't matter.** Reordering the applicants or the columns, or spreading an applicant's
  scores over several lines, changes nobody's correction, score, place or mark.
- **The sheet is private.** It never leaves the page, and its results depend only on the box and
  "Interviews".

## The rules of the invented search

A score is the file's merit, less its reviewer's harshness, plus that reviewer's fixed taste for it.
The rules that are proved of it are in the next section, and these are the rest.

- Files are ranked after the corrections have been rounded to a tenth, so sixth place can go to a
  file that's about 0.1 behind in exact sums. The shortlist says so when the alphabet decides an
  interview.
- Raw and leveled scores give a shortlist without any chain, and leveling shows its amounts, since
  the essay is about how they fail. The desk then says what they assume, and its table of harshness
  still refuses.
- Undo remembers the last 1,000 changes to the piles.
- In high contrast (forced colors), the sliders, bars and rulers take the theme's colors, and the
  best six stay gold.

## What's proved

Stet's prover checks each of these for every input. The claims are in the files that are named.

### The invented search, for any merits, harshness and piles

- **Nobody reviews the same file twice.** Handing someone a file that they already have is refused
  and changes nothing. Any other share or move of a file from its pile succeeds, and touches no
  other file. A file can be taken off a pile just when someone else reads it, so it always has a
  reader. (assignment.stet)
- **Nothing changes a candidate's merit.** Nor does reassigning change the score that any reviewer
  would give any file. (search.stet)
- **Corrections use only the visible scores.** The score sheet has a score for each reading and no
  others, and two searches with the same sheet get the same corrections and ranking. (search.stet,
  outcome.stet)
- **Without a chain there's no estimate.** Two reviewers' relative harshness is estimated exactly
  when a chain joins them, and the chain that's found is a shortest one. Reviewers who have files
  are in one group just when a chain joins them, and "Use shared files" gives a shortlist exactly
  when it joins them all. So an empty pile holds nothing up. (chains.stet, overlaps.stet,
  ranking.stet)
- **Shared files find the best six.** With no personal taste, each estimate equals the truth, and
  any ranking by "Use shared files" is in order of merit. (outcome.stet, promise.stet)
- **Each method corrects as it says.** Raw scores and empty piles get no correction. Leveling moves
  each reviewer's average to the average of all the scores, with both rounded to a tenth. With
  shared files, each correction differs from that of the first reviewer with files by their
  estimated gap, and they add up to zero, to within 0.2 of a point. (ranking.stet)
- **Every file is ranked once,** by the average of its corrected scores to the nearest tenth, and
  ties go by the alphabet. (ranking.stet, tenths.stet, rounding.stet)
- **Estimating and ranking always finish, and never crash.** (overlaps.stet, outcome.stet)
- **Rounding never makes a plan look perfect.** A chance is 100% or 0% just when every committee
  agreed, and an average is 6.0 just when all of them invited the best six. Rounding moves a chance
  by less than 1%, and an average by less than 0.1. (trials.stet)

### The desk

- Its candidates always have the essay's merits. (desk.stet, the only file that can change the desk)
- A share, a move, a withdrawal, Undo, Reset and "Put this plan on the desk" change only the piles.
  The first three follow the rules above, Reset gives the first piles, and a plan gives its own.
- After a step changes the piles, one Undo brings back those from just before. A refused step leaves
  Undo as it was.
- A slider sets its own number, and leaves the other settings, the piles and Undo alone. Nothing
  else on the page may call the sliders' two functions. (app.stet)
- A drop does at most one thing, which is to share or move the held file, as the reader chose. It
  offers the file to the pile that was last aimed at, and does nothing if there's none. (piles.stet)

### Your own search

**No claim says that a correction, a corrected score or a raw average is the right number.** The
proofs start from lines that have been read, and take it as given which names are the same.

- "One file for each name" and "No second score" are proved, apart from the count of 300, the list
  of who's on more than one line, and the message. (files.stet)
- "Chains", "Thin chains" and "Places and marks" are proved. So is "No chain", except that tests
  alone show that fewer readings wouldn't do, and that they're all of one file. (report.stet,
  groups.stet, places.stet)
- "Order doesn't matter" is proved for reordering the applicants. Spreading the same scores over
  other lines is proved to give the same files, so long as each name is first spelled the same way.
  (report.stet, files.stet)
- For "The sheet is private", the compiler checks that the results are worked out from just the
  sheet and the interviews. It also checks that the page makes no request, loads no address from its
  markup, and uses neither storage nor the clipboard. That doesn't cover style sheets, or the direct
  access to the browser that dragging needs. (package.stet)

### Where the proofs stop

Apart from the invented search's estimating and ranking, nothing is proved never to crash or hang.
The other rules hold whenever an answer is given, and other indexes and sums are checked at run
time. The proofs trust Stet's libraries, and those about the desk trust its experimental model of a
page. No claim says what's drawn, or that a button calls the function that it should.

## What's only tested

- **The rest of "Your own search" is only tested.** That includes reading the box, comparing names,
  passing every line and applicant on, and reordering the columns. Its figures are compared with a
  slow fit on generated sheets, which also tests that a chain lets the fit finish.
- With personal taste, the desk's estimate is the least-squares fit. That's compared with a slow
  version too, since the claims put no useful limit on it.
- Tests check the essay's merits and first piles, what each plan shares, and the counting of
  interviews in the trials on 300 committees.
- Two random sessions at the desk are compared with a plain model. With the tests of dragging, they
  show that each control takes the right step, that the pile under a held file is the one that's lit
  and aimed at, and that Undo goes back many steps.
- Tests read back what the page draws, and the numbers that the essay quotes. Only they show that
  the figures other than the desk use the essay's merits, that none passes off the hidden truth as
  an estimate, and that "Copy the desk's scores" copies what the cards show.
- The page fits screens from 320 pixels wide, all that a tooltip says is also in print, and "Your
  own search" works by keyboard and changes no other figure.
- A script reads Chromium's pixels in high contrast, light and dark. Windows itself hasn't been
  tried.

No test checks the speed. Measured by hand in Chromium, 300 applicants with 12 scores each take
about 0.4 s to paste and 0.1 s for each edit. Twelve copies take 0.6 s to paste, or 0.85 s with long
names and every cell filled. An edit then takes up to 0.6 s, of which a bare box that long takes 0.4
s.

## Change the code

A change has to pass both of these. The script in test/ needs node and Chromium.

    stet prove --thorough
    stet test --thorough --scripts

In site/src, rules/ has the model, with no vars or views, and sections/ has the essay. desk/ and
contest/ have the state and views of its two large figures, and parts/ has what the figures share.
rules/own/ and own/ have the rules and views for a committee's own sheet, and the order of its
refusals is in rules/own/parsing.stet. Its fit is apart from the desk's, which is built and proved
for four reviewers and rounds to tenths. The steps that page tests share are in desk/steps.tests and
own/steps.tests.

The page uses Stet's look, icons, menus, tooltips, extra/data_table, extra/undo, extra/text_order
and extra/sortable/dragging. It leaves these parts:

- extra/sortable's board moves and orders rows that have unique ids. Here a drag usually copies a
  file, a pile can refuse it, and order means nothing.
- Toasts go away, and the line under the piles quotes scores that should stay to be compared.
- Tabs have panels, and the pickers only change a setting of one figure.
- extra/code_view's field numbers its lines, but it takes the Tab key. Its Enter also repeats a
  line's indent, which under a blank heading would leave the next name missing.
- extra/data_table's grid edits cells, and the sheet is text that's kept as typed, mistakes and all.
