# The Luck of the Reader

An interactive essay on when a shortlist says more about the committee than the candidates. Four
reviewers split 24 invented applications, whose merit you can see and they can't.

Read from the top, and try each figure. You make a reviewer harsher, level the averages and see that
fail, and then chair the committee. At its desk, drag a file to another pile to share or move it, or
click it (or press Enter) for a menu. A finger rests on a file to lift it, and Escape calls a drag
off. The next figure tries six plans, and yours, on 300 invented committees, and the last takes your
own committee's scores. Nothing is saved, so a reload starts the essay over.

It's written in Stet, whose pages are experimental, and has only been tried in Chromium.

    stet run --watch                  # serves it, and prints its address
    stet prove --thorough
    stet test --thorough --scripts
    stet release                      # writes a site that needs no server of its own to site/dist

The released site has to be served, since it doesn't load straight from disk.

In high contrast (forced colors), the sliders, bars and rulers take the theme's colors, and the best
six stay gold.

## Your own search

Before the closing advice, a committee can type or paste its own sheet: a heading and 2 to 12
reviewers, and then up to 300 applicants, with scores from 0 to 100 in hundredths. It gets each
reviewer's least-squares correction, and a ranking that's marked for 1 to 30 interviews. A tie that
crosses the line is marked as one, and is never settled by the alphabet. With no chain it gets the
groups, and the fewest readings that would join them. With a mistake it gets only the first bad line.

Reviewers' copies may be pasted one under another. A later line that repeats the first is ignored.
Lines with the same name, whatever the capitals, are one applicant, who is shown as first spelled and
counts once toward the 300. Two people may share a name, so "On more than one line" lists everyone
whose scores were put together. Twelve full copies should be answered within a second.

If a reviewer gives one applicant two different scores, the later line is refused, and the message
gives both. The same score again counts once.

Pasted text can't always show what was meant, so each of these four rules has a limit.

- **Averages and totals are refused,** since they'd fake a chain. That's any reviewer or applicant
  named Average, Avg, Mean, Median or Total, alone or followed by "score", whatever the capitals. The
  heading may be anything. *The limit:* under any other name, such as "Overall" or "Avg.", they count
  as scores. So do a column of IDs and a 0 for an unread file, which the words under the box warn of.
- **The first line picks the separator, and a line with the other is refused.** Under commas, that's
  any line that has a tab and isn't blank. Under tabs, it's one with no tab, and a digit from 0 to 9
  somewhere after a comma. *The limit:* under tabs, an unread "Roy, Al 2" is refused until a tab
  follows it, and any other line's commas are part of a name. So `Name,Ash,Birch` is "Not read yet",
  and so is `Ben,,5` with a tab after it. Other separators, such as semicolons, aren't noticed.
- **Names that look the same are one person's,** whether an applicant's or a reviewer's. Zero-width
  spaces (U+200B and U+FEFF) are ignored, a run of spaces of any kind is one space, and ’ is '. *The
  limit:* any other character counts, even one that can't be seen. So "Jo Lee" and "JoLee" are two
  people, as are O'Neil and O‘Neil, and names that differ by a soft hyphen or a joiner.
- **A reviewer's name can't be a score,** since the first line may be missing. A numbered reviewer can
  be written as R1, and applicants may be numbers. *The limit:* a number that isn't a score, such as
  101, is a name. So a top line with no valid score, such as `Ann,n/a,-`, still passes for the first.

There's no quoting, so a line break inside a name's cell splits the name, and can merge two people.

These must always hold:

- A committee's sheet never leaves the page, and its results depend only on the box and "Interviews".
- Reordering its lines of applicants or its reviewers' columns changes nobody's correction, score,
  place or mark.
- Nor does spreading an applicant's scores over several lines.
- A sheet that names each applicant once, and has its first line once, gets the same answer as it
  did before copies could be stacked, unless one of those four rules refuses it or joins its names.
- A stacked copy's scores are either counted or refused, whether it has commas or tabs. A line that
  mixes the two has the limit above.
- Names that differ only in those spaces and apostrophes are never ranked as two people.
- A sheet gets corrections exactly when a chain joins everyone who has scores, and making the
  proposed readings always gives that chain.

## The rules, and what's proved

These are proved of the essay's invented search, for any merits, harshness and piles. Their claims
are in site/src/rules.

- **Nobody reviews the same file twice.** No pile holds a file twice, and handing someone a file
  that they already have is refused and changes nothing. Any other share or move of a file from its
  pile succeeds, and touches no other file. A file can be taken off a pile just when someone else
  reads it, so it always has a reader. (assignment.stet)
- **Reassigning never changes merit.** Once a search is made, nothing can change a merit in it. Nor
  does reassigning change the score that any reviewer would give any file. (search.stet)
- **Corrections use only the visible scores.** The score sheet has a score for each reading and no
  others. Two searches with the same sheet get the same corrections and ranking, whatever their
  merits and harshness. (search.stet, outcome.stet)
- **No chain, no estimate.** Two reviewers' relative harshness is estimated exactly when a chain of
  shared files, of any length, joins them. "Use shared files" gives no shortlist exactly when two
  reviewers who have files have no chain. The chain that's found is a shortest one, and reviewers
  who have files are put in one group just when a chain joins them. (chains.stet, overlaps.stet,
  ranking.stet)
- **The essay's promise.** With no personal taste, each estimate equals the truth. If a chain also
  joins everyone who has files, "Use shared files" ranks all 24 in order of merit, and invites the
  best six. (outcome.stet, promise.stet)
- **What a correction is.** Raw scores get none. Leveling moves each reviewer's average to the
  average of all the scores, with both rounded to a tenth. With shared files, each correction
  differs from that of the first reviewer with files by the estimated gap between them, and they add
  up to zero, to within 0.2 of a point. An empty pile gets none. (ranking.stet)
- **What a ranking is.** A file's score is the average of its corrected scores, to the nearest
  tenth. Every file is ranked once, in order of those scores, and ties go by the alphabet.
  (ranking.stet, tenths.stet)
- **Estimating and ranking always finish, and never crash.** (overlaps.stet, outcome.stet)
- **Rounding never makes a plan look perfect.** A chance is 100% or 0% just when every committee
  agreed, and an average is 6.0 just when all of them invited the best six. Rounding moves a chance
  by less than 1%, and an average by less than 0.1. Counting the interviews is only tested.
  (trials.stet)

These are proved of the desk itself, in site/src/desk/desk.stet, the only file that can change it.

- Its candidates always have the essay's merits. That holds for any function that's added there too.
- A share, a move, a withdrawal, Undo, Reset and "Put this plan on the desk" leave merit, harshness
  and taste alone. The first three follow the rules above, Reset gives the first piles, and a plan
  gives its own.
- After a step changes the piles, one Undo brings back the piles from just before. A refused step
  leaves Undo as it was. Undoing several steps in a row is only tested.
- A slider sets its own number, and leaves the other settings, the piles and Undo alone. Nothing
  else on the page may call the sliders' two functions. (app.stet)
- A drop does at most one thing, which is to share or move the held file, as the reader chose. It
  offers the file to the pile that was last aimed at, and does nothing if there's none. (piles.stet)

The rest are about "Your own search", and their claims are in site/src/rules/own. **Its figures are
only tested:** no claim says that a correction, a corrected score or a raw average is the right
number. Also only tested are reading the box, telling whether two names are the same, and passing
every applicant on to be ranked.

These are proved of putting lines together. (files.stet)

- **Each name has one file,** with every score from its lines and no others. It keeps its first
  spelling, and no score is ever replaced or lost.
- **A line is refused for a second score** just when an earlier line with that name has a different
  one from the same reviewer.
- **Spreading the same scores over other lines, in any order,** gives the same files, so long as each
  name is first spelled the same way. That other capitals change no figure is only tested.

These are proved of the results, whatever the files hold.

- **There are corrections exactly when a chain,** of any length, joins everyone who has scores. Then
  just those reviewers get one, and every applicant who has a score is ranked once. (report.stet)
- **With no chain,** two reviewers are in one group just when a chain joins them. One reading is
  proposed for each group after the first, of a file that its reviewer hasn't read, and making them
  all gives a chain, whatever the scores. (groups.stet)
- **The thin-chain warning names a file** just when the reviewers who have scores wouldn't all be
  joined without it. (groups.stet)
- **Places follow the corrected scores.** A higher score gets a better place, and equal scores share
  one, as in 1, 1, 3. (places.stet)
- **Marks follow the places.** Everyone whose place is within the interviews is marked "Interview",
  unless their tie has more people than there are interviews left. Then they're all "Tied at the
  line". So no more people are marked "Interview" than there are interviews. (places.stet)
- **Reordering the applicants** changes nobody's correction, score, place or mark. Nor does being
  listed as "On more than one line". Reordering the columns is only tested. (report.stet)

The compiler also checks that the results are worked out from just the sheet and the interviews, and
that the page makes no request, loads no address from its markup, and uses neither storage nor the
clipboard (package.stet). That doesn't cover style sheets, or the direct access to the browser that
dragging needs.

**Where the proofs stop.** Only the invented search's estimating and ranking are proved never to
crash or hang. The other rules hold whenever an answer is given. The proofs trust Stet's libraries,
and those about the desk trust its experimental model of a page. No claim says what's drawn, or that
a button calls the function that it should. So only tests show that the figures other than the desk
use the essay's merits, and that none passes off the hidden truth as an estimate.

## What's only tested

- With personal taste, the estimate is the least-squares fit. That's compared with a slow version on
  generated sheets. The claims put no useful limit on such an estimate.
- The essay's own merits and first piles, what each plan shares, and the trials on 300 committees.
- That each of the desk's controls takes the right step, that the pile under a held file is the one
  that's lit and aimed at, and that Undo goes back many steps. Two random sessions on the real
  controls are compared with a plain model, after every step. (desk.tests, piles.tests)
- All that the page draws, including that its figures are fed the scores that it shows and use the
  rules above, the wording of chains, and the numbers that the essay quotes.
- That it fits screens from 320 pixels wide, and that all that a tooltip says is also in print, for
  readers who have no mouse. (app.tests)
- That with forced colors, light or dark, every shape shows, what's gold stays gold, and each thumb
  follows a drag. A script reads Chromium's pixels. Windows itself hasn't been tried.
  (test/high_contrast.mjs)
- For a committee's own sheet: reading it and naming its mistakes; that its corrections and scores
  are the least-squares fit, rightly rounded, and that a chain always lets that fit finish; that the
  order of its columns changes nothing; that fewer readings wouldn't join it; and the alphabet.
- For stacked copies: that every line is entered but the repeats of the first, the limit of 300, who's
  listed as on more than one line, and that sheets with no repeats get their old answers.
- The four rules with limits, each on drawn sheets: averages and totals, the other separator, names
  that look the same, and scores as reviewers' names. (parsing.tests)
- That the section gives those rules just the box and "Interviews", copies what the desk's cards
  show, changes no other figure and works by keyboard. (own_search.tests)

No test times the largest sheet. Measured by hand in Chromium, 300 applicants with 12 scores each
take about 0.4 s to paste and 0.1 s for each edit. Twelve copies take 0.6 s to paste, or 0.85 s with
long names and every cell filled. An edit then takes up to 0.6 s, of which a bare box with
that many lines takes 0.4 s.

Other indexes and sums, such as those in the views and the trials, are checked at run time.

## Choices where the brief is silent

- A score is merit, less harshness, plus a fixed taste of that reviewer for that file.
- The invented figures rank files to a tenth of a point, after rounding the corrections, so sixth
  place can go to a file that's about 0.1 behind in exact sums. A tie goes by the alphabet, and the
  shortlist says so when that decides an interview.
- A reviewer with an empty pile gets no estimate, and doesn't hold up the shortlist.
- Undo, Reset and plans cover only the piles, and keep the harshness and taste that the reader set.
  Undo remembers the last 1,000 changes.
- Raw and leveled scores give a shortlist without any chain, and leveling shows its amounts, since
  the essay is about how they fail. The desk then says what they assume, and its table of harshness
  still refuses.
- Nothing is saved: not the desk, the sliders or a committee's own sheet.

In "Your own search":

- The thin-chain warning names a file even if it's all that one of its readers read, since that
  reader's correction rests on it alone.
- The first line is the first that isn't blank. Blank cells at its end are ignored, as a spreadsheet
  often adds them, but a blank between two reviewers is a missing name.
- A score is digits with at most one point, so `.5` and `3.` are scores, and `+3`, `1e1`, `3,5` and
  `3.120` aren't. A corrected score may fall outside 0 to 100.
- Figures are equal when they round to the same hundredth. The alphabet ignores capitals and
  accents, puts A2 before A10, and is the same in every language.
- The proposed readings are all of one file, so that every group is compared with the others
  directly.
- A line repeats the first if its cells are the same, capitals too, apart from the spaces around
  them and blank cells at the end. Its reviewers' spaces and apostrophes may differ as any name's may.
- Accents count in a name, so Émile and Emile are two people. Capitals follow Unicode's default
  rules, by which the Turkish İpek and ipek are two as well.
- An applicant is "On more than one line" if two of their lines have a score, even the same one.
- A line with no name that follows 300 applicants is refused as one too many, if no name or first
  line has been repeated. Otherwise it's refused for its missing name.

## The code

In site/src, rules/ has the model, with no vars or views, and sections/ has the essay. desk/ and
contest/ have the state and views of its two large figures, and parts/ has what the figures share.
rules/own/ and own/ have the rules and views for a committee's own sheet. Its fit is apart from the
desk's, which is built and proved for four reviewers and rounds to tenths. test/ has the script for
high contrast, which needs node and Chromium.

The page uses Stet's look, icons, menus, tooltips, extra/data_table, extra/undo, extra/text_order
and extra/sortable/dragging. It leaves these parts:

- extra/sortable's board, which moves and orders rows that have unique ids. Here a drag usually
  copies a file, a pile can refuse it, and order means nothing.
- Toasts, since the line under the piles quotes scores that should stay while they're compared.
- Tabs, since the pickers change a setting of one figure and have no panels.
- extra/code_view's field, though it numbers its lines. It takes the Tab key, and Enter repeats a
  line's indent, which under a blank heading would leave the next name missing.
- extra/data_table's grid, since the sheet is text that's kept as typed, mistakes and all.
