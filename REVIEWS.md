# Reviews

## 2027-01-06, of commit 746275f

### Bug: `--out` can't save through a link that leads out of the working folder
    mkdir home disk && cd home && ln -s ../disk sheets
    sofa --grade easy --case 16 --out sheets

**Right:** it saves and names `sheets/sofa-easy-16.svg` and its answer, and exits with 0. `--out` is
"the folder to write to", and this is a writable folder that the user named. `--out ../disk` works, and
so does the very same link from a folder beside `home`, as `--out ../home/sheets`.

**Seen:** it saves nothing and exits with 1. It prints `Limits: denied a read of "sheets"`, with advice
to edit package.stet, and then `sofa: "sheets": access is denied`. So do `sheets/`, a folder below the
link, and the link's absolute path. Nothing is lost.

### For the owner to decide
NOTES.md allows each of these, so they aren't counted as bugs.
- **A head start can make the casualties needless.** With `--head-start 6`, the standing things alone
  settle the rest in 64 of 150 easy cases, such as 3, and 8 of 116 medium ones, such as 7. None of 232
  harder ones did that. The generator throws such a plain sheet away, as only a maze.
- **Asking for 6 swings can give just 1,** as in medium case 9, so Bluett has no track. The command
  doesn't mention it, and only the sheet does. It happened in 31 of 450 cases above easy, and in none
  of 150 easy ones. Does the exact grade matter more than the help?
- **After a head start, the hint page and `--hint` can name different things to watch.** In easy case
  7, the page says D9 for swing 1 from END. With the drawn swings and the four that follow them,
  `--hint nudge --start C5,C3,A3,A1,C1,C3,E3,E5,C5,C7` says F5. They differed about the same swing in
  7 of 400 cases. The page's look was always enough.

### Tried, with nothing else found
- 1,000 cases, 250 of each grade, some with 12-digit numbers, were solved from their saved sheets. Each
  had one route, which matched the answer, the report and who swung last.
- A separate model of a look agreed with their grades, with the cake and without, and with each head
  start's length, tracks and sentence, for N from 1 to 6. The answer and hint pages were unchanged.
- That model agreed with 9,332 hints and their reasons, including every right pair of lists in 20 cases.
- 8,000 more cases with a head start and a hint page all succeeded. The slowest took 0.7 s.
- Twelve crowded head starts were readable in Chromium, by eye or by the project's pixel check. They
  had tracks through END, three numbers round one clue, or four tracks over one. Nothing was tried on
  paper.
- Odd, repeated and clashing options; odd text in the lists, and a list past the route's end; a file, a
  folder, a pipe or a link in the way; full standard output; and 24 runs at once into one new folder.

## 2027-01-07, of commit f291efa

No new bug was found. The one above, with `--out` and a link, is still there.

### For the owner to decide
None of these breaks a stated rule, so they aren't counted as bugs.
- **The sheet's "look up to 2 swings ahead" needs tricks that the sheet doesn't teach.** A look includes
  spotting a cut-off casualty or a stuck end, and on paper only the optional hint page explains those.
  Someone who works from both ends, but just follows a wrong turn until it breaks a printed rule, has to
  look further in 159 of the first 200 easy cases. Easy case 1 takes 12 swings that way, and case 34
  takes 18. It takes more than the grade in 179 medium, 197 hard and 200 fiendish cases of 200. Should the
  sheet mention cut-offs, above all when it has a head start for a beginner?
- **Easy routes soon repeat.** Easy cases 88 and 118 have the same START, END and answer, with different
  clues. Of the first 1,000 easy cases, 96 repeat an earlier one's route, as do 6 medium, no hard and 1
  fiendish. Easy cases 1580 and 1633 have the same clue squares too. It would only matter in a big set.
- **Four tracks can leave only slivers of a burst on the answer page,** as at E6 in fiendish case 64, or
  H7 in easy case 14. The square is plain and the report names the thing, but it hardly looks fallen.
  Between 1 and 2 cases in 100 have such a square.

### Tried, with nothing else found
- 180,000 cases, from 100,000 easy to 10,000 fiendish, were made by a throwaway caller, each with its
  nudges and a head start of up to 6. None panicked, and the slowest puzzle took 0.65 s. The share of
  short head starts was about what README.md says: 6% of easy cases, and 23% to 32% of the others.
- In 36,000 of them, every right pair of lists that hadn't met got a hint, 6.8 million in all.
- 66 answer pages, 4 hint pages and 2 sheets passed the project's pixel check in Chromium. They included
  the scan's most crowded squares, fullest maps, longest list of nudges and longest nudge.
- On 600 pages, as Chromium measures them, no words ran into other words or into the margins.
- Without `--head-start`, those 600 pages and 200 runs of `--hint all` were byte for byte as they were
  before that ticket, at commit 38e3455.
- Ctrl-C and a kill at each of a run's six syncs never left a sheet without its other pages. Each may
  leave a hidden temporary file, which running the case again removes.
- New nested folders outside the working one, odd and overlong folder names, and another disk; a deleted
  or linked working folder; closed standard streams; a limit on file size; and a head-start sheet's name
  that was linked to the plain sheet, which was left alone.
- Paper and other viewers are still untried, since only Chromium was at hand.
