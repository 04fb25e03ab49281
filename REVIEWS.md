# Reviews

## 2027-01-06, of commit 746275f

### Bug: `--out` can't save through a link that leads out of the working folder
    mkdir home disk && cd home && ln -s ../disk sheets
    sofa --grade easy --case 16 --out sheets

**Right:** it saves and names `sheets/sofa-easy-16.svg` and its answer, and exits with 0. `--out` is
"the folder to write to", and this is a writable folder that the user named. `--out ../disk` works, and
so does the very same link from a folder beside `home`, as `--out ../home/sheets`.

**Seen:** it saves nothing and exits with 1. It prints `Limits: denied a read of "sheets"`, with advice
to edit package.stet, and then `sofa: "sheets": access is denied`. So do `sheets/`, a folder below the
link, and the link's absolute path. Nothing is lost.

### For the owner to decide
NOTES.md allows each of these, so they aren't counted as bugs.
- **A head start can make the casualties needless.** With `--head-start 6`, the standing things alone
  settle the rest in 64 of 150 easy cases, such as 3, and 8 of 116 medium ones, such as 7. None of 232
  harder ones did that. The generator throws such a plain sheet away, as only a maze.
- **Asking for 6 swings can give just 1,** as in medium case 9, so Bluett has no track. The command
  doesn't mention it, and only the sheet does. It happened in 31 of 450 cases above easy, and in none
  of 150 easy ones. Does the exact grade matter more than the help?
- **After a head start, the hint page and `--hint` can name different things to watch.** In easy case
  7, the page says D9 for swing 1 from END. With the drawn swings and the four that follow them,
  `--hint nudge --start C5,C3,A3,A1,C1,C3,E3,E5,C5,C7` says F5. They differed about the same swing in
  7 of 400 cases. The page's look was always enough.

### Tried, with nothing else found
- 1,000 cases, 250 of each grade, some with 12-digit numbers, were solved from their saved sheets. Each
  had one route, which matched the answer, the report and who swung last.
- A separate model of a look agreed with their grades, with the cake and without, and with each head
  start's length, tracks and sentence, for N from 1 to 6. The answer and hint pages were unchanged.
- That model agreed with 9,332 hints and their reasons, including every right pair of lists in 20 cases.
- 8,000 more cases with a head start and a hint page all succeeded. The slowest took 0.7 s.
- Twelve crowded head starts were readable in Chromium, by eye or by the project's pixel check. They
  had tracks through END, three numbers round one clue, or four tracks over one. Nothing was tried on
  paper.
- Odd, repeated and clashing options; odd text in the lists, and a list past the route's end; a file, a
  folder, a pipe or a link in the way; full standard output; and 24 runs at once into one new folder.
