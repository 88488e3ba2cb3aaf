# Reviews

## 2027-01-09, at 66da0c2
**No bug found.**

### What I tried
- 20,000 random scripts, of 4.5 million lines in all, against a model that I wrote for this review.
  They used every command, up to six seats, reused names, ties, waits that hit a deadline or miss it
  by a microsecond, options from 0s to 10,000 years, and the clock's last 30 seconds. Every report
  and exit code matched, as did the owner's 19 cases and the two examples.
- Odd times, sizes, options and names, a byte order mark, CR LF, a lone CR, UTF-16, and 5,000 scripts
  with damaged bytes. Nothing panicked.
- A script through a link, one that arrives in pieces, one with no last newline, a closed input or
  output, and the report piped into the program or appended to its own script.
- 200,000 prints in a scattered order (0.2 s) or at as many seats (1.6 s), 600,000 pins, 500,000
  visitors who leave from the middle of a line, 5,000 who each wait for 300 seats, 14 million
  renewals (4.2 s, the slowest) and a line of 100 MB.

### For the owner to decide
README.md or NOTES.md gives each of these as a rule, but each could hurt a visitor. `;` separates a
script's lines.

1. **`print` refuses an unapproved job,** which the ticket doesn't list. `login east ann; create ann
   job essay; print ann essay; logout east` gives `essay isn't approved`, and the logout destroys the
   job. That agrees with SPEC.md, and is the open question in NOTES.md.
2. **An approval can go to another visitor's job,** since all seats share one set of names. After
   `login east ann; login west bob; create ann job essay; create bob job essay; approve essay`, Bob's
   `create` has been refused, and it's Ann's essay that goes to the system at her logout. A job that
   the system has also keeps its name until it's removed. So a later visitor can't use that name,
   and can tell that someone printed it.
3. **A `#` inside a name starts a comment.** `login east ann; create ann job essay; approve essay#2;
   print ann essay#2` approves and sends `essay`. `book ann 1m pc#1; book bob 1m pc#2` puts Bob in
   line behind Ann, at a seat named `pc`.
4. **A mistyped seat is a new seat.** `login east ann; book cy 1h eats` starts Cy's hour at `eats`,
   and Cy never joins east's line.
5. **A pin uses up a save's time.** In `login east ann; save ann 3000; logout east; wait 1s; write ann
   1000; pin ann; wait 1500ms; unpin ann`, the device keeps Ann from writing. She's forced at 2s, 8s
   before the final deadline, and loses 2,000 bytes. The report does say so.
6. **A pin that's never let go keeps a line waiting for ever.** In `login east ann; create ann shm m;
   pin m; logout east; book bob 1h east; wait 24h`, Bob is never seated, and the exit code is 1.
7. **Work that's lost before the logout isn't reported.** `login east ann; save ann 3000; exit ann;
   logout east` never mentions the 3,000 bytes. Nor is anything printed when one of the session's
   processes, even a detached one, removes an approved job before the logout.

## 2027-01-09, second review, at d93c6c1
**No bug found** that a real script would meet. I saw one slip of a microsecond, and don't count it:
`wait 56.999999us0.6ns` waits 56us, where NOTES.md's rounding gives 57us. Each such case had several
units, and digits finer than a nanosecond.

### What I tried
- 6,000 rounds of random days, with no model, comparing the program with itself. The report changed
  only as it should when I split the waits, dropped the refused lines, ended with a long wait, began
  up to 10,000 years later, used names such as `logout`, `1h` and `{x}`, or mixed in a day at other
  seats. A build from `stet release` gave the same reports.
- The tickets' promise that old scripts print what they did: 6,000 scripts against the build from
  before `print`, and 6,000 against the one from before `book`. All matched.
- 100,000 times with fractions and several units, against exact arithmetic, as read and as printed.
- A script that's truncated, renamed over, deleted, appended to or rewritten during the run, and the
  two examples cut at every byte. Also a terminal, a named pipe, non-blocking pipes, signals, a limit
  on the report's size, and odd file names and arguments.
- README's four figures for memory, which hold. Sixteen more large inputs, such as 200,000 long names
  that are nearly alike, a line of 200,000 that turns over five times, 200,000 pinned processes, and
  one job name sent 2 million times. The slowest took 3.5 s.

### For the owner to decide
These add to the seven above. Each follows from a documented rule, or from reading a line at a time.

8. **A late `logout` or `renew` hits the next visitor,** since both name only the seat. In `book ann
   1h east; book bob 1h east; wait 1h; logout east`, Ann's time has just ended and Bob has sat down,
   so it's Bob who is logged out. He gets 0s of his hour, and is no longer in line. The same happens
   if `logout east` is given twice in place of the wait. With `renew east 30m` as the last line, Bob
   gets the 30 minutes that were meant for Ann. None of these is refused.
9. **A space in a booking's time makes a seat.** `book ann 1h 30m east` books one hour at a new seat
   named `30m`, and leaves east free, though `--grace "1s 500ms"` is read as one time. Likewise
   `book ann 1h east,west` makes one seat of that name. This is item 4, but with nothing misspelled.
10. **A visitor who quits without a logout keeps the seat.** In `book ann 1h east; exit ann; book bob
    1h east`, Bob waits an hour for a seat where nothing is running. With `login east ann` as the
    first line, he's never seated, and the exit code is 0.
11. **Renewals get round the 24 hours.** After `book ann 1h east; renew east 24h; renew east 24h;
    book bob 1m east`, Bob waits 49 hours. A line only stops the renewals that come after it forms.
12. **A damaged script can run without a warning.** A last line needs no ending, so a script that was
    cut short in `wait 800ms` may wait 800 minutes. A large file that's overwritten in place during
    the run is read as part old and part new, with exit code 0. One that's left shorter is caught.
