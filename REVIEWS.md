# Reviews

## 2027-01-09, at 66da0c2
**No bug found.**

### What I tried
- 20,000 random scripts, of 4.5 million lines in all, against a model that I wrote for this review.
  They used every command, up to six seats, reused names, ties, waits that hit a deadline or miss it
  by a microsecond, options from 0s to 10,000 years, and the clock's last 30 seconds. Every report
  and exit code matched, as did the owner's 19 cases and the two examples.
- Odd times, sizes, options and names, a byte order mark, CR LF, a lone CR, UTF-16, and 5,000 scripts
  with damaged bytes. Nothing panicked.
- A script through a link, one that arrives in pieces, one with no last newline, a closed input or
  output, and the report piped into the program or appended to its own script.
- 200,000 prints in a scattered order (0.2 s) or at as many seats (1.6 s), 600,000 pins, 500,000
  visitors who leave from the middle of a line, 5,000 who each wait for 300 seats, 14 million
  renewals (4.2 s, the slowest) and a line of 100 MB.

### For the owner to decide
README.md or NOTES.md gives each of these as a rule, but each could hurt a visitor. `;` separates a
script's lines.

1. **`print` refuses an unapproved job,** which the ticket doesn't list. `login east ann; create ann
   job essay; print ann essay; logout east` gives `essay isn't approved`, and the logout destroys the
   job. That agrees with SPEC.md, and is the open question in NOTES.md.
2. **An approval can go to another visitor's job,** since all seats share one set of names. After
   `login east ann; login west bob; create ann job essay; create bob job essay; approve essay`, Bob's
   `create` has been refused, and it's Ann's essay that goes to the system at her logout. A job that
   the system has also keeps its name until it's removed. So a later visitor can't use that name,
   and can tell that someone printed it.
3. **A `#` inside a name starts a comment.** `login east ann; create ann job essay; approve essay#2;
   print ann essay#2` approves and sends `essay`. `book ann 1m pc#1; book bob 1m pc#2` puts Bob in
   line behind Ann, at a seat named `pc`.
4. **A mistyped seat is a new seat.** `login east ann; book cy 1h eats` starts Cy's hour at `eats`,
   and Cy never joins east's line.
5. **A pin uses up a save's time.** In `login east ann; save ann 3000; logout east; wait 1s; write ann
   1000; pin ann; wait 1500ms; unpin ann`, the device keeps Ann from writing. She's forced at 2s, 8s
   before the final deadline, and loses 2,000 bytes. The report does say so.
6. **A pin that's never let go keeps a line waiting for ever.** In `login east ann; create ann shm m;
   pin m; logout east; book bob 1h east; wait 24h`, Bob is never seated, and the exit code is 1.
7. **Work that's lost before the logout isn't reported.** `login east ann; save ann 3000; exit ann;
   logout east` never mentions the 3,000 bytes. Nor is anything printed when one of the session's
   processes, even a detached one, removes an approved job before the logout.
