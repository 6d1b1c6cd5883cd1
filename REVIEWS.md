# Reviews

## 2027-01-07, after joins were added
**No bug found.** I tried the released library from C:
- 10,000 random sessions of 500 calls, against a second model of NOTES.md. They had every refusal, ties, clocks
  that go back, extreme ids, and people who leave. Every answer, queue, visit and learned length agreed.
- 416,000 tight labs of up to sixty with endless calls for help, with and without joins. Visits took their
  typical lengths, drawn from 1 to 12 minutes. Skills were random, except that with graded steps a checker could
  do them all. None ended late. For other checkers, see 5 below.
- README.md's example, the largest and smallest times and lengths, and valgrind on 200 labs with joins.
- Size. `next_visit` took 2 ms with 600 students, 30 assistants and 10 graded steps, and 0.8 s with 5,000, 250
  and 50.

### For the owner to decide
README.md or NOTES.md allows each of these, but they could hurt. Unless it says otherwise, the lab has sixty
students and no graded steps, and ends at minute 180. Typical lengths are 4 minutes one-to-one, 6 for a group
and 3 for a check. A and B help and check, and C only helps.
1. **Every checker stands by for the same student.** C sets out to help student 1 at minute 10. Student 1 then
   asks for the lab's only check, and students 2 and 3 ask for their first help. A and B both get no visit at
   minute 10.5, nor at 14 or 18 if C isn't done. Only one of them can do that check. Should the other go to help?
2. **Joins that the ticket allows are refused,** which is the open question in NOTES.md. A sets out for student 1
   at minute 10, student 9 asks for a check, and student 3 asks for help on student 1's step. At minute 11, their
   join gets `time_needed_for_checks`, though B is free and all sixty checks would take A and B 90 minutes. It's
   refused with 40 students too, but not with 30. I also had the sample server try a join at each request for
   help. Over 1,000 labs, 9,668 were made, 3,341 were refused for a first request and 529 for a check. So the
   added rules turn down over a quarter of the joins that the ticket allows.
3. **A checker who steps out unreported can stop help.** A is the only checker, and the server stops asking for
   A's visits without removing them. Student 2 waits for a check and for first help, and student 50 for repeat
   help. C gets no visit at minute 10, 60 or 179, since an assistant who's on no visit never counts as quiet.
   If A is instead on a one-to-one visit from minute 10 that runs long, C is idle through minute 22.
4. **No time is kept while no check is waiting,** even for graded steps that are known to be owed. With steps 2
   and 4 graded and nobody checked, the only checker is sent to help at minute 178.
5. **A checker who can do only some graded steps makes a lab later than README.md's examples suggest.** It gives
   four minutes for small labs with visits of known length. Of 2,000 such labs of sixty, with random skills and
   under 40 minutes to spare, 154 ended late, by up to 8 minutes. With help of up to 12 minutes, it was up to 14.
6. **A student in a visit that's never reported is never checked.** C sets out to help student 1 at minute 10,
   and never reports. Student 1 asks for a check, and A is still given nothing at minute 179. The server has to
   notice, and abandon the visit.

## 2027-01-07, a second look
**One bug found.** I tried the released library from C, where the review above hadn't:
- The wording of NOTES.md against the forecast, with the same requests made in different orders.
- 2.4 million tight labs of up to thirty students and four assistants, with bursts of help, withdrawals, joins and
  further checks. Visits took their typical lengths, up to 30 minutes for help. Assistants were asked for their
  visits in a shuffled order, which changed at every turn in 400,000 labs. Everyone asked for a check at the start,
  and with graded steps a checker could do them all. None ended late.
- C99, C++, static and shared builds, `labqueue_TRY` with bad values and too little memory, a lab moved by
  `memcpy`, lent lists kept across refused calls, and four labs on four threads with small stacks.
- 5,000 students whose numbers differ only in their high bits, and groups of any size. No call took over 25 ms.

Below, the lab has sixty students and no graded steps, and ends at minute 180. Groups are of up to four. Typical
lengths are 4 minutes one-to-one, 6 for a group and 3 for a check. A, B and C help with steps 1 to 4.

### Bug
**Students who haven't asked for a check aren't counted on the same mix of steps, so help takes their time.**
- **Input.** A checks only step 3, and B and C only step 4. Students 1 to 10 have been accepted, in 3 minutes each.
  Students 11 to 27 ask for a check on step 4, and then students 28 to 44 on step 3. The other sixteen haven't
  asked. Student 1 asks for help on step 2. Call `next_visit` for A at minute 92.
- **Right answer.** A checks student 28. NOTES.md counts a check for each student who hasn't asked, "on the same mix
  of steps". Half of those waiting are on step 3, so A has 17 + 8 checks. At 3.75 minutes each that's 93.75, and
  only 88 are left, so time is short.
- **What it did.** A is sent to help student 1. A's switch to checks comes at minute 108. It comes at 78 if the
  same requests are made with the two steps in turn, and at 48, which is too early, if step 3's are made first.
- **The harm.** Go on with that lab, with calls for help that never stop and visits of just their typical lengths.
  At minute 112 the sixteen ask, eight on each step. Three students are unchecked at minute 180, and the last
  check ends at 187, against rule 5. With no help it ends at 167, and with help in either other order, at 171.

### For the owner to decide
README.md or NOTES.md allows each of these, but they could hurt. A and B check step 4, and C only helps.
1. **A few quick further checks give away the time for first ones.** Ten students are accepted in 3 minutes each,
   and six of them then have a further check of 30 seconds. That brings a typical check down to 1.8 minutes. The
   other fifty ask at minute 60, and calls for help never stop. Nine are unchecked at minute 180, and the last
   check ends at 194. With ten such further checks, twenty are unchecked. With none, it ends at 174. Should a
   further check count toward the typical length?
2. **After a restart, a late report can accept the wrong student's work.** Every new lab numbers its visits from 1.
   A sets out to check student 1, and the server restarts with a new lab, where B sets out to check student 2. A's
   report for visit 1 is taken, and student 2 counts as checked, while student 1 doesn't. The server has to tell
   an old lab's reports from the new one's, and README.md doesn't say so.
3. **Passing a lent student number to `finish_visit` loses a stuck student's request.** Student 7 is being helped
   alone. The server takes the visit from `visits_under_way`, and lists them as unresolved by
   `{&visit->requests.data[0].student, 1}`. The call succeeds, but reads freed memory, and student 7 is out of the
   queue. With a copy of the number, they stay. That's the caller's mistake, since the loan ends when the lab
   changes, but README.md could say that this includes the call that changes it.
4. **A student whose work keeps being turned down may never get their first help.** From minute 10, student 1 waits
   for help and for the lab's only check, and asks for it again as soon as it's turned down. With nothing accepted
   yet, time is short, so they're checked 57 times and never helped. They'd have to stop asking for the check.
5. **A student who changes bench has to edit both requests.** Student 1 asks for a check at bench 11, and then for
   help at bench 42. The checker is sent to bench 11.
