# Reviews

## 2027-01-07, after joins were added
**No bug found.** I tried the released library from C:
- 10,000 random sessions of 500 calls, against a second model of NOTES.md. They had every refusal, ties, clocks
  that go back, extreme ids, and people who leave. Every answer, queue, visit and learned length agreed.
- 416,000 tight labs of up to sixty with endless calls for help, with and without joins. Visits took their
  typical lengths, drawn from 1 to 12 minutes. Skills were random, except that with graded steps a checker could
  do them all. None ended late. For other checkers, see 5 below.
- README.md's example, the largest and smallest times and lengths, and valgrind on 200 labs with joins.
- Size. `next_visit` took 2 ms with 600 students, 30 assistants and 10 graded steps, and 0.8 s with 5,000, 250
  and 50.

### For the owner to decide
README.md or NOTES.md allows each of these, but they could hurt. Unless it says otherwise, the lab has sixty
students and no graded steps, and ends at minute 180. Typical lengths are 4 minutes one-to-one, 6 for a group
and 3 for a check. A and B help and check, and C only helps.
1. **Every checker stands by for the same student.** C sets out to help student 1 at minute 10. Student 1 then
   asks for the lab's only check, and students 2 and 3 ask for their first help. A and B both get no visit at
   minute 10.5, nor at 14 or 18 if C isn't done. Only one of them can do that check. Should the other go to help?
2. **Joins that the ticket allows are refused,** which is the open question in NOTES.md. A sets out for student 1
   at minute 10, student 9 asks for a check, and student 3 asks for help on student 1's step. At minute 11, their
   join gets `time_needed_for_checks`, though B is free and all sixty checks would take A and B 90 minutes. It's
   refused with 40 students too, but not with 30. I also had the sample server try a join at each request for
   help. Over 1,000 labs, 9,668 were made, 3,341 were refused for a first request and 529 for a check. So the
   added rules turn down over a quarter of the joins that the ticket allows.
3. **A checker who steps out unreported can stop help.** A is the only checker, and the server stops asking for
   A's visits without removing them. Student 2 waits for a check and for first help, and student 50 for repeat
   help. C gets no visit at minute 10, 60 or 179, since an assistant who's on no visit never counts as quiet.
   If A is instead on a one-to-one visit from minute 10 that runs long, C is idle through minute 22.
4. **No time is kept while no check is waiting,** even for graded steps that are known to be owed. With steps 2
   and 4 graded and nobody checked, the only checker is sent to help at minute 178.
5. **A checker who can do only some graded steps makes a lab later than README.md's examples suggest.** It gives
   four minutes for small labs with visits of known length. Of 2,000 such labs of sixty, with random skills and
   under 40 minutes to spare, 154 ended late, by up to 8 minutes. With help of up to 12 minutes, it was up to 14.
6. **A student in a visit that's never reported is never checked.** C sets out to help student 1 at minute 10,
   and never reports. Student 1 asks for a check, and A is still given nothing at minute 179. The server has to
   notice, and abandon the visit.
