# Lab Help Queue
This is a library for a C lab server, which sends teaching assistants to benches during a programming lab.
It groups students who are stuck on the same step, learns how long visits take, and switches from help to
graded checks as time runs short. The server keeps the terminals and the clock.

## How it chooses a visit
There's one queue for help and one for checks. A student's request for help is a *first request* until they've
been helped, and a *repeat* after that. First requests go before repeats.

A student *owes* each graded step until their check on that very step is accepted. If no steps are graded, they
owe one accepted check, on any step. A check that's owed is a *first check*. Any other is a *further check*, which
has `is_repeat` set, and only gets the time that's left over.

Help goes first until *time is short*, which is when the owed checks might not fit after one more help visit.
Then first checks go first. A student whose first check is near is *kept free* for it, and gets no help meanwhile.
A checker may also *stand by*, with no visit, for a student who's about to come out of help.
[NOTES.md](NOTES.md) has the exact rules.

## Run a lab
Save this as example.c. It sends an assistant to two students who are stuck on the same step.
```c
#include <stdio.h>
#include "labqueue.h"

#define MINUTE INT64_C(60000000)

int main(void) {
  labqueue_Settings settings = {
      .ends_at = 180 * MINUTE,
      .max_group_size = 4,
      .lengths = {.one_to_one = 4 * MINUTE, .group = 6 * MINUTE, .check = 3 * MINUTE},
  };
  labqueue_LabOrBadSettings made = labqueue_Lab_new(&settings);
  if (made.kind != labqueue_LabOrBadSettings_ok) return 1;
  labqueue_Lab *lab = &made.ok;

  // Assistant 7 can help with steps 1 to 3, and check step 3.
  const int64_t steps[] = {1, 2, 3};
  labqueue_Lab_set_assistant(lab, 7, (labqueue_IntSlice){steps, 3}, (labqueue_IntSlice){steps + 2, 1});

  // Students 1 and 2, at benches 11 and 12, are stuck on step 2.
  for (int student = 1; student <= 2; student++) {
    labqueue_Lab_add_student(lab, student);
    labqueue_NothingOrRefusal asked = labqueue_Lab_ask(lab, labqueue_Kind_help, student, 10 + student, 2);
    if (asked.kind != labqueue_NothingOrRefusal_ok) return 1;
  }

  labqueue_VisitOrNoneOrRefusal next = labqueue_Lab_next_visit(lab, 7, 20 * MINUTE);
  if (next.kind == labqueue_VisitOrNoneOrRefusal_ok && next.ok.is_some) {
    labqueue_Visit *visit = &next.ok.value;
    for (size_t i = 0; i < visit->requests.size; i++) {
      printf("Go to bench %d\n", (int)visit->requests.data[i].bench);
    }

    // Five minutes later, student 2 is still stuck, and keeps their priority.
    labqueue_IntSlice still_stuck = {(const int64_t[]){2}, 1};
    labqueue_NothingOrRefusal done = labqueue_Lab_finish_visit(lab, visit->id, still_stuck, 25 * MINUTE);
    labqueue_drop_Visit(visit);
    if (done.kind != labqueue_NothingOrRefusal_ok) return 1;
  }
  labqueue_drop_Lab(lab);
}
```
These commands build and run it, and it prints `Go to bench 11` and `Go to bench 12`.

    stet release labqueue.stet --lib c -o dist/c
    cc -O2 -iquote dist/c example.c dist/c/liblabqueue.a -pthread -o dist/example
    dist/example

The header, dist/c/labqueue.h, describes every call. For a whole lab of sixty, build hosts/c/lab_server.c in the
same way.

## What a server has to do
- **Set up the lab first.** Add every student, since time is only kept for those who've been added. Call
  `set_graded_steps` before anyone asks for a check, or it's refused. Guess a check's length on the long side,
  since a guess that's too short makes some labs late.
- **Pass on requests with `ask`,** which also edits one. A student who changes bench has to edit both of their
  requests. An edit that would make a first check a further one is refused, so `withdraw` it first.
- **Have students ask for checks early.** One who asks in the last few minutes may find every checker on a visit.
  After each check, have them ask for their next owed step as soon as they can, before you call `next_visit`.
- **Call `next_visit` for each idle assistant** after each event, and every few seconds. Remove an assistant who
  takes a break, or the lab will count on them for checks, and keep students free for them.
- **End every visit** with `finish_visit`, or with `abandon_visit` if it's never reported. Until then, its students
  can't be seen, and the time that's kept for their checks soon makes time short for everyone. After an abandoned
  visit they keep their places, so withdraw anyone who has gone.
- **Call `join_visit` for a student who could listen in** on help for their step, within two minutes of its
  start. It may be refused even if there's a seat, as when it would pass a first request or hold up a check. Your
  copy of the visit doesn't change, so call `next_visit` for its assistant again.
- **After a restart, drop every report about the old lab's visits.** A lab is kept only in memory, and every lab
  numbers its visits from 1, so an old report could accept another student's work.

There are also some rules for the C code.
- Times are microseconds on one clock, preferably a monotonic one. Students, assistants, benches and steps are
  any 64-bit numbers.
- Free each visit from `next_visit` with `labqueue_drop_Visit`, and the lists from `unchecked_students` and
  `owed_steps` with `labqueue_drop_IntList`.
- `requests` and `visits_under_way` only lend their lists, until a call that changes the lab begins. Never pass
  anything lent to such a call, even `finish_visit`. Copy the numbers to an array of your own.
- A lab has no lock. If threads share one, hold a mutex around each call, and while you read what it lent you.
- The process aborts if memory runs out, or on a value such as a `Kind` that doesn't exist or a time beyond 18,000
  years. `labqueue_TRY`, in labqueue_rt.h, catches that, but don't use the lab afterward.

## Limits
- **A lab can end late,** since visits may run long. Checks on all steps share one typical length, so too little
  time is kept for a slower step until the lab has learned that. The time for second tries goes by how much work
  has been turned down so far, and leaves out the time to mend it.
- **Nobody stays free for a check that hasn't been asked for,** and no time is kept while no first check is
  waiting. So a checker who can do only some graded steps may leave to help just before they're needed, which can
  make a tight lab late.
- **Keeping a student free is a guess.** It may hold up their help, and repeats too, when there was time for it.
  Or their turn for a check may come while they're being helped, and then the next one goes ahead.
- **A student who asks again as soon as a check is turned down may get no help** while time is short. To get
  help, they have to wait before they ask for the check again.
- **Two checkers may wait for the same student.** Both may stand by if their skills differ. Even if they don't,
  both may hold back a further check for a student who's still being helped.
- **The order of requests can move the switch to checks,** if checkers' steps overlap.

## What's proved
Each of these is about one call, on any lab. They cover the library, and not the C that calls it.
- A student holds at most one place in each queue. An edit never puts them further back, and anyone still stuck
  after a group keeps their priority.
- An assistant is only sent to work that they can handle, and nobody is in two visits at once.
- A visit starts with the earliest request in its queue that its assistant may take, and a group is on one step
  and within its size. No repeat is served while it leaves behind a first request that the assistant can handle,
  unless that student is in a visit.
- An assistant who could start a first check is always given a visit. One with other work that they could start is
  only left idle for the sake of a first check.
- An assistant isn't sent to help in place of a first check that they could start, or to a student whose check is
  near, unless the owed checks would still fit. That only means that the time allowed for them adds up to no more
  than their checkers have left. And while there's ample time for them, by a cautious bound, help goes first.
- A join adds just that student to the visit, and keeps the rules above on skills, groups and repeats. One that
  would hold up a check is refused if the owed checks wouldn't fit in that sense.
- A student counts as checked just when everything that they owe has been accepted, and never owes an accepted
  step again.
- A visit corrects only the typical length of its own sort, and a further check corrects none.
- A call that's refused changes nothing. No index or sum can fail, short of 2^56 visits.

## What's only tested
- **Being checked by the end is only tested,** in simulated labs, and some tight ones do end late.
- The exact moment at which time becomes short is compared with a plain model, in random sessions. So is just when
  a join is refused or a further check is held back for the sake of a first check.
- The reason that a refusal gives, what `visits_under_way` and `typical_lengths` return, and the calls from C,
  with three threads and up to 600 students, are tested too.

`stet prove --thorough` runs the proofs, and `stet test --thorough --scripts` runs the tests and the example above.
