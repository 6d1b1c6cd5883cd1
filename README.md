# Lab Help Queue
A library for a C lab server, which sends teaching assistants to benches during a programming lab.
It groups students who are stuck on the same step, learns how long visits take, and switches from
help to graded checks as time runs short. The server keeps the terminals and the clock.

## Try it
    stet release labqueue.stet --lib c -o dist/c
    cc -O2 -iquote dist/c hosts/c/lab_server.c dist/c/liblabqueue.a -pthread -o dist/lab_server
    dist/lab_server

That simulates three hours with sixty students, three assistants and a sheet that's graded at steps 2 and 4,
and prints each visit. `test/hosts.sh` builds and runs the C tests.

## Call it
This program is compiled in the same way. It prints benches 11 and 12.
```c
#include <stdio.h>
#include "labqueue.h"

#define MINUTE INT64_C(60000000)

int main(void) {
  labqueue_Settings settings = {
      .ends_at = 180 * MINUTE,
      .max_group_size = 4,
      .lengths = {.one_to_one = 4 * MINUTE, .group = 6 * MINUTE, .check = 3 * MINUTE},
  };
  labqueue_LabOrBadSettings made = labqueue_Lab_new(&settings);
  if (made.kind != labqueue_LabOrBadSettings_ok) return 1;
  labqueue_Lab *lab = &made.ok;

  // Assistant 7 can help with steps 1 to 3, and check step 3.
  const int64_t steps[] = {1, 2, 3};
  labqueue_Lab_set_assistant(lab, 7, (labqueue_IntSlice){steps, 3}, (labqueue_IntSlice){steps + 2, 1});

  // Students 1 and 2, at benches 11 and 12, are stuck on step 2.
  for (int student = 1; student <= 2; student++) {
    labqueue_Lab_add_student(lab, student);
    labqueue_NothingOrRefusal asked = labqueue_Lab_ask(lab, labqueue_Kind_help, student, 10 + student, 2);
    if (asked.kind != labqueue_NothingOrRefusal_ok) return 1;
  }

  labqueue_VisitOrNoneOrRefusal next = labqueue_Lab_next_visit(lab, 7, 20 * MINUTE);
  if (next.kind == labqueue_VisitOrNoneOrRefusal_ok && next.ok.is_some) {
    labqueue_Visit *visit = &next.ok.value;
    for (size_t i = 0; i < visit->requests.size; i++) {
      printf("Go to bench %d\n", (int)visit->requests.data[i].bench);
    }

    // Five minutes later, student 2 is still stuck, and keeps their priority.
    labqueue_IntSlice still_stuck = {(const int64_t[]){2}, 1};
    labqueue_NothingOrRefusal done = labqueue_Lab_finish_visit(lab, visit->id, still_stuck, 25 * MINUTE);
    labqueue_drop_Visit(visit);
    if (done.kind != labqueue_NothingOrRefusal_ok) return 1;
  }
  labqueue_drop_Lab(lab);
}
```
The header, dist/c/labqueue.h, describes each call. Their names begin with `labqueue_Lab_`.

| To | Call |
|-|-|
| Say what's graded | `set_graded_steps` |
| Say who's in the lab | `add_student`, `remove_student`, `set_assistant`, `remove_assistant` |
| Make, edit or drop a request | `ask`, `withdraw` |
| Run a visit | `next_visit`, `join_visit`, `finish_visit`, `abandon_visit` |
| Fill a display | `requests`, `place`, `visits_under_way`, `unchecked_students`, `owed_steps`, `typical_lengths` |

- **Add every student at the start.** Time is only kept for the checks of those who've been added.
- **List the graded steps before anyone asks for a check.** After that, a list is refused. Each student
  *owes* each graded step until their check on that very step is accepted. With no list, they owe one
  accepted check, on any step. The unchecked students are those who owe something.
- **Have students ask for their checks well before the end.** No checker stays free for those who haven't
  asked yet, so one who asks in the last few minutes may find every checker on a visit. A student holds one
  place, so have them ask for their next owed step as soon as they can, before you call `next_visit`.
- **If a checker can do only some of the graded steps, a tight lab may end late.** No checker stays free for
  a student's next graded step before it's asked for, since the lab can't know that the work is ready. So
  they may leave to help just before they're needed.
- **Checkers with different skills may still stand by for the same student.** When time is short, a checker
  may be left idle for a student who's about to be out of help. They're spared that if another is free for
  each waiting first check, but only those who can do every one of those checks count.
- **Two checkers may both hold back a further check for the same student,** who's still being helped and is
  waiting for a first check, though only one of them can do it.
- **Call `next_visit` for each idle assistant** after each event, and every few seconds. Remove an
  assistant who takes a break, or the lab will count on them for checks.
- **Call `join_visit` for a student who could listen in** on a help visit on their step, within two minutes
  of its start. Your copy of the visit doesn't change, so call `next_visit` for its assistant again. Be ready
  to show a refusal even when there's a seat: a repeat can't join ahead of a first request, nobody can join an
  assistant who no longer helps with the step, and when time is short a join can't hold up a check.
- **Abandon a visit that's never reported.** Until then its students can't be seen, and time is still
  kept for their checks, which soon makes time short for everyone.
- **A visit's number means something only in the lab that gave it.** Every lab numbers its visits from 1, and
  can't tell whose report it's given. So after a restart, drop every report about the old lab's visits, or one
  could accept another student's work.
- **Times are microseconds** on one clock of your choice, preferably a monotonic one. Students,
  assistants, benches and steps are any 64-bit numbers.
- **Free** each visit from `next_visit` with `labqueue_drop_Visit`, and the unchecked students and owed
  steps with `labqueue_drop_IntList`. `requests` and `visits_under_way` only lend theirs, until a call that
  changes the lab begins.
- **Nothing lent may be passed to a call that changes the lab.** Copy the numbers to an array of your own, and
  pass that. `finish_visit` is written to read its list before it changes anything, so that this slip doesn't
  lose a student's request. But Stet's compiler assumes that no argument points into the lab, so the library
  can't promise it.
- **A lab has no lock.** If threads share one, hold a mutex around each call, and for as long as you
  read what it lent you. It's kept in memory only.
- **The process aborts** if memory runs out, or on a value that its type doesn't allow, such as a
  `Kind` that doesn't exist or a time beyond 18,000 years. `labqueue_TRY`, in labqueue_rt.h, catches that,
  but don't use the lab afterward.
- **Only checks that are owed are protected.** A request for one is a *first check*. Any other is a
  *further check*, which has `is_repeat` set, and gets what time is left over. Where time or a student is
  kept for a check below, or an assistant stands by for one, that's a first check. An edit that would make
  a first check a further one is refused, so withdraw it first.
- **Checks on all steps share one typical length.** If a later step takes longer to check than an earlier
  one, too little time is kept for it until the lab has learned that.
- **The time kept for second tries is an estimate.** Once ten first checks have been accepted, each check
  is allowed more time by how often first checks have been turned down so far, up to three typical checks.
  That leaves out the time that a student takes to mend their work.

[NOTES.md](NOTES.md) has the choices that the spec left open, and the rule for the switch to checks.

## Who's kept free for a check
While time is short, a student isn't given help if their check could come up before the help would end.
If theirs is a first request, an assistant who can handle it serves no repeat request meanwhile.

**The rule.** Take the waiting checks that one assistant can do, and deal them out in rounds among
everyone who can do any of them. The first round starts now, and each lasts one typical check. A student
is kept free if, for any assistant, their round starts before a help visit would end. That visit counts
as a quarter more than the longer typical length of help, one-to-one or (if groups are allowed) group.
Students who are in a visit aren't counted. So with checks of 3 minutes, groups of 6 and two assistants
who check, three rounds start within 7.5 minutes, and the next six students are kept free.

**A quiet assistant counts as absent** in that rule, so nobody is kept free for them, and they take no
share of anyone's rounds. They're *quiet* while their visit, of any sort, has lasted more than three times
the current typical length of that sort. A student who's no longer kept free is helped in their turn, and
keeps their place for a check. The visit itself stays under way, with its students in it, and the forecast
takes it as any overdue visit. Once it's finished or abandoned, its assistant counts again.

**Its limit.** It's a guess that leans toward the check. It takes everyone who isn't quiet to be free
now, and to share all of those checks, so a student may be kept free, and hold up repeats, when there was
time to help them. And if checks go quickly, help runs long, those ahead withdraw or a quiet assistant
comes back, a student's turn may come while they're being helped. The next check then goes ahead, and
they keep their place.

## What's proved
Each of these is about one call, on any lab. They cover the library, and not the C that calls it. None of them
promises that everyone is checked by the end, which is [only tested](#whats-only-tested).

**Queues and people**
- A student holds at most one place in each queue, and an edit never puts them further back or makes them a
  repeat. It moves nobody, unless it makes a further check a first one, which goes behind the other first ones.
- A request is marked as having *tried a group* on just the steps where a group has left its student stuck.
  A new request has no such marks, even if it's the repeat after a one-to-one visit.
- `withdraw` drops just that request, and `abandon_visit` just that visit. `remove_student` drops just the
  student and their requests, and `remove_assistant` just the assistant and their visit.
- Adding a person, changing their skills or making a request changes nothing else, except that asking for a
  check fixes the graded steps. Leaving and coming back doesn't make a repeat a first request, or change
  what's owed.
- Nobody who has left holds a place or is on a visit. A request stays in its queue, unchanged, for as
  long as it's being visited.
- A call is only refused in the cases that `Refusal` and `BadSettings` list, and then it changes nothing.
  No index or sum can fail, short of 2^56 visits.

**Graded steps**
- The graded steps are just those of the last list that wasn't refused, and a list is refused just when a
  request has entered the queue for checks.
- A student counts as checked just when every graded step has been accepted, and never owes an accepted
  step again. `owed_steps` gives the steps that they still owe, in rising order.
- With no graded steps, one accepted check is enough, and `owed_steps` is empty even before that.
- A request is a first check just if its student owes that step.

**Who's visited**

This and the next two parts are about the visits that `next_visit` starts. Joins have their own, below.
- An assistant is only sent to requests on a step that they've been given, and nobody is in two
  visits at once. A group is on one step and within its size, and a check is for one student.
- A visit never has a repeat request while leaving behind a first one that its assistant can handle,
  however short time is, unless that student is in another visit. That holds in both queues.
- A visit is led by the earliest request in its queue that the assistant may take. They may not take
  a student who's in another visit, help one who's being kept free for a check because time is short,
  or serve a repeat while such a student has a first request that they can handle.
- A help visit also takes the next such requests on its step, in order, until it's full. It only stops
  sooner if its leader has tried a group, or at a repeat while a first request waits on another step.
- While time is short, exactly those students are kept free whom the rule above names. So nobody is
  then given help, alone or in a group, if theirs is the next check for an assistant who isn't quiet.
- Nobody is kept free for a check that only quiet assistants could do. If such a student's request is the
  earliest for help that a free assistant can handle, that assistant goes to them, or else does a check or
  stands by for one.
- An assistant who could start a first check is always sent on a visit. One with other work that they may take
  is sent too, unless it's a further check that has to wait (below), or they stand by.
- An assistant only stands by if time is short, and a student whom they could check is expected out of help
  before the longer sort of help visit would end.
- Nobody stands by, and no join is refused because they would, while there are as many other assistants on no
  visit as there are waiting first checks that someone can do, and each of those assistants can do every one.

**The switch to first checks**

Of the requests that an assistant may take, help goes first unless time is short, and then checks do.
The moment of the switch is proved to lie between two bounds. Both use the allowances for visits in
NOTES.md, keep one check's time spare for each assistant, and count checks that haven't been asked for.
With graded steps, the owed checks are every owed step of every student present, apart from those that
are under way or that nobody can check.
- **Not too early.** Time isn't short while no check is waiting that someone can do, or while there's *time to
  spare*. To tell, take the owed check that the fewest assistants can do. There's time to spare if that many
  could do all the owed checks, starting once the visits under way and one more help visit, of the longer sort,
  would be over. That has to hold even if all but one of them stand idle from any one student's second check on.
- **Not too late.** Unless the owed checks would still *fit* afterward, an assistant doesn't help in place of a
  check that they could take, or help a student whom the rule above would keep free. Checks fit if they add up
  to no more than the time that's left to those who can do them.
  - That holds for the owed checks on any choice of steps. With no graded steps, each step has its waiting
    checks and its *share* of the students who haven't asked.
  - Fitting is only a sum, and leaves out any time that a checker spends waiting for a student. A checker with
    no check to take may still leave to help, and with no check waiting, no time is kept at all.
- The forecast gives each step just the share that NOTES.md does. The shares add up, each is less than one away
  from its exact proportion, and none depends on the order in which the checks were asked for. That order can
  still move the switch if checkers' steps overlap, since the waiting checks are played out in it.
- While a check is waiting and time isn't short, help also leaves students their *own time*. One who's helped
  has time afterward for the check that they've asked for. With graded steps, every student has time for
  their owed steps, one after another, from when they're free.
- A check is allowed exactly the time that NOTES.md gives, which grows as work is turned down. That's
  never less than typical plus a quarter, or more than three typical checks.
- An assistant doesn't pass over a check that only they can do, unless the help and a typical check both
  fit before the end.

**Further checks**
- One never goes ahead of help that its assistant may give, and no student is kept free for one.
- If its assistant can do a first check whose student is being helped, it only starts if the owed checks
  would still fit.
- It's only held back for such a check, and never if there's time to spare after the longest of the three
  sorts of visit.

**Joining a visit**
- A join adds just that student to the visit, which lists its students in queue order. Nothing else in the lab
  changes, so no later call can tell that they came late. A refused join changes nothing.
- The student has to be in no visit, and waiting for help on the visit's step. The visit has to have a seat and
  be at most two minutes old, and can't be a check or for a lone student who has tried a group.
- The assistant has to be able to handle the step. A repeat never joins while a first request waits that the
  assistant can handle, unless that student is in a visit.
- A join that meets all of those terms is always made, unless it would hold up a check, as NOTES.md defines that.
- One that would hold up a check is made if there's time to spare after the group. It's refused if the owed
  checks wouldn't fit, or it wouldn't leave students their own time. In between, the answer is only tested.

**Finishing a visit**
- After a group visit, those who are still stuck stay in the same order with everyone else who's
  waiting, and no first request becomes a repeat.
- After a one-to-one visit, its student leaves the queue, or goes last as a repeat if they're still stuck.
- After a check, its student leaves the queue even if their work was turned down, so they have to ask again.
- Everyone outside the visit keeps their order, and the other queue and the other visits are left alone.
- A student's requests for help are repeats just when they've been seen alone or a group has got them
  unstuck. They stop owing a step just when their own check is accepted, and with graded steps, that has to
  be on that very step.
- The counts of work that's been accepted and turned down go up by one for each such first check. No
  other visit or call changes them.
- Help or a first check, accepted or turned down, changes only the typical length of its own sort. That moves a
  fifth of the way up toward the visit's length, or a tenth of the way down, within the limits in NOTES.md.
- A further check changes no typical length, and no call changes a check's except by finishing a first one.

## What's only tested
- **The exact moment of the switch,** between those bounds. It depends on the order in which the
  forecast plays the checks out. It's compared with a plain model to the microsecond, in random sessions
  with and without graded steps, whose clock runs, so that visits fall overdue and lengths are learned. Such
  sessions also test just when a further check is held back, and that asking for one changes no visit that
  would have been made, and just when a join is refused for a check.
- **That everyone is checked in time.** The proofs are about the time that's allowed for a visit, and a
  real one may take longer. Nor can the forecast help a student who asks too late, and later work may be
  turned down more often than it expects. In the labs below, every check is accepted and no steps are
  graded, unless it says so. The counts are from longer runs than the tests make.
  - With visits of known length, and every check asked for at the start, no generated lab has lost a
    check to endless calls for help. Nor has one with graded steps, each asked for as soon as it can be,
    unless a checker who also helps could do only some of them. Of 5,006 small labs with such a checker and
    little or no time to spare, 32 ended late, by up to four minutes.
  - tests/whole_lab.tests has sixty students in both queues, and as little as no time beyond what their
    checks take alone. With lengths that vary by a tenth, none of 6,000 labs ended late. With lengths
    that vary by half, 4 of 6,000 did, by under three minutes.
  - In such labs with half an hour to spare, and students who ask again at once, 6 of 1,000 ended late
    with a tenth of checks turned down, 54 with a fifth and 152 with three tenths, by up to 25 minutes.
  - In such labs with two graded steps that both checkers can do, none of 3,000 ended late with lengths
    that vary by a tenth. With lengths that vary by half, 21 of 3,000 did, by under two minutes.
  - It's worse if only one checker can do the first of the two. Of 1,000 labs each with no time, three
    minutes and half an hour to spare, 560, none and none ended late with lengths that vary by a tenth, by
    about a minute. With lengths that vary by half, 773, 79 and 24 did, by up to eleven minutes.
  - In labs of sixty with a short queue for help, where everyone on a visit's step tries to join it, 11 of
    6,000 ended late, by under a minute. Half had two graded steps that both checkers can do. With no joins
    it was also 11, and if no join was refused for a check, it was 514.
  - In the simulated lab in C, with its two graded steps, 38 of 6,000 runs left someone unchecked. In 25,
    the first guess for a check was half its true length, so guess on the long side.
  - With no graded steps, 23 of its 6,000 runs did. In 18, a student asked in the last seven minutes or
    never, and in 5 the checks ran past the forecast's margin. If its students ask for no help while they
    wait for a check, it's 2 of 6,000.
- Which reason a refusal gives, other than a list's, and what `visits_under_way` and `typical_lengths` hand back.
- The calls from C, with three threads and up to 600 students, and that a report which points into a lent list
  does what a copy does.

The range of a `Kind` or a time that comes from C is checked at run time, on each call.

A whole simulated lab takes under 10 ms. With 5,000 students in both queues and three assistants,
`next_visit` takes under 1 ms, or about 2 ms with two graded steps. `join_visit` takes up to about 3 ms.
