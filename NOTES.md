# Notes

## Rules that must always hold
1. I hold at most one place in each queue, and editing my request never puts me further back or makes
   me a repeat.
2. While I wait for my first help and I'm in no visit, an assistant who can handle my step never serves
   a repeat request for help ahead of mine, however short time is.
3. As an assistant, I'm only sent to work that I can handle.
4. If I'm still stuck after a group visit, I keep my priority.
5. Help doesn't use up the time that's needed to check everyone's work. With graded steps, that's every
   step that anyone owes, though no checker stays free for one before it's asked for.
6. I'm never in two visits at once, as a student or as an assistant.
7. No assistant is left idle while there's work waiting that they could take, unless that's to protect
   a check, or to keep rule 2 for a student who's kept free for one.
8. I'm never kept free for a check that only a quiet assistant could do, as README.md defines one.
9. With graded steps, I count as checked just when every one of them has been accepted, and I never owe
   an accepted step again.
10. Once I've joined a visit, I'm treated just as if I'd been in it from the start.
11. A refused join changes nothing.
12. A further check never changes the typical length of a check.
13. How many checks are expected on each step doesn't depend on the order in which they were asked for.
14. No checker stands by when enough others are free for every waiting first check, counted as below.

## Other rules
- A repeat request is any request for help from a student who has already been helped in this lab, on
  whatever step. It only takes a spare seat in a group if that leaves no first request waiting that the
  same assistant could take.
- A student who is still stuck after a one-to-one visit goes to the back as a repeat request.
- The server can list the graded steps, in any order, until a request has entered the queue for checks.
  A student owes each one until their check on that very step is accepted, even if they leave and come
  back. With no list, or an empty one, a student owes one accepted check, on any step.
- A request for a check that its student owes is a first check, and those go in the order asked. Any other
  is a further check, which waits behind them, and whose result changes nothing that's owed.
- An edit that turns a further check into a first one puts it behind the other first checks. An edit that
  would turn a first check into a further one is refused. No other edit moves anyone.
- Help goes before a further check, however short time is, and nobody is kept free or stands by for one.
  It only goes ahead of a waiting first check that its assistant can do if that student is being helped,
  and the forecast has time for it.
- A common problem means the same step. A help visit takes the earliest request, and then the next
  ones on its step, up to the group size. Nobody waits for a group to fill.
- A student whom a group didn't help is seen alone when their own turn comes. Until then they can
  still be put in a group that someone ahead of them leads, or join a visit. Their request remembers each
  step on which a group failed it, and on any other step it leads a group as usual. A new request remembers
  nothing, even if it's the repeat after a one-to-one visit.
- The server may have a student join a help visit on the step that they're waiting on, wherever they stand
  in the queue, up to and including two minutes after it began. Nobody joins otherwise. The visit keeps its
  number, assistant and start, lists its students in queue order, and is a group visit as if from its start.
  Nobody moves in either queue.
- Nobody can join a check, a visit that has reached the group size, or one for a lone student who has the
  mark of having tried a group. A time before the visit's start isn't too late.
- No join may break rule 2, 3 or 5, and listening in counts as being served.
- For rule 2, a repeat can't join while a first request waits that the visit's assistant can handle, on any
  step, unless that student is in a visit. For rule 3, nobody can join once the assistant no longer helps
  with the visit's step.
- For rule 5, a join is refused if the checks wouldn't all fit after the visit as it would then be, and it
  would hold one up. It would if its student is kept free for a check, by the rule in README.md. It also
  would if it makes a one-to-one visit a group, groups typically take longer, and but for this visit either
  the lone student would be kept free, or the assistant could take a first check or would stand by for one.
- Help goes before first checks until time is short. That's when, after the assistant's next help visit,
  the checks wouldn't all fit before the end, with one check's time to spare. It's worked out afresh
  for each visit, so help resumes when the checks have caught up.
- With graded steps, that forecast counts every owed step of every student present, asked for or not,
  unless its check is under way or no assistant can check it. With none, it counts every waiting first
  check that someone can do, and one for each unchecked student who hasn't asked.
- Those students are shared among the steps in proportion to the waiting checks. To round the shares, add them
  up in rising order of step, and round each running total up. A step gets what it adds to that. So shares of
  1.5, 1.5 and 2 become 2, 1 and 2. The steps then take turns, in rising order, while their shares last.
- It plays the checks out in the order in which their students are free, and each goes to the first
  assistant who's free and can do it. Of those who are free together, the ones who have asked go first.
  A student takes the step that they've asked for, and then the rest in rising order, and joins the back
  of the queue after each. So one student's checks never overlap each other, or a visit to that student.
- It adds a quarter to typical lengths. An overdue visit is expected to last as long again as it's late.
  Time is still kept for a student who's in a quiet assistant's visit.
- A check that hasn't begun, whether it's a first, a further or the spare one, is allowed three typical
  checks until ten first checks have been accepted. From then on it's allowed typical plus a quarter,
  times (accepted + turned down) / accepted, rounded down to the microsecond, and at most three typical
  checks. Both counts are of first checks since the lab began, however long they took, and even if their
  students have left. So with graded steps, one student may count as accepted several times.
- A student is kept free for their check only while time is short and that check could come up before a
  help visit would end, by the rule in README.md. Otherwise their help request is served in its turn,
  and their place in the check queue stays.
- While time is short, an assistant may stand by for a check whose student is still being helped. They don't
  if *enough others are free*. To tell, count the first checks that someone can do and that haven't begun,
  whether or not their students are being helped. At least that many other assistants have to be on no visit,
  and each able to do every one of those checks.
- While a student with a first request is kept free, an assistant who can handle that request serves no
  repeat request for help, alone or in a group. They take a check or another first request, or wait.
  A first request holds up no repeat if the assistant can't handle it, or its student is in a visit.
- Help goes on while no first check that someone can do is waiting, even near the end or after it. No
  checker or student stays free for a check that hasn't been asked for. The server decides when to stop.
- One-to-one help, group help and checks each have a typical length. A finished visit moves it a fifth
  of the way up or a tenth of the way down, and counts as at most four typical visits. Nothing is
  learned from a further check, or from a visit that's abandoned or ends no later than it began. A first
  check counts whether it's accepted or turned down.
- A request can't be edited or withdrawn, and its student can't leave, while it's being visited.
- An abandoned visit costs its students nothing, so withdraw one who has gone, or they'll be next again.
- Withdrawing a request gives up its place, but doesn't make the next one a repeat. Leaving and coming
  back doesn't make a repeat a first one.
- A student whose work isn't accepted leaves the check queue, and time is still kept for them.
- A request that no assistant can handle stays in its queue until one can.
