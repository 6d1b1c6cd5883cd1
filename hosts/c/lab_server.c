// A small lab server, with simulated students in place of terminals. It runs a three-hour lab for
// sixty students and three assistants, prints each visit, and fails if anyone is left unchecked.
//
// Usage: lab_server [SEED [GUESSED_MINUTES_FOR_A_CHECK [revise | wait [graded | ungraded]]]]
//
// Students revise while they wait for their last check, and so ask for more help, unless told to
// wait. Steps 2 and 4 are graded. In an ungraded lab, each student only has the last step checked.
#include <inttypes.h>
#include <stdio.h>
#include <stdlib.h>
#include <string.h>

#include "labqueue.h"

#define SECOND INT64_C(1000000)
#define MINUTE (60 * SECOND)
#define LAB_END (180 * MINUTE)

enum { STUDENTS = 60, ASSISTANTS = 3, STEPS = 4, MAX_GROUP = 4 };

// A student's number is their index, and they sit at the bench after it.
typedef struct {
  // One who is REVISING has finished the sheet, and looks back over a step while they await checks.
  enum { WORKING, STUCK, REVISING, AWAITING_CHECK, DONE } state;
  int step;
  // When they'll be through with this work, or get past their problem without help.
  labqueue_Moment until;
} Student;

typedef struct {
  const char *name;
  labqueue_IntSlice helps_with, checks;
  bool is_busy;
  labqueue_Visit visit;
  labqueue_Moment until;
} Assistant;

static const int64_t steps[STEPS] = {1, 2, 3, 4};
static const int64_t graded_steps[] = {2, 4};

// Chitra is new, and can't check yet.
static Assistant assistants[ASSISTANTS] = {
    {.name = "Asha", .helps_with = {steps, 4}, .checks = {graded_steps, 2}},
    {.name = "Bala", .helps_with = {steps, 4}, .checks = {graded_steps, 2}},
    {.name = "Chitra", .helps_with = {steps, 3}},
};
static Student students[STUDENTS];
static labqueue_Lab lab;
static labqueue_Moment now;
static uint64_t seed = 1;
static bool do_students_revise = true;
static bool is_graded = true;

// ---- The simulated classroom ----

static int64_t random_below(int64_t limit) {
  seed = seed * 6364136223846793005u + 1442695040888963407u;
  return (int64_t)(seed >> 33) % limit;
}

static labqueue_Moment minutes_from_now(int least, int most) {
  return now + least * MINUTE + random_below((most - least) * 60) * SECOND;
}

static void require_ok(labqueue_NothingOrRefusal result) {
  if (result.kind == labqueue_NothingOrRefusal_ok) return;
  fprintf(stderr, "The library refused a call, with reason %d.\n", result.failed);
  exit(2);
}

static void ask(labqueue_Kind kind, int64_t number, int64_t step) {
  require_ok(labqueue_Lab_ask(&lab, kind, number, number + 1, step));
}

// Returns the first graded step that a student still owes, or 0 if there's none.
static int64_t first_owed_step(int64_t number) {
  labqueue_IntListOrRefusal owed = labqueue_Lab_owed_steps(&lab, number);
  if (owed.kind != labqueue_IntListOrRefusal_ok) abort();  // main added every student.
  int64_t step = owed.ok.size > 0 ? owed.ok.data[0] : 0;
  labqueue_drop_IntList(&owed.ok);
  return step;
}

// A student holds one place in the queue for checks, so they ask for one finished step at a time.
static void ask_for_next_check(int64_t number, int last_finished) {
  if (labqueue_Lab_place(&lab, labqueue_Kind_check, number).is_some) return;
  int64_t step = is_graded ? first_owed_step(number) : STEPS;
  if (step <= last_finished) ask(labqueue_Kind_check, number, step);
}

static void revise(int64_t number) {
  students[number] = (Student){REVISING, 1 + (int)random_below(STEPS - 1), minutes_from_now(2, 40)};
}

static void move_on(int64_t number) {
  Student *student = &students[number];
  ask_for_next_check(number, student->step);
  if (student->step == STEPS) {
    student->state = AWAITING_CHECK;
    if (do_students_revise) revise(number);
  } else {
    *student = (Student){WORKING, student->step + 1, minutes_from_now(5, 25)};
  }
}

static void run_student(int64_t number) {
  Student *student = &students[number];
  if (now < student->until) return;
  if (student->state == WORKING && random_below(2) == 0) {
    ask(labqueue_Kind_help, number, student->step);
    student->state = STUCK;
    student->until = minutes_from_now(10, 25);
  } else if (student->state == WORKING) {
    move_on(number);
  } else if (student->state == REVISING) {
    // They're now in both queues.
    ask(labqueue_Kind_help, number, student->step);
    student->state = AWAITING_CHECK;
  } else if (student->state == STUCK) {
    // This is refused if an assistant is already on the way, and then the student waits for them.
    labqueue_NothingOrRefusal result = labqueue_Lab_withdraw(&lab, labqueue_Kind_help, number);
    if (result.kind == labqueue_NothingOrRefusal_ok) move_on(number);
  }
}

// ---- The assistants' visits ----

static void print_visit(const Assistant *assistant) {
  const labqueue_Visit *visit = &assistant->visit;
  printf("%" PRId64 ":%02" PRId64 "  %-6s  %-5s  step %" PRId64 "  bench", now / MINUTE / 60,
         now / MINUTE % 60, assistant->name, visit->kind == labqueue_Kind_help ? "help" : "check",
         visit->step);
  for (size_t i = 0; i < visit->requests.size; i++) {
    const labqueue_Request *request = &visit->requests.data[i];
    printf("%s %" PRId64 "%s", i ? "," : "", request->bench, request->is_repeat ? " (again)" : "");
  }
  putchar('\n');
}

static void start_visit(int64_t number) {
  labqueue_VisitOrNoneOrRefusal next = labqueue_Lab_next_visit(&lab, number, now);
  if (next.kind != labqueue_VisitOrNoneOrRefusal_ok) abort();  // main added every assistant.
  if (!next.ok.is_some) return;

  Assistant *assistant = &assistants[number];
  assistant->is_busy = true;
  assistant->visit = next.ok.value;
  int size = (int)assistant->visit.requests.size;
  bool is_help = assistant->visit.kind == labqueue_Kind_help;
  assistant->until = is_help ? minutes_from_now(1 + size, 6 + size) : minutes_from_now(1, 3);
  print_visit(assistant);
}

// Every check is accepted. Its student then asks for the next, if they've finished that step too.
static void finish_check(const labqueue_Visit *visit) {
  require_ok(labqueue_Lab_finish_visit(&lab, visit->id, (labqueue_IntSlice){NULL, 0}, now));
  int64_t number = visit->requests.data[0].student;
  Student *student = &students[number];
  if (first_owed_step(number) == 0) {
    student->state = DONE;
  } else if (student->state == REVISING || student->state == AWAITING_CHECK) {
    ask_for_next_check(number, STEPS);
  }
}

static void finish_help(const labqueue_Visit *visit) {
  int64_t still_stuck[MAX_GROUP];
  size_t stuck_count = 0;
  for (size_t i = 0; i < visit->requests.size; i++) {
    int64_t number = visit->requests.data[i].student;
    if (random_below(4) == 0) {
      still_stuck[stuck_count++] = number;
    } else if (students[number].state == STUCK) {
      move_on(number);
    } else if (students[number].state == AWAITING_CHECK) {
      revise(number);
    }
  }

  labqueue_IntSlice unresolved = {still_stuck, stuck_count};
  require_ok(labqueue_Lab_finish_visit(&lab, visit->id, unresolved, now));
}

static void finish_visit(Assistant *assistant) {
  if (assistant->visit.kind == labqueue_Kind_help) {
    finish_help(&assistant->visit);
  } else {
    finish_check(&assistant->visit);
  }

  labqueue_drop_Visit(&assistant->visit);
  assistant->is_busy = false;
}

// Returns how many students are unchecked.
static size_t print_summary(void) {
  labqueue_Lengths typical = labqueue_Lab_typical_lengths(&lab);
  printf("Typical minutes: %.1f one-to-one, %.1f for a group, %.1f for a check.\n",
         (double)typical.one_to_one / MINUTE, (double)typical.group / MINUTE,
         (double)typical.check / MINUTE);

  labqueue_IntList unchecked = labqueue_Lab_unchecked_students(&lab);
  size_t count = unchecked.size;
  labqueue_drop_IntList(&unchecked);
  printf("%zu of %d students were checked before the end.\n", STUDENTS - count, STUDENTS);
  return count;
}

int main(int argc, char **argv) {
  if (argc > 1) seed = strtoull(argv[1], NULL, 10);
  labqueue_Duration check_guess = (argc > 2 ? atoi(argv[2]) : 3) * MINUTE;
  if (argc > 3) do_students_revise = strcmp(argv[3], "wait") != 0;
  if (argc > 4) is_graded = strcmp(argv[4], "ungraded") != 0;

  labqueue_Settings settings = {
      .ends_at = LAB_END,
      .max_group_size = MAX_GROUP,
      .lengths = {.one_to_one = 3 * MINUTE, .group = 5 * MINUTE, .check = check_guess},
  };
  labqueue_LabOrBadSettings made = labqueue_Lab_new(&settings);
  if (made.kind != labqueue_LabOrBadSettings_ok) {
    fprintf(stderr, "The guess has to be at least a minute.\n");
    return 2;
  }
  lab = made.ok;
  if (is_graded) require_ok(labqueue_Lab_set_graded_steps(&lab, (labqueue_IntSlice){graded_steps, 2}));

  for (int i = 0; i < ASSISTANTS; i++) {
    labqueue_Lab_set_assistant(&lab, i, assistants[i].helps_with, assistants[i].checks);
  }
  for (int i = 0; i < STUDENTS; i++) {
    labqueue_Lab_add_student(&lab, i);
    move_on(i);
  }

  for (now = 0; now < LAB_END; now += 5 * SECOND) {
    for (int i = 0; i < STUDENTS; i++) run_student(i);
    for (int i = 0; i < ASSISTANTS; i++) {
      if (assistants[i].is_busy && now >= assistants[i].until) finish_visit(&assistants[i]);
      if (!assistants[i].is_busy) start_visit(i);
    }
  }

  size_t unchecked_count = print_summary();
  for (int i = 0; i < ASSISTANTS; i++) {
    if (assistants[i].is_busy) labqueue_drop_Visit(&assistants[i].visit);
  }
  labqueue_drop_Lab(&lab);
  return unchecked_count == 0 ? 0 : 1;
}
