// Tests the library as a C program sees it.
#include <pthread.h>
#include <stddef.h>
#include <stdio.h>
#include <stdlib.h>
#include <string.h>

#include "labqueue.h"

#define EXPECT(condition)                                            \
  do {                                                               \
    if (!(condition)) {                                              \
      printf("%s:%d: failed: %s\n", __FILE__, __LINE__, #condition); \
      exit(1);                                                       \
    }                                                                \
  } while (0)

enum { HELP = labqueue_Kind_help, CHECK = labqueue_Kind_check };
enum { ANN = 101 };

#define MINUTE INT64_C(60000000)

static const labqueue_Settings usual_settings = {
    .ends_at = 180 * MINUTE,
    .max_group_size = 3,
    .lengths = {.one_to_one = 5 * MINUTE, .group = 8 * MINUTE, .check = 4 * MINUTE},
};
static const labqueue_IntSlice every_step = {(const int64_t[]){1, 2, 3}, 3};
static const labqueue_IntSlice empty = {NULL, 0};

// The library's blocks are wiped as they're freed, so that reading one later gives a wrong answer.
typedef union {
  size_t size;
  max_align_t alignment;
} BlockHeader;

static void *allocate(size_t size) {
  BlockHeader *header = calloc(1, sizeof *header + size);
  EXPECT(header != NULL);
  header->size = size;
  return header + 1;
}

static void release(void *block) {
  if (block == NULL) return;
  BlockHeader *header = (BlockHeader *)block - 1;
  volatile unsigned char *bytes = block;
  for (size_t i = 0; i < header->size; i++) bytes[i] = 0xdd;
  free(header);
}

static void *resize(void *block, size_t size) {
  void *moved = allocate(size);
  if (block == NULL) return moved;
  size_t old_size = ((BlockHeader *)block - 1)->size;
  memcpy(moved, block, old_size < size ? old_size : size);
  release(block);
  return moved;
}

static const labqueue_Allocator wiping_allocator = {
    .allocate = allocate, .allocate_zeros = allocate, .resize = resize, .release = release};

static bool is_ok(labqueue_NothingOrRefusal result) {
  return result.kind == labqueue_NothingOrRefusal_ok;
}

static bool is_refused(labqueue_NothingOrRefusal result, labqueue_Refusal reason) {
  return !is_ok(result) && result.failed == reason;
}

// Makes a lab whose students are numbered from 1.
static labqueue_Lab new_lab(int students) {
  labqueue_LabOrBadSettings made = labqueue_Lab_new(&usual_settings);
  EXPECT(made.kind == labqueue_LabOrBadSettings_ok);
  labqueue_Lab lab = made.ok;
  for (int student = 1; student <= students; student++) labqueue_Lab_add_student(&lab, student);
  return lab;
}

static void test_an_edit_keeps_its_place(void) {
  labqueue_Lab lab = new_lab(2);
  EXPECT(is_ok(labqueue_Lab_ask(&lab, HELP, 1, 10, 1)));
  EXPECT(is_ok(labqueue_Lab_ask(&lab, HELP, 2, 20, 1)));
  EXPECT(is_ok(labqueue_Lab_ask(&lab, HELP, 1, 11, 4)));
  EXPECT(is_refused(labqueue_Lab_ask(&lab, HELP, 3, 30, 1), labqueue_Refusal_unknown_student));

  labqueue_RequestSlice queue = labqueue_Lab_requests(&lab, HELP);
  EXPECT(queue.size == 2);
  EXPECT(queue.data[0].student == 1 && queue.data[0].bench == 11 && queue.data[0].step == 4);
  labqueue_IntOrNone place = labqueue_Lab_place(&lab, HELP, 2);
  EXPECT(place.is_some && place.value == 1);
  EXPECT(!labqueue_Lab_place(&lab, CHECK, 2).is_some);
  labqueue_drop_Lab(&lab);
}

// Returns the assistant's next visit, where there has to be one. The caller frees it.
static labqueue_Visit send(labqueue_Lab *lab, int64_t assistant, labqueue_Moment now) {
  labqueue_VisitOrNoneOrRefusal next = labqueue_Lab_next_visit(lab, assistant, now);
  EXPECT(next.kind == labqueue_VisitOrNoneOrRefusal_ok && next.ok.is_some);
  return next.ok.value;
}

static void test_a_group_visit(void) {
  labqueue_Lab lab = new_lab(3);
  labqueue_Lab_set_assistant(&lab, ANN, every_step, empty);
  EXPECT(is_ok(labqueue_Lab_ask(&lab, HELP, 1, 10, 2)));
  EXPECT(is_ok(labqueue_Lab_ask(&lab, HELP, 2, 20, 1)));
  EXPECT(is_ok(labqueue_Lab_ask(&lab, HELP, 3, 30, 2)));

  labqueue_Visit group = send(&lab, ANN, 0);
  EXPECT(group.assistant == ANN && group.kind == HELP && group.step == 2);
  EXPECT(group.requests.size == 2);
  EXPECT(group.requests.data[0].bench == 10 && group.requests.data[1].bench == 30);

  labqueue_IntSlice still_stuck = {(const int64_t[]){1}, 1};
  EXPECT(is_ok(labqueue_Lab_finish_visit(&lab, group.id, still_stuck, 3 * MINUTE)));
  EXPECT(labqueue_Lab_typical_lengths(&lab).group == 15 * MINUTE / 2);
  EXPECT(is_refused(labqueue_Lab_finish_visit(&lab, group.id, empty, 3 * MINUTE),
                    labqueue_Refusal_unknown_visit));

  labqueue_Visit alone = send(&lab, ANN, 3 * MINUTE);
  EXPECT(alone.requests.size == 1 && alone.requests.data[0].student == 1);
  labqueue_drop_Visit(&group);
  labqueue_drop_Visit(&alone);
  labqueue_drop_Lab(&lab);
}

static void test_joining_a_visit(void) {
  labqueue_Lab lab = new_lab(3);
  labqueue_Lab_set_assistant(&lab, ANN, every_step, empty);
  EXPECT(is_ok(labqueue_Lab_ask(&lab, HELP, 1, 10, 2)));
  labqueue_Visit alone = send(&lab, ANN, 0);
  EXPECT(is_refused(labqueue_Lab_join_visit(&lab, alone.id, 2, 0), labqueue_Refusal_no_request_on_step));

  EXPECT(is_ok(labqueue_Lab_ask(&lab, HELP, 2, 20, 2)));
  EXPECT(is_ok(labqueue_Lab_ask(&lab, HELP, 3, 30, 2)));
  EXPECT(is_ok(labqueue_Lab_join_visit(&lab, alone.id, 3, 2 * MINUTE)));
  EXPECT(is_refused(labqueue_Lab_join_visit(&lab, alone.id, 2, 2 * MINUTE + 1),
                    labqueue_Refusal_too_late_to_join));

  // The server's copy of the visit is its own, so it asks for the visit again.
  labqueue_Visit group = send(&lab, ANN, 3 * MINUTE);
  EXPECT(alone.requests.size == 1 && group.id == alone.id && group.started == 0);
  EXPECT(group.requests.size == 2 && group.requests.data[1].bench == 30);
  labqueue_drop_Visit(&alone);
  labqueue_drop_Visit(&group);
  labqueue_drop_Lab(&lab);
}

// Makes a lab in which the first students are in a queue, and Ann has set out for the first few.
static labqueue_Lab lab_with_visit(labqueue_Kind kind, int visit_size, int queue_size) {
  labqueue_Lab lab = new_lab(60);
  labqueue_Lab_set_assistant(&lab, ANN, every_step, every_step);
  for (int student = 1; student <= queue_size; student++) {
    EXPECT(is_ok(labqueue_Lab_ask(&lab, kind, student, student, student <= visit_size ? 1 : 2)));
  }

  labqueue_Visit visit = send(&lab, ANN, 0);
  EXPECT(visit.requests.size == (size_t)visit_size);
  labqueue_drop_Visit(&visit);
  return lab;
}

static void expect_same_queue_and_grades(labqueue_Lab *lab, labqueue_Lab *other, labqueue_Kind kind) {
  labqueue_RequestSlice queue = labqueue_Lab_requests(lab, kind);
  labqueue_RequestSlice other_queue = labqueue_Lab_requests(other, kind);
  EXPECT(queue.size == other_queue.size);
  for (size_t i = 0; i < queue.size; i++) {
    labqueue_Request a = queue.data[i], b = other_queue.data[i];
    EXPECT(a.student == b.student && a.is_repeat == b.is_repeat && a.has_tried_group == b.has_tried_group);
  }

  labqueue_IntList unchecked = labqueue_Lab_unchecked_students(lab);
  labqueue_IntList other_unchecked = labqueue_Lab_unchecked_students(other);
  EXPECT(unchecked.size == other_unchecked.size);
  labqueue_drop_IntList(&unchecked);
  labqueue_drop_IntList(&other_unchecked);
}

// A server mustn't pass what it was lent, but it's an easy slip that shouldn't cost a student their
// place. This points at each student of a visit, in each list that the lab lends.
static void test_a_lent_report_does_what_a_copy_does(labqueue_Kind kind, int visit_size, int queue_size) {
  for (int at = 0; at < visit_size; at++) {
    for (int is_from_queue = 0; is_from_queue <= 1; is_from_queue++) {
      labqueue_Lab lab = lab_with_visit(kind, visit_size, queue_size);
      labqueue_Lab other = lab_with_visit(kind, visit_size, queue_size);
      const labqueue_Visit *visit = &labqueue_Lab_visits_under_way(&lab).data[0];
      const labqueue_Request *requests =
          is_from_queue ? labqueue_Lab_requests(&lab, kind).data : visit->requests.data;
      int64_t student = requests[at].student;
      labqueue_IntSlice copied = {&student, 1}, lent = {&requests[at].student, 1};

      EXPECT(is_ok(labqueue_Lab_finish_visit(&other, visit->id, copied, MINUTE)));
      EXPECT(is_ok(labqueue_Lab_finish_visit(&lab, visit->id, lent, MINUTE)));
      expect_same_queue_and_grades(&lab, &other, kind);
      EXPECT(labqueue_Lab_place(&lab, kind, student).is_some == (kind == HELP));
      labqueue_drop_Lab(&lab);
      labqueue_drop_Lab(&other);
    }
  }
}

static void test_checks_go_first_when_time_is_short(void) {
  labqueue_Lab lab = new_lab(2);
  labqueue_Lab_set_assistant(&lab, ANN, every_step, every_step);
  EXPECT(is_ok(labqueue_Lab_ask(&lab, HELP, 1, 10, 1)));
  EXPECT(is_ok(labqueue_Lab_ask(&lab, CHECK, 2, 20, 1)));

  labqueue_Visit early = send(&lab, ANN, 0);
  EXPECT(early.kind == HELP && is_ok(labqueue_Lab_abandon_visit(&lab, early.id)));
  labqueue_Visit late = send(&lab, ANN, 170 * MINUTE);
  EXPECT(late.kind == CHECK && is_ok(labqueue_Lab_finish_visit(&lab, late.id, empty, 174 * MINUTE)));

  labqueue_IntList unchecked = labqueue_Lab_unchecked_students(&lab);
  EXPECT(unchecked.size == 1 && unchecked.data[0] == 1);
  labqueue_drop_IntList(&unchecked);
  labqueue_drop_Visit(&early);
  labqueue_drop_Visit(&late);
  labqueue_drop_Lab(&lab);
}

static void test_graded_steps(void) {
  labqueue_Lab lab = new_lab(1);
  labqueue_Lab_set_assistant(&lab, ANN, empty, every_step);
  EXPECT(is_ok(labqueue_Lab_set_graded_steps(&lab, empty)));
  labqueue_IntSlice graded = {(const int64_t[]){INT64_MAX, 2, INT64_MIN, 2}, 4};
  EXPECT(is_ok(labqueue_Lab_set_graded_steps(&lab, graded)));
  EXPECT(is_ok(labqueue_Lab_ask(&lab, CHECK, 1, 10, 2)));
  EXPECT(is_refused(labqueue_Lab_set_graded_steps(&lab, empty), labqueue_Refusal_checks_have_begun));
  EXPECT(is_refused(labqueue_Lab_ask(&lab, CHECK, 1, 10, 3), labqueue_Refusal_step_not_owed));

  labqueue_Visit check = send(&lab, ANN, 0);
  EXPECT(is_ok(labqueue_Lab_finish_visit(&lab, check.id, empty, 4 * MINUTE)));
  labqueue_IntListOrRefusal owed = labqueue_Lab_owed_steps(&lab, 1);
  EXPECT(owed.kind == labqueue_IntListOrRefusal_ok && owed.ok.size == 2);
  EXPECT(owed.ok.data[0] == INT64_MIN && owed.ok.data[1] == INT64_MAX);

  labqueue_IntListOrRefusal absent = labqueue_Lab_owed_steps(&lab, 2);
  EXPECT(absent.kind == labqueue_IntListOrRefusal_failed);
  EXPECT(absent.failed == labqueue_Refusal_unknown_student);
  labqueue_drop_IntList(&owed.ok);
  labqueue_drop_Visit(&check);
  labqueue_drop_Lab(&lab);
}

static void test_bad_settings_are_refused(void) {
  labqueue_Settings settings = usual_settings;
  settings.lengths.check = 0;
  labqueue_LabOrBadSettings made = labqueue_Lab_new(&settings);
  EXPECT(made.kind == labqueue_LabOrBadSettings_failed);
  EXPECT(made.failed == labqueue_BadSettings_length_not_positive);
}

static void test_extreme_ids_and_times(void) {
  labqueue_Lab lab = new_lab(0);
  labqueue_Lab_add_student(&lab, INT64_MIN);
  labqueue_IntSlice step = {(const int64_t[]){INT64_MAX}, 1};
  labqueue_Lab_set_assistant(&lab, -1, step, step);
  EXPECT(is_ok(labqueue_Lab_ask(&lab, HELP, INT64_MIN, -1, INT64_MAX)));
  EXPECT(is_ok(labqueue_Lab_ask(&lab, CHECK, INT64_MIN, -1, INT64_MAX)));

  labqueue_Moment latest = INT64_C(1) << 59;
  labqueue_Visit help = send(&lab, -1, -latest);
  EXPECT(help.kind == HELP && is_ok(labqueue_Lab_finish_visit(&lab, help.id, empty, latest)));
  EXPECT(labqueue_Lab_typical_lengths(&lab).one_to_one == 8 * MINUTE);
  labqueue_drop_Visit(&help);
  labqueue_drop_Lab(&lab);
}

// A lab has no lock of its own, so threads that share one hold a mutex around each call.
typedef struct {
  labqueue_Lab lab;
  pthread_mutex_t mutex;
  int next_assistant;
  // How many visits of each kind each student got.
  int (*visit_counts)[2];
} SharedLab;

static void *run_assistant(void *argument) {
  SharedLab *shared = argument;
  pthread_mutex_lock(&shared->mutex);
  int assistant = shared->next_assistant++;
  labqueue_Lab_set_assistant(&shared->lab, assistant, every_step, every_step);
  pthread_mutex_unlock(&shared->mutex);

  for (labqueue_Moment now = 0;; now += MINUTE) {
    pthread_mutex_lock(&shared->mutex);
    labqueue_VisitOrNoneOrRefusal next = labqueue_Lab_next_visit(&shared->lab, assistant, now);
    pthread_mutex_unlock(&shared->mutex);
    EXPECT(next.kind == labqueue_VisitOrNoneOrRefusal_ok);
    if (!next.ok.is_some) return NULL;  // Whoever is still on a visit will take what's left.

    labqueue_Visit *visit = &next.ok.value;
    pthread_mutex_lock(&shared->mutex);
    for (size_t i = 0; i < visit->requests.size; i++) {
      shared->visit_counts[visit->requests.data[i].student][visit->kind]++;
    }
    EXPECT(is_ok(labqueue_Lab_finish_visit(&shared->lab, visit->id, empty, now + MINUTE)));
    pthread_mutex_unlock(&shared->mutex);
    labqueue_drop_Visit(visit);
  }
}

static void test_assistants_on_threads_serve_everyone_once(int students) {
  SharedLab shared = {new_lab(students), PTHREAD_MUTEX_INITIALIZER, 0,
                      calloc((size_t)students + 1, sizeof(int[2]))};
  for (int student = 1; student <= students; student++) {
    EXPECT(is_ok(labqueue_Lab_ask(&shared.lab, HELP, student, student, 1 + student % 3)));
    EXPECT(is_ok(labqueue_Lab_ask(&shared.lab, CHECK, student, student, 3)));
  }

  pthread_t threads[3];
  for (int i = 0; i < 3; i++) EXPECT(pthread_create(&threads[i], NULL, run_assistant, &shared) == 0);
  for (int i = 0; i < 3; i++) pthread_join(threads[i], NULL);

  for (int student = 1; student <= students; student++) {
    EXPECT(shared.visit_counts[student][HELP] == 1 && shared.visit_counts[student][CHECK] == 1);
  }
  free(shared.visit_counts);
  labqueue_drop_Lab(&shared.lab);
}

int main(void) {
  labqueue_use_allocator(&wiping_allocator);
  test_an_edit_keeps_its_place();
  test_a_group_visit();
  test_joining_a_visit();
  test_a_lent_report_does_what_a_copy_does(CHECK, 1, 5);
  test_a_lent_report_does_what_a_copy_does(HELP, 1, 1);
  for (int size = 1; size <= 3; size++) test_a_lent_report_does_what_a_copy_does(HELP, size, 5);
  test_checks_go_first_when_time_is_short();
  test_graded_steps();
  test_bad_settings_are_refused();
  test_extreme_ids_and_times();
  test_assistants_on_threads_serve_everyone_once(60);
  test_assistants_on_threads_serve_everyone_once(600);
  puts("The C tests passed.");
}
