// Tests the library as a C program sees it.
#include <stdio.h>
#include <stdlib.h>

#include "labqueue.h"

#define EXPECT(condition)                                            \
  do {                                                               \
    if (!(condition)) {                                              \
      printf("%s:%d: failed: %s\n", __FILE__, __LINE__, #condition); \
      exit(1);                                                       \
    }                                                                \
  } while (0)

enum { HELP = labqueue_Kind_help, CHECK = labqueue_Kind_check };

static bool is_ok(labqueue_NothingOrRefusal result) {
  return result.kind == labqueue_NothingOrRefusal_ok;
}

static bool is_refused(labqueue_NothingOrRefusal result, labqueue_Refusal reason) {
  return !is_ok(result) && result.failed == reason;
}

// Makes a lab whose students are numbered from 1.
static labqueue_Lab new_lab(int students) {
  labqueue_Lab lab;
  labqueue_Lab_new(&lab);
  for (int student = 1; student <= students; student++) labqueue_Lab_add_student(&lab, student);
  return lab;
}

static void test_an_edit_keeps_its_place(void) {
  labqueue_Lab lab = new_lab(2);
  EXPECT(is_ok(labqueue_Lab_ask(&lab, HELP, 1, 10, 1)));
  EXPECT(is_ok(labqueue_Lab_ask(&lab, HELP, 2, 20, 1)));
  EXPECT(is_ok(labqueue_Lab_ask(&lab, HELP, 1, 11, 4)));
  EXPECT(is_refused(labqueue_Lab_ask(&lab, HELP, 3, 30, 1), labqueue_Refusal_unknown_student));

  labqueue_RequestSlice queue = labqueue_Lab_requests(&lab, HELP);
  EXPECT(queue.size == 2);
  EXPECT(queue.data[0].student == 1 && queue.data[0].bench == 11 && queue.data[0].step == 4);
  labqueue_IntOrNone place = labqueue_Lab_place(&lab, HELP, 2);
  EXPECT(place.is_some && place.value == 1);
  EXPECT(!labqueue_Lab_place(&lab, CHECK, 2).is_some);
  labqueue_drop_Lab(&lab);
}

int main(void) {
  test_an_edit_keeps_its_place();
  puts("The C tests passed.");
}
