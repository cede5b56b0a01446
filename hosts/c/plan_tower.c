// Reads a tower's measurements from standard input, laid out as in section.txt or, if it's partly
// welded or tacked, as in welded.txt or tacked.txt. It prints a sheet for the shop, and exits with 0 if
// the stack passes, 1 if it doesn't, and 2 if there's no plan.
#include <inttypes.h>
#include <stdio.h>
#include <stdlib.h>
#include <string.h>

#include "ringfit.h"

enum { PASSES, DOES_NOT_PASS, NO_PLAN };

static _Noreturn void bad_input(const char *wanted, const char *found) {
  fprintf(stderr, "Expected %s, but found \"%s\".\n", wanted, found);
  exit(NO_PLAN);
}

// A word that was only looked at, and is still to be read.
static const char *unread_word;

// The next word that isn't in a comment, or "" at the end. The next call overwrites it.
static const char *read_word(void) {
  const char *unread = unread_word;
  unread_word = NULL;
  if (unread) return unread;

  static char word[64];
  while (scanf("%63s", word) == 1) {
    if (word[0] != '#') {
      if (strlen(word) == sizeof word - 1) bad_input("a shorter word", word);
      return word;
    }
    for (int c = getchar(); c != '\n' && c != EOF;) c = getchar();
  }
  return "";
}

// Whether an entry that may be left out comes next.
static bool is_next(const char *label) {
  unread_word = read_word();
  return strcmp(unread_word, label) == 0;
}

static void read_label(const char *label) {
  const char *word = read_word();
  if (strcmp(word, label) != 0) bad_input(label, word);
}

static int32_t to_number(const char *word) {
  char *end;
  long long number = strtoll(word, &end, 10);
  if (end == word || *end || number < INT32_MIN || number > INT32_MAX) bad_input("a whole number", word);
  return (int32_t)number;
}

static int32_t read_number(void) { return to_number(read_word()); }

static size_t read_count(const char *label) {
  read_label(label);
  const char *word = read_word();
  if (to_number(word) < 0) bad_input("a count", word);
  return (size_t)to_number(word);
}

static void *allocate(size_t count, size_t size) {
  void *items = calloc(count + 1, size);
  if (items) return items;
  fputs("Out of memory.\n", stderr);
  exit(NO_PLAN);
}

static ringfit_ReadingList read_rim(const char *label, size_t marks) {
  ringfit_Reading *readings = allocate(marks, sizeof *readings);
  read_label(label);
  read_label("radii");
  for (size_t mark = 0; mark < marks; mark++) readings[mark].radius = read_number();
  read_label("heights");
  for (size_t mark = 0; mark < marks; mark++) readings[mark].height = read_number();
  return (ringfit_ReadingList){.data = readings, .size = marks};
}

static ringfit_Uncertainty read_uncertainty(void) {
  ringfit_Uncertainty uncertainty = {0};
  read_label("uncertainty");
  uncertainty.radius = read_number();
  uncertainty.height = read_number();
  return uncertainty;
}

static ringfit_Ring read_ring(size_t marks) {
  ringfit_Ring ring = {.uncertainty = read_uncertainty()};
  ring.seams.size = read_count("seams");
  ring.seams.data = allocate(ring.seams.size, sizeof *ring.seams.data);
  for (size_t seam = 0; seam < ring.seams.size; seam++) ring.seams.data[seam] = read_number();
  ring.bottom = read_rim("bottom", marks);
  ring.top = read_rim("top", marks);
  return ring;
}

static ringfit_IntOrNone read_offset(const char *label) {
  if (!is_next(label)) return (ringfit_IntOrNone){0};
  read_label(label);
  return (ringfit_IntOrNone){.is_some = true, .value = read_number()};
}

static ringfit_Part read_part(size_t marks) {
  ringfit_Part part = {0};
  read_label("first");
  part.first = read_number();
  read_label("last");
  part.last = read_number();
  read_label("shift");
  part.shift.x = read_number();
  part.shift.y = read_number();
  read_label("shift_uncertainty");
  part.shift.uncertainty = read_number();
  part.uncertainty = read_uncertainty();
  part.bottom = read_rim("bottom", marks);
  part.top = read_rim("top", marks);
  return part;
}

// What it allocates is kept until the program ends.
static ringfit_Tower read_tower(void) {
  ringfit_Tower tower = {0};
  tower.marks = (int32_t)read_count("marks");
  size_t ring_count = read_count("rings");

  read_label("door");
  const char *door = read_word();
  if (strcmp(door, "none") != 0) tower.door = (ringfit_IntOrNone){.is_some = true, .value = to_number(door)};

  read_label("lean");
  tower.drawing.lean = read_number();
  read_label("seam_separation");
  tower.drawing.seam_separation = read_number();

  ringfit_JointToleranceList *joints = &tower.drawing.joints;
  joints->data = allocate(ring_count, sizeof *joints->data);
  tower.welds.data = allocate(ring_count, sizeof *tower.welds.data);
  tower.tacks.data = allocate(ring_count, sizeof *tower.tacks.data);
  for (; joints->size + 1 < ring_count; joints->size++) {
    read_label("joint");
    joints->data[joints->size].step = read_number();
    joints->data[joints->size].gap = read_number();

    // Both are read, in either order, so that the library can name a joint that has both.
    ringfit_IntOrNone weld = read_offset("welded");
    tower.tacks.data[tower.tacks.size++] = read_offset("tacked");
    tower.welds.data[tower.welds.size++] = weld.is_some ? weld : read_offset("welded");
  }

  tower.rings.data = allocate(ring_count, sizeof *tower.rings.data);
  while (tower.rings.size < ring_count) tower.rings.data[tower.rings.size++] = read_ring((size_t)tower.marks);

  size_t part_count = is_next("parts") ? read_count("parts") : 0;
  tower.parts.data = allocate(part_count, sizeof *tower.parts.data);
  while (tower.parts.size < part_count) tower.parts.data[tower.parts.size++] = read_part((size_t)tower.marks);

  const char *extra = read_word();
  if (*extra) bad_input("the end", extra);
  return tower;
}

static void print_estimate(const char *name, ringfit_Estimate estimate) {
  printf("%s %.3f +/- %.3f of %.3f mm", name, (double)estimate.predicted / 1000,
         (double)estimate.uncertainty / 1000, (double)estimate.tolerance / 1000);
}

// What a plan does with a joint.
typedef enum { ALREADY_WELDED, LEAVE_TACKS, BREAK_TACKS, SET } Action;

static Action action_at(const ringfit_Tower *tower, const ringfit_Plan *plan, size_t at) {
  if (tower->welds.data[at].is_some) return ALREADY_WELDED;
  ringfit_IntOrNone tack = tower->tacks.data[at];
  if (!tack.is_some) return SET;
  return tack.value == plan->joints.data[at].offset ? LEAVE_TACKS : BREAK_TACKS;
}

static bool has_action(const ringfit_Tower *tower, const ringfit_Plan *plan, Action action) {
  for (size_t at = 0; at < plan->joints.size; at++) {
    if (action_at(tower, plan, at) == action) return true;
  }
  return false;
}

// What to try when the lean fails, and a pass wasn't ruled out.
static const char *advice(const ringfit_Tower *tower, const ringfit_Plan *plan) {
  bool can_turn = has_action(tower, plan, SET) || has_action(tower, plan, BREAK_TACKS);
  bool leaves_tacks = has_action(tower, plan, LEAVE_TACKS);
  if (can_turn && leaves_tacks) return "a wider search, or a plan without the tacks, might find a turning that passes";
  if (can_turn) return "a wider search might find a turning that passes";
  if (leaves_tacks) return "a plan without the tacks might find a turning that passes";
  return "the lean fails only by the allowance for its bow";
}

static void print_turn(size_t ring, int64_t turn) {
  printf("Ring %zu: turn to the shop's mark %" PRId64 "\n", ring, turn);
}

static void print_joint(size_t at, const ringfit_Joint *joint, Action action) {
  static const char *const words[] = {
    [ALREADY_WELDED] = "already welded, with",
    [LEAVE_TACKS] = "leave it as tacked, with",
    [BREAK_TACKS] = "break the tacks, and set",
    [SET] = "set",
  };
  printf("Joint %zu: %s ring %zu's mark 0 on ring %zu's mark %" PRId64 "\n", at, words[action], at + 1, at,
         joint->offset);
  print_estimate("  step", joint->step);
  printf(", at ring %zu's mark %" PRId64 "\n", at, joint->step_mark);
  print_estimate("  gap ", joint->gap);
  printf(", at ring %zu's mark %" PRId64 "\n", at, joint->gap_mark);
}

static void print_lean(ringfit_Estimate lean, int64_t mark) {
  print_estimate("Lean", lean);
  printf(", toward the shop's mark %" PRId64 "\n", mark);
}

static void print_bow(ringfit_Bow bow) {
  printf("Bow %.3f mm, at joint %" PRId64 " (the bow isn't judged)\n", (double)bow.distance / 1000, bow.joint);
}

static void print_failure(ringfit_Failure failure) {
  switch (failure.kind) {
    case ringfit_Failure_step: printf("Failed: the step at joint %" PRId64 "\n", failure.step); break;
    case ringfit_Failure_gap: printf("Failed: the gap at joint %" PRId64 "\n", failure.gap); break;
    case ringfit_Failure_lean: puts("Failed: the lean"); break;
  }
}

static void print_verdict(const ringfit_Tower *tower, const ringfit_Plan *plan) {
  switch (plan->verdict) {
    case ringfit_Verdict_passes: puts("PASS"); break;
    case ringfit_Verdict_cannot_pass:
      puts(has_action(tower, plan, ALREADY_WELDED) ? "FAIL: no turning that keeps the welds passes"
                                                   : "FAIL: no turning of these rings passes");
      break;
    case ringfit_Verdict_no_pass_found: printf("FAIL: %s\n", advice(tower, plan)); break;
  }
}

static void print_sheet(const ringfit_Tower *tower, const ringfit_Plan *plan) {
  for (size_t ring = 0; ring < plan->turns.size; ring++) print_turn(ring, plan->turns.data[ring]);
  for (size_t at = 0; at < plan->joints.size; at++) print_joint(at, &plan->joints.data[at], action_at(tower, plan, at));
  print_lean(plan->lean, plan->lean_mark);
  if (plan->bow.is_some) print_bow(plan->bow.value);
  for (size_t at = 0; at < plan->failures.size; at++) print_failure(plan->failures.data[at]);
  print_verdict(tower, plan);
}

int main(int argc, char **argv) {
  if (argc > 2) {
    fputs("Usage: plan_tower [SEARCH_WIDTH] < MEASUREMENTS\n", stderr);
    return NO_PLAN;
  }
  int64_t search_width = argc == 2 ? to_number(argv[1]) : ringfit_default_search_width;
  ringfit_Tower tower = read_tower();

  // The `try` form returns even if memory runs out, where ringfit_plan would abort.
  ringfit_Heap heap = {0};
  ringfit_PlanOrProblem answer;
  if (ringfit_try_plan(&heap, &tower, search_width, &answer) != ringfit_RETURNED) {
    fprintf(stderr, "No plan: %s\n", ringfit_stopped());
    return NO_PLAN;
  }

  int status = NO_PLAN;
  if (answer.kind == ringfit_PlanOrProblem_ok) {
    print_sheet(&tower, &answer.ok);
    status = answer.ok.verdict == ringfit_Verdict_passes ? PASSES : DOES_NOT_PASS;
  } else {
    ringfit_Text message = ringfit_Problem_message(&answer.failed);
    fprintf(stderr, "No plan: %.*s.\n", (int)message.size, message.data);
    ringfit_drop_Text(&message);
  }

  ringfit_free_heap(&heap);  // This frees the plan too.
  if (fflush(stdout) != 0 || ferror(stdout)) {
    fputs("The sheet couldn't be written.\n", stderr);
    return NO_PLAN;
  }
  return status;
}
