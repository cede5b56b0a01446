// Tests the library through its C interface.
#include <math.h>
#include <pthread.h>
#include <stdio.h>
#include <stdlib.h>
#include <string.h>
#include <time.h>

#include "ringfit.h"

#define EXPECT(condition)                                       \
  do {                                                          \
    if (!(condition)) {                                         \
      printf("%s:%d: %s\n", __FILE__, __LINE__, #condition);    \
      exit(1);                                                  \
    }                                                           \
  } while (0)

static uint64_t random_state = 1;

static int32_t random_below(uint32_t limit) {
  random_state = random_state * 6364136223846793005u + 1442695040888963407u;
  return (int32_t)((random_state >> 33) % limit);
}

static ringfit_ReadingList rolled_rim(size_t marks, int32_t level, double long_axis) {
  ringfit_Reading *readings = calloc(marks, sizeof *readings);
  double rise = random_below(2000), high_side = random_below(1000);
  for (size_t mark = 0; mark < marks; mark++) {
    double angle = 2 * M_PI * (double)mark / (double)marks;
    readings[mark].radius = 2500000 + (int32_t)(2500 * cos(2 * (angle - long_axis))) + random_below(200);
    readings[mark].height = level + (int32_t)(rise * cos(angle - high_side)) + random_below(200);
  }
  return (ringfit_ReadingList){.data = readings, .size = marks};
}

// Its rings are 2.5 m tall, and may lean by 1 mm for each meter.
static ringfit_Tower rolled_tower(size_t ring_count, size_t marks) {
  ringfit_Ring *rings = calloc(ring_count, sizeof *rings);
  ringfit_JointTolerance *joints = calloc(ring_count, sizeof *joints);
  for (size_t at = 0; at < ring_count; at++) {
    double long_axis = random_below(1000);
    int32_t *seam = malloc(sizeof *seam);
    *seam = random_below(ringfit_full_circle);
    rings[at] = (ringfit_Ring){
      .bottom = rolled_rim(marks, 0, long_axis),
      .top = rolled_rim(marks, 2500000, long_axis),
      .seams = {.data = seam, .size = 1},
      .uncertainty = {.radius = 100, .height = 20},
    };
    joints[at] = (ringfit_JointTolerance){.step = 3000, .gap = 2000};
  }

  return (ringfit_Tower){
    .marks = (int32_t)marks,
    .rings = {.data = rings, .size = ring_count},
    .door = {.is_some = true, .value = 1},
    .drawing = {
      .joints = {.data = joints, .size = ring_count - 1},
      .lean = 2500 * (int32_t)ring_count,
      .seam_separation = 45000,
    },
  };
}

// Welds the rings into parts of `length` each, at offsets that keep their seams apart. Each part is
// listed before the one below it.
static void weld_into_parts(ringfit_Tower *tower, size_t length) {
  size_t marks = (size_t)tower->marks, count = tower->rings.size / length;
  ringfit_PlanOrProblem answer = ringfit_plan(tower, 1);
  EXPECT(answer.kind == ringfit_PlanOrProblem_ok);

  tower->welds.size = tower->rings.size - 1;
  tower->welds.data = calloc(tower->welds.size, sizeof *tower->welds.data);
  tower->parts.size = count;
  tower->parts.data = calloc(count, sizeof *tower->parts.data);
  for (size_t number = 0; number < count; number++) {
    size_t first = (count - 1 - number) * length, last = first + length - 1;
    for (size_t at = first; at < last; at++) {
      tower->welds.data[at] = (ringfit_IntOrNone){.is_some = true, .value = answer.ok.joints.data[at].offset};
    }
    tower->parts.data[number] = (ringfit_Part){
      .first = (int64_t)first,
      .last = (int64_t)last,
      .bottom = rolled_rim(marks, 0, random_below(1000)),
      .top = rolled_rim(marks, 2500000 * (int32_t)length, random_below(1000)),
      .uncertainty = {.radius = 100, .height = 20},
      .shift = {.x = random_below(20000) - 10000, .y = random_below(20000) - 10000, .uncertainty = 500},
    };
  }
  ringfit_drop_Plan(&answer.ok);
}

// Gives every joint an entry in `tacks`, with none tacked yet.
static ringfit_IntOrNone *allow_tacks(ringfit_Tower *tower) {
  tower->tacks.size = tower->rings.size - 1;
  return tower->tacks.data = calloc(tower->tacks.size, sizeof *tower->tacks.data);
}

static void free_tower(ringfit_Tower *tower) {
  for (size_t number = 0; number < tower->parts.size; number++) {
    free(tower->parts.data[number].bottom.data);
    free(tower->parts.data[number].top.data);
  }
  free(tower->parts.data);
  free(tower->welds.data);
  free(tower->tacks.data);
  for (size_t at = 0; at < tower->rings.size; at++) {
    free(tower->rings.data[at].bottom.data);
    free(tower->rings.data[at].top.data);
    free(tower->rings.data[at].seams.data);
  }
  free(tower->rings.data);
  free(tower->drawing.joints.data);
}

static bool is_within(ringfit_Estimate estimate, int32_t tolerance) {
  return estimate.predicted + estimate.uncertainty <= tolerance;
}

// `part_length` is 0 for a tower that isn't welded at all.
static void test_a_whole_tower_passes(size_t ring_count, size_t marks, size_t part_length) {
  ringfit_Tower tower = rolled_tower(ring_count, marks);
  if (part_length) weld_into_parts(&tower, part_length);
  ringfit_PlanOrProblem answer = ringfit_plan(&tower, ringfit_default_search_width);
  EXPECT(answer.kind == ringfit_PlanOrProblem_ok);

  ringfit_Plan *plan = &answer.ok;
  EXPECT(plan->verdict == ringfit_Verdict_passes && plan->failures.size == 0);
  EXPECT(plan->turns.size == ring_count && plan->turns.data[1] == 0);
  EXPECT(is_within(plan->lean, tower.drawing.lean));
  for (size_t at = 0; at + 1 < ring_count; at++) {
    EXPECT(is_within(plan->joints.data[at].step, 3000) && is_within(plan->joints.data[at].gap, 2000));
    double seams = (tower.rings.data[at + 1].seams.data[0] - tower.rings.data[at].seams.data[0]) / 1000.0;
    double turns = 360.0 * (double)(plan->turns.data[at + 1] - plan->turns.data[at]) / (double)marks;
    EXPECT(fabs(remainder(seams + turns, 360)) >= 45);
  }
  for (size_t at = 0; at < tower.welds.size; at++) {
    EXPECT(!tower.welds.data[at].is_some || plan->joints.data[at].offset == tower.welds.data[at].value);
  }

  ringfit_drop_Plan(plan);
  free_tower(&tower);
}

// The lowest joints are tacked in turn a mark off the plan, which fits, and a quarter turn off, which
// crosses the ovals.
static void test_a_whole_tower_keeps_the_tacks_that_fit(void) {
  enum { MARKS = 3600, TACKS = 10 };
  ringfit_Tower tower = rolled_tower(60, MARKS);
  tower.drawing.seam_separation = 0;
  ringfit_PlanOrProblem before = ringfit_plan(&tower, 1);
  EXPECT(before.kind == ringfit_PlanOrProblem_ok);

  ringfit_IntOrNone *tacks = allow_tacks(&tower);
  for (size_t at = 0; at < TACKS; at++) {
    int64_t offset = (before.ok.joints.data[at].offset + (at % 2 ? MARKS / 4 : 1)) % MARKS;
    tacks[at] = (ringfit_IntOrNone){.is_some = true, .value = offset};
  }

  ringfit_PlanOrProblem after = ringfit_plan(&tower, ringfit_default_search_width);
  EXPECT(after.kind == ringfit_PlanOrProblem_ok && after.ok.verdict == ringfit_Verdict_passes);
  for (size_t at = 0; at < TACKS; at++) EXPECT((after.ok.joints.data[at].offset == tacks[at].value) == (at % 2 == 0));

  ringfit_drop_Plan(&before.ok);
  ringfit_drop_Plan(&after.ok);
  free_tower(&tower);
}

// Makes a rim round and flat, with its heights `rise` above `level` at the angle `high_side`.
static void cut(ringfit_ReadingList rim, int32_t level, double rise, double high_side) {
  for (size_t mark = 0; mark < rim.size; mark++) {
    double angle = 2 * M_PI * (double)mark / (double)rim.size;
    int32_t height = level + (int32_t)lround(rise * cos(angle - high_side));
    rim.data[mark] = (ringfit_Reading){.radius = 2000000, .height = height};
  }
}

// The largest tower, of exactly measured rings that fit at every offset. Each has a seam at 0.
static ringfit_Tower largest_round_tower(int32_t lean) {
  ringfit_Tower tower = rolled_tower(60, 3600);
  tower.door.value = 0;
  tower.drawing.lean = lean;
  for (size_t at = 0; at < tower.rings.size; at++) {
    ringfit_Ring *ring = &tower.rings.data[at];
    cut(ring->bottom, 0, 0, 0);
    cut(ring->top, 3000000, 0, 0);
    ring->seams.data[0] = 0;
    ring->uncertainty = (ringfit_Uncertainty){0};
  }
  return tower;
}

// Returns its lean. It counts the processor's time, so that other jobs on the machine don't fail it.
static int64_t expect_a_quick_pass(const ringfit_Tower *tower) {
  clock_t start = clock();
  ringfit_PlanOrProblem answer = ringfit_plan(tower, ringfit_default_search_width);
  EXPECT(clock() - start < 5 * CLOCKS_PER_SEC);
  EXPECT(answer.kind == ringfit_PlanOrProblem_ok && answer.ok.verdict == ringfit_Verdict_passes);

  int64_t lean = answer.ok.lean.predicted;
  ringfit_drop_Plan(&answer.ok);
  return lean;
}

static void test_the_largest_tower_passes_quickly_on_a_sloping_base(void) {
  ringfit_Tower tower = largest_round_tower(200000);
  for (size_t at = 0; at < tower.rings.size; at++) cut(tower.rings.data[at].top, 3000000, 20, 0);
  cut(tower.rings.data[0].bottom, 0, 1000, 0);
  EXPECT(expect_a_quick_pass(&tower) < 50000);
  free_tower(&tower);
}

// However the search has to work for it, a lean with room to spare passes quickly. The rings are
// nearly square, apart from a few.
static void test_drawn_easy_towers_pass_quickly(void) {
  for (int run = 0; run < 6; run++) {
    ringfit_Tower tower = largest_round_tower(0);
    ringfit_Ring *rings = tower.rings.data;
    if (random_below(2)) tower.drawing.seam_separation = 0;
    for (size_t at = 0; at < tower.rings.size; at++) {
      cut(rings[at].top, 3000000, random_below(20), random_below(1000));
      rings[at].seams.data[0] = random_below(ringfit_full_circle);
    }

    if (run % 2) {
      // Nothing can cancel the base's slope, which moves the top by 90 times its rise.
      int32_t rise = 1000 + random_below(2000);
      cut(rings[0].bottom, 0, rise, random_below(1000));
      tower.drawing.lean = 90 * rise + random_below(100000);
    } else {
      // Three rings each move the top by 15 mm, and a fourth by as much as all of them.
      for (int ring = 0; ring < 4; ring++) {
        int at = 12 * ring + random_below(10);
        cut(rings[at].bottom, 0, (ring == 0 ? 30000.0 : 10000.0) / (60 - at), random_below(1000));
      }
      tower.drawing.lean = 2000 + random_below(4000);
    }

    expect_a_quick_pass(&tower);
    free_tower(&tower);
  }
}

static void test_a_blank_tower_is_refused(void) {
  ringfit_PlanOrProblem answer = ringfit_plan(&(ringfit_Tower){0}, 1);
  EXPECT(answer.kind == ringfit_PlanOrProblem_failed && answer.failed.kind == ringfit_Problem_too_few_marks);
}

static int32_t wild_number(void) {
  const int32_t wild[] = {INT32_MIN, -1, 0, 1, 2, 24000, 180000, 2600000, INT32_MAX - 1, INT32_MAX};
  return wild[random_below(sizeof wild / sizeof *wild)];
}

static void spoil_a_joint_or_the_part(ringfit_Tower *tower) {
  const int64_t wild[] = {INT64_MIN, -1, 0, 1, 2, 3, 8, INT64_MAX};
  int64_t place = wild[random_below(sizeof wild / sizeof *wild)];
  int32_t value = wild_number();
  ringfit_Part *part = tower->parts.data;
  ringfit_Reading *rim = random_below(2) ? part->top.data : part->bottom.data;
  int32_t *fields[] = {
    &part->shift.x, &part->shift.y, &part->shift.uncertainty, &part->uncertainty.radius, &part->uncertainty.height,
    &rim->radius, &rim->height,
  };
  switch (random_below(8)) {
    case 0: tower->welds.data[random_below(2)] = (ringfit_IntOrNone){.is_some = random_below(2), .value = place}; break;
    case 1: *(random_below(2) ? &part->first : &part->last) = place; break;
    case 2: for (int mark = 0; mark < 8; mark++) rim[mark].radius = value; break;
    case 3: for (int mark = 0; mark < 8; mark++) rim[mark].height = value; break;
    case 4: tower->tacks.data[random_below(2)] = (ringfit_IntOrNone){.is_some = random_below(2), .value = place}; break;
    default: *fields[random_below(sizeof fields / sizeof *fields)] = value;
  }
}

// Whatever numbers it's given, it returns a plan or a refusal, and leaks nothing.
static void test_wild_numbers(bool has_part) {
  int plans = 0, refusals = 0;
  for (int run = 0; run < 20000; run++) {
    ringfit_Tower tower = rolled_tower(3, 8);
    if (has_part) {
      weld_into_parts(&tower, 2);
      allow_tacks(&tower);
    }
    for (int edits = 1 + random_below(3); edits > 0; edits--) {
      if (has_part && random_below(4)) {
        spoil_a_joint_or_the_part(&tower);
        continue;
      }

      ringfit_Ring *ring = &tower.rings.data[random_below(3)];
      ringfit_Reading *rim = random_below(2) ? ring->top.data : ring->bottom.data;
      ringfit_JointTolerance *joint = &tower.drawing.joints.data[random_below(2)];
      int32_t *fields[] = {
        &tower.marks, &tower.drawing.lean, &tower.drawing.seam_separation, &joint->step, &joint->gap,
        ring->seams.data, &ring->uncertainty.radius, &ring->uncertainty.height, &rim->radius, &rim->height,
      };
      int32_t value = wild_number();
      switch (random_below(4)) {
        case 0: for (int mark = 0; mark < 8; mark++) rim[mark].radius = value; break;
        case 1: for (int mark = 0; mark < 8; mark++) rim[mark].height = value; break;
        default: *fields[random_below(sizeof fields / sizeof *fields)] = value;
      }
    }

    ringfit_Heap heap = {0};
    ringfit_PlanOrProblem answer;
    EXPECT(ringfit_try_plan(&heap, &tower, run % 2 ? 1 : INT64_MAX, &answer) == ringfit_RETURNED);
    if (answer.kind == ringfit_PlanOrProblem_ok) {
      EXPECT(ringfit_try_drop_Plan(&heap, &answer.ok) == ringfit_RETURNED);
      plans++;
    } else {
      refusals++;
    }
    EXPECT(heap.blocks_in_use == 0);
    ringfit_free_heap(&heap);
    free_tower(&tower);
  }
  EXPECT(plans > 1000 && refusals > 1000);
}

static void test_running_out_of_memory_returns(void) {
  ringfit_Tower tower = rolled_tower(20, 360);
  ringfit_Heap heap = {.limit = 100000};
  ringfit_PlanOrProblem answer;
  EXPECT(ringfit_try_plan(&heap, &tower, 2000, &answer) == ringfit_OUT_OF_MEMORY);
  ringfit_free_heap(&heap);
  free_tower(&tower);
}

typedef struct {
  const ringfit_Tower *tower;
  ringfit_PlanOrProblem answer;
} Job;

static void *run_job(void *context) {
  Job *job = context;
  job->answer = ringfit_plan(job->tower, 500);
  return NULL;
}

static void test_threads_get_the_same_plan(void) {
  enum { THREADS = 4, RINGS = 12 };
  ringfit_Tower tower = rolled_tower(RINGS, 72);
  Job jobs[THREADS];
  pthread_t threads[THREADS];
  for (int at = 0; at < THREADS; at++) {
    jobs[at].tower = &tower;
    EXPECT(pthread_create(&threads[at], NULL, run_job, &jobs[at]) == 0);
  }
  for (int at = 0; at < THREADS; at++) {
    EXPECT(pthread_join(threads[at], NULL) == 0 && jobs[at].answer.kind == ringfit_PlanOrProblem_ok);
    EXPECT(memcmp(jobs[at].answer.ok.turns.data, jobs[0].answer.ok.turns.data, RINGS * sizeof(int64_t)) == 0);
  }
  for (int at = 0; at < THREADS; at++) ringfit_drop_Plan(&jobs[at].answer.ok);
  free_tower(&tower);
}

int main(void) {
  test_a_whole_tower_passes(40, 360, 0);
  test_a_whole_tower_passes(60, 3600, 0);
  test_a_whole_tower_passes(60, 3600, 10);
  test_a_whole_tower_keeps_the_tacks_that_fit();
  test_the_largest_tower_passes_quickly_on_a_sloping_base();
  test_drawn_easy_towers_pass_quickly();
  test_a_blank_tower_is_refused();
  test_wild_numbers(false);
  test_wild_numbers(true);
  test_running_out_of_memory_returns();
  test_threads_get_the_same_plan();
}
