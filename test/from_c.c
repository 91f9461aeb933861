// Tests what only a C caller can see. Its argument is a sample scan.
#undef NDEBUG
#include <assert.h>
#include <pthread.h>

#include "bubbles.h"
#include "pgm.h"
#include "sample_form.h"

typedef struct {
  bubbles_Answer answers[QUESTIONS];
  bubbles_Review review[QUESTIONS];
} Output;

static bubbles_Template form;
static bubbles_Image sample;

// The output starts as garbage, as it would from malloc.
static bubbles_SummaryOrProblem read_into(Output *out, bubbles_Template layout, bubbles_Image image) {
  memset(out, 0xA5, sizeof *out);
  return bubbles_read_sheet(&layout, &image, (bubbles_MutableAnswerSlice){out->answers, QUESTIONS},
                            (bubbles_MutableReviewSlice){out->review, QUESTIONS});
}

static void expect_sample_answers(bubbles_Image image) {
  Output out;
  bubbles_SummaryOrProblem result = read_into(&out, form, image);
  assert(result.kind == bubbles_SummaryOrProblem_ok && result.ok.review_count == 2);
  assert(result.ok.lost_corner == 0 && result.ok.missing_rings == 0);
  assert(out.review[0].question == 4 && out.review[1].question == 5);
  for (int question = 6; question < QUESTIONS; question++) {
    assert(out.answers[question].status == bubbles_answered);
    assert(out.answers[question].choices == 1u << question % CHOICES);
  }
}

static void expect_untouched(bubbles_Template layout, bubbles_Image image, int problem) {
  Output out;
  bubbles_SummaryOrProblem result = read_into(&out, layout, image);
  assert(result.kind == bubbles_SummaryOrProblem_failed && result.failed.kind == problem);
  for (size_t at = 0; at < sizeof out; at++) assert(((uint8_t *)&out)[at] == 0xA5);
}

static void test_refusals_change_no_byte(void) {
  bubbles_Template symmetric = form;
  symmetric.orientation_marks = (bubbles_PointSlice){NULL, 0};
  expect_untouched(symmetric, sample, bubbles_Problem_orientation_unknown);

  bubbles_Image top_half = sample;
  top_half.height /= 2;
  expect_untouched(form, top_half, bubbles_Problem_no_corner_marks);

  bubbles_Image too_tall = sample;
  too_tall.height += 1;
  expect_untouched(form, too_tall, bubbles_Problem_bad_image);
  expect_untouched(form, (bubbles_Image){0}, bubbles_Problem_bad_image);
  expect_untouched((bubbles_Template){0}, sample, bubbles_Problem_bad_corners);
}

static void test_part_of_a_larger_image(void) {
  bubbles_Image part = sample;
  part.pixels.data += 7;
  part.pixels.size -= 7;
  part.width -= 20;
  expect_sample_answers(part);
}

static bubbles_TryStatus try_to_read(bubbles_Template layout, size_t memory_limit) {
  Output out;
  bubbles_Heap heap = {.limit = memory_limit};
  bubbles_TryStatus status = bubbles_TRY(&heap, read_into(&out, layout, sample));
  bubbles_free_heap(&heap);
  return status;
}

// These are the two stops that the proof against panics leaves.
static void test_a_stop_ends_only_its_own_sheet(void) {
  assert(try_to_read(form, 100 << 10) == bubbles_OUT_OF_MEMORY);

  bubbles_Question question = form.questions.data[0];
  question.kind = 7;
  bubbles_Template garbled = form;
  garbled.questions = (bubbles_QuestionSlice){&question, 1};
  assert(try_to_read(garbled, 0) == bubbles_PANICKED);

  assert(try_to_read(form, 32 << 20) == bubbles_RETURNED);
  expect_sample_answers(sample);
}

static void *read_many(void *unused) {
  for (int count = 0; count < 10; count++) expect_sample_answers(sample);
  return unused;
}

static void test_threads_share_a_template(void) {
  pthread_t threads[4];
  for (int at = 0; at < 4; at++) assert(pthread_create(&threads[at], NULL, read_many, NULL) == 0);
  for (int at = 0; at < 4; at++) assert(pthread_join(threads[at], NULL) == 0);
}

int main(int argc, char **argv) {
  assert(argc == 2 && load_pgm(argv[1], &sample) == NULL);
  form = sample_form();
  test_refusals_change_no_byte();
  test_part_of_a_larger_image();
  test_a_stop_ends_only_its_own_sheet();
  test_threads_share_a_template();
  free_pgm(&sample);
}
