// Reads scans of a 100-question form, and prints each sheet's answers, damage and review list.
//
//   read_sheet [--ticks] SCAN.pgm...
//
// With --ticks, a clear tick or cross counts as a mark.
// It exits with 0 if every sheet was read and printed, and with 1 if any wasn't.
#include <inttypes.h>
#include <stdio.h>
#include <stdlib.h>
#include <string.h>

#include "bubbles.h"
#include "pgm.h"
#include "sample_form.h"

static void print_letters(uint64_t choices) {
  for (int choice = 0; choice < CHOICES; choice++) {
    if (choices >> choice & 1) putchar('A' + choice);
  }
}

// Prints 25 to a line, with - for blank, * for multiple and ? for doubtful.
static void print_answers(const bubbles_Answer *answers) {
  for (int question = 0; question < QUESTIONS; question++) {
    if (question % ROWS == 0) printf("%4d:", question + 1);
    putchar(' ');
    switch (answers[question].status) {
      case bubbles_answered: print_letters(answers[question].choices); break;
      case bubbles_blank: putchar('-'); break;
      case bubbles_multiple: putchar('*'); break;
      case bubbles_doubtful: putchar('?'); break;
    }
    if (question % ROWS == ROWS - 1) putchar('\n');
  }
}

// Tells a clerk to fetch the paper.
static void print_damage(const bubbles_Summary *summary) {
  int64_t corner = summary->lost_corner, rings = summary->missing_rings;
  if (corner == 0 && rings == 0) return;

  fputs("  damaged: ", stdout);
  if (corner != 0) printf("corner %" PRId64 " lost%s", corner, rings != 0 ? ", " : "");
  if (rings != 0) printf("%" PRId64 " %s missing", rings, rings == 1 ? "ring" : "rings");
  putchar('\n');
}

static void print_review(const bubbles_Review *item) {
  static const char *const reasons[] = {
      [bubbles_illegible] = "illegible",
      [bubbles_partial_mark] = "partial mark",
      [bubbles_faint_mark] = "faint mark",
      [bubbles_uneven_marks] = "uneven marks",
  };
  printf("  review %" PRId64 ": %s at ", item->question + 1, reasons[item->reason]);
  print_letters(item->suspects);
  printf(", near pixel (%" PRId64 ", %" PRId64 ")\n", item->region.left, item->region.top);
}

static bool read_file(const bubbles_Template *form, const char *path) {
  bubbles_Image image;
  const char *error = load_pgm(path, &image);
  if (error) {
    fprintf(stderr, "%s: %s\n", path, error);
    return false;
  }

  bubbles_Answer answers[QUESTIONS];
  bubbles_Review review[QUESTIONS];
  bubbles_SummaryOrProblem result;

  // Outside bubbles_TRY, running out of memory would abort the whole batch.
  bubbles_Heap heap = {0};
  bubbles_TryStatus status = bubbles_TRY(
      &heap, result = bubbles_read_sheet(form, &image, (bubbles_MutableAnswerSlice){answers, QUESTIONS},
                                         (bubbles_MutableReviewSlice){review, QUESTIONS}));
  bubbles_free_heap(&heap);
  free_pgm(&image);

  if (status != bubbles_RETURNED) {
    fprintf(stderr, "%s: %s\n", path, bubbles_stopped());
    return false;
  }

  if (result.kind == bubbles_SummaryOrProblem_failed) {
    bubbles_Str why = bubbles_describe(&result.failed);
    fprintf(stderr, "%s: %.*s\n", path, (int)why.size, why.data);
    return false;
  }

  printf("%s: turned %.0f degrees\n", path, result.ok.degrees);
  print_answers(answers);
  print_damage(&result.ok);
  for (int64_t at = 0; at < result.ok.review_count; at++) print_review(&review[at]);
  return true;
}

int main(int argc, char **argv) {
  bubbles_Template form = sample_form();
  form.accepts_ticks = argc > 1 && strcmp(argv[1], "--ticks") == 0;
  int first = form.accepts_ticks ? 2 : 1;
  if (argc <= first) {
    fputs("usage: read_sheet [--ticks] SCAN.pgm...\n", stderr);
    return 2;
  }

  int status = 0;
  for (int at = first; at < argc; at++) {
    if (!read_file(&form, argv[at])) status = 1;
  }

  if (fflush(stdout) != 0 || ferror(stdout)) {
    fputs("read_sheet: the answers couldn't be written\n", stderr);
    return 1;
  }
  return status;
}
