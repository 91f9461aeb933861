// The template of the sample form, in millimeters. Start from this to describe your own.
#pragma once
#include "bubbles.h"

enum { QUESTIONS = 100, ROWS = 25, CHOICES = 5 };

static inline bubbles_Template sample_form(void) {
  static const bubbles_Point orientation_mark = {.x = 28, .y = 12};
  static bubbles_Bubble bubbles[QUESTIONS][CHOICES];
  static bubbles_Question questions[QUESTIONS];

  for (int question = 0; question < QUESTIONS; question++) {
    double left = 27.5 + 45 * (question / ROWS), y = 56 + 7 * (question % ROWS);
    for (int choice = 0; choice < CHOICES; choice++) {
      bubbles[question][choice] =
          (bubbles_Bubble){.center = {.x = left + 6.5 * choice, .y = y}, .label = 'A' + choice};
    }
    questions[question] = (bubbles_Question){.kind = bubbles_Kind_single_choice,
                                             .bubbles = {bubbles[question], CHOICES}};
  }

  return (bubbles_Template){
      .corners = {{{12, 12}, {204, 12}, {204, 268}, {12, 268}}},
      .mark_size = 6,
      .orientation_marks = {&orientation_mark, 1},
      .bubble_width = 4.6,
      .bubble_height = 4.6,
      .questions = {questions, QUESTIONS},
  };
}
