// Loads a binary PGM file with 8-bit grays. It stands in for the program's own scanning.
#pragma once
#include <ctype.h>
#include <errno.h>
#include <stdio.h>
#include <stdlib.h>
#include <string.h>

#include "bubbles.h"

// Reads the header's next number and the space after it. Returns -1 if there's none, or it's huge.
static inline int64_t pgm_number(FILE *file) {
  int c = getc(file);
  for (bool in_comment = false; c != EOF && (in_comment || c == '#' || isspace(c)); c = getc(file)) {
    in_comment = c == '#' || (in_comment && c != '\n');
  }

  int64_t number = 0;
  for (; isdigit(c) && number <= INT32_MAX; c = getc(file)) number = number * 10 + (c - '0');
  return isspace(c) && number <= INT32_MAX ? number : -1;
}

// A PGM file may hold several images, and the sheets after the first would be lost.
static inline bool pgm_has_more(FILE *file) {
  int c = getc(file);
  while (isspace(c)) c = getc(file);
  return c != EOF;
}

static inline const char *read_pgm(FILE *file, bubbles_Image *image) {
  if (getc(file) != 'P' || getc(file) != '5') return "not a binary PGM file";
  int64_t width = pgm_number(file);
  int64_t height = pgm_number(file);
  if (width < 1 || height < 1 || pgm_number(file) != 255) return "not an 8-bit PGM file";

  size_t size = (size_t)width * (size_t)height;
  uint8_t *pixels = malloc(size);
  if (!pixels) return "too large for memory";
  bool is_short = fread(pixels, 1, size, file) != size;
  if (is_short || pgm_has_more(file)) {
    free(pixels);
    return is_short ? "the file is cut short" : "the file goes on after its image";
  }

  *image = (bubbles_Image){.pixels = {pixels, size}, .width = width, .height = height, .stride = width};
  return NULL;
}

// Returns NULL, or else what went wrong.
static inline const char *load_pgm(const char *path, bubbles_Image *image) {
  FILE *file = fopen(path, "rb");
  if (!file) return strerror(errno);
  const char *error = read_pgm(file, image);
  fclose(file);
  return error;
}

static inline void free_pgm(bubbles_Image *image) { free((void *)image->pixels.data); }
