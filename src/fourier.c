// The C side of fourier.stet.
// cc: -lm
//
// A plain Fourier sum would take part of the heating ramp for modulation. So each window is fitted,
// by least squares, with a trend and a sinusoid together.
//
// The usual sliding transform subtracts each sample as it leaves the window, and its rounding
// errors then stay for the rest of the run. This one never subtracts a sample. It cuts the run into
// blocks as long as the window, so that a window is a tail of the previous block and a head of the
// current one. That still takes constant time per sample, on average.
#include <complex.h>
#include <math.h>
#include <stdlib.h>
#include "stet.h"

static const double tau = 6.283185307179586;

// Sums over some samples x, at positions j. The current block starts at position 0.
typedef struct {
  double plain;           // of x
  double linear;          // of x j
  double complex turned;  // of x exp(i omega j)
} Sums;

typedef struct {
  double *block;  // the samples of the current block
  Sums head;      // the sums over those
  Sums *tails;    // tails[k] covers the previous block from its sample k on, and has size + 1 items
} Signal;

struct SlidingWindow {
  int64_t size;           // samples in a window, and in a block
  int64_t period;         // samples in a period
  int64_t fed;            // samples so far
  double complex *turns;  // exp(i omega j), for one period
  Signal temperature, heat_flow;

  // What the fit needs to know of its own terms. u is a position, counted from a window's middle.
  double complex to_middle;  // exp(i omega (size + 1) / 2)
  double line_norm;          // the sum of u u
  double line_overlap;       // the sum of u sin(omega u)
};

static void *allocate(int64_t count, size_t item_size) {
  void *memory = calloc(count, item_size);
  if (!memory) abort();
  return memory;
}

static Signal new_signal(int64_t size) {
  return (Signal){.block = allocate(size, sizeof(double)), .tails = allocate(size + 1, sizeof(Sums))};
}

static void free_signal(Signal *signal) {
  free(signal->block);
  free(signal->tails);
}

static Sums add(Sums a, Sums b) {
  return (Sums){a.plain + b.plain, a.linear + b.linear, a.turned + b.turned};
}

// A block is a whole number of periods, so every block starts at the same phase. The previous one
// has the positions from -size to -1.
static Sums sums_of_sample(const SlidingWindow *self, double x, int64_t position) {
  return (Sums){x, x * position, x * self->turns[(position + self->size) % self->period]};
}

// Stores a sample. If the current block is full, that first becomes the previous one.
static void push(const SlidingWindow *self, Signal *signal, double x) {
  int64_t position = self->fed % self->size;
  if (position == 0) {
    for (int64_t k = self->size - 1; k >= 0; k--) {
      signal->tails[k] = add(signal->tails[k + 1], sums_of_sample(self, signal->block[k], k - self->size));
    }
    signal->head = (Sums){0};
  }

  signal->block[position] = x;
  signal->head = add(signal->head, sums_of_sample(self, x, position));
}

// Fits the latest window.
static Fit fit(const SlidingWindow *self, const Signal *signal) {
  int64_t head_size = (self->fed - 1) % self->size + 1;
  Sums sums = add(signal->tails[head_size], signal->head);

  // Count the positions from the window's middle.
  double middle = head_size - (self->size + 1) / 2.0;
  double line = sums.linear - middle * sums.plain;
  double complex wave = sums.turned * conj(self->turns[head_size % self->period]) * self->to_middle;

  // Over whole periods, the level overlaps no other term. The line and the sine are odd about the
  // middle and the cosine is even, so only those two have to be told apart.
  double wave_norm = self->size / 2.0;
  double line_share = self->line_overlap / self->line_norm;
  double sine = (cimag(wave) - line_share * line) / (wave_norm - line_share * self->line_overlap);
  double cosine = creal(wave) / wave_norm;

  return (Fit){
      .mean = sums.plain / self->size,
      .slope = line / self->line_norm - line_share * sine,
      .amplitude = hypot(sine, cosine),
  };
}

static SlidingWindow *fourier_SlidingWindow_open(int64_t size, int64_t periods) {
  SlidingWindow *self = allocate(1, sizeof *self);
  self->size = size;
  self->period = size / periods;
  self->temperature = new_signal(size);
  self->heat_flow = new_signal(size);

  double omega = tau / self->period;
  self->turns = allocate(self->period, sizeof *self->turns);
  for (int64_t j = 0; j < self->period; j++) self->turns[j] = cexp(I * omega * j);

  self->to_middle = cexp(I * omega * (size + 1) / 2);
  for (int64_t j = 0; j < size; j++) {
    double u = j - (size - 1) / 2.0;
    self->line_norm += u * u;
    self->line_overlap += u * sin(omega * u);
  }

  return self;
}

static FrameList fourier_SlidingWindow_feed(SlidingWindow *self, F64Slice temperatures, F64Slice heat_flows) {
  FrameList frames = {0};
  for (size_t k = 0; k < temperatures.size; k++) {
    push(self, &self->temperature, temperatures.data[k]);
    push(self, &self->heat_flow, heat_flows.data[k]);
    self->fed++;
    if (self->fed < self->size) continue;

    Frame frame = {
        .first = self->fed - self->size,
        .size = self->size,
        .temperature = fit(self, &self->temperature),
        .heat_flow = fit(self, &self->heat_flow),
    };
    stet_push(&frames, frame);
  }

  return frames;
}

static void fourier_free_SlidingWindow(SlidingWindow *self) {
  free_signal(&self->temperature);
  free_signal(&self->heat_flow);
  free(self->turns);
  free(self);
}
