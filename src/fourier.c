// The C side of fourier.stet.
// cc: -lm
//
// A plain Fourier sum would take part of a ramp or a peak for modulation. So each sample first has
// the average of the period around it taken away, and the Fourier sum is of what's left. That
// average needs half a period on each side, so the sum covers one period less than the window.
#include <complex.h>
#include <float.h>
#include <math.h>
#include <stdlib.h>
#include "stet.h"

static const double tau = 6.283185307179586;

static void *allocate(int64_t count, size_t item_size) {
  void *memory = calloc(count, item_size);
  if (!memory) abort();
  return memory;
}

// The sum of the latest `size` terms, in constant time per term on average.
//
// Subtracting each term as it leaves would keep its rounding error for the rest of the run. So the
// terms are cut into blocks of `size`, and the sum is a tail of the previous block plus a head of
// the current one.
typedef struct {
  int64_t size;
  int64_t filled;       // terms in the current block
  double complex head;  // their sum
  // The first `filled` slots hold those terms. Each later one holds the sum of the previous block
  // from there on, down to an extra slot that's always zero.
  double complex *slots;
} SlidingSum;

static SlidingSum new_sum(int64_t size) {
  return (SlidingSum){.size = size, .slots = allocate(size + 1, sizeof(double complex))};
}

static double complex total(const SlidingSum *sum) { return sum->slots[sum->filled] + sum->head; }

static void add(SlidingSum *sum, double complex term) {
  sum->slots[sum->filled++] = term;
  sum->head += term;
  if (sum->filled < sum->size) return;

  for (int64_t k = sum->size - 1; k >= 0; k--) sum->slots[k] += sum->slots[k + 1];
  sum->filled = 0;
  sum->head = 0;
}

typedef struct {
  double *recent;            // a ring of the latest period's samples, and one more
  SlidingSum latest_period;  // of the samples in the latest period
  SlidingSum window;         // of the samples in the window
  SlidingSum rises;          // of each sample, less the one a period before it
  SlidingSum harmonic;       // of each sample, less the average around it, times exp(i omega j)
} Signal;

struct SlidingWindow {
  int64_t size;           // samples in a window
  int64_t samples_per_period;
  int64_t fed;            // samples so far
  double complex *turns;  // exp(i omega j), for one period
  double gain;            // the harmonic's magnitude for a sinusoid of amplitude 1
  Signal temperature, heat_flow;
};

static Signal new_signal(int64_t size, int64_t samples_per_period) {
  return (Signal){
      .recent = allocate(samples_per_period + 1, sizeof(double)),
      .latest_period = new_sum(samples_per_period),
      .window = new_sum(size),
      .rises = new_sum(size - samples_per_period),
      .harmonic = new_sum(size - samples_per_period),
  };
}

static void free_signal(Signal *signal) {
  free(signal->recent);
  free(signal->latest_period.slots);
  free(signal->window.slots);
  free(signal->rises.slots);
  free(signal->harmonic.slots);
}

// The place of the sample that came `age` samples before the one that's being fed.
static double *recent(const SlidingWindow *self, Signal *signal, int64_t age) {
  int64_t ring_size = self->samples_per_period + 1;
  return &signal->recent[(self->fed + ring_size - age) % ring_size];
}

// During the run's first period, this looks back at zeros. The terms that it makes from them have
// left the sums by the time that the first window is full.
static void push(const SlidingWindow *self, Signal *signal, double sample) {
  int64_t samples_per_period = self->samples_per_period;
  *recent(self, signal, 0) = sample;
  add(&signal->latest_period, sample);
  add(&signal->window, sample);

  double rise = sample - *recent(self, signal, samples_per_period);
  add(&signal->rises, rise);

  // This average is of a period's samples and one more, with the two at the ends counting half. Its
  // middle is a sample if a period has an even number of them, and is otherwise between two.
  double average = (creal(total(&signal->latest_period)) - rise / 2) / samples_per_period;
  double middle = (*recent(self, signal, samples_per_period / 2) +
                   *recent(self, signal, (samples_per_period + 1) / 2)) / 2;
  add(&signal->harmonic, (middle - average) * self->turns[self->fed % samples_per_period]);
}

static Fit fit(const SlidingWindow *self, const Signal *signal) {
  double mean = creal(total(&signal->window)) / self->size;
  double slope = creal(total(&signal->rises)) / signal->rises.size / self->samples_per_period;
  double amplitude = cabs(total(&signal->harmonic)) / self->gain;

  // Each addition in a period's average may round, which leaves a little of even a steady ramp
  // behind. An amplitude that's no more than that could account for isn't modulation.
  double largest_on_trend = fabs(mean) + fabs(slope) * self->size / 2;
  double rounding = 2 * (self->samples_per_period + 4) * DBL_EPSILON * largest_on_trend;
  return (Fit){.mean = mean, .slope = slope, .amplitude = amplitude <= rounding ? 0 : amplitude};
}

// Each term of the harmonic is turned half a period after its own time, which negates the sum.
static double phase(const Signal *signal) { return carg(-total(&signal->harmonic)) / tau; }

static SlidingWindow *fourier_SlidingWindow_open(int64_t size, int64_t periods) {
  SlidingWindow *self = allocate(1, sizeof *self);
  int64_t samples_per_period = size / periods;
  self->size = size;
  self->samples_per_period = samples_per_period;
  self->temperature = new_signal(size, samples_per_period);
  self->heat_flow = new_signal(size, samples_per_period);

  double omega = tau / samples_per_period;
  self->turns = allocate(samples_per_period, sizeof *self->turns);
  for (int64_t j = 0; j < samples_per_period; j++) self->turns[j] = cexp(I * omega * j);

  // Taking the middle of two samples shrinks a sinusoid.
  double shrinkage = samples_per_period % 2 == 0 ? 1 : cos(omega / 2);
  self->gain = (size - samples_per_period) / 2.0 * shrinkage;
  return self;
}

static FrameList fourier_SlidingWindow_feed(SlidingWindow *self, F64List temperatures, F64List heat_flows) {
  FrameList frames = {0};
  for (size_t k = 0; k < temperatures.size; k++) {
    push(self, &self->temperature, temperatures.data[k]);
    push(self, &self->heat_flow, heat_flows.data[k]);
    self->fed++;
    if (self->fed < self->size) continue;

    Frame frame = {
        .first = self->fed - self->size,
        .size = self->size,
        .temperature = fit(self, &self->temperature),
        .heat_flow = fit(self, &self->heat_flow),
        .phase = phase(&self->temperature),
    };
    stet_push(&frames, frame);
  }

  return frames;
}

static void fourier_free_SlidingWindow(SlidingWindow *self) {
  free_signal(&self->temperature);
  free_signal(&self->heat_flow);
  free(self->turns);
  free(self);
}
