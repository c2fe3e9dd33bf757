#!/bin/sh
# Runs the C object alone under Valgrind. A read just past one of its buffers, or a leak, can leave
# every answer right. GCC's address sanitizer misses such a read in the arrays of complex numbers.
set -eu

source_folder=$(cd "$(dirname "$0")/../src" && pwd)

if ! command -v valgrind > /dev/null; then
  echo "Valgrind isn't installed" > "$SKIP_FILE"
  exit 0
fi

# This stands in for the header that stet generates. It counts frames, and doesn't keep them.
cat > stet.h <<'END'
#include <stdint.h>
typedef struct SlidingWindow SlidingWindow;
typedef struct { double mean, slope, amplitude; } Fit;
typedef struct { int64_t first, size; Fit temperature, heat_flow; double phase; } Frame;
typedef struct { double *data; size_t size; } F64List;
typedef struct { size_t size; } FrameList;
#define stet_push(list, item) ((void)(item), (list)->size++)
END

cat > driver.c <<'END'
#include <assert.h>
#include "fourier.c"

int main(void) {
  for (int64_t samples_per_period = 3; samples_per_period <= 20; samples_per_period++) {
    for (int64_t periods = 2; periods <= 5; periods++) {
      int64_t size = samples_per_period * periods, fed = 0, frames = 0;
      SlidingWindow *window = fourier_SlidingWindow_open(size, periods);
      for (size_t batch = 0; fed < 4 * size; fed += batch++) {
        F64List samples = {malloc(batch * sizeof(double)), batch};
        for (size_t k = 0; k < batch; k++) samples.data[k] = k % 3 ? 1e12 : -1e12;
        frames += fourier_SlidingWindow_feed(window, samples, samples).size;
        free(samples.data);
      }

      assert(frames == fed - size + 1);
      fourier_free_SlidingWindow(window);
    }
  }
}
END

cp "$source_folder/fourier.c" .
${CC:-cc} -g driver.c -lm -o driver
valgrind --quiet --error-exitcode=1 --leak-check=full ./driver
