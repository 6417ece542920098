// `failing_io read|write BYTES PROGRAM` runs a program whose input, or whose output to a file,
// fails after that many bytes.
#include <assert.h>
#include <fcntl.h>
#include <signal.h>
#include <stdlib.h>
#include <string.h>
#include <sys/resource.h>
#include <unistd.h>

// Reading from a pipe that's empty, still open and set not to wait is an error.
static void fail_input_after(size_t bytes) {
  char kept[4096];
  int ends[2];
  assert(bytes <= sizeof kept);
  if (read(STDIN_FILENO, kept, bytes) != (ssize_t)bytes || pipe(ends) != 0 ||
      write(ends[1], kept, bytes) != (ssize_t)bytes || fcntl(ends[0], F_SETFL, O_NONBLOCK) != 0 ||
      dup2(ends[0], STDIN_FILENO) < 0) {
    abort();
  }
}

static void fail_output_after(size_t bytes) {
  signal(SIGXFSZ, SIG_IGN);
  if (setrlimit(RLIMIT_FSIZE, &(struct rlimit){bytes, bytes}) != 0) abort();
}

int main(int argc, char **argv) {
  assert(argc == 4);
  size_t bytes = strtoul(argv[2], NULL, 10);
  if (strcmp(argv[1], "read") == 0) {
    fail_input_after(bytes);
  } else {
    fail_output_after(bytes);
  }
  execv(argv[3], argv + 3);
  abort();
}
