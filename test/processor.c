// Runs compiled functions on the machine images that gcc.stet sends, and writes the images back.
#include <stdarg.h>
#include <stdint.h>
#include <stdio.h>
#include <string.h>
#include <sys/mman.h>

enum { MEMORY_SIZE = 1 << 20, STACK_BYTES = 4096 };
struct image { uint64_t integers[16], floats[8], stack_pointer; char stack[STACK_BYTES]; };

// Each function mixes every field that it receives into this, and fills its result from it.
static uint64_t hash;
#define MIX(x) { uint64_t bits = 0; memcpy(&bits, &x, sizeof x); hash = hash * 31 + bits; }
#define SET(x) { hash = hash * 31 + 1; memcpy(&x, &hash, sizeof x); }

// Trailing arguments. On Linux, gcc's va_arg doesn't follow the address that its own ms_abi callers
// pass for a large record, so MS_NEXT does that as Microsoft's va_arg does.
#define SYSV_START(last) va_list rest; va_start(rest, last)
#define SYSV_NEXT(T) va_arg(rest, T)
#define MS_START(last) __builtin_ms_va_list rest; __builtin_ms_va_start(rest, last)
#define MS_NEXT(T) (sizeof(T) > 8 || sizeof(T) & (sizeof(T) - 1) ? *va_arg(rest, T *) : va_arg(rest, T))
#include "functions.h"

void call(struct image *image, void *function);
asm(".text; call: push %rbx; push %rbp; mov %rdi, %rbx; mov %rsi, %r11; mov %rsp, %rbp;"
    "mov 56(%rbx), %rdi; mov 48(%rbx), %rsi; mov 16(%rbx), %rdx; mov 8(%rbx), %rcx;"
    "mov 64(%rbx), %r8; mov 72(%rbx), %r9;"
    ".irp n,0,1,2,3,4,5,6,7; movq 128+8*\\n(%rbx), %xmm\\n; .endr;"
    "mov 192(%rbx), %rsp; mov (%rbx), %rax; call *%r11;"
    "mov %rax, (%rbx); mov %rdx, 16(%rbx); movq %xmm0, 128(%rbx); movq %xmm1, 136(%rbx);"
    "mov %rbp, %rsp; pop %rbp; pop %rbx; ret");

int main(int argc, char **argv) {
  // The top half of the simulated memory is mapped at the same addresses, so that they're real.
  void *half = (void *)(MEMORY_SIZE / 2);
  int flags = MAP_PRIVATE | MAP_ANONYMOUS;
  if (mmap(half, MEMORY_SIZE / 2, PROT_READ | PROT_WRITE, flags, -1, 0) != half) return 1;
  char *stack = (char *)(MEMORY_SIZE - STACK_BYTES);

  FILE *input = fopen(argv[1], "rb");
  struct image image;
  for (int i = 0; fread(&image, sizeof image, 1, input) == 1; i++) {
    memcpy(stack, image.stack, STACK_BYTES);
    hash = 0;
    call(&image, functions[i]);
    image.integers[15] = hash;
    memcpy(image.stack, stack, STACK_BYTES);
    fwrite(&image, sizeof image, 1, stdout);
  }
}
