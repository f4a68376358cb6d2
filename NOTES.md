# Notes

## Open questions
- **Is a pointer to a missing page a "bad argument"?** The spec says that bad arguments never reach
  a handler, and also that a missing page is reported afterward as partial progress. Here an input
  with a missing page is refused. An output is only checked to lie in user space, so its handler
  runs, and a missing page shows up as partial progress.
- **How does a large `read` or `write` fit in a small scratch area?** The spec doesn't say. Here a
  table can declare a buffer as a stream. Its addresses and sizes are copied and checked before the
  handler runs, but its bytes move as the handler asks for them, forward only. So a missing page in
  a stream is partial progress, even on the way in.

## Rules that must always hold
1. A handler never runs with an argument that its table forbids, and good arguments are never
   refused.
2. Each input is copied once, so another thread can't change what has been checked.
3. A short structure is padded with zeros, and a longer one is accepted only if its unknown bytes
   are zero.
4. A program can't make the kernel touch memory outside user space, or outside what the call names.
5. A program never gets bytes that its handler didn't give it, such as an earlier call's.
6. When a page is missing, the progress that's reported is exactly what was copied.
7. Whatever a program passes, its call ends, doesn't crash the kernel, and uses only the fixed
   scratch area.
