# Notes

## Open questions
- SPEC.md speaks only of a simulated disk, so that's the only one. It holds one file, which never changes, and it never fails.
- "Ahead of a waiting real request" is taken to be about the order in which requests are sent. A guess that's already on the disk isn't called back when a real request turns up.

## Rules that must always hold
1. Every read gives me exactly the bytes in the file.
2. A guess never goes to the disk while my read still has a request to send.
3. A stream whose guesses keep going unused has its window reduced, and one whose guesses pay off has it widened.
4. Forward, backward and strided streams are each recognized, even when I interleave them.
5. The buffers are a fixed set, and guesses never leave my read without one.
6. The counts are honest: each guessed byte is used, fetched in vain or still ahead of me, and a read that waited is never called a wait avoided.
