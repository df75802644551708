# Notes
README.md explains the terms. The numbers in brackets are for the default settings.

## Rules that must always hold
Each holds for any `max_request`.
1. Every read gives me exactly the bytes in the file.
2. A guess never goes to the disk while my read still has a request to send.
3. A stream whose guesses keep going unused has its window reduced, and one whose guesses pay off has it widened.
4. Forward, backward and strided streams are each recognized, and stop waiting, even when I interleave them. Within the limits in README.md, that holds for a jump in bytes or in blocks, after a change of jump, and when I read each record's header first.
5. A table that fits the rule in README.md stops waiting within 100 rows, and never starts again.
6. The buffers are a fixed set, and guesses never leave my read without one.
7. A stream that has passed its trial, and has room in its window, isn't left with no guess for want of a buffer while one that's been still for longer has several.
8. No request covers more than `max_request` blocks, mixes real blocks with guesses, or fetches a block that's already in a buffer or on its way.
9. A stream never holds guesses back while over half of its window is empty.
10. `will_read` never waits, and every byte that it says is in a buffer or on its way is so when it returns.
11. The counts are honest: each guessed byte is used, fetched in vain or still ahead of me, and a read that waited is never called a wait avoided.
12. No call of mine panics or hangs, given settings and offsets in their ranges, and enough memory.

## Other rules that a user would notice
### Which reads are moves
- Apart from a table's (below), a read inside a recent one isn't a move while the buffers still have its blocks. A block that `will_read` fetched doesn't count as there until it has been read. If the read needs the disk it's a move, unless it's inside a stream's latest step, and that had only one or two blocks, or was the same size and started elsewhere. No other stream takes such a read, unless it has advanced since.
- A shorter read in the later blocks of a stream's latest step is a move after all, if it's a jump further on, or a whole fraction of the jump that's at least a block. For a forward stream that has ever skipped a guess, it's any such read beyond the end of a step that's as large as a block.

### Starting a stream
- Two reads in neighboring blocks start a forward or backward stream, and three evenly spaced ones start a strided stream. A stream isn't spotted if 4 × `max_streams` [32] moves come between its reads, not counting those of streams that are well under way.
- Reads that start in evenly spaced blocks, two or more apart, are a strided stream too, whatever their offsets. It starts with the fourth, which is the first step of its trial. If that runs over into another block, it starts with the next that doesn't, or after 2 × `max_streams` [16] steps. `streams()` gives its jump as that many blocks, in bytes, and only the block that each read starts in is guessed. Reads that run over so often that they leave few blocks out are followed as forward or backward.
- A stream is on *trial* for its first three steps. After a few have stopped during their trial, new ones get no guesses until they pass it.
- There are `max_streams` *places* for streams. With none free, a new stream replaces one that has been still for more than 4 × `max_streams` moves. If it has passed its trial, it can also replace one that hasn't. But rather than replace one whose window is open, it takes the place of a strided stream of 16 steps or more that it carries on from.

### Changing a jump
- A read that lands further along a stream's guesses continues that stream. If it skips by the same distance as its last step, that becomes its stride, even if it lands beyond the guesses. A forward stream that skips to a record that's as far on as its last was takes that as its stride too.
- Reads that are evenly spaced in bytes are followed in bytes. Such a stream changes to blocks when a read keeps to its jump only in blocks, unless its steps have gone different numbers of blocks. It changes back when a read keeps to its last jump only in bytes, or once it has kept to a jump in bytes for most of its life, or to one offset for five reads.
- Reads that keep to one steady jump end up as one stream with that jump, and not as streams with a multiple of it. A strided stream takes a shorter jump, in its own place, when other reads lead evenly along one of its steps. If there's only one such read, that has to happen twice running. Streams that fall into step become one within about 16 steps, and the others stop.

### Records
- Once a stream has passed its trial, a read that starts where its latest step did or ended, and goes further, is the rest of that record. It's no move and no step, and the window gains the guesses that it uses. A backward stream also wins back what the header cost it by skipping them. But a forward stream takes a header and its rest as two steps.
- A stride in bytes takes another rest after that, if the record is no longer than its guess so far, and its blocks are at most half of `max_window`. It doesn't take one that ends at the next record and is a whole fraction of the jump, since that's a scan.
- The rest of a read that showed a backward or strided stream, and found no place for it, starts no stream.
- A stream forgets its records' lengths when its jump changes. Whether most blocks would go unread is judged as if each had started at the newest one's offset in a block. Going backward, unless the guess is the latest one's length, no more of a record is guessed than fits in the window along with its start.

### Tables
- Moves are a table once 32 in a row are each the same jump from the one that was 2 to 8 moves before, and as large, or both at the start of a block. That's looked for every 16 moves. The fewest columns that fit are taken, and a steady jump with reads of one size is no table. There may be at most `max_streams` [8] columns, no read may be larger than a block, and the jump has to be at least three blocks for each column. Any other move starts the count again.
- A read counts toward a table, even though a stream is already in its blocks, if it starts where the table's next is due. With no table, that's exactly one block after the latest move. Such a read is a move only if it's another stream's step, or a column that's to have its own.
- Each column of a table becomes a stream that's strided by the table's jump, whatever the rules above would make of its reads. But a stream that has kept to a fraction of that jump for a whole row, with reads of one size, goes on taking several columns. And one in blocks that has taken over 16 more steps than the table has had rows is left to those rules.
- A table whose reads start in evenly spaced blocks is left to those rules until one of its reads doesn't, runs over, or isn't taken by the stream that took the one before. From about its 64th row, it's split three rows before either of the first two would happen. It isn't split if its reads were evenly spaced in blocks for over 64 moves when the table was found, so offsets that rise and wrap are mistaken for a table at most once.

### Windows
- A window opens at 2 blocks, and gains one for each guess that's used. A read that skips guesses halves it for each one. Guesses for the unread end of a record are let go when it's read, and are neither used nor skipped.
- A stream's patience is `buffers` / 2 [256] moves, or 4 × `max_streams` if that's more. It's *late*, and its window is halved, each time that it's still for longer. A window of 0 opens again when the stream takes a step in time.

### Sharing the buffers
- The stream with the fewest guesses gets the next request, unless it's holding back. The request may have only its *share* of the free buffers, which is what it would get if they went one by one to the stream with the fewest. A share is kept for a stream that's holding back, and one with no guess may always have one.
- A stream holds back if its window or its share would cut its next request short, to less than half of its window. But it has to have guessed all of its next read, which is taken to be as far on as its last was, and as large as that or as its records are guessed to be. It looks again when it advances, is late or gives up a guess.
- A guess whose block is already in a buffer needs no request, and ends the request before it. A stream doesn't start holding back at such a guess.
- For rule 7, of the streams that could give up a guess, the one with the most gives up its furthest, whose block stays until its buffer is reused. If several go without, the one that advanced last is served first.
- If a block is pushed out while it's still being read, guesses give up a buffer. They get one back for every 4 guessed blocks that are used, and one every 64 moves. A block in the middle of an earlier read isn't still being read, since that read had all of it.

### `will_read`
- The blocks that it finds in buffers count as just used, so they're the last to be reused. It looks as far along its range as it could send if each request were of `max_request` blocks.
- It *keeps* the blocks that each stream with an open window may be partway through, which count as just used too. Those are the blocks of the last `block_size` bytes that the stream came to. If it has ever had steps that overlap, or a record in pieces, they're those of its latest record, at the length of the longest recent one, and a block more. But it's only the block that the stream is in, if they'd take all of the spare buffers that are left by the streams that have advanced since.
- The range up to a block has to fit in the spare buffers, less one for each block that's kept, and a request is cut short to what fits. It may use the share that's kept for a stream that's holding back, but only until its blocks arrive.

### The counts and the disk
- A read that returns no bytes isn't counted.
- At 2^56, the guessed, used and in-vain bytes stop together, so they still add up, and the waits avoided stop with them. Streams stop aging after 2^56 moves.
- A request's blocks take their buffers, and are stored, lowest first. Every block is copied to its buffer when it arrives, even a guess that's never read.
- A reader may be made from a copy of another's disk. It keeps that disk's clock and log, and drops the requests that were under way. It starts with no streams and counts of 0, and the other reader is unaffected.
