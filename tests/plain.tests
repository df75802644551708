// A plain version of the reader, which searches a list wherever the real one has an index or a
// shortcut. It shares no code with the real one, and keeps no bytes, since those are the file's.
import random
import readahead { Counts, DiskSettings, Purpose, Request, Settings, StreamInfo }

// A paged stream's jump is in blocks.
type Pattern = forward | backward | strided(Int) | paged(Int)
data Span { start: Int, end: Int, first: Int, last: Int }
type Fit = same_blocks | rest | next | further | unrelated

fn Span.covers(self, other: Span) -> Bool { @first <= other.first and other.last <= @last }

fn Span.size(self) -> Int { @end - @start }

fn Span.is_rest_of(self, header: Span) -> Bool {
  [header.start, header.end].has(@start) and @end > header.end
}

fn Span.position(self, in_blocks: Bool) -> Int {
  if in_blocks { @first } else { @start }
}

fn fit_of(pattern: Pattern, last: Span, read: Span) -> Fit {
  distance = read.start - last.start
  is_record =
    pattern == :strided(distance) and read.first > last.first and read.size() < last.size()
  if last.covers(read) and not is_record { return :same_blocks }

  match pattern {
    :forward if read.first < last.first => :unrelated
    :forward => if read.first <= last.last + 1 { :next } else { :further }
    :backward if read.last > last.last => :unrelated
    :backward => if read.last >= last.first - 1 { :next } else { :further }
    :strided(jump) if distance == jump => :next
    :strided(jump) => if distance % jump == 0 and distance / jump > 1 {
      :further
    } else {
      :unrelated
    }
    :paged(hop) if read.first - last.first == hop => :next
    :paged(hop) => {
      blocks = read.first - last.first
      if blocks % hop == 0 and blocks / hop > 1 { :further } else { :unrelated }
    }
  }
}

type Stream {
  block_size: Int,
  pattern: Pattern,
  last: Span,
  last_jump: Int,
  last_hop: Int,
  even_steps: Int = 0,
  slides: Int = 0,
  drifts: Bool = false,

  // Every record before its last, since it took its pattern.
  records: List<Span> = [],

  // The guesses that its last step passed and could win back, and what they cost its window.
  awaits_rest: Bool = true,
  passed: Int = 0,
  cost: Int = 0,

  // For a forward stream, the first read of its latest record, and the jump to that.
  record_start: Int,
  record_jump: Int = 0,
  has_skipped: Bool = false,
  revisits: Bool = false,
  advanced_at: Int,
  judged_at: Int,
  steps: Int,
  window: Int,
  is_suspect: Bool = false,
  is_holding_back: Bool = false,
  ahead: List<Int> = [],  // The blocks that have been guessed, nearest first.
}

fn Stream.rises(self) -> Bool {
  if @pattern is :strided(jump) | :paged(jump) { jump > 0 } else { @pattern is :forward }
}

fn Stream.is_before(self, a: Int, b: Int) -> Bool {
  if @rises() { a < b } else { a > b }
}

fn Stream.near(self, read: Span) -> Int {
  if @rises() { read.first } else { read.last }
}

fn Stream.far(self, read: Span) -> Int {
  if @rises() { read.last } else { read.first }
}

fn Stream.frontier(self) -> Int { @ahead.last() else @far(@last) }

fn Stream.fit(self, read: Span) -> Fit {
  fit = fit_of(@pattern, @last, read)
  if fit is not :next and @takes_as_rest(read) { return :rest }
  if fit is :same_blocks and @hides(read) {
    return if @pattern is :strided(_) { :unrelated } else { :next }
  }

  has_slid = read.start - @last.start == read.end - @last.end and read.start != @last.start
  if fit is :same_blocks and @last.last > @last.first + 1 and not has_slid { return :unrelated }
  if fit is :further | :unrelated and @new_pattern(read) is not none { return :further }
  if fit is :further and @is_before(@frontier(), @near(read)) { :unrelated } else { fit }
}

fn Stream.new_pattern(self, read: Span) -> Pattern? {
  (jump, hop) = (read.start - @last.start, read.first - @last.first)
  fit = fit_of(@pattern, @last, read)
  is_paged = @pattern is :paged(_)
  if jump == @last_jump and jump != 0 {
    if fit is :further or (is_paged and fit is not :next) { return :strided(jump) }
    has_same_offset = jump == hop * @block_size
    if is_paged
        and fit is :next
        and @even_steps >= 2
        and (has_same_offset or 2 * @even_steps > @steps) {
      return :strided(jump)
    }
  }

  if @pattern is :forward and fit is :further and read.start == @record_start + @record_jump {
    return :strided(@record_jump)
  }

  if hop != @last_hop or hop.abs() < 2 { return none }
  if is_paged and fit is :further { return :paged(hop) }
  if @pattern is :strided(_) and fit is :unrelated and not @drifts { :paged(hop) } else { none }
}

fn Stream.strength(self, read: Span, is_expected: Bool) -> Int {
  match @fit(read) {
    :unrelated => 0
    :same_blocks | :rest if is_expected => 1
    :further => 2
    :next if @pattern is :paged(_) and @steps < 16 => 3
    else => 4
  }
}

// The longest recent record, of those that wouldn't leave most guesses unused.
fn Stream.longest_record(self) -> Int? {
  offset = (try @records.last()).start % @block_size
  sizes = @records.last_items(16).map(record => record.size())
  lengths = sizes.filter(length => {
    guessed = sizes.size * (offset + length).ceil_div(@block_size)
    used = sizes.sum(size => (offset + min(size, length)).ceil_div(@block_size))
    guessed - used <= used
  })

  lengths.max()
}

fn Stream.length(self) -> Int {
  :strided(jump) = @pattern else return @last.size()
  longest = @longest_record() else @last.size()
  if jump > 0 or @window == 0 or longest == @last.size() { return longest }
  min(longest, (@window - 1) * @block_size + 1)
}

// The guesses that would have been used if this record or the last had been longer.
fn Stream.unread_end(self, read: Span) -> List<Int> {
  :strided(jump) = @pattern else return []
  if (read.start - @last.start) % jump != 0 or (read.start - @last.start) / jump < 1 { return [] }
  @ahead.filter(
    block => [@last, read].any(
      record => record.last < block < (record.start + jump.abs()) / @block_size
    )
  )
}

// In bytes. A scan has none.
fn Stream.jump(self) -> Int {
  match @pattern {
    :strided(bytes) => bytes
    :paged(hop) => hop * @block_size
    else => 0
  }
}

fn Stream.may_be_of_records(self) -> Bool {
  @pattern is :forward and @has_skipped and @last.size() >= @block_size
}

// Whether a shorter read in its later blocks is taken for another record.
fn Stream.hides(self, read: Span) -> Bool {
  if not @last.covers(read) or read.first == @last.first or read.size() >= @last.size() {
    return false
  }

  if @pattern is :forward { return @may_be_of_records() and read.start >= @last.end }

  distance = read.start - @last.start
  if @pattern is :paged(_) { return distance == @jump() }
  distance >= @block_size and @jump() > 0 and @jump() % distance == 0
}

fn Stream.takes_as_rest(self, read: Span) -> Bool {
  if not @awaits_rest or @steps < 3 or not read.is_rest_of(@last) { return false }
  if @pattern is not :strided(_) { return @pattern is not :forward and read.last > @last.last }
  read.start == @last.start or read.end != @last.start + @jump() or @jump() % read.size() != 0
}

fn Stream.blocks_in_use(self) -> List<Int> {
  var first = @last.start, last = @last.end - 1
  if @revisits {
    for record in @records.last_items(16) { last = max(last, first + record.size() - 1) }
    last += @block_size
  } else if @rises() {
    first = max(first, @last.end - @block_size)
  } else {
    last = min(last, first + @block_size - 1)
  }

  List.filled_by(last / @block_size - first / @block_size + 1, i => first / @block_size + i)
}

// Takes one jump after another, until a read would touch a block past the frontier.
fn Stream.next_block(self) -> Int {
  neighbor = @frontier() + if @rises() { 1 } else { -1 }
  if @pattern is :paged(hop) {
    var block = @last.first
    while @is_before(block, neighbor) { block += hop }
    return block
  }

  :strided(jump) = @pattern else return neighbor
  var start = @last.start + jump, end = @last.start + jump + @length()
  while @is_before((if jump > 0 { end - 1 } else { start }).floor_div(@block_size), neighbor) {
    (start, end) = (start + jump, end + jump)
  }

  near = (if jump > 0 { start } else { end - 1 }).floor_div(@block_size)
  if @is_before(near, neighbor) { neighbor } else { near }
}

// Whether at most half of its window is empty, and a read like the last would need no other block.
fn Stream.can_wait(self) -> Bool {
  ends = [@last.start, @last.start + @length() - 1].map(
    byte => (byte + @last_jump).floor_div(@block_size)
  )
  2 * (@window - @ahead.size) <= @window
    and @is_before(if @rises() { ends[1] } else { ends[0] }, @next_block())
}

data Sighting { pattern: Pattern, steps: Int, jump: Int, hop: Int }
data Column { count: Int, sighting: Sighting }

fn Stream.keeps_to(self, column: Column, read: Span) -> Bool {
  hop = read.first - @last.first
  if @pattern == :paged(hop) {
    return hop == column.sighting.hop and @steps > column.sighting.steps + 16
  }

  jump = read.start - @last.start
  @pattern == :strided(jump)
    and (jump == column.sighting.jump
      or (column.sighting.jump % jump == 0 and @slides >= column.count))
}

data Entry {
  read: Span,
  made_at: Int,
  sighting: Sighting?,
  is_step: Bool = false,
  has_stream: Bool = true,
}

fn Entry.followed_by(self, read: Span, pattern: Pattern) -> Sighting {
  steps = if @sighting is some(seen) and seen.pattern == pattern { seen.steps + 1 } else { 0 }
  Sighting { pattern, steps, jump: read.start - @read.start, hop: read.first - @read.first }
}

// An empty buffer has the block -1.
data Buffer {
  block: Int = -1,
  is_ready: Bool = false,
  unread: Int = 0,
  read_at: Int = -1,
  is_announced: Bool = false,
}

data Transfer { blocks: List<Int>, done_at: Duration }

pub type PlainReader {
  pub readonly counts: Counts = Counts {},
  pub readonly now: Duration = 0s,
  pub readonly log: List<Request> = [],
  file_size: Int,
  settings: Settings,
  timing: DiskSettings,
  rng: random.Rng,
  transfers: List<Transfer> = [],  // In the order they were sent.
  buffers: List<Buffer>,           // The spare ones are in the order in which they'll be reused.
  reserve: Int,
  blocks_used: Int = 0,
  unsent: List<Int> = [],
  awaited: List<Int> = [],
  followed: List<Stream> = [],
  history: List<Entry> = [],  // Every read that was ever remembered.
  move_count: Int = 0,

  // Every move, after some that stand for those before the first.
  moves: List<Span> = List.filled(8, Span { start: 0, end: 1, first: 0, last: 0 }),
  needs_columns: Bool = false,
  expected: Int = -1,
  doubt: Int = 0,

  // The first stream since the latest move to take a read whose blocks could hide another.
  watched: Int? = none,
}

pub fn PlainReader.new(file_size: Size, settings: Settings, timing: DiskSettings) -> PlainReader {
  PlainReader {
    file_size,
    settings,
    timing,
    rng: random.new(timing.seed),
    buffers: List.filled(settings.buffers, Buffer {}),
    reserve: settings.buffers.ceil_div(2),
  }
}

pub fn PlainReader.streams(self) -> List<StreamInfo> {
  @followed.map(stream => StreamInfo {
    pattern: match stream.pattern {
      :forward => :forward
      :backward => :backward
      :strided(jump) => :strided(jump)
      :paged(hop) => :strided(hop * @settings.block_size)
    },
    position: stream.last.start,
    window: stream.window,
    lead: stream.ahead.size,
  })
}

pub fn PlainReader.pass_time(edit self, time: Duration) {
  deadline = @now + time
  while @has_arrival_by(deadline) {
    @receive()
    @feed_streams()
  }

  @now = deadline
}

pub fn PlainReader.read(edit self, at: Int, size: Int) -> Int {
  end = min(at + size, @file_size)
  if end <= at { return 0 }

  @counts.reads += 1
  @counts.bytes_read += end - at
  block_size = @settings.block_size
  span = Span { start: at, end, first: at / block_size, last: (end - 1) / block_size }
  is_quiet = span.first == span.last
    and at != @expected
    and not (@watched is some(i) and (@followed[i].hides(span) or @followed[i].takes_as_rest(span)))
    and @buffers.any(buffer => buffer.block == span.first and buffer.read_at == @move_count)
  move_count = @move_count
  (is_news, is_back) = if is_quiet { (false, true) } else { @observe(span) }
  used_before = @counts.bytes_used
  for block in span.first..=span.last {
    match @find(block) {
      some(index) if @buffers[index].is_ready => @deliver(block)
      some(_) => @awaited.push(block)
      none => @unsent.push(block)
    }
  }

  if @move_count > move_count and @move_count % 64 == 0 { @shrink_reserve() }
  if is_back and not @unsent.is_empty() {
    @reserve = min(@reserve + 1, @settings.buffers)
    if @followed.find_max_by(stream => stream.ahead.size) is some(index) {
      @keep_guesses(index, max(@followed[index].ahead.size - 1, 0))
    }
  }

  has_to_wait = @awaited.size + @unsent.size > 0
  if has_to_wait { @wait() } else if @counts.bytes_used > used_before { @counts.waits_avoided += 1 }

  for _ in 0..(@counts.bytes_used - used_before) / block_size {
    @blocks_used += 1
    if @blocks_used % 4 == 0 { @shrink_reserve() }
  }

  if has_to_wait or is_news { @feed_streams() }
  end - at
}

pub fn PlainReader.will_read(edit self, at: Int, size: Int) -> Int {
  end = min(at + size, @file_size)
  if end <= at { return 0 }

  block_size = @settings.block_size
  var range = List.filled_by((end - 1) / block_size - at / block_size + 1, i => at / block_size + i)
  held = @buffers.filter(buffer => not @is_spare(buffer)).map(buffer => buffer.block)
  most = min((@timing.depth - @transfers.size) * @settings.max_request, @spare() - @reserve)

  var in_use = List<Int>()
  for stream in @followed
      .filter(stream => stream.window > 0)
      .sorted_by(stream => -stream.advanced_at) {
    blocks = stream.blocks_in_use().filter(block => block * block_size < @file_size)
    fits = in_use.size + blocks.size < @spare()
    in_use = (if fits { blocks } else { [stream.far(stream.last)].list() }) + in_use
  }

  // It looks at as much as could be sent for, and as fits beside those.
  var wanted =
    range.filter(block => not held.has(block)).first_items(max(@spare() - in_use.size, 0)).list()
  if wanted.filter(block => @find(block) is none).get(max(most, 0)) is some(too_far) {
    wanted.retain(block => block < too_far)
  }

  var missing = wanted.filter(block => @find(block) is none)
  for block in wanted.filter(block => not missing.has(block)) { _ = @touch(block) }
  for block in in_use {
    if @find(block) is not none and not held.has(block) { _ = @touch(block) }
  }

  while not missing.is_empty() and @can_send(@reserve) {
    var blocks: List<Int> = [missing.remove(0)]
    while blocks.size < @settings.max_request and missing.first() == blocks[0] + blocks.size {
      blocks.push(missing.remove(0))
    }

    @fetch(:guess, blocks)
    for edit buffer in @buffers { buffer.is_announced |= blocks.has(buffer.block) }
  }

  gap = range.first_where(block => @find(block) is none) else return end - at
  max(gap * block_size - at, 0)
}

fn PlainReader.shrink_reserve(edit self) {
  @reserve = max(@reserve - 1, @settings.buffers.ceil_div(2))
}

fn PlainReader.wait(edit self) {
  began = @now
  while @awaited.size + @unsent.size > 0 {
    @feed_disk()
    @receive()
  }

  while @has_arrival_by(@now) { @receive() }
  @counts.waits += 1
  @counts.time_waited += @now - began
}

fn PlainReader.has_arrival_by(self, time: Duration) -> Bool {
  @transfers.any(transfer => transfer.done_at <= time)
}

fn PlainReader.receive(edit self) {
  first = @transfers.find_min_by(transfer => transfer.done_at) else panic("the disk is idle")
  transfer = @transfers.remove(first)
  @now = transfer.done_at
  for block in transfer.blocks {
    @touch(block).is_ready = true
    if @awaited.find(block) is some(index) { @deliver(@awaited.remove(index)) }
  }
}

fn PlainReader.deliver(edit self, block: Int) {
  move_count = @move_count
  edit buffer = @touch(block)
  buffer.read_at = move_count
  buffer.is_announced = false
  unread = replace(edit buffer.unread, 0)
  @counts.bytes_used += unread
}

fn PlainReader.find(self, block: Int) -> Int? { @buffers.find_where(b => b.block == block) }

// Makes a block's buffer the last to be reused.
fn PlainReader.touch(edit self, block: Int) -> edit Buffer {
  buffer = @buffers.remove(@find(block) else panic("no buffer has the block"))
  @buffers.push(buffer)
  @buffers[@buffers.size - 1]
}

fn PlainReader.is_spare(self, buffer: Buffer) -> Bool {
  buffer.block < 0 or (buffer.is_ready and not @followed.any(s => s.ahead.has(buffer.block)))
}

fn PlainReader.spare(self) -> Int { @buffers.count(buffer => @is_spare(buffer)) }

fn PlainReader.can_send(self, reserved: Int) -> Bool {
  @transfers.size < @timing.depth and @spare() > reserved
}

fn PlainReader.feed_disk(edit self) {
  while not @unsent.is_empty() and @can_send(0) {
    var blocks: List<Int> = [@unsent.remove(0)]
    while blocks.size < min(@settings.max_request, @spare())
        and @unsent.first() == blocks[0] + blocks.size {
      blocks.push(@unsent.remove(0))
    }

    @fetch(:real, blocks)
    @awaited.extend(blocks)
  }

  while @unsent.is_empty() and @can_send(@reserve) {
    asking = @wanting().filter(i => not @followed[i].is_holding_back)
    index = asking.min_by(i => @followed[i].ahead.size) else return
    if @share_of(index) == 0 { return }
    @guess_for(index)
  }
}

fn PlainReader.feed_streams(edit self) {
  @feed_disk()
  while @transfers.size < @timing.depth {
    starved = @wanting()
        .filter(i => @followed[i].steps >= 3 and @followed[i].ahead.is_empty())
        .max_by(i => @followed[i].advanced_at)
      else return
    giver = @places()
        .filter(i => @followed[i].advanced_at < @followed[starved].advanced_at)
        .filter(i => @followed[i].ahead.size >= 2)
        .max_by(i => @followed[i].ahead.size)
      else return
    @keep_guesses(giver, @followed[giver].ahead.size - 1)
    if @can_send(@reserve) { @guess_for(starved) }
  }
}

fn PlainReader.wanting(self) -> List<Int> { @places().filter(i => @wants_guess(@followed[i])) }
fn PlainReader.places(self) -> List<Int> { List.filled_by(@followed.size, i => i) }

fn PlainReader.guess_for(edit self, index: Int) {
  block = @followed[index].next_block()
  if @find(block) is not none {
    @followed[index].ahead.push(block)
    return
  }

  var blocks = @neighbors(index, @share_of(index))
  is_cut_short = @neighbors(index, blocks.size + 1).size > blocks.size
  if is_cut_short and 2 * blocks.size < @followed[index].window and @followed[index].can_wait() {
    @followed[index].is_holding_back = true
    return
  }

  if blocks.find_where(other => @find(other) is not none) is some(at) { blocks.truncate(at) }
  @fetch(:guess, blocks.sorted())
  @followed[index].ahead.extend(blocks)
}

// Deals out the free buffers, each to the stream with the fewest. One with none may always have
// one.
fn PlainReader.share_of(self, index: Int) -> Int {
  var leads = @followed.map(stream => Int(stream.ahead.size))
  wanting = @wanting()
  for _ in @reserve..@spare() {
    next = wanting.filter(i => leads[i] < @followed[i].window).min_by(i => leads[i])
    leads[next else break] += 1
  }

  max(leads[index], 1) - @followed[index].ahead.size
}

// A stream's next guesses, nearest first, for as long as they could go in one request.
fn PlainReader.neighbors(self, index: Int, most: Int) -> List<Int> {
  var stream = copy @followed[index], blocks = List<Int>()
  while blocks.size < min(most, @settings.max_request) {
    block = stream.next_block()
    if not 0 <= block * @settings.block_size < @file_size { break }
    if blocks.last() is some(last) and (block - last).abs() > 1 { break }
    blocks.push(block)
    stream.ahead.push(block)
  }

  blocks
}

fn PlainReader.wants_guess(self, stream: Stream) -> Bool {
  stream.ahead.size < stream.window and 0 <= stream.next_block() * @settings.block_size < @file_size
}

fn PlainReader.fetch(edit self, purpose: Purpose, blocks: [Int]) {
  offset = blocks[0] * @settings.block_size
  var size = 0
  for block in blocks {
    bytes = min(@settings.block_size, @file_size - block * @settings.block_size)
    guessed = if purpose is :guess { bytes } else { 0 }
    index = @buffers.find_where(buffer => @is_spare(buffer)) else panic("no buffer is spare")
    @counts.bytes_guessed += guessed
    @counts.bytes_in_vain += @buffers[index].unread
    @buffers[index] = Buffer { block, unread: guessed }
    size += bytes
  }

  @counts.requests += 1
  @counts.bytes_fetched += size
  jitter = if @timing.jitter == 0s { 0 } else { @rng.below(@timing.jitter.micros() + 1) }
  moving = (size * 1_000_000).ceil_div(@timing.bytes_per_second)
  done_at = @now + @timing.latency + (moving + jitter) * 1us
  @transfers.push(Transfer { blocks: copy blocks, done_at })
  @log.push(Request { purpose, offset, size, sent_at: @now, done_at })
}

fn PlainReader.memory(self) -> Int { 4 * @settings.max_streams }
fn PlainReader.patience(self) -> Int { max(@settings.buffers.ceil_div(2), @memory()) }

// Returns whether the read was a move or the rest of one, and whether it only went back to a block
// that it may have been partway through.
fn PlainReader.observe(edit self, read: Span) -> (Bool, Bool) {
  best = @followed.find_max_by(s => (s.strength(read, read.start == @expected), s.advanced_at))

  fit: Fit = if best is some(index) { @followed[index].fit(read) } else { :unrelated }
  recent = @history.last_items(@memory()).filter(entry => @move_count - entry.made_at <= @memory())
  around =
    (@followed.map(s => s.last) + recent.map(e => e.read)).filter(other => other.covers(read))
  is_inside_recent = not around.is_empty() and not @followed.any(stream => stream.hides(read))
  is_at_an_end = around.any(other => other.first == read.first or other.last == read.last)
  is_buffered = @buffers.count(b => read.first <= b.block <= read.last and not b.is_announced)
    == read.last - read.first + 1
  stays = fit is :same_blocks | :rest or (fit is :unrelated and is_inside_recent and is_buffered)
  goes_on =
    best is some(index) and fit is :next | :further and @followed[index].advanced_at == @move_count
  column = if not stays or read.start == @expected { @column_of(read, goes_on) } else { none }
  if column is none and fit is :rest and best is some(index) {
    @finish_record(index, read)
    return (true, false)
  }

  if stays and column is none { return (false, true) }

  @move_count += 1
  @watched = none
  if best is some(index) and fit is :next | :further {
    @follow(index, read, column)
  } else {
    sighting = column?.sighting else @spot(read)
    has_stream = sighting is some(seen) and @start_stream(seen, read)
    @history.push(Entry { read, made_at: @move_count, sighting, has_stream })
  }

  for index in 0..@followed.size {
    if @move_count - @followed[index].judged_at > @patience() { @judge(index, used: 0, unused: 1) }
    if @move_count - @followed[index].advanced_at == @memory() and @followed[index].steps < 3 {
      @doubt = min(@doubt + 1, 3)
    }
  }

  (
    true,
    fit is :unrelated
      and is_inside_recent
      and is_at_an_end
      and not @followed.any(stream => stream.advanced_at == @move_count),
  )
}

// How many moves, counting back from the latest, are as far from the one `back` before them as the
// move before them was. In a row, the two also have to be reads of one column.
fn PlainReader.streak(self, back: Int, in_row: Bool) -> Int {
  page = @settings.block_size
  for i in reverse 8..@moves.size {
    (read, above) = (@moves[i], @moves[i - back])
    jump = read.position(in_blocks: not in_row) - above.position(in_blocks: not in_row)
    before = @moves[i - 1].position(not in_row) - @moves[max(i - 1 - back, 0)].position(not in_row)
    is_alike = read.size() == above.size() or (read.start % page == 0 and above.start % page == 0)
    if jump != before or (in_row and (read.size() > page or not is_alike)) {
      return @moves.size - 1 - i
    }
  }

  @moves.size - 8
}

// `goes_on` is whether the stream that took the move before takes this one too.
fn PlainReader.column_of(edit self, read: Span, goes_on: Bool) -> Column? {
  @moves.push(read)
  @expected = read.start + @settings.block_size
  count = [1, 2, 3, 4, 5, 6, 7, 8].first_where(n => @streak(n, in_row: true) >= 32) else 0

  // A table is found by the first search since its 32nd repeat, and its rows count from there.
  number = @moves.size - 8
  found_at = (number - @streak(count, in_row: true) + 32).round_up(16)
  if count < 2 or count > @settings.max_streams or number < found_at {
    @needs_columns = false
    return none
  }

  page = @settings.block_size
  (above, previous) = (@moves[@moves.size - 1 - count], @moves[@moves.size - 2])
  jump = read.start - above.start
  if jump.abs() < 3 * count * page { return none }

  @expected = @moves[@moves.size - count].start + jump
  (length, even_for) = (32 + number - found_at, @streak(1, in_row: false))
  next_block = read.first + 3 * count * (read.first - previous.first)
  will_stay =
    [read.start, read.end - 1].all(byte => (byte + 3 * jump).floor_div(page) == next_block)
  is_paged = even_for > 0 and read.first == read.last and (length < 64 * count or will_stay)
  if not (is_paged and goes_on) and even_for <= length + 32 { @needs_columns = true }
  if not @needs_columns { return none }

  hop = read.first - above.first
  Column { count, sighting: Sighting { pattern: :strided(jump), steps: length / count, jump, hop } }
}

fn PlainReader.follow(edit self, index: Int, read: Span, column: Column?) {
  before = copy @followed[index]
  unread_end = before.unread_end(read)
  reached = before.ahead.filter(
    block => unread_end.has(block) or not before.is_before(before.far(read), block)
  )
  used = reached.count(block => read.first <= block <= read.last)
  unused = reached.size - used - unread_end.size
  for block in reached { _ = @touch(block) }
  @followed[index].ahead.remove_range(0, reached.size)

  var jump = read.start - before.last.start, hop = read.first - before.last.first
  var pattern = before.new_pattern(read) else before.pattern
  better = match column {
    some(found) if before.keeps_to(found, read) => none
    some(found) => found.sighting
    none => @shorter_steps_from(before, read)
  }

  if better is some(found) and found.steps + Int(before.is_suspect) >= 2 {
    (pattern, jump, hop) = (found.pattern, found.jump, found.hop)
  }

  if pattern != before.pattern { @keep_guesses(index, 0) }

  is_gapless = max(read.first, before.last.first) <= min(read.last, before.last.last) + 1
  steps = before.steps + 1
  @followed[index] = Stream {
    ..@followed[index],
    pattern,
    last: read,
    records: if pattern == before.pattern and (pattern is :strided(_) or before.revisits) {
      before.records + [before.last]
    } else {
      []
    },
    awaits_rest: true,
    revisits: before.revisits
      or max(read.start, before.last.start) < min(read.end, before.last.end),
    has_skipped: before.has_skipped or unused > 0,
    last_jump: jump,
    last_hop: hop,
    even_steps: if jump == before.last_jump { before.even_steps + 1 } else { 0 },
    slides: if jump == before.last_jump and read.size() == before.last.size() {
      before.slides + 1
    } else {
      0
    },
    drifts: (before.drifts and pattern == before.pattern)
      or (jump == before.last_jump and hop != before.last_hop),
    advanced_at: @move_count,
    steps,
    is_suspect: pattern == before.pattern
      and (better is not none or (before.is_suspect and is_gapless)),
  }

  @judge(index, used, unused)
  edit stream = @followed[index]
  (stream.passed, stream.cost) = if unused == 0 {
    (unread_end.size, 0)
  } else if before.pattern is :backward {
    (unused, before.window - stream.window)
  } else {
    (0, 0)
  }

  if before.record_start != before.last.start or not read.is_rest_of(before.last) {
    is_even = read.start == before.last.end and read.size() == before.last.size()
    stream.record_jump = if is_even { 0 } else { read.start - before.record_start }
    stream.record_start = read.start
  }

  @watch(index)
  if before.window == 0 and @move_count - before.advanced_at <= @patience() and steps >= 3 {
    @followed[index].window = min(2, @settings.max_window)
  }

  if steps == 3 { @doubt = max(@doubt - 1, 0) }
  is_out_of_sight = before.pattern is :strided(_) | :paged(_)
    and @history.last_items(@memory()).count(entry => entry.made_at > before.advanced_at)
      == @memory()
  if steps < @settings.max_streams or is_out_of_sight {
    @history.push(Entry { read, made_at: @move_count, sighting: none, is_step: true })
  }
}

fn PlainReader.watch(edit self, index: Int) {
  stream = @followed[index]
  if stream.jump() != 0 or stream.may_be_of_records() { @watched = @watched else index }
}

fn PlainReader.finish_record(edit self, index: Int, read: Span) {
  before = copy @followed[index]
  record = Span { ..before.last, end: read.end, last: read.last }
  used = before.ahead.filter(block => record.first <= block <= record.last)
  for block in used { _ = @touch(block) }

  grown = record.last - before.last.last
  edit stream = @followed[index]
  stream.ahead.remove_range(0, used.size)
  (stream.last, stream.advanced_at) = (record, @move_count)
  stream.revisits = true
  (stream.passed, stream.cost) = (max(before.passed - grown, 0), 0)
  stream.awaits_rest = before.pattern is :strided(_)
    and record.size() <= (before.longest_record() else 0)
    and 2 * (record.last - record.first) < @settings.max_window
  regained = min(before.passed, grown) + if grown >= before.passed { before.cost } else { 0 }
  @judge(index, used: used.size + regained, unused: 0)
  @watch(index)

  // A read of its blocks, or of the next that it comes to, has to be looked at again.
  page = @settings.block_size
  next = if before.pattern is :backward {
    record.first - 1
  } else {
    (record.start + before.jump()).floor_div(page)
  }

  for edit buffer in @buffers {
    if buffer.block == next or record.first <= buffer.block <= record.end / page {
      buffer.read_at = -1
    }
  }
}

// Tries every pattern that a read since the stream's last step could have begun.
fn PlainReader.shorter_steps_from(self, stream: Stream, read: Span) -> Sighting? {
  if stream.pattern is :forward | :backward { return none }

  with_steps = stream.is_suspect or stream.steps % 16 == 0
  var moves = @history.last_items(@memory())
    .filter(entry => with_steps or not entry.is_step)
    .map(entry => (entry.made_at, entry.read))
  if with_steps { moves.extend(@followed.map(s => (s.advanced_at, s.last))) }

  (low, high) = (min(stream.last.start, read.start), max(stream.last.start, read.start))
  between = moves
    .filter(((made_at, other)) => made_at > stream.advanced_at and low < other.start < high)
    .sorted_by(move => move.0)
    .map(move => move.1)

  var patterns: List<Pattern> = [:forward, :backward]
  for other in between { patterns.push(:strided(other.start - stream.last.start)) }
  is_small = (between + [read]).all(other => other.first == other.last)
  if stream.pattern is :paged(_) or (is_small and stream.steps >= 16 and not stream.drifts) {
    hops = between.map(other => other.first - stream.last.first)
    for hop in hops.filter(hop => hop.abs() >= 2) { patterns.push(:paged(hop)) }
  }

  for pattern in patterns.filter(p => fit_of(p, stream.last, read) is :next | :further) {
    var last = stream.last, steps = 0
    for other in between {
      if fit_of(pattern, last, other) is :next { (last, steps) = (other, steps + 1) }
    }

    if steps > 0 and fit_of(pattern, last, read) is :next | :same_blocks {
      return Sighting {
        pattern,
        steps,
        jump: read.start - last.start,
        hop: read.first - last.first,
      }
    }
  }

  none
}

fn PlainReader.judge(edit self, index: Int, used: Int, unused: Int) {
  var window = @followed[index].window
  if unused == 0 { window = min(window + used, @settings.max_window) }
  for _ in 0..unused { window /= 2 }
  @followed[index].window = window
  @followed[index].judged_at = @move_count
  @keep_guesses(index, window)
}

fn PlainReader.keep_guesses(edit self, index: Int, count: Int) {
  @followed[index].is_holding_back = false
  while @followed[index].ahead.size > count and @followed[index].ahead.pop() is some(block) {
    _ = @touch(block)
  }
}

fn PlainReader.start_stream(edit self, sighting: Sighting, read: Span) -> Bool {
  Sighting { pattern, steps, jump, hop } = sighting
  if pattern is :paged(_)
      and steps < (if read.last > read.first { 2 * @settings.max_streams } else { 1 }) {
    return false
  }

  window = if steps >= 3 or @doubt < 2 { min(2, @settings.max_window) } else { 0 }
  stream = Stream {
    block_size: @settings.block_size,
    last_hop: hop,
    pattern,
    last: read,
    record_start: read.start,
    revisits: jump.abs() < read.size(),
    last_jump: jump,
    advanced_at: @move_count,
    judged_at: @move_count,
    steps,
    window,
  }

  if @followed.size < @settings.max_streams {
    @followed.push(stream)
    @watch(@followed.size - 1)
    return true
  }

  gives_way =
    @followed.map(s => @move_count - s.advanced_at > @memory() or (steps >= 3 and s.steps < 3))
  stillest =
    @places().filter(i => gives_way[i]).min_by(i => @followed[i].advanced_at) else return false
  before =
    @followed.find_where(s => s.steps >= 16 and @shorter_steps_from(s, read)?.pattern == pattern)
  index = if @followed[stillest].window == 0 { stillest } else { before else stillest }
  @keep_guesses(index, 0)
  @followed[index] = stream
  @watch(index)
  true
}

fn PlainReader.spot(self, read: Span) -> Sighting? {
  for entry in @history.last_items(@memory()) {
    lacks_stream = not entry.has_stream and entry.sighting?.pattern is some(:backward | :strided(_))
    if lacks_stream and read.is_rest_of(entry.read) { return none }
  }

  @neighbor(read) else @stride(read, in_blocks: false) else @stride(read, in_blocks: true)
}

fn PlainReader.neighbor(self, read: Span) -> Sighting? {
  for entry in reverse @history.last_items(@memory()) {
    for pattern in [Pattern.backward, Pattern.forward] {
      if fit_of(pattern, entry.read, read) is :next { return entry.followed_by(read, pattern) }
    }
  }

  none
}

// A tie goes to the entry that's first in the real reader's ring.
fn PlainReader.stride(self, read: Span, in_blocks: Bool) -> Sighting? {
  var found: Sighting? = none, best_rank = (1, Int.min_value(), 0)
  trail = @history.last_items(2 * @memory())
  for number in max(@history.size - @memory(), 0)..@history.size {
    entry = @history[number]
    jump = read.position(in_blocks) - entry.read.position(in_blocks)
    if in_blocks and jump.abs() < 2 { continue }
    var count = 0, later = entry
    while trail.last_where(e => e.read.position(in_blocks) == later.read.position(in_blocks) - jump)
          is some(earlier)
        and earlier.made_at < later.made_at {
      (count, later) = (count + 1, earlier)
    }

    rank = (count, -jump.abs(), -(number % @memory()))
    if rank > best_rank and not entry.read.covers(read) {
      (found, best_rank) =
        (entry.followed_by(read, if in_blocks { :paged(jump) } else { :strided(jump) }), rank)
    }
  }

  found
}
