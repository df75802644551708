import random

test "a copy of any size moves its bytes, and no others" {
  file = random.new(1).bytes(2100)
  for size in List.filled_by(600, size => size) + [1023, 1024, 1025, 2048] {
    var record = List.filled(size + 2, u8(0))
    copy_record(edit record[1..size + 1], file[3..size + 3])
    expect record == concat([[0], file[3..size + 3], [0]])
  }
}
