import ../simulator { Rack }
import ./layout { measure }
import ./records
import ../tests/interruptions { Interruption, finishes }

test "erasing leaves nothing but the count of mounts"
    with Devices = Rack.from_images(List.filled(2, List.filled(9000, u8(7)))) {
  _ = erase(measure())
  Devices.cut_power(each(0..3))
  for at, byte in Devices.image(0) {
    expect byte == if counts_offset <= at < counts_end { 7 } else { 0 }
  }

  expect records.is_blank(Devices.image(1))
}

test "erasing touches nothing else until every label has gone"
    with Devices = Rack.from_images(List.filled(2, List.filled(9000, u8(7)))) {
  _ = with Devices = Interruption {} {
    finishes(() => { _ = erase(measure()) })
  }

  Devices.cut_power(each(0..3))
  expect [0, 1].all(device => not Devices.image(device)[label_size..].has(0))
    or [0, 1].all(device => records.is_blank(Devices.image(device)[..label_size]))
}
