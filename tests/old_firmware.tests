// The meter as it was before readings, which is still in the field. It's that version's code with
// its proofs taken out. It shares nothing with the package but the port, and must never change.

import crc
import ../flash { Fault, Flash, Sector, sector_size }

const head_size = 64
const last_slot = 64
const lane_size = 24
const signature: u64 = 0x4d53

pub type Refusal = damaged | other_layout | worn_out | must_reopen | too_large

table Row   | offset: Size {
  reserved  | 16
  committed | 24
  opened    | 32
  erasing   | 40
  filled    | 48
  kept      | 56
}

data Header { generation: u32, channels: Int, sectors: Int }
data Head { bytes: [u8; head_size] }
data Place { sector: Sector, header: Header }

pub type OldMeter { place: Place, index: Int, pub totals: List<Int>, positions: [Int; 8] = [0; 8] }

pub fn OldMeter.open(channels: Int) -> OldMeter {
  (place, head) = recover_sector(channels)
  var meter = OldMeter { place, index: head.last(:reserved), totals: read_totals(place, head) }
  meter.write_base(head)
  meter
}

pub fn OldMeter.add(edit self, channel: Int, amount: Int) {
  total = @totals[channel].checked_add(amount) else fail Refusal.too_large
  if amount == 0 { return }
  head = read_head(@place.sector)
  if head.last(:committed) != @index or head.last(:erasing) > 0 or head.header() != @place.header {
    fail Refusal.must_reopen
  }

  @totals[channel] = total
  if amount <= 8 * lane_size - @positions[channel] {
    @positions[channel] += amount
    lane = frame_offset(@totals.size, @index) + record_size(@totals.size) + channel * lane_size
    clear_cell(@place.sector, lane * 8 + @positions[channel] - 1)
  } else {
    @write_base(Head { bytes: [0xff; head_size] })
    @positions = [0; 8]
  }
}

fn OldMeter.write_base(edit self, log: Head) {
  @index += 1
  if @place.is_new() or log.last(:opened) > 0 or @index >= frame_count(@totals.size) {
    @place = start_move(@place, log, @totals)
    @index = 0
    return
  }

  set_mark(@place.sector, :reserved, @index)
  write_record(@place.sector, @index, @totals)
  set_mark(@place.sector, :committed, @index)
}

fn recover_sector(channels: Int) -> (Place, Head) {
  (place, head) = find_newest_sector(channels)
  moved = finish_move(place, head) else {
    if not place.is_new() { write_header(place) }
    return (place, head)
  }

  moved_head = read_head(moved.sector)
  if moved_head.header() != moved.header { fail Refusal.damaged }
  (moved, moved_head)
}

fn find_newest_sector(channels: Int) -> (Place, Head) {
  sectors = Flash.sector_count()
  var sector = sectors - 1
  var head = read_head(sector)
  for other in 0..sectors - 1 {
    other_head = read_head(other)
    if other_head.generation() > head.generation() { (sector, head) = (other, other_head) }
  }

  header = head.header() else {
    if not head.is_blank_up_to(Row.opened.offset) { fail Refusal.damaged }
    Header { generation: 0, channels, sectors }
  }

  if header.channels != channels or header.sectors != sectors { fail Refusal.other_layout }
  (Place { sector, header }, head)
}

fn read_totals(place: Place, head: Head) -> List<Int> {
  channels = place.header.channels
  if not place.is_new() {
    return read_last_frame(place.sector, head, channels) else fail Refusal.damaged
  }

  zeros = List.filled(channels, 0)
  first = read_head(0)
  if first.is_blank_up_to(16) { return zeros }
  if head.last(:opened) == 0 or (read_last_frame(0, first, channels) else zeros) != zeros {
    fail Refusal.damaged
  }

  zeros
}

fn read_last_frame(sector: Sector, head: Head, channels: Int) -> List<Int>? {
  index = head.last(:committed)
  if not (index <= head.last(:reserved) < frame_count(channels)) { return none }
  bytes = read_frame(sector, index, channels)
  var totals = try base_of(bytes, channels)
  for channel in 0..channels {
    var position = 0
    for word in 0..lane_size / 8 {
      ticks = ~bytes.load_le64(record_size(channels) + channel * lane_size + 8 * word)
      if ticks != 0 { position = 64 * word + ticks.bit_width() }
    }

    totals[channel] = try totals[channel].checked_add(position)
  }

  totals
}

fn start_move(from: Place, log: Head, totals: [Int]) -> Place {
  to = from.next()
  opened = log.last(:opened)
  slot = if log.last(:filled) < opened or opened == last_slot { opened } else { opened + 1 }
  set_mark(from.sector, :opened, slot)
  set_mark(from.sector, :erasing, slot)
  Flash.erase(to.sector)
  write_record(to.sector, 0, totals)
  keep(from, slot, to)
  to
}

fn finish_move(from: Place, log: Head) -> Place? {
  if log.last(:kept) == 0 or log.last(:kept) < log.last(:erasing) { return none }
  if log.last(:opened) == 0 { fail Refusal.damaged }
  to = from.next()
  base = base_of(read_frame(to.sector, 0, to.header.channels), to.header.channels)
  if log.last(:kept) == last_slot {
    write_record(to.sector, 0, try base)
  } else if base is none {
    fail Refusal.damaged
  }

  set_mark(from.sector, :opened, log.last(:opened))
  keep(from, log.last(:opened), to)
  to
}

fn keep(from: Place, slot: Int, to: Place) {
  set_mark(from.sector, :filled, slot)
  set_mark(from.sector, :kept, slot)
  write_header(to)
}

fn Place.is_new(self) -> Bool { @header.generation == 0 }

fn Place.next(self) -> Place {
  generation = @header.generation.checked_add(1) else fail Refusal.worn_out
  Place { sector: (@sector + 1) % @header.sectors, header: Header { ..@header, generation } }
}

fn record_size(channels: Int) -> Int { 8 * channels + 4 }
fn frame_size(channels: Int) -> Int { record_size(channels) + lane_size * channels }
fn frame_offset(channels: Int, index: Int) -> Int { head_size + index * frame_size(channels) }

fn frame_count(channels: Int) -> Int {
  min((sector_size - head_size) / frame_size(channels), last_slot + 1)
}

fn read_frame(sector: Sector, index: Int, channels: Int) -> List<u8> {
  var bytes = List.filled(frame_size(channels), u8(0))
  Flash.read(sector, frame_offset(channels, index), edit bytes)
  bytes
}

fn base_of(bytes: [u8], channels: Int) -> List<Int>? {
  if bytes.load_le32(8 * channels) != crc.crc32c(0, bytes[..8 * channels]) { return none }
  var totals = List<Int>()
  for channel in 0..channels { totals.push(try Int.of(bytes.load_le64(8 * channel))) }
  totals
}

fn write_record(sector: Sector, index: Int, totals: [Int]) {
  var bytes = List<u8>()
  for total in totals { bytes.put_le64(u64(total)) }
  bytes.put_le32(crc.crc32c(0, bytes))
  Flash.program(sector, frame_offset(totals.size, index), bytes)
}

fn read_head(sector: Sector) -> Head {
  var bytes = [u8(0); head_size]
  Flash.read(sector, 0, edit bytes)
  Head { bytes }
}

fn Head.header(self) -> Header? {
  word = @bytes.load_le64(0)
  (channels, sectors) = (Int(u8.wrap(word >> 40)), Int(u8.wrap(word >> 32)))
  if @bytes.load_le64(8) != ~word or word >> 48 != signature { return none }
  if not (1 <= channels <= 8) or sectors < 2 { return none }
  Header { generation: u32.wrap(word), channels, sectors }
}

fn Head.generation(self) -> u32 { @header()?.generation else 0 }
fn Head.last(self, row: Row) -> Int { (~@bytes.load_le64(row.offset)).bit_width() }
fn Head.is_blank_up_to(self, end: Size) -> Bool { @bytes[..end].all(byte => byte == 0xff) }

fn write_header(place: Place) {
  word = (signature << 48)
    | (u64(place.header.channels) << 40)
    | (u64(place.header.sectors) << 32)
    | u64(place.header.generation)
  Flash.program(place.sector, 0, concat([word.le_bytes(), (~word).le_bytes()]))
}

fn set_mark(sector: Sector, row: Row, mark: Int) { clear_cell(sector, row.offset * 8 + mark - 1) }

fn clear_cell(sector: Sector, cell: Int) {
  Flash.program(sector, cell / 8, [~(u8(1) << (cell % 8))])
}
