// Writes tar archives, for the other tests.

pub type Format = ustar | gnu | pax

// The choices that differ from one program to another. With `has_wide_sizes`, a GNU or pax tar
// writes its sizes as it has to from 8 GiB on. One that `is_padded` ends on a multiple of 10 KiB.
pub data TarLayout { format: Format = :gnu, has_wide_sizes: Bool = false, is_padded: Bool = true }

pub type Entry = file(Text, List<u8>) | folder(Text) | symbolic_link(Text) | hard_link(Text)

pub fn tarred(at: Moment, entries: [Entry], layout: TarLayout = TarLayout {}) -> List<u8> {
  written = entries.flat_map(entry => match entry {
    :file(name, contents) => entry_bytes(at, name, '0', contents, layout)
    :hard_link(name) => entry_bytes(at, name, '1', "", layout)
    :symbolic_link(name) => entry_bytes(at, name, '2', "", layout)
    :folder(name) => entry_bytes(at, "{name}/", '5', "", layout)
  })

  padded(written + zeros(1_024), if layout.is_padded { 10_240 } else { 512 })
}

fn entry_bytes(at: Moment, name: Str, kind: u8, contents: [u8], layout: TarLayout) -> List<u8> {
  var before = List<u8>(), block = header(at, name, kind, contents.size, layout.format)
  match layout.format {
    :ustar => if name.size > 100 {
      (folder, rest) = name.cut_last('/')
      block = header(at, rest else panic("it has no folder"), kind, contents.size, :ustar)
      write_field(edit block, 345, folder)
    }
    :gnu => {
      if name.size > 100 {
        before = with_header(at, 'L', concat([name, zeros(1)]), :gnu)
      }

      if layout.has_wide_sizes {
        write_field(edit block, 124, concat([[0x80, 0, 0, 0], u64(contents.size).be_bytes()]))
      }
    }
    :pax => {
      var records = pax_record("path", name) + pax_record("mtime", "{at.seconds()}.25")
      if layout.has_wide_sizes {
        records += pax_record("size", "{contents.size}")
        write_field(edit block, 124, octal(0))
      }

      before = with_header(at, 'x', records, :pax)
    }
  }

  before + block + padded(contents, 512)
}

// An entry whose name doesn't matter.
pub fn with_header(at: Moment, kind: u8, contents: [u8], format: Format) -> List<u8> {
  header(at, "entry", kind, contents.size, format) + padded(contents, 512)
}

fn header(at: Moment, name: Str, kind: u8, size: Size, format: Format) -> List<u8> {
  var block = zeros(512)
  write_field(edit block, 0, name.first_bytes(100))
  for field_at in [100, 108, 116] { write_field(edit block, field_at, "0000644") }
  write_field(edit block, 124, octal(size))
  write_field(edit block, 136, octal(at.seconds()))
  write_field(edit block, 156, [kind])
  if kind is '1' | '2' { write_field(edit block, 157, "bookings.csv") }
  write_field(edit block, 257, "ustar")
  if format is :gnu {
    write_field(edit block, 262, "  ")
  } else {
    write_field(edit block, 263, "00")
  }

  block
}

// Writes in a tar's first header, and keeps its checksum right.
pub fn write_field(edit tar: List<u8>, at: Size, bytes: [u8]) {
  tar[at..at + bytes.size].copy_from(bytes)
  tar[148..156].copy_from("        ")
  checksum = tar[..512].sum(byte => Int(byte))
  tar[148..155].copy_from(concat([checksum.to_radix(8, 6), zeros(1)]))
}

fn octal(number: Int) -> Text { number.to_radix(8, 11) }

// A record begins with its own length.
pub fn pax_record(key: Str, value: Str) -> Text {
  rest = " {key}={value}\n"
  guess = rest.size + "{rest.size}".size
  "{rest.size + "{guess}".size}{rest}"
}

fn padded(bytes: [u8], unit: Size) -> List<u8> {
  concat([bytes, zeros(bytes.size.round_up(unit) - bytes.size)])
}

pub fn zeros(count: Size) -> List<u8> { List.filled(count, u8(0)) }
