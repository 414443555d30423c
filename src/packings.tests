// Packs files into every kind of archive, and harms archives, for the other tests.
import gzip
import ./samples { dump, gzipped, time_of, with_tables }
import ./tar_writer { Entry, TarLayout, tarred }
import ./zip_writer { Layout, mark, zipped }

pub type Count = Int where 1 <= it <= 4

pub type Format =
  | gzip(gzip.Level)
  | zip(Layout)
  | tar(TarLayout)
  | gzipped_tar(TarLayout, gzip.Level, members: Count)

// A `dated` or `long` name has the night in it.
pub type Naming = steady | dated | long | all_alike

// What an archive lists besides its files. A zip leaves the links out.
pub type Extras = nothing | one_folder | folder_and_links_before_each

// Each file is cut into this many `pieces`, which are a gzip's members or another format's files.
pub data Packing {
  format: Format,
  pieces: Count = 1,
  naming: Naming = :steady,
  extras: Extras = :nothing,
}

// What `tar`, `tar z` and `zip -r` make of a folder whose files have the night in their names.
pub const folder_packings: List<Packing> = [
  Format.tar(TarLayout {}),
  :gzipped_tar(TarLayout {}, :fast, 1),
  :zip(Layout {}),
].map(format => Packing { format, naming: :dated, extras: :one_folder })

// For a test that draws one of those.
pub type FolderChoice = Int where 0 <= it <= 2

pub fn Packing.pack(self, night: Int, files: [List<u8>]) -> List<u8> {
  pieces = files.flat_map(file => cut_up(file, @pieces))
  match @format {
    :gzip(level) => pieces.flat_map(piece => gzipped(night, piece, level))
    :zip(layout) => zipped(time_of(night), @entries(night, pieces).filter_map(zip_entry), layout)
    :tar(layout) => tarred(time_of(night), @entries(night, pieces), layout)
    :gzipped_tar(layout, level, members) => Packing { format: :gzip(level), pieces: members }.pack(
      night,
      [@as_tar(layout).pack(night, files)],
    )
  }
}

pub fn Packing.as_tar(self, layout: TarLayout) -> Packing {
  Packing { ..self, format: :tar(layout) }
}

// The files that come out again. A gzip's members are all one file, or none if they're empty.
pub fn Packing.files_out(self, files: [List<u8>]) -> List<List<u8>> {
  if @format is :gzip(_) {
    [files.join([])].filter(it => not it.is_empty())
  } else {
    files.flat_map(file => cut_up(file, @pieces))
  }
}

fn cut_up(file: [u8], count: Count) -> List<List<u8>> {
  List.filled_by(count, at => copy file[file.size * at / count..file.size * (at + 1) / count])
}

fn Packing.entries(self, night: Int, files: [List<u8>]) -> List<Entry> {
  var entries = List<Entry>()
  if @extras is :one_folder { entries.push(:folder("salon")) }
  for at, file in files {
    name = match @naming {
      :steady => "table{at}"
      :dated => "salon/{night}-{at}"
      :long => "{"salon".repeat(30)}/{night}-{at}"
      :all_alike => "table"
    }

    if @extras is :folder_and_links_before_each {
      entries += [:folder("salon"), :symbolic_link(name), :hard_link(name)]
    }

    entries.push(:file("{name}.csv", file))
  }

  entries
}

fn zip_entry(entry: Entry) -> (Text, List<u8>)? {
  match entry {
    :file(name, contents) => (name, contents)
    :folder(name) => ("{name}/", [])
    :symbolic_link(_) | :hard_link(_) => none
  }
}

// What can happen to an archive. Each number says where.
pub type Harm = cut(Size) | changed(Size) | followed_by_junk

// Only harms what the format can notice: not a name, a padding or a gzip's whole last member.
pub fn Packing.harm(self, take file: List<u8>, harm: Harm) -> List<u8> {
  match harm {
    :cut(n) => file.truncate(match @format {
      :gzip(_) | :gzipped_tar(_, _, _) => file.size - 1 - n % 18
      :zip(_) => 4 + n % (file.size - 4)
      :tar(_) => {
        last_nonzero = file.find_last_where(byte => byte != 0) else panic("it has a header")
        262 + n % ((last_nonzero + 1).round_up(512) + 1_024 - 262)
      }
    })
    :changed(n) => {
      at = match @format {
        :gzip(_) | :gzipped_tar(_, _, _) => file.size - 1 - n % 8
        :zip(_) => (file.find_bytes(mark(1)) else panic("it has a directory")) + 16 + n % 4
        :tar(_) => n % 148
      }

      file[at] ^= 1
    }
    :followed_by_junk => file.extend("junk")
  }

  file
}

// What real appointment programs do to a night's data: whether they write the time at its ends,
// how many tables they add, and how they pack it all.
pub table Exporter | is_dumped: Bool | tables: Size | format: Format? {
  dump             | true            | 0            | none
  gzipped_dump     | true            | 0            | :gzip(:default)
  gzip             | false           | 0            | :gzip(:default)
  zip              | false           | 11           | :zip(Layout {})
  ustar            | false           | 2            | :tar(TarLayout { format: :ustar })
  gnu_tar          | false           | 2            | :tar(TarLayout { format: :gnu })
  pax_tar          | false           | 2            | :tar(TarLayout { format: :pax })
  gzipped_tar      | false           | 2            | :gzipped_tar(TarLayout {}, :default, 1)
}

pub fn Exporter.is_tar(self) -> Bool { @format is some(:tar(_) | :gzipped_tar(_, _, _)) }

pub fn Exporter.backup(self, night: Int, contents: [u8]) -> List<u8> {
  written = if @is_dumped { dump(night, contents) } else { copy contents }
  format = @format else return written
  Packing { format }.pack(night, with_tables(written, @tables))
}
