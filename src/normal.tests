import ./backup { Change }
import ./profile { GroupCount, Percent }
import ./samples { upload_of }

fn trusted(size: Size = 1_000, variety: Percent = 60, day_of_work: Change? = none) -> Trusted {
  var upload = upload_of(1, "contents")
  upload.profile.size = size
  upload.profile.variety = variety
  Trusted { upload, day_of_work }
}

fn worked(shared_blocks: Percent, changed_groups: GroupCount) -> Trusted {
  trusted(day_of_work: Change { shared_blocks, changed_groups })
}

fn min_size(sizes: [Size]) -> Int { learn(sizes.map(size => trusted(size))).min_size }

test "one backup gives limits on size and variety, and a day's work gives the others" {
  first = Limits { min_size: 700, min_variety: 48, max_variety: 72, max_empty_files: 0 }
  expect learn([]) == Limits {}
  expect learn([trusted()]) == first
  expect learn([trusted(), worked(96, 32)])
    == Limits { ..first, min_shared_blocks: 48, min_changed_groups: 8 }
}

test "the size limit keeps up with a growing file, and doesn't follow a sliding one" {
  expect min_size([1]) == 1
  expect min_size([100, 200, 300, 400, 500]) == 350
  expect min_size([1_000, 1_000, 1_000, 800, 750]) == 700
}

test "the size limit stays above half of the largest backup, however old that is" {
  expect min_size([600, 1_000] + List.filled(40, 600)) == 501
  expect min_size([1_001] + List.filled(40, 600)) == 501
  expect min_size([1_002] + List.filled(40, 600)) == 502
}

test "only the last 14 backups count toward the usual size" {
  expect min_size(List.filled(20, 1_000) + List.filled(6, 800)) == 700
  expect min_size(List.filled(20, 1_000) + List.filled(7, 800)) == 560
}

test "one odd day doesn't move the limits" {
  usual = [worked(96, 32), worked(96, 32), worked(96, 32)]
  odd = each(worked(50, 512), worked(100, 9), trusted(variety: 70))
  expect learn(usual + [odd]) == learn(usual)
}

test "a compressed file isn't expected to share blocks" {
  expect learn([worked(19, 512)]).min_shared_blocks == 0
  expect learn([worked(20, 512)]).min_shared_blocks == 10
}

test "a run of busy days doesn't make an ordinary one look frozen" {
  expect learn(List.filled(14, worked(96, 512))).min_changed_groups == 10
}

test "a day's work is remembered through a long holiday" {
  expect learn([worked(96, 32)] + List.filled(20, trusted())) == learn([worked(96, 32)])
}
